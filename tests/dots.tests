// Makes outlines with whole coordinates for the other tests, and has a plain model of their faults.
// The model shares no code with the package. It tries every pair of sides, in exact arithmetic.

import random { Rng }
import sdfmesh { BadOutline, Outline, Place, vec2 }

// A point with whole coordinates.
pub type Dot = (Int, Int)

pub fn from_dots(loops: List<List<Dot>>, scale: F64 = 1.0, shift: F64 = 0.0) -> Outline {
  loops.map(dots => dots.map(((x, y)) => vec2(F64(x) + shift, F64(y) + shift) * scale))
}

pub fn place_at(loop_index: Int, index: Int) -> Place { Place { loop_index, index } }

// On so small a grid, sides often touch or overlap exactly.
pub fn any_dots(edit rng: Rng) -> List<Dot> {
  (x, y, size) = (rng.below(8), rng.below(8), rng.between(3, 7))
  List.filled_by(rng.between(3, 5), _ => (x + rng.below(size), y + rng.below(size)))
}

// About a third of the points are on the axis.
pub fn any_dotted_section(edit rng: Rng) -> List<List<Dot>> {
  List.filled_by(rng.between(1, 2), _ => {
    y = rng.below(5)
    List.filled_by(rng.between(3, 6), _ => (max(rng.between(-2, 6), 0), y + rng.below(5)))
  })
}

// `rank` counts a loop's sides without its repeats, and `count` is how many of those it has.
pub data Line { from: Dot, to: Dot, place: Place, rank: Int, count: Int }

fn lines_of(dots: [Dot], loop_index: Int) -> List<Line> {
  starts = List.filled_by(dots.size, i => i).filter(i => dots[i] != dots[(i + 1) % dots.size])
  List.filled_by(starts.size, rank => {
    i = starts[rank]
    (from, to) = (dots[i], dots[(i + 1) % dots.size])
    Line { from, to, place: place_at(loop_index, i), rank, count: starts.size }
  })
}

fn Line.turn_to(self, dot: Dot) -> Int {
  ((@to.0 - @from.0) * (dot.1 - @from.1) - (@to.1 - @from.1) * (dot.0 - @from.0)).sign()
}

fn Line.has(self, dot: Dot) -> Bool {
  @turn_to(dot) == 0
    and (dot.0 - @from.0) * (dot.0 - @to.0) + (dot.1 - @from.1) * (dot.1 - @to.1) <= 0
}

fn Line.leads_to(self, other: Line) -> Bool {
  @place.loop_index == other.place.loop_index and (@rank + 1) % @count == other.rank
}

fn Line.is_on_axis(self) -> Bool { @from.0 == 0 and @to.0 == 0 }

pub fn are_at_fault(a: Line, b: Line) -> Bool {
  if a.leads_to(b) { return a.has(b.to) or b.has(a.from) }
  if b.leads_to(a) { return b.has(a.to) or a.has(b.from) }

  a.has(b.from)
    or a.has(b.to)
    or b.has(a.from)
    or b.has(a.to)
    or (a.turn_to(b.from) * a.turn_to(b.to) < 0 and b.turn_to(a.from) * b.turn_to(a.to) < 0)
}

pub fn faults_of(loops: [List<Dot>], is_fault: fn(Line, Line) -> Bool) -> List<BadOutline> {
  var lines = List<Line>(), faults = List<BadOutline>()
  for loop_index, dots in loops {
    if Set.of(dots).size < 3 { faults.push(:too_few_points(loop_index)) }
    lines.append(lines_of(dots, loop_index))
  }

  for i, a in lines {
    for b in lines[i + 1..] {
      if is_fault(a, b) { faults.push(:sides_meet(a.place, b.place)) }
    }
  }

  faults
}

// A side along the axis is only at fault with another of a loop that's all there.
pub fn revolved_faults(loops: [List<Dot>]) -> List<BadOutline> {
  faults_of(loops, (a, b) => {
    own = a.place.loop_index
    is_flat = own == b.place.loop_index and loops[own].all(dot => dot.0 == 0)
    are_at_fault(a, b) and (is_flat or not (a.is_on_axis() or b.is_on_axis()))
  })
}

// Whether two sides that meet do so anywhere that's more than `limit` from the axis.
pub fn meet_beyond(a: Line, b: Line, limit: Int) -> Bool {
  if [a.from, a.to, b.from, b.to].any(dot => dot.0 > limit and a.has(dot) and b.has(dot)) {
    return true
  }

  // Their lines cross `share / whole` of the way along `a`.
  (run, rise) = (b.to.0 - b.from.0, b.to.1 - b.from.1)
  share = (b.from.0 - a.from.0) * rise - (b.from.1 - a.from.1) * run
  whole = (a.to.0 - a.from.0) * rise - (a.to.1 - a.from.1) * run
  ((a.from.0 - limit) * whole + (a.to.0 - a.from.0) * share) * whole > 0
}
