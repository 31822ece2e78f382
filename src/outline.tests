import random { Rng }
import vectors { vec2 }
import /sdfmesh { revolve, vec }
import /tests/drawings { distance_to_revolution }
import ./geometry { OutOfRange }

// A point with whole coordinates, on which the model below is exact.
type Dot = (Int, Int)

fn drawn(loops: List<List<Dot>>, scale: F64 = 1.0, shift: F64 = 0.0) -> Outline {
  loops.map(dots => dots.map(((x, y)) => vec2(F64(x) + shift, F64(y) + shift) * scale))
}

fn refusal(outline: Outline) -> BadOutline? {
  _ = to_extrude(outline) catch BadOutline(fault) { return fault }
  none
}

fn side(loop_index: Int, index: Int) -> Place { Place { loop_index, index } }

test "repeated points and points in a line are fine" {
  expect refusal(drawn([[(0, 0), (1, 0), (1, 0), (2, 0), (2, 2), (0, 2), (0, 0)]])) is none
}

test "an outline needs a loop, and each loop three different points" {
  expect refusal([]) == :no_loops

  few: List<List<Dot>> = [
    [],
    [(5, 5)],
    [(5, 5), (5, 5), (5, 5)],
    [(5, 5), (6, 5), (5, 5)],
    [(5, 5), (6, 5), (5, 5), (6, 5)],
  ]
  for dots in few {
    expect refusal(drawn([[(0, 0), (1, 0), (0, 1)], dots])) == :too_few_points(1)
  }
}

test "sides that cross are named, counting repeats" {
  expect refusal(drawn([[(0, 0), (2, 2), (2, 0), (0, 2)]])) == :sides_meet(side(0, 0), side(0, 2))
  expect refusal(drawn([[(0, 0), (0, 0), (2, 2), (2, 0), (2, 0), (0, 2), (0, 0)]]))
    == :sides_meet(side(0, 1), side(0, 4))
}

test "a flat loop is refused, and so are loops that share a corner" {
  expect refusal(drawn([[(0, 0), (1, 0), (2, 0)]])) is some(:sides_meet(_, Place { index: 2, .. }))
  expect refusal(drawn([[(0, 0), (1, 0), (0, 1)], [(1, 0), (2, 0), (2, 1)]]))
    is some(:sides_meet(Place { loop_index: 0, .. }, Place { loop_index: 1, .. }))
}

test "a coordinate has the usual limits" {
  bad = each(1.1e30, -1.1e30, F64.nan(), F64.infinity())
  corner = each(vec2(bad, 1.0), vec2(1.0, bad))
  expect to_extrude([[vec2(0.0, 0.0), vec2(1.0, 0.0), corner]]) fails OutOfRange { .. }
  expect refusal(drawn([[(-1, -1), (1, -1), (1, 1)]], scale: 1e30)) is none
}

test "a gap of 1e-12 is a gap, and a crossing of 1e-12 is a crossing" (seed: u32) {
  var rng = random.new(seed)
  (angle, scale) = (rng.float() * 7.0, 10.0.powi(rng.between(-200, 29)))
  (x, gap) = (rng.float() - 0.5, each(1.5e-12, -1.5e-12))
  notched = [vec2(-1.0, 0.0), vec2(1.0, 0.0), vec2(1.0, 1.0), vec2(x, gap), vec2(-1.0, 1.0)]
  turned = notched.map(point => point.rotate(vec2(angle.cos(), angle.sin())) * scale)
  expect (refusal([turned]) is none) == (gap > 0.0)
}

test "a circle whose last point misses its first by a rounding error is fine" {
  angles = List.filled_by(101, i => (3.6 * F64(i)).to_radians())
  expect refusal([angles.map(angle => vec2(angle.cos(), angle.sin()))]) is none
}

test "a refusal says what was wrong" {
  expect "{BadOutline.no_loops}" == "an outline needs at least one loop"
  expect "{BadOutline.too_few_points(2)}" == "loop 2 has fewer than three different points"
  expect "{BadOutline.sides_meet(side(0, 1), side(2, 3))}"
    == "side 1 of loop 0 crosses or touches side 3 of loop 2"
  expect "{BadOutline.negative_radius(side(1, 4))}"
    == "point 4 of loop 1 can't be revolved, as its first coordinate is negative"
}

// A plain model, which tries every pair of sides in exact arithmetic. `rank` counts a loop's sides
// without its repeats, and `count` is how many of those it has.
data Line { from: Dot, to: Dot, place: Place, rank: Int, count: Int }

fn lines_of(dots: [Dot], loop_index: Int) -> List<Line> {
  starts = List.filled_by(dots.size, i => i).filter(i => dots[i] != dots[(i + 1) % dots.size])
  List.filled_by(starts.size, rank => {
    i = starts[rank]
    (from, to) = (dots[i], dots[(i + 1) % dots.size])
    Line { from, to, place: side(loop_index, i), rank, count: starts.size }
  })
}

fn Line.turn_to(self, dot: Dot) -> Int {
  ((@to.0 - @from.0) * (dot.1 - @from.1) - (@to.1 - @from.1) * (dot.0 - @from.0)).sign()
}

fn Line.has(self, dot: Dot) -> Bool {
  @turn_to(dot) == 0
    and (dot.0 - @from.0) * (dot.0 - @to.0) + (dot.1 - @from.1) * (dot.1 - @to.1) <= 0
}

fn Line.leads_to(self, other: Line) -> Bool {
  @place.loop_index == other.place.loop_index and (@rank + 1) % @count == other.rank
}

fn are_at_fault(a: Line, b: Line) -> Bool {
  if a.leads_to(b) { return a.has(b.to) or b.has(a.from) }
  if b.leads_to(a) { return b.has(a.to) or a.has(b.from) }

  a.has(b.from)
    or a.has(b.to)
    or b.has(a.from)
    or b.has(a.to)
    or (a.turn_to(b.from) * a.turn_to(b.to) < 0 and b.turn_to(a.from) * b.turn_to(a.to) < 0)
}

// On so small a grid, sides often touch or overlap exactly.
fn any_dots(edit rng: Rng) -> List<Dot> {
  (x, y, size) = (rng.below(8), rng.below(8), rng.between(3, 7))
  List.filled_by(rng.between(3, 5), _ => (x + rng.below(size), y + rng.below(size)))
}

test "an outline is refused just if it's at fault, and the fault that's named is real" (seed: u32) {
  var rng = random.new(seed)
  for _ in 0..100 {
    loops = List.filled_by(rng.between(1, 3), _ => any_dots(edit rng))
    faults = faults_of(loops, are_at_fault)
    (scale, shift) = (2.0.powi(rng.between(-1000, 60)), if rng.chance(0.3) { 1e9 } else { -5.0 })
    match refusal(drawn(loops, scale, shift)) {
      some(fault) => expect faults.has(fault)
      none => expect faults.is_empty()
    }
  }
}

fn Line.is_on_axis(self) -> Bool { @from.0 == 0 and @to.0 == 0 }

fn faults_of(loops: [List<Dot>], is_fault: fn(Line, Line) -> Bool) -> List<BadOutline> {
  var lines = List<Line>(), faults = List<BadOutline>()
  for loop_index, dots in loops {
    if Set.of(dots).size < 3 { faults.push(:too_few_points(loop_index)) }
    lines.append(lines_of(dots, loop_index))
  }

  for i, a in lines {
    for b in lines[i + 1..] {
      if is_fault(a, b) { faults.push(:sides_meet(a.place, b.place)) }
    }
  }

  faults
}

// A side along the axis is only at fault with another of a loop that's all there.
fn revolved_faults(loops: [List<Dot>]) -> List<BadOutline> {
  faults_of(loops, (a, b) => {
    own = a.place.loop_index
    is_flat = own == b.place.loop_index and loops[own].all(dot => dot.0 == 0)
    are_at_fault(a, b) and (is_flat or not (a.is_on_axis() or b.is_on_axis()))
  })
}

// About a third of the points are on the axis.
fn any_section(edit rng: Rng) -> List<List<Dot>> {
  List.filled_by(rng.between(1, 2), _ => {
    y = rng.below(5)
    List.filled_by(rng.between(3, 6), _ => (max(rng.between(-2, 6), 0), y + rng.below(5)))
  })
}

test "a revolved outline is refused just if it's at fault, and else has true distances" (
  seed: u32,
) {
  var rng = random.new(seed)
  for _ in 0..100 {
    loops = any_section(edit rng)
    faults = revolved_faults(loops)
    part = revolve(drawn(loops)) catch BadOutline(fault) {
      expect faults.has(fault)
      continue
    }

    expect faults.is_empty()
    for _ in 0..10 {
      point = vec(F64(rng.below(4)) * rng.float(), 0.0, F64(rng.below(18)) / 2.0)
      expect part.distance(point).is_near(distance_to_revolution(drawn(loops), point), 1e-12)
    }
  }
}

// Whether two sides that meet do so anywhere that's more than `limit` from the axis.
fn meet_beyond(a: Line, b: Line, limit: Int) -> Bool {
  if [a.from, a.to, b.from, b.to].any(dot => dot.0 > limit and a.has(dot) and b.has(dot)) {
    return true
  }

  // Their lines cross `share / whole` of the way along `a`.
  (run, rise) = (b.to.0 - b.from.0, b.to.1 - b.from.1)
  share = (b.from.0 - a.from.0) * rise - (b.from.1 - a.from.1) * run
  whole = (a.to.0 - a.from.0) * rise - (a.to.1 - a.from.1) * run
  ((a.from.0 - limit) * whole + (a.to.0 - a.from.0) * share) * whole > 0
}

test "with a tolerance, it's refused just for a fault that's left or was drawn beyond it" (
  seed: u32,
) {
  var rng = random.new(seed)
  for _ in 0..100 {
    limit = rng.between(1, 3)
    loops = any_section(edit rng).map(dots => dots.map(((x, y)) => {
      if x == 0 { (-rng.below(limit + 1), y) } else { (x, y) }
    }))

    moved = loops.map(dots => dots.map(((x, y)) => (if x <= limit { 0 } else { x }, y)))
    faults = revolved_faults(moved)
      + faults_of(loops, (a, b) => are_at_fault(a, b) and meet_beyond(a, b, limit))

    scale = 2.0.powi(rng.between(-900, 60))
    _ = revolve(drawn(loops, scale), F64(limit) * scale) catch BadOutline(fault) {
      expect faults.has(fault)
      continue
    }

    expect faults.is_empty()
  }
}

test "one fault is found among thousands of sides, wherever it is" (seed: u32) {
  set_time_limit(120s)
  var rng = random.new(seed)
  var squares = List.filled_by(250, i => {
    (x, y) = (i % 25 * 3, i / 25 * 3)
    square: List<Dot> = [(x, y), (x + 1, y), (x + 1, y + 1), (x, y + 1)]
    square
  })

  rng.shuffle(edit squares)
  var comb: List<Dot> = [(999, -9), (0, -9)]
  for x in 0..1000 { comb.push((x, -2 - x % 2)) }
  expect refusal(drawn(squares + [comb])) is none

  // A new loop touches a corner of one square, or one tooth is pulled down to the comb's back.
  (which, tooth) = (rng.below(250), rng.between(3, 1000))
  (x, y) = squares[which][2]
  wedge: List<Dot> = [(x + 1, y + 1), (x, y), (x + 1, y)]
  expect refusal(drawn(squares + [comb, wedge])) is some(:sides_meet(a, b))
    and (a.loop_index, b.loop_index) == (which, 251)

  comb[tooth].1 = -9
  expect refusal(drawn(squares + [comb])) is some(:sides_meet(back, pulled))
    and back == side(250, 0)
    and tooth - 1 <= pulled.index <= tooth
}
