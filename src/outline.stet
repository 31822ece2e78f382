// Checks an outline that a caller drew, and puts points on the axis if they're nearly there.

import vectors { vec2 }
import ./chain { Chain }
import ./flat { Vec2 }
import ./geometry { check_range, max_length }
import ./segment { Corner, Place }

// One or more loops. A loop's points are joined by straight sides, and the last to the first.
pub type Outline = List<List<Vec2>>

// `too_few_points` has the loop's index. `sides_meet` has the earlier of the two sides first.
// `negative_radius` has a point that can't be revolved.
pub type BadOutline =
  | no_loops
  | too_few_points(Int)
  | sides_meet(Place, Place)
  | negative_radius(Place)

pub BadOutline is Shown {
  fn text(self) -> Text {
    match self {
      :no_loops => "an outline needs at least one loop"
      :too_few_points(index) => "loop {index} has fewer than three different points"
      :sides_meet(a, b) => "side {a.index} of loop {a.loop_index} crosses or touches side {b.index} of loop {b.loop_index}"
      :negative_radius(at) => "point {at.index} of loop {at.loop_index} can't be revolved, as its first coordinate is negative"
    }
  }
}

// Writes 0 for each first coordinate that's within the tolerance. Every point keeps its place in
// the lists, so a failure still counts them as the caller did.
pub fn snapped_to_axis(outline: Outline, tolerance: F64) -> Outline {
  claim succeeds == (0.0 <= tolerance <= 1e30)
  claim if succeeds { is_snapped(outline, result, tolerance) }

  check_range("a tolerance", tolerance, 0.0, max_length)
  outline.map(points => points.map(p => if p.x.abs() <= tolerance { vec2(0.0, p.y) } else { p }))
}

// Whether the points that were within the tolerance are on the axis, and nothing else has changed.
pub spec fn is_snapped(before: Outline, after: Outline, tolerance: F64) -> Bool {
  after.size == before.size and every i, points in before {
    after[i].size == points.size and every j, point in points {
      identical(after[i][j].x, if -tolerance <= point.x <= tolerance { 0.0 } else { point.x })
        and identical(after[i][j].y, point.y)
    }
  }
}

// Returns 1e-12 of the largest coordinate. One that's out of range is left for `corners_of` to
// refuse. If it counted here, the tolerance or a loop that it flattened would get the blame.
pub fn default_tolerance(outline: Outline) -> F64 {
  // A caller who gave no tolerance is never told that it's bad.
  claim 0.0 <= result <= 1e30

  var largest = 0.0
  for points in outline {
    for point in points {
      for size in [point.x.abs(), point.y.abs()] {
        if largest < size <= max_length { largest = size }
      }
    }
  }

  // 1e12 is exact and 1e-12 isn't, so dividing only rounds once.
  largest / 1e12
}

// Returns the corners of each of an outline's loops.
internal fn loops_of(outline: Outline, is_revolved: Bool) -> List<List<Corner>> {
  if outline.is_empty() { fail BadOutline.no_loops }

  var loops = List<List<Corner>>()
  for loop_index, points in outline { loops.push(corners_of(points, loop_index, is_revolved)) }
  loops
}

// Of a point's repeats, this keeps the last, which is where the next side starts.
fn corners_of(points: [Vec2], loop_index: Int, is_revolved: Bool) -> List<Corner> {
  name = "a coordinate in loop {loop_index}"
  var corners = List<Corner>()
  for index, point in points {
    check_range(name, point.x, -max_length, max_length)
    check_range(name, point.y, -max_length, max_length)
    place = Place { loop_index, index }
    if is_revolved and point.x < 0.0 { fail BadOutline.negative_radius(place) }
    if point != points[(index + 1) % points.size] { corners.push(Corner { point, place }) }
  }

  if not corners.any(third => third.point != corners[0].point and third.point != corners[1].point) {
    fail BadOutline.too_few_points(loop_index)
  }

  corners
}

internal fn check_sides(sides: Chain, beyond: F64 = -F64.infinity()) {
  (first, second) = sides.clash(beyond) else return
  fail meeting(first.place, second.place)
}

// Refuses sides that meet as they were drawn, further from the axis than the tolerance. Putting a
// point on the axis tilts its whole side, which could part them.
pub fn check_as_drawn(outline: Outline, tolerance: F64) {
  check_sides(Chain(loops_of(outline, false), false), beyond: tolerance)
}

// Refuses the two faults that `check_sides` misses by leaving out the sides along the axis: a loop
// that has no others, and two other sides that meet there without being neighbors.
internal fn check_axis(loops: [List<Corner>]) {
  // Each corner where the surface gets to the axis, with the place of a side that brings it there.
  var poles = List<Corner>()
  for corners in loops {
    // Such a loop has to double back, so two of its own sides are named.
    if corners.all(corner => corner.point.x == 0.0) { check_sides(Chain([corners], false)) }

    for i, corner in corners {
      if corner.point.x != 0.0 { continue }

      (before, after) = (corners[(i - 1).floor_mod(corners.size)], corners[(i + 1) % corners.size])
      if after.point.x != 0.0 {
        poles.push(corner)
      } else if before.point.x != 0.0 {
        poles.push(Corner { ..corner, place: before.place })
      }
    }
  }

  poles.sort_by(pole => pole.point.y)
  for i in 1..poles.size {
    if poles[i - 1].point == poles[i].point { fail meeting(poles[i - 1].place, poles[i].place) }
  }
}

fn meeting(a: Place, b: Place) -> BadOutline {
  is_in_order = (a.loop_index, a.index) < (b.loop_index, b.index)
  if is_in_order { :sides_meet(a, b) } else { :sides_meet(b, a) }
}
