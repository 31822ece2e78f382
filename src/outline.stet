// Turns an outline that a caller drew into a profile, or refuses it.
//
// The whole rule is here. Of these faults, the first that's found is the one that's named:
// 1. A revolved outline's tolerance is out of range. If it isn't, the points that are within it are
//    put on the axis, and 2 to 6 judge what that leaves.
// 2. There are no loops.
// 3. Loop by loop, a point is out of range or over the axis, or there are too few points.
// 4. Two sides meet, and neither lies along the axis.
// 5. A loop lies wholly on the axis.
// 6. Two sides that aren't neighbors reach the axis at the same point.
// 7. Two sides meet as they were drawn, further from the axis than the tolerance.
// An outline that's extruded has no axis, so it can only have 2, 3 or 4.

import vectors { vec2 }
import ./chain { Chain }
import ./flat { Vec2 }
import ./geometry { check_range, max_length }
import ./profile { Profile }
import ./segment { Corner, Place, Segment }

// One or more loops. A loop's points are joined by straight sides, and the last to the first.
pub type Outline = List<List<Vec2>>

// `too_few_points` has the loop's index. `sides_meet` has the earlier of the two sides first.
// `negative_radius` has a point that can't be revolved.
pub type BadOutline =
  | no_loops
  | too_few_points(Int)
  | sides_meet(Place, Place)
  | negative_radius(Place)

pub BadOutline is Shown {
  fn text(self) -> Text {
    match self {
      :no_loops => "an outline needs at least one loop"
      :too_few_points(index) => "loop {index} has fewer than three different points"
      :sides_meet(a, b) => "side {a.index} of loop {a.loop_index} crosses or touches side {b.index} of loop {b.loop_index}"
      :negative_radius(at) => "point {at.index} of loop {at.loop_index} can't be revolved, as its first coordinate is negative"
    }
  }
}

pub fn to_extrude(outline: Outline) -> Profile {
  profile = Profile(checked_loops(outline, is_revolved: false), is_revolved: false)
  check_segments_off_axis(profile.segments)
  profile
}

pub fn to_revolve(outline: Outline, tolerance: F64) -> Profile {
  snapped = snapped_to_axis(outline, tolerance)
  profile = to_revolve_exactly(snapped)
  if snapped != outline { check_segments_as_drawn(outline, tolerance) }
  profile
}

pub fn to_revolve_exactly(outline: Outline) -> Profile {
  profile = Profile(checked_loops(outline, is_revolved: true), is_revolved: true)
  check_segments_off_axis(profile.segments)
  check_loops_leave_axis(profile.loops)
  check_poles(profile.loops)
  profile
}

// Writes 0 for each first coordinate that's within the tolerance. Every point keeps its place in
// the lists, so a failure still counts them as the caller did.
fn snapped_to_axis(outline: Outline, tolerance: F64) -> Outline {
  claim succeeds == (0.0 <= tolerance <= 1e30)
  claim if succeeds { is_snapped(outline, result, tolerance) }

  check_range("a tolerance", tolerance, 0.0, max_length)
  outline.map(points => points.map(p => if p.x.abs() <= tolerance { vec2(0.0, p.y) } else { p }))
}

// Whether the points that were within the tolerance are on the axis, and nothing else has changed.
pub spec fn is_snapped(before: Outline, after: Outline, tolerance: F64) -> Bool {
  after.size == before.size and every i, points in before {
    after[i].size == points.size and every j, point in points {
      identical(after[i][j].x, if -tolerance <= point.x <= tolerance { 0.0 } else { point.x })
        and identical(after[i][j].y, point.y)
    }
  }
}

// Returns 1e-12 of the largest coordinate. One that's out of range is left for `checked_loops` to
// refuse. If it counted here, the tolerance or a loop that it flattened would get the blame.
pub fn default_tolerance(outline: Outline) -> F64 {
  // A caller who gave no tolerance is never told that it's bad.
  claim 0.0 <= result <= 1e30

  var largest = 0.0
  for points in outline {
    for point in points {
      for size in [point.x.abs(), point.y.abs()] {
        if largest < size <= max_length { largest = size }
      }
    }
  }

  // 1e12 is exact and 1e-12 isn't, so dividing only rounds once.
  largest / 1e12
}

// Returns the corners of each of an outline's loops.
fn checked_loops(outline: Outline, is_revolved: Bool) -> List<List<Corner>> {
  if outline.is_empty() { fail BadOutline.no_loops }

  var loops = List<List<Corner>>()
  for loop_index, points in outline {
    name = "a coordinate in loop {loop_index}"
    for index, point in points {
      check_range(name, point.x, -max_length, max_length)
      check_range(name, point.y, -max_length, max_length)
      if is_revolved and point.x < 0.0 {
        fail BadOutline.negative_radius(Place { loop_index, index })
      }
    }

    corners = corners_of(points, loop_index)
    if not has_three_points(corners) { fail BadOutline.too_few_points(loop_index) }
    loops.push(corners)
  }

  loops
}

// Of a point's repeats, this keeps the last, which is where the next side starts.
fn corners_of(points: [Vec2], loop_index: Int) -> List<Corner> {
  var corners = List<Corner>()
  for index, point in points {
    place = Place { loop_index, index }
    if point != points[(index + 1) % points.size] { corners.push(Corner { point, place }) }
  }

  corners
}

fn has_three_points(corners: [Corner]) -> Bool {
  corners.any(third => third.point != corners[0].point and third.point != corners[1].point)
}

// A side along the axis isn't a surface, so any other may touch or overlap it.
fn check_segments_off_axis(segments: Chain) {
  refuse_pair(segments, (a, b) => not a.is_on_axis and not b.is_on_axis and a.clashes_with(b))
}

// A loop that's all on the axis has to double back, so two of its own sides are named.
fn check_loops_leave_axis(loops: [List<Corner>]) {
  for corners in loops {
    if corners.all(corner => corner.point.x == 0.0) {
      refuse_pair(Chain([corners], is_revolved: true), (a, b) => a.clashes_with(b))
    }
  }
}

// A height at which the surface reaches the axis, and the place of a side that takes it there.
data Pole { z: F64, place: Place }

// If one side ends on the axis just where another starts, `clashes_with` takes them for neighbors.
// They aren't if the loop goes along the axis between them, or if they're in different loops.
fn check_poles(loops: [List<Corner>]) {
  var poles = List<Pole>()
  for corners in loops {
    for i, corner in corners {
      if corner.point.x != 0.0 { continue }

      (before, after) = (corners[(i - 1).floor_mod(corners.size)], corners[(i + 1) % corners.size])
      if after.point.x != 0.0 {
        poles.push(Pole { z: corner.point.y, place: corner.place })
      } else if before.point.x != 0.0 {
        poles.push(Pole { z: corner.point.y, place: before.place })
      }
    }
  }

  poles.sort_by(pole => pole.z)
  for i in 1..poles.size {
    if poles[i - 1].z == poles[i].z { fail meeting(poles[i - 1].place, poles[i].place) }
  }
}

// Putting a point on the axis tilts its whole side, which could part two that were drawn to meet.
fn check_segments_as_drawn(outline: Outline, tolerance: F64) {
  loops = List.filled_by(outline.size, i => corners_of(outline[i], i))
  refuse_pair(
    Chain(loops, is_revolved: true),
    (a, b) => a.clashes_with(b) and a.meets_beyond(b, tolerance),
  )
}

fn refuse_pair(segments: Chain, is_fault: fn(Segment, Segment) -> Bool) {
  (first, second) = segments.find_pair(is_fault) else return
  fail meeting(first.place, second.place)
}

fn meeting(a: Place, b: Place) -> BadOutline {
  is_in_order = (a.loop_index, a.index) < (b.loop_index, b.index)
  if is_in_order { :sides_meet(a, b) } else { :sides_meet(b, a) }
}
