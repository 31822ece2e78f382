// One straight side of an outline.

import ./flat { Rect, Vec2, direction_of }

// Names a point of an outline, or the side that starts there. Both numbers count from 0, in the
// lists as the caller gave them.
pub data Place { loop_index: Int, index: Int }

internal data Corner { point: Vec2, place: Place }

internal data Segment { start: Vec2, end: Vec2, direction: Vec2, place: Place }

internal fn Segment.new(from: Corner, to: Corner) -> Segment {
  (start, end) = (from.point, to.point)
  Segment { start, end, direction: direction_of(end - start), place: from.place }
}

internal fn Segment.box(self) -> Rect { Rect { low: @start.min(@end), high: @start.max(@end) } }

// A smaller angle than this, in radians, counts as none. Rounding can change one by about 1e-15,
// and a gap of 1e-12 of the largest coordinate makes one of over 3e-13.
const least_angle = 1e-14

// Whether two sides cross, overlap or touch, other than where one leads into the other. A corner
// that's visited twice is still caught, since two sides end there.
internal fn Segment.clashes_with(self, other: Segment) -> Bool {
  if not @box().meets(other.box()) { return false }

  if @end == other.start or other.end == @start {
    return @direction.cross(other.direction).abs() <= least_angle
      and @direction.dot(other.direction) < 0.0
  }

  not @has_on_one_hand(other) and not other.has_on_one_hand(self)
}

// Whether all of `other` is to the left of this side's line, or all of it is to the right.
fn Segment.has_on_one_hand(self, other: Segment) -> Bool {
  first = @direction.cross(direction_of(other.start - @start))
  second = @direction.cross(direction_of(other.end - @start))
  min(first, second) > least_angle or max(first, second) < -least_angle
}
