// One straight side of an outline. Users know it as a side, but in the code it's always named a
// segment, since a `Side` is one of a region's walls.

part segment_proofs

import vectors { vec2 }
import ./flat { Rect, Vec2, direction_of, gap_is_zero, gaps_keep_order, is_within }
import ./geometry { Span, length2, max_length }
import ./rounding { length2_is_number, length2_keeps_order, sums_keep_order }

// Names a point of an outline, or the side that starts there. Both numbers count from 0, in the
// lists as the caller gave them.
pub data Place { loop_index: Int, index: Int }

internal data Corner { point: Vec2, place: Place }

// A side that `is_on_axis` of a revolution closes its loop, but isn't a surface.
internal data Segment { start: Vec2, end: Vec2, direction: Vec2, place: Place, is_on_axis: Bool }
  where is_within(start, max_length), is_within(end, max_length), is_within(direction, 2.0)

internal fn Segment.new(from: Corner, to: Corner, is_revolved: Bool) -> Segment {
  (start, end) = (from.point, to.point)
  is_on_axis = is_revolved and start.x == 0.0 and end.x == 0.0
  Segment { start, end, direction: direction_of(end - start), place: from.place, is_on_axis }
}

internal fn Segment.box(self) -> Rect { Rect { low: @start.min(@end), high: @start.max(@end) } }

// Returns the distance from the side to the nearest point of a rectangle. It may be too small for a
// tilted side, unless the rectangle is a single point.
internal fn Segment.gap(self, rect: Rect) -> F64 {
  if @is_on_axis { return F64.infinity() }

  to_box = @box().gap(rect)
  if @start.x == @end.x or @start.y == @end.y { return to_box }
  if rect.has(@start) or rect.has(@end) { return 0.0 }

  // A search skips a side whose box is too far away, so rounding mustn't bring the side any nearer.
  offsets = @offsets(rect)
  max(to_box, length2(offsets.x, offsets.y))
}

// Returns how far a rectangle is beyond the side's ends, and how far it is from the side's line.
fn Segment.offsets(self, rect: Rect) -> Vec2 {
  before = -span_along(@direction, @start, rect).high
  past = span_along(@direction, @end, rect).low
  vec2(max(max(before, past), 0.0), @across(rect).abs().low)
}

// Returns the end that a point is beyond, if it isn't alongside.
internal fn Segment.end_passed_by(self, point: Vec2) -> Vec2? {
  if @direction.dot(point - @start) < 0.0 { return @start }
  if @direction.dot(point - @end) > 0.0 { @end } else { none }
}

// Returns the normal toward the hand that `crosses_ray` takes a point of this side to be on.
internal fn Segment.normal_toward(self, point: Vec2) -> Vec2 {
  normal = @normal()
  is_toward = if passes_level(@start, @end, point.y) { @crosses_ray(point) } else { normal.y > 0.0 }
  if is_toward { normal } else { -normal }
}

// Returns how far a rectangle's points are from the side's line, counting up toward low x.
fn Segment.across(self, rect: Rect) -> Span { span_along(@normal(), @anchor(), rect) }

// Measuring from the far end of a vast side would lose all precision at the near one.
internal fn Segment.anchor(self) -> Vec2 {
  if @start.length_squared() <= @end.length_squared() { @start } else { @end }
}

// Returns the normal that points toward low x. A level side's may point up or down.
internal fn Segment.normal(self) -> Vec2 {
  if @start.y < @end.y {
    vec2(-@direction.y, @direction.x)
  } else {
    vec2(@direction.y, -@direction.x)
  }
}

// Returns how far a rectangle's points are from `origin`, in one direction.
fn span_along(direction: Vec2, origin: Vec2, rect: Rect) -> Span {
  x = span_times(rect.low.x - origin.x, rect.high.x - origin.x, direction.x)
  y = span_times(rect.low.y - origin.y, rect.high.y - origin.y, direction.y)
  Span { low: x.low + y.low, high: x.high + y.high }
}

fn span_times(low: F64, high: F64, factor: F64) -> Span {
  if factor < 0.0 {
    Span { low: high * factor, high: low * factor }
  } else {
    Span { low: low * factor, high: high * factor }
  }
}

// Whether the side crosses the ray that goes from a point toward high x. A corner that's on the
// ray's line counts as below it, and a side that's on the point counts as behind it.
internal fn Segment.crosses_ray(self, from: Vec2) -> Bool {
  if not passes_level(@start, @end, from.y) { return false }

  // Both sides at a corner have to agree on whether a ray goes through it, so that isn't rounded.
  if from.y == @start.y { return from.x < @start.x }
  if from.y == @end.y { return from.x < @end.x }

  from.x < @box().high.x and (from.x <= @box().low.x or @across(Rect.at(from)).low > 0.0)
}

internal fn passes_level(start: Vec2, end: Vec2, y: F64) -> Bool { (start.y <= y) != (end.y <= y) }

// Whether the side stays out of a rectangle, so that it doesn't divide what's inside the outline
// from what's outside there. It may run along the rectangle's edge, unless that's where `middle`
// is, so a part that just touches its region is cleared without a look at each point.
internal fn Segment.stays_out_of(self, rect: Rect, middle: Vec2) -> Bool {
  box = @box()
  if box.high.x <= rect.low.x or box.high.y <= rect.low.y { return true }
  if rect.low == rect.high { return true }
  if @is_on_axis { return false }
  if box.low.x >= rect.high.x and box.low.x > middle.x { return true }
  if box.low.y >= rect.high.y and box.low.y > middle.y { return true }

  // Otherwise its line has to miss the rectangle. Apart from rounding, the other tests follow.
  if @across(rect).low > 0.0 {
    return rect.high.x < box.high.x and is_ahead(@start, rect) and is_ahead(@end, rect)
  }

  @across(rect).high <= 0.0
    and rect.low.x > box.low.x
    and is_behind(@start, rect)
    and is_behind(@end, rect)
}

// These two say where a corner is for the rays from a rectangle. Both are true if it's above or
// below them all.
fn is_ahead(corner: Vec2, rect: Rect) -> Bool {
  corner.x > rect.high.x or not (rect.low.y <= corner.y <= rect.high.y)
}

fn is_behind(corner: Vec2, rect: Rect) -> Bool {
  corner.x <= rect.low.x or not (rect.low.y <= corner.y <= rect.high.y)
}

// A smaller angle than this, in radians, counts as none. Rounding can change one by about 1e-15,
// and a gap of 1e-12 of the largest coordinate makes one of over 3e-13.
const least_angle = 1e-14

// Whether two sides cross, overlap or touch, other than where one leads into the other. A corner
// that's visited twice is still caught, since two sides end there.
internal fn Segment.clashes_with(self, other: Segment) -> Bool {
  if not @box().meets(other.box()) { return false }

  if @end == other.start or other.end == @start {
    return @direction.cross(other.direction).abs() <= least_angle
      and @direction.dot(other.direction) < 0.0
  }

  not @has_on_one_hand(other) and not other.has_on_one_hand(self)
}

// Whether two sides that clash do so anywhere that x is over `limit`.
internal fn Segment.meets_beyond(self, other: Segment, limit: F64) -> Bool {
  if min(@box().high.x, other.box().high.x) <= limit { return false }
  if max(@box().low.x, other.box().low.x) > limit { return true }

  // Both pass through the limit, so if they're parallel, they overlap beyond it.
  sine = @direction.cross(other.direction)
  if sine.abs() <= least_angle { return true }

  // Rounding mustn't take a crossing that's just at the limit past it.
  offset = other.start - @start
  run = @direction.x * offset.cross(other.direction) / sine
  error = least_angle * max(offset.max_abs_component(), (@end - @start).max_abs_component())
  run - error / sine.abs() > limit - @start.x
}

// Whether all of `other` is to the left of this side's line, or all of it is to the right.
fn Segment.has_on_one_hand(self, other: Segment) -> Bool {
  first = @direction.cross(direction_of(other.start - @start))
  second = @direction.cross(direction_of(other.end - @start))
  min(first, second) > least_angle or max(first, second) < -least_angle
}
