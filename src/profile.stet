// The flat shape that an outline marks out, with its distance.

import ./chain { Chain, rect_has_one_sign }
import ./flat { Rect, Vec2, direction_of }
import ./geometry { Span, check_range, max_length }
import ./rounding { is_same }
import ./segment { Corner, segment_gap_keeps_order }

pub type Profile {
  internal readonly loops: List<List<Corner>>,
  internal readonly segments: Chain,
  is_revolved: Bool,
}
  claim @segments.is_closed()

// Whether the loops make a good outline is for outline.stet to check.
internal fn Profile.new(take loops: List<List<Corner>>, is_revolved: Bool) -> Profile {
  Profile { segments: Chain(loops, is_revolved), loops, is_revolved }
}

// The sides aren't checked again, since rounding can only close a gap that was too small to count.
internal fn Profile.scaled(self, factor: F64) -> Profile {
  largest = @extent().max_abs_component() * factor
  check_range("the largest coordinate of an outline", largest, -max_length, max_length)
  loops =
    @loops.map(corners => corners.map(corner => Corner { ..corner, point: corner.point * factor }))
  Profile(loops, @is_revolved)
}

internal fn Profile.extent(self) -> Vec2 { @segments.box.extent() }

// Returns the distance from a point to the nearest side, which is negative inside.
internal fn Profile.distance(self, point: Vec2) -> F64 {
  if point.x.is_nan() or point.y.is_nan() { return F64.nan() }

  gap = @segments.nearest(Rect.at(point)).gap
  if gap > 0.0 and @segments.crosses_ray(point) { -gap } else { gap }
}

// Returns `distance`, or `floor` if that's greater, which is far quicker deep inside.
internal fn Profile.distance_down_to(self, point: Vec2, floor: F64) -> F64 {
  claim if not (floor > 0.0) { is_same(result, max(@distance(point), floor)) }

  at = Rect.at(point)
  is_inside = at.is_in_range() and @segments.crosses_ray(point)
  if not is_inside or floor.is_nan() { return max(@distance(point), floor) }

  proof segment_gap_keeps_order(@segments.nearest(at).segment, at, at)

  // Unlike a minus sign, this gives 0 on a side, and not -0.
  0.0 - @segments.gap_up_to(at, -floor)
}

// Returns the direction in which the distance grows from `lower` to `higher`, which may be the same
// point. The side that's nearest to one of them may just run alongside them. That's `lower` at an
// outer corner, and `higher` at an inner one.
internal fn Profile.gradient(self, higher: Vec2, lower: Vec2) -> Vec2 {
  at_higher = @gradient_at(higher)
  if lower == higher { return at_higher }

  (at_lower, step) = (@gradient_at(lower), higher - lower)
  if at_lower.dot(step) > at_higher.dot(step) { at_lower } else { at_higher }
}

fn Profile.gradient_at(self, point: Vec2) -> Vec2 {
  segment = @segments.nearest(Rect.at(point)).segment
  if segment.end_passed_by(point) is some(corner) {
    return @outward(point, direction_of(point - corner))
  }

  // The point may be on the side, or next to a corner, so the side's middle decides which way is
  // out.
  middle = segment.box().middle()
  @outward(middle, segment.normal_toward(middle))
}

// `away` leads from the nearest side to `point`.
fn Profile.outward(self, point: Vec2, away: Vec2) -> Vec2 {
  if @segments.crosses_ray(point) { -away } else { away }
}

// Returns limits on `distance` anywhere in a rectangle, which hold exactly. For a single point,
// they're both its distance.
internal fn Profile.span(self, rect: Rect) -> Span {
  // No block of a grid is empty or out of range, but these limits hold for such rectangles too.
  middle = rect.middle()
  if not rect.has(middle) or not rect.is_in_range() {
    return Span { low: -F64.infinity(), high: F64.infinity() }
  }

  nearest = @segments.nearest(rect)
  (near, far) = (nearest.gap, nearest.segment.gap(rect.swapped()))
  if not @segments.stays_out_of(rect, middle) { return Span { low: -far, high: far } }

  if @segments.crosses_ray(middle) {
    Span { low: -far, high: -near }
  } else {
    Span { low: near, high: far }
  }
}

internal proof fn profile_has_distance(profile: Profile, point: Vec2) {
  require Rect.at(point).is_in_range()

  claim not profile.distance(point).is_nan()

  at = Rect.at(point)
  segment_gap_keeps_order(profile.segments.nearest(at).segment, at, at)
}

internal proof fn profile_keeps_to_span(profile: Profile, rect: Rect, point: Vec2) {
  require Span { low: rect.low.x, high: rect.high.x }.admits(point.x)
  require Span { low: rect.low.y, high: rect.high.y }.admits(point.y)

  claim profile.span(rect).admits(profile.distance(point))

  if not (rect.is_in_range() and rect.has(rect.middle()) and rect.has(point)) { return }

  at = Rect.at(point)
  (own, common) = (profile.segments.nearest(at), profile.segments.nearest(rect))
  segment_gap_keeps_order(own.segment, rect, at)
  segment_gap_keeps_order(common.segment, rect, at)
  segment_gap_keeps_order(common.segment, at, rect.swapped())
  prove 0.0 <= common.gap <= own.gap <= common.segment.gap(rect.swapped())

  // A point that's on a side has a distance of 0, whatever its ray crosses.
  if own.gap > 0.0 and profile.segments.stays_out_of(rect, rect.middle()) {
    rect_has_one_sign(profile.segments, rect, rect.middle(), point, own.gap)
  }
}
