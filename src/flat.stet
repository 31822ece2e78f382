// Points and rectangles in the plane that an outline is drawn in.

import vectors
import ./geometry { length2 }
import ./rounding { length2_is_number, length2_keeps_order }

pub type Vec2 = vectors.Vec2<F64>

// A rectangle that's lined up with the axes, including its sides.
internal data Rect { low: Vec2, high: Vec2 }

internal fn Rect.at(point: Vec2) -> Rect { Rect { low: point, high: point } }

internal fn Rect.has(self, point: Vec2) -> Bool {
  @low.x <= point.x <= @high.x and @low.y <= point.y <= @high.y
}

// Whether no limit of this rectangle is tighter than the other's. Either may be swapped.
internal spec fn Rect.covers(self, other: Rect) -> Bool {
  @low.x <= other.low.x
    and @low.y <= other.low.y
    and other.high.x <= @high.x
    and other.high.y <= @high.y
}

// This is true of any point of a grid, as a solid sees it. No gap to it can overflow.
internal fn Rect.is_in_range(self) -> Bool { is_within(@low, 1e55) and is_within(@high, 1e55) }

internal fn is_within(point: Vec2, limit: F64) -> Bool {
  -limit <= point.x <= limit and -limit <= point.y <= limit
}

// A gap is to a rectangle's nearest point. With its corners swapped, the same operations give the
// gap to its farthest one.
internal fn Rect.swapped(self) -> Rect { Rect { low: @high, high: @low } }

internal fn Rect.hull(self, other: Rect) -> Rect {
  Rect { low: @low.min(other.low), high: @high.max(other.high) }
}

internal fn Rect.meets(self, other: Rect) -> Bool {
  @low.x <= other.high.x
    and other.low.x <= @high.x
    and @low.y <= other.high.y
    and other.low.y <= @high.y
}

internal fn Rect.middle(self) -> Vec2 { (@low + @high) * 0.5 }

// Returns how far the rectangle goes from the origin along each axis, either way.
internal fn Rect.extent(self) -> Vec2 { @low.abs().max(@high.abs()) }

// Returns the distance between the nearest points of two rectangles.
internal fn Rect.gap(self, other: Rect) -> F64 {
  gaps = @gaps(other)
  length2(gaps.x, gaps.y)
}

fn Rect.gaps(self, other: Rect) -> Vec2 {
  (@low - other.high).max(other.low - @high).max(Vec2.zero())
}

// Returns a vector's direction, however short it is, or zero if it has none.
internal fn direction_of(vector: Vec2) -> Vec2 {
  (vector / vector.max_abs_component()).normalize_or_zero()
}

internal proof fn gaps_keep_order(big_box: Rect, box: Rect, big: Rect, rect: Rect) {
  require big_box.is_in_range(), box.is_in_range(), big.is_in_range(), rect.is_in_range()
  require big_box.covers(box), big.covers(rect)

  claim 0.0 <= big_box.gap(big) <= box.gap(rect)

  differences_keep_order(big_box.low, big.high, box.low, rect.high)
  differences_keep_order(big.low, big_box.high, rect.low, box.high)
  (near, far) = (big_box.gaps(big), box.gaps(rect))
  length2_is_number(near.x, near.y)
  length2_is_number(far.x, far.y)
  length2_keeps_order(near.x, near.y, far.x, far.y)
}

proof fn differences_keep_order(a: Vec2, big_b: Vec2, big_a: Vec2, b: Vec2) {
  require is_within(a, 1e55), is_within(b, 1e55), is_within(big_a, 1e55), is_within(big_b, 1e55)
  require a.x <= big_a.x, a.y <= big_a.y, b.x <= big_b.x, b.y <= big_b.y

  claim a.x - big_b.x <= big_a.x - b.x and a.y - big_b.y <= big_a.y - b.y
}

internal proof fn gap_is_zero(box: Rect, rect: Rect, point: Vec2) {
  require box.is_in_range(), rect.is_in_range(), box.has(point), rect.has(point)

  claim box.gap(rect) == 0.0

  prove box.gaps(rect).x == 0.0 and box.gaps(rect).y == 0.0
}
