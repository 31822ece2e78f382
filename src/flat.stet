// Points and rectangles in the plane that an outline is drawn in.

import vectors
import ./geometry { length2 }

pub type Vec2 = vectors.Vec2<F64>

// A rectangle that's lined up with the axes, including its sides.
internal data Rect { low: Vec2, high: Vec2 }

internal fn Rect.at(point: Vec2) -> Rect { Rect { low: point, high: point } }

internal fn Rect.has(self, point: Vec2) -> Bool {
  @low.x <= point.x <= @high.x and @low.y <= point.y <= @high.y
}

// A gap is to a rectangle's nearest point. With its corners swapped, the same operations give the
// gap to its farthest one.
internal fn Rect.swapped(self) -> Rect { Rect { low: @high, high: @low } }

internal fn Rect.hull(self, other: Rect) -> Rect {
  Rect { low: @low.min(other.low), high: @high.max(other.high) }
}

internal fn Rect.meets(self, other: Rect) -> Bool {
  @low.x <= other.high.x
    and other.low.x <= @high.x
    and @low.y <= other.high.y
    and other.low.y <= @high.y
}

internal fn Rect.middle(self) -> Vec2 { (@low + @high) * 0.5 }

// Returns the distance between the nearest points of two rectangles.
internal fn Rect.gap(self, other: Rect) -> F64 {
  length2(
    max(max(@low.x - other.high.x, other.low.x - @high.x), 0.0),
    max(max(@low.y - other.high.y, other.low.y - @high.y), 0.0),
  )
}

// Returns a vector's direction, however short it is, or zero if it has none.
internal fn direction_of(vector: Vec2) -> Vec2 {
  (vector / vector.max_abs_component()).normalize_or_zero()
}
