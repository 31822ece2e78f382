// The flat shape that an outline marks out, with its distance.

import ./chain { Chain }
import ./flat { Rect, Vec2 }
import ./geometry { Span }
import ./outline { Outline }

internal type Profile { sides: Chain }

internal fn Profile.new(drawing: Outline) -> Profile { Profile { sides: outline.checked(drawing) } }

// Returns the distance from a point to the nearest side, which is negative inside.
internal fn Profile.distance(self, point: Vec2) -> F64 {
  gap = @sides.nearest(Rect.at(point)).gap
  if @sides.crosses_ray(point) { -gap } else { gap }
}

// Returns limits on `distance` anywhere in a rectangle, which hold exactly. For a single point,
// they're both its distance.
internal fn Profile.span(self, rect: Rect) -> Span {
  nearest = @sides.nearest(rect)
  (near, far) = (nearest.gap, nearest.segment.gap(rect.swapped()))
  middle = rect.middle()
  if not @sides.stays_out_of(rect, middle) { return Span { low: -far, high: far } }

  if @sides.crosses_ray(middle) {
    Span { low: -far, high: -near }
  } else {
    Span { low: near, high: far }
  }
}
