// The flat shape that an outline marks out, with its distance.

import ./chain { Chain }
import ./flat { Rect, Vec2 }
import ./outline { Outline }

internal type Profile { sides: Chain }

internal fn Profile.new(drawing: Outline) -> Profile { Profile { sides: outline.checked(drawing) } }

// Returns the distance from a point to the nearest side, which is negative inside.
internal fn Profile.distance(self, point: Vec2) -> F64 {
  gap = @sides.nearest(Rect.at(point)).gap
  if @sides.crosses_ray(point) { -gap } else { gap }
}
