// Refuses a shape whose surface can't be placed to well within a cell. The whole check is here.
//
// A distance is a difference of lengths, so near a face of a vast solid it's mostly rounding. How
// far that may have moved a surface is its blur. A slab or a drill may still be vast, as the faces
// that it cuts with are measured by small lengths.
//
// So the check works back from the last step, to find the distances from each solid at which the
// shape's surface can be. The cell size has to be at least the blur of each face that may be at
// such a distance in the region.

part of shape

// A length that places a surface may be at most this many cells, as README.md says. One operation
// then rounds by about a thousandth of a cell, which leaves room for many moves and turns.
const max_cells_in_length = 1e13

// A surface that's no further from the region than this many cells has a blur of under a cell,
// unless it belongs to something vast.
const cells_nearby = 1e12

fn blur_of(length: F64) -> F64 { length.abs() / max_cells_in_length }

// Unless the shape `is_cut` anyway, this also looks outside the region, where a blurred cutter
// could hide a part that should have been reported.
pub fn check_precision(shape: Shape, region: Region, cell_size: F64, is_cut: Bool) {
  nearby = region.widened(cells_nearby * cell_size)
  around = if is_cut { region } else { region.hull(shape.reach().overlap(nearby)) }
  levels = shape.levels()
  var finest = 0.0
  for at, step in shape.steps {
    :solid(solid) = step else continue
    level = levels[at].before_growing(solid.growth.outset)
    if max(blur_limit(solid), level.blur) > cell_size {
      finest = max(finest, solid_blur(solid, around, level))
    }
  }

  check_range("the cell size at so vast a surface", cell_size, finest, max_length)
}

// The distances from `low` to `high`, which later steps turn into a surface. They add this `blur`.
data Level { low: F64, high: F64, blur: F64 }

// Returns the level at which each step can be on the whole shape's surface. That's 0 for the last
// step, and each step hands a level down to its operands.
fn Shape.levels(self) -> List<Level> {
  var levels = List.filled(@steps.size, Level { low: 0.0, high: 0.0, blur: 0.0 })
  for at, step in reverse @steps {
    Level { low, high, blur } = levels[at]
    level = match step {
      :solid(_) => continue

      // Its value is minus its operand's.
      :invert => Level { low: -high, high: -low, blur }
      :grow(amount) => levels[at].before_growing(amount)

      // The operand gives both the outer surface and its mirror image across the wall.
      :hollow(thickness) => Level {
        low: min(low, -thickness - high),
        high: max(high, -thickness - low),
        blur,
      }

      // Its value is that of one operand or the other.
      :join(join) if join.blend == 0.0 => levels[at]

      // A fillet is under both of its operands, and goes by each one up to the blend's radius. That
      // radius is one more length that places the surface.
      :join(join) => Level {
        low,
        high: max(high, join.blend),
        blur: max(blur, blur_of(join.blend)),
      }
    }

    levels[at - 1] = level
    if step is :join(join) { levels[at - join.back] = level }
  }

  levels
}

// Growing takes the amount off each distance, so that's one more length that places the surface.
fn Level.before_growing(self, amount: F64) -> Level {
  Level { low: @low + amount, high: @high + amount, blur: max(@blur, blur_of(amount)) }
}

// Limits on the distance to a face within a region. A solid is what's behind its three faces, as in
// `corner3`, and a face stands for its mirror image too.
data Face { span: Span, blur: F64 }

const no_face = Face { span: Span { low: -F64.infinity(), high: -F64.infinity() }, blur: 0.0 }

// No face of the solid has more blur than this.
fn blur_limit(solid: Solid) -> F64 { blur_of(max(solid.center.length(), solid.outer_radius())) }

// Returns the most blur of any face that may be at the level in a region, or 0 if none may.
fn solid_blur(solid: Solid, region: Region, level: Level) -> F64 {
  faces = faces_of(solid, region, level).map(face => {
    blur = max(face.blur, level.blur)
    Face { span: face.span.widened(blur), blur }
  })

  low = corner3(faces[0].span.low, faces[1].span.low, faces[2].span.low)
  high = corner3(faces[0].span.high, faces[1].span.high, faces[2].span.high)
  if low > level.high or high < level.low { return 0.0 }

  // A face makes no difference at points that are deeper behind it than the level.
  faces.filter(face => face.span.high >= min(level.low, 0.0)).map(face => face.blur).max() else 0.0
}

fn faces_of(solid: Solid, region: Region, level: Level) -> [Face; 3] {
  (x, y, z) = solid.local_spans(region)
  (inset, shift) = (solid.growth.inset, shift_of(solid))

  // These two go outward from the solid's z axis.
  out = Span { low: length2(x.abs().low, y.abs().low), high: length2(x.abs().high, y.abs().high) }
  out_shift = max(shift.x, shift.y)
  match solid.form {
    :sphere(_) | :torus(_, _) => [
      Face { span: solid.form.span(inset, x, y, z), blur: blur_limit(solid) },
      no_face,
      no_face,
    ]
    :box(size) => [
      face_at(size.x * 0.5, inset, x.abs(), shift.x),
      face_at(size.y * 0.5, inset, y.abs(), shift.y),
      face_at(size.z * 0.5, inset, z.abs(), shift.z),
    ]
    :cylinder(radius, height) => [
      face_at(radius, inset, out, out_shift),
      face_at(height * 0.5, inset, z.abs(), shift.z),
      no_face,
    ]
    :extrusion(profile, height) => [
      wall_of(profile, x, y, shift.xy(), level),
      face_at(height * 0.5, inset, z.abs(), shift.z),
      no_face,
    ]
    :revolution(profile) => [
      wall_of(profile, out, z, vec2(out_shift, shift.z), level),
      no_face,
      no_face,
    ]
    :nothing => [no_face; 3]
  }
}

// Returns how far the solid is from the origin along each of its own axes. The tilted ones all get
// the most of any, since rounding turns a little of a move along one into a move along the others.
fn shift_of(solid: Solid) -> Vec {
  var shift = solid.to_local(Vec.zero()).abs(), most = 0.0
  for axis in 0..3 {
    if solid.was_tilted[axis] { most = max(most, shift.component(axis)) }
  }

  for axis in 0..3 {
    if solid.was_tilted[axis] { shift = with_component(shift, axis, most) }
  }

  shift
}

// `from_center` says how far the region's points are from the solid's center, toward the face.
fn face_at(place: F64, inset: F64, from_center: Span, shift: F64) -> Face {
  span = Span { low: from_center.low - place + inset, high: from_center.high - place + inset }
  Face { span, blur: blur_of(max(place, shift)) }
}

// All of an outline's sides count as one face, which has the most blur of those that matter.
fn wall_of(profile: Profile, x: Span, y: Span, shift: Vec2, level: Level) -> Face {
  rect = Rect { low: vec2(x.low, y.low), high: vec2(x.high, y.high) }

  // The surface is at most this far from the side that gives it, inward or outward. So a side
  // that's further than this from the region doesn't matter, however vast it is.
  margin = max(-level.low, level.high) + level.blur
  blur = profile.segments.greatest(
    segment => segment_blur(segment, rect, shift, margin),
    box => box_blur(box, rect, shift, margin),
    best: 0.0,
  )
  Face { span: profile.span(rect), blur }
}

// Returns how far rounding may have moved a side where it's within `margin` of a rectangle, or 0 if
// it can't be that near. Between its ends, only a move across it counts.
fn segment_blur(segment: Segment, rect: Rect, shift: Vec2, margin: F64) -> F64 {
  if segment.is_on_axis { return 0.0 }

  across = blur_of((segment.anchor().abs().max(shift) * segment.normal()).max_abs_component())
  var most = if segment.gap(rect) <= margin + across { across } else { 0.0 }
  for end in [segment.start, segment.end] {
    most = max(most, box_blur(Rect.at(end), rect, shift, margin))
  }

  most
}

// Returns how far rounding may have moved any point in a box, or 0 if none can be within `margin`
// of a rectangle.
fn box_blur(box: Rect, rect: Rect, shift: Vec2, margin: F64) -> F64 {
  blur = blur_of(box.extent().max(shift).max_abs_component())
  if box.gap(rect) <= margin + blur { blur } else { 0.0 }
}
