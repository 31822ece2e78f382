// Works out how far rounding may have moved the faces of a solid that pass through a region.

part of solid

// The distances from `low` to `high`, which later steps turn into a surface. They add this `blur`.
internal data Level { low: F64, high: F64, blur: F64 }

// Limits on the distance to a face within a region. A solid is what's behind its three faces, as in
// `corner3`, and a face stands for its mirror image too.
data Face { span: Span, blur: F64 }

const no_face = Face { span: Span { low: -F64.infinity(), high: -F64.infinity() }, blur: 0.0 }

// No face has more blur than this.
internal fn Solid.blur_limit(self) -> F64 { blur_of(max(@center.length(), @outer_radius())) }

// Returns the most blur of any face that may be at the level in a region, or 0 if none may.
internal fn Solid.blur(self, region: Region, level: Level) -> F64 {
  faces = @faces(region, level).map(face => {
    blur = max(face.blur, level.blur)
    Face { span: face.span.widened(blur), blur }
  })

  low = corner3(faces[0].span.low, faces[1].span.low, faces[2].span.low)
  high = corner3(faces[0].span.high, faces[1].span.high, faces[2].span.high)
  if low > level.high or high < level.low { return 0.0 }

  // A face makes no difference at points that are deeper behind it than the level.
  faces.filter(face => face.span.high >= min(level.low, 0.0)).map(face => face.blur).max() else 0.0
}

fn Solid.faces(self, region: Region, level: Level) -> [Face; 3] {
  (x, y, z) = @local_spans(region)
  inset = @growth.inset
  out = Span { low: length2(x.abs().low, y.abs().low), high: length2(x.abs().high, y.abs().high) }
  shift = @shift()
  out_shift = max(shift.x, shift.y)
  margin = max(-level.low, level.high) + level.blur
  match @form {
    :sphere(_) | :torus(_, _) => [
      Face { span: @form.span(inset, x, y, z), blur: @blur_limit() },
      no_face,
      no_face,
    ]
    :box(size) => [
      face_at(size.x * 0.5, inset, x.abs(), shift.x),
      face_at(size.y * 0.5, inset, y.abs(), shift.y),
      face_at(size.z * 0.5, inset, z.abs(), shift.z),
    ]
    :cylinder(radius, height) => [
      face_at(radius, inset, out, out_shift),
      face_at(height * 0.5, inset, z.abs(), shift.z),
      no_face,
    ]
    :extrusion(profile, height) => [
      wall_of(profile, x, y, shift.xy(), margin),
      face_at(height * 0.5, 0.0, z.abs(), shift.z),
      no_face,
    ]
    :revolution(profile) => [
      wall_of(profile, out, z, vec2(out_shift, shift.z), margin),
      no_face,
      no_face,
    ]
    :nothing => [no_face; 3]
  }
}

// `from_center` says how far the region's points are from the solid's center, toward the face.
fn face_at(place: F64, inset: F64, from_center: Span, shift: F64) -> Face {
  span = Span { low: from_center.low - place + inset, high: from_center.high - place + inset }
  Face { span, blur: blur_of(max(place, shift)) }
}

fn wall_of(profile: Profile, x: Span, y: Span, shift: Vec2, margin: F64) -> Face {
  rect = Rect { low: vec2(x.low, y.low), high: vec2(x.high, y.high) }
  Face { span: profile.span(rect), blur: profile.blur(rect, shift, margin) }
}

// Returns how far the solid is from the origin along each of its own axes. The tilted ones all get
// the most of any, since rounding turns a little of a move along one into a move along the others.
fn Solid.shift(self) -> Vec {
  own = @to_local(Vec.zero()).abs()
  tilted = vec3(F64(Int(@was_tilted[0])), F64(Int(@was_tilted[1])), F64(Int(@was_tilted[2])))
  own.max(tilted * (own * tilted).max_abs_component())
}
