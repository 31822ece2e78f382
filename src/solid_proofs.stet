// Proves that a solid's distance is a number, and keeps to its limits for a region.

part of solid

internal proof fn solid_has_distance(solid: Solid, point: Vec) {
  require solid.is_valid(), is_in_range(point)

  claim not solid.distance(point).is_nan()

  offset = point - solid.center
  along_is_number(solid.axes.x, offset)
  along_is_number(solid.axes.y, offset)
  along_is_number(solid.axes.z, offset)
  form_has_distance(solid.form, solid.growth.inset, solid.to_local(point))
}

proof fn form_has_distance(form: Form, inset: F64, local: Vec) {
  require form.is_valid(), 0.0 <= inset <= max_length, is_within(local, 1e52)

  claim not form.distance(inset, local).is_nan()

  p = local.abs()
  match form {
    :sphere(_) => length3_is_number(local.x, local.y, local.z)
    :box(size) => {
      faces = box_faces(p, size, inset)
      length3_is_number(max(faces.x, 0.0), max(faces.y, 0.0), max(faces.z, 0.0))
    }
    :cylinder(radius, height) => {
      (wall, cap) = cylinder_faces(p, radius, height, inset)
      length2_is_number(max(wall, 0.0), max(cap, 0.0))
    }
    :torus(ring, _) => length2_is_number((length2(p.x, p.y) - ring).abs(), p.z)
    :extrusion(profile, height) => {
      profile_has_distance(profile, local.xy())
      length2_is_number(max(profile.distance(local.xy()), 0.0), max(p.z - height * 0.5, 0.0))
    }
    :revolution(profile) => {
      length2_is_number(p.x, p.y)
      length2_keeps_order(p.x, p.y, 1e52, 1e52)
      profile_has_distance(profile, unrevolved(local))
    }
    :nothing => {}
  }
}

proof fn along_is_number(axis: Vec, offset: Vec) {
  require is_short(axis), is_within(offset, 1e51)

  claim -1e52 <= along(axis, offset) <= 1e52
}

internal proof fn solid_keeps_to_span(solid: Solid, region: Region, point: Vec) {
  require region.has(point)

  claim solid.span(region).admits(solid.distance(point))

  offset = point - solid.center
  offsets = Region { low: region.low - solid.center, high: region.high - solid.center }
  along_keeps_to_span(solid.axes.x, offsets, offset)
  along_keeps_to_span(solid.axes.y, offsets, offset)
  along_keeps_to_span(solid.axes.z, offsets, offset)

  (x, y, z) = solid.local_spans(region)
  (inset, local) = (solid.growth.inset, solid.to_local(point))
  form_keeps_to_span(solid.form, inset, x, y, z, local)

  (span, distance) = (solid.form.span(inset, x, y, z), solid.form.distance(inset, local))
  differences_keep_order(span.low, distance, solid.growth.outset)
  differences_keep_order(distance, span.high, solid.growth.outset)
}

spec fn is_at_most(a: Vec, b: Vec) -> Bool {
  at_most(a.x, b.x) and at_most(a.y, b.y) and at_most(a.z, b.z)
}

spec fn is_mirrored(p: Vec) -> Bool {
  at_most(0.0, p.x) and at_most(0.0, p.y) and at_most(0.0, p.z)
}

proof fn along_keeps_to_span(axis: Vec, offsets: Region, offset: Vec) {
  require is_at_most(offsets.low, offset), is_at_most(offset, offsets.high)

  claim span_along(axis, offsets).admits(along(axis, offset))

  along_keeps_order(axis, corner_toward(axis, offsets.high, offsets.low), offset)
  along_keeps_order(axis, offset, corner_toward(axis, offsets.low, offsets.high))
}

spec fn is_behind(a: F64, b: F64, direction: F64) -> Bool {
  if direction < 0.0 { at_most(b, a) } else { at_most(a, b) }
}

proof fn along_keeps_order(axis: Vec, a: Vec, b: Vec) {
  require is_behind(a.x, b.x, axis.x), is_behind(a.y, b.y, axis.y), is_behind(a.z, b.z, axis.z)

  claim at_most(along(axis, a), along(axis, b))

  (p, q) = (a * axis, b * axis)
  prove is_at_most(p, q)
  sums_keep_order(p.x, p.y, q.x, q.y)
  sums_keep_order(p.x + p.y, p.z, q.x + q.y, q.z)
}

proof fn form_keeps_to_span(form: Form, inset: F64, x: Span, y: Span, z: Span, local: Vec) {
  require x.admits(local.x), y.admits(local.y), z.admits(local.z)

  claim form.span(inset, x, y, z).admits(form.distance(inset, local))

  near = vec3(x.abs().low, y.abs().low, z.abs().low)
  far = vec3(x.abs().high, y.abs().high, z.abs().high)
  p = local.abs()
  prove is_mirrored(near) and is_mirrored(p) and is_at_most(near, p) and is_at_most(p, far)
  match form {
    // These forms' distances only grow away from the center.
    :sphere(_) | :box(_) | :cylinder(_, _) => {
      convex_form_keeps_order(form, inset, near, local)
      convex_form_keeps_order(form, inset, local, far)
    }
    :torus(ring, tube) => torus_keeps_to_span(ring, tube, inset, near, local, far)
    :extrusion(profile, height) => {
      rect = Rect { low: vec2(x.low, y.low), high: vec2(x.high, y.high) }
      profile_keeps_to_span(profile, rect, local.xy())
      (span, wall) = (profile.span(rect), profile.distance(local.xy()))
      prism_keeps_order(span.low, near.z, wall, p.z, height)
      prism_keeps_order(wall, p.z, span.high, far.z, height)
      far_wall_makes_no_difference(profile, height, inset, local)
    }
    :revolution(profile) => {
      length2_keeps_order(near.x, near.y, p.x, p.y)
      length2_keeps_order(p.x, p.y, far.x, far.y)
      (low, high) = (vec2(length2(near.x, near.y), z.low), vec2(length2(far.x, far.y), z.high))
      profile_keeps_to_span(profile, Rect { low, high }, unrevolved(local))
    }
    :nothing => {}
  }
}

// An extrusion has the distance that a full search for its nearest wall would give.
proof fn far_wall_makes_no_difference(
  profile: Frozen<Profile>,
  height: F64,
  inset: F64,
  local: Vec,
) {
  spec cap = local.z.abs() - height * 0.5

  claim is_same(
    Form.extrusion(profile, height).distance(inset, local),
    corner2(profile.distance(local.xy()), cap),
  )

  floor_keeps_corner(
    profile.distance(local.xy()),
    profile.distance_down_to(local.xy(), min(cap, 0.0)),
    cap,
  )
}

proof fn floor_keeps_corner(wall: F64, raised: F64, cap: F64) {
  require is_same(raised, max(wall, min(cap, 0.0)))

  claim is_same(corner2(raised, cap), corner2(wall, cap))
}

proof fn torus_keeps_to_span(ring: F64, tube: F64, inset: F64, near: Vec, local: Vec, far: Vec) {
  require is_mirrored(near), is_at_most(near, local.abs()), is_at_most(local.abs(), far)

  claim torus_span(ring, tube, near, far).admits(Form.torus(ring, tube).distance(inset, local))

  p = local.abs()
  ring_keeps_order(near.x, near.y, p.x, p.y, ring)
  ring_keeps_order(p.x, p.y, far.x, far.y, ring)
  across = Span { low: length2(near.x, near.y) - ring, high: length2(far.x, far.y) - ring }
  own = length2(p.x, p.y) - ring
  ring_keeps_order(across.abs().low, near.z, own.abs(), p.z, tube)
  ring_keeps_order(own.abs(), p.z, across.abs().high, far.z, tube)
}

proof fn ring_keeps_order(x: F64, y: F64, big_x: F64, big_y: F64, radius: F64) {
  require at_most(0.0, x), at_most(x, big_x), at_most(0.0, y), at_most(y, big_y)

  claim at_most(length2(x, y) - radius, length2(big_x, big_y) - radius)

  length2_keeps_order(x, y, big_x, big_y)
}

proof fn convex_form_keeps_order(form: Form, inset: F64, near: Vec, far: Vec) {
  require form is :sphere(_) | :box(_) | :cylinder(_, _), is_at_most(near.abs(), far.abs())

  claim at_most(form.distance(inset, near), form.distance(inset, far))

  (p, q) = (near.abs(), far.abs())
  if form is :sphere(radius) {
    mirror_keeps_length(near)
    mirror_keeps_length(far)
    length3_keeps_order(p.x, p.y, p.z, q.x, q.y, q.z)
    differences_keep_order(length3(p.x, p.y, p.z), length3(q.x, q.y, q.z), radius)
  }

  if form is :box(size) {
    corner3_keeps_order(box_faces(p, size, inset), box_faces(q, size, inset))
  }

  if form is :cylinder(radius, height) {
    (wall, cap) = cylinder_faces(p, radius, height, inset)
    (big_wall, big_cap) = cylinder_faces(q, radius, height, inset)
    length2_keeps_order(p.x, p.y, q.x, q.y)
    corner2_keeps_order(wall, cap, big_wall, big_cap)
  }
}

proof fn mirror_keeps_length(point: Vec) {
  spec p = point.abs()

  claim is_same(length3(point.x, point.y, point.z), length3(p.x, p.y, p.z))

  mirror_keeps_square(point.x)
  mirror_keeps_square(point.y)
  mirror_keeps_square(point.z)
}

proof fn mirror_keeps_square(x: F64) {
  claim is_same(x * x, x.abs() * x.abs())

  if x < 0.0 { prove x * x == -x * -x }
}

proof fn differences_keep_order(a: F64, big_a: F64, b: F64) {
  require at_most(a, big_a)

  claim at_most(a - b, big_a - b)
}

proof fn prism_keeps_order(wall: F64, z: F64, big_wall: F64, big_z: F64, height: F64) {
  require at_most(wall, big_wall), at_most(z, big_z)

  claim at_most(corner2(wall, z - height * 0.5), corner2(big_wall, big_z - height * 0.5))

  corner2_keeps_order(wall, z - height * 0.5, big_wall, big_z - height * 0.5)
}

proof fn corner2_keeps_order(a: F64, b: F64, big_a: F64, big_b: F64) {
  require at_most(a, big_a), at_most(b, big_b)

  claim at_most(corner2(a, b), corner2(big_a, big_b))

  length2_keeps_order(max(a, 0.0), max(b, 0.0), max(big_a, 0.0), max(big_b, 0.0))
}

proof fn corner3_keeps_order(p: Vec, q: Vec) {
  require is_at_most(p, q)

  claim at_most(corner3(p.x, p.y, p.z), corner3(q.x, q.y, q.z))

  length3_keeps_order(
    max(p.x, 0.0),
    max(p.y, 0.0),
    max(p.z, 0.0),
    max(q.x, 0.0),
    max(q.y, 0.0),
    max(q.z, 0.0),
  )
}
