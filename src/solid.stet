// The solids that shapes are made from, each with its distance.

part solid_proofs

import vectors { vec2, vec3 }
import extra/space { Mat3 }
import ./flat { Rect, Vec2 }
import ./geometry {
  Points, Region, Span, Vec, check_length, check_point, check_range, is_in_range, is_length,
  is_within, length2, length3, max_length,
}
import ./profile { Profile, profile_has_distance, profile_keeps_to_span }
import ./rounding {
  at_most, is_same, length2_is_number, length2_keeps_order, length3_is_number, length3_keeps_order,
  sums_keep_order,
}

// A cylinder has a radius and a height, and a torus has the radii of its ring and of its tube. An
// extrusion has a height. Copies of a solid share its profile, which may be large.
// `nothing` is what's left of a solid that was shrunk past its middle.
pub type Form =
  | sphere(F64)
  | box(Vec)
  | cylinder(F64, F64)
  | torus(F64, F64)
  | extrusion(Frozen<Profile>, F64)
  | revolution(Frozen<Profile>)
  | nothing

// What growing and shrinking have done to a solid. Each face has moved in by `inset`, which keeps
// the edges sharp and may leave no thickness. Then the whole surface has moved out by `outset`,
// which rounds them. A form with no edges needs no inset, and shrinks by a negative outset.
internal data Growth { inset: F64 = 0.0, outset: F64 = 0.0 }

// A form that has been placed in the world. `axes` has the directions of its own x, y and z.
internal data Solid {
  form: Form,
  center: Vec,
  axes: Mat3<F64>,
  growth: Growth = Growth {},
  material: Int = 0,

  // Whether it's been scaled or grown. Rounding may then have changed its thickness, so growing
  // allows some slack in deciding whether it vanishes.
  is_resized: Bool = false,

  // Whether a turn has ever left each axis along none of the world's. Rounding may then have bent
  // that axis a little, which the check for vast surfaces has to allow for.
  was_tilted: [Bool; 3] = [false; 3],
}
  // The axes have a length of 1, apart from what rounding has added over many rotations.
  where is_short(axes.x), is_short(axes.y), is_short(axes.z)

fn is_short(axis: Vec) -> Bool {
  -2.0 <= axis.x <= 2.0 and -2.0 <= axis.y <= 2.0 and -2.0 <= axis.z <= 2.0
}

internal fn Solid.new(form: Form) -> Solid {
  Solid { form, center: Vec.zero(), axes: Mat3.identity() }
}

internal spec fn Solid.is_valid(self) -> Bool {
  is_within(@center, max_length) and @form.is_valid() and @growth.is_valid()
}

spec fn Growth.is_valid(self) -> Bool {
  0.0 <= @inset <= max_length and -max_length <= @outset <= max_length
}

spec fn Form.is_valid(self) -> Bool {
  match self {
    :sphere(radius) => is_length(radius)
    :box(size) => is_length(size.x) and is_length(size.y) and is_length(size.z)
    :cylinder(a, b) | :torus(a, b) => is_length(a) and is_length(b)
    :extrusion(_, height) => is_length(height)
    :revolution(_) | :nothing => true
  }
}

internal fn Solid.check(self) {
  claim succeeds == @is_valid()

  check_point("a coordinate of a solid's center", @center)
  match @form {
    :sphere(radius) => check_length("a sphere's radius", radius)
    :box(size) => for axis in 0..3 { check_length("a box's size", size.component(axis)) }
    :cylinder(radius, height) => {
      check_length("a cylinder's radius", radius)
      check_length("a cylinder's height", height)
    }
    :torus(ring, tube) => {
      check_length("a torus's ring radius", ring)
      check_length("a torus's tube radius", tube)
    }
    :extrusion(_, height) => check_length("an extrusion's height", height)
    :revolution(_) | :nothing => {}
  }

  check_range("the amount to shrink by", @growth.inset, 0.0, max_length)
  check_range("the amount to grow by", @growth.outset, -max_length, max_length)
}

// Returns half of the least thickness, or none if that isn't known.
internal fn Form.depth(self) -> F64? {
  match self {
    :sphere(radius) | :torus(_, radius) => radius
    :box(size) => min(min(size.x, size.y), size.z) * 0.5
    :cylinder(radius, height) => min(radius, height * 0.5)
    :extrusion(_, _) | :revolution(_) | :nothing => none
  }
}

internal fn Solid.rotated(self, rotation: Mat3<F64>) -> Solid {
  axes = rotation.times(@axes)
  var was_tilted = @was_tilted
  for i, axis in [axes.x, axes.y, axes.z] {
    if [axis.x, axis.y, axis.z].count(part => part != 0.0) > 1 { was_tilted[i] = true }
  }

  Solid { ..self, center: rotation.apply(@center), axes, was_tilted }
}

internal fn Solid.scaled(self, factor: F64) -> Solid {
  form: Form = match @form {
    :sphere(radius) => :sphere(radius * factor)
    :box(size) => :box(size * factor)
    :cylinder(radius, height) => :cylinder(radius * factor, height * factor)
    :torus(ring, tube) => :torus(ring * factor, tube * factor)
    :extrusion(profile, height) => :extrusion(Frozen.of(profile.scaled(factor)), height * factor)
    :revolution(profile) => :revolution(Frozen.of(profile.scaled(factor)))
    :nothing => :nothing
  }

  growth = Growth { inset: @growth.inset * factor, outset: @growth.outset * factor }
  Solid { ..self, form, growth, center: @center * factor, is_resized: true }
}

// No point of the solid is further than this from its center, apart from its outset.
internal fn Solid.outer_radius(self) -> F64 {
  match @form {
    :sphere(radius) => radius
    :box(size) => size.length() * 0.5
    :cylinder(radius, height) => length2(radius, height * 0.5)
    :torus(ring, tube) => ring + tube
    :extrusion(profile, height) => Vec.of(profile.extent(), height * 0.5).length()
    :revolution(profile) => profile.extent().length()
    :nothing => 0.0
  }
}

internal fn Solid.distance(self, point: Vec) -> F64 { @distance_as(@form, point) }

// `form` is the solid's own.
inline fn Solid.distance_as(self, form: Form, point: Vec) -> F64 {
  form.distance(@growth.inset, @to_local(point)) - @growth.outset
}

// Returns `distance` for each point. Each form has a loop of its own, which is then vectorized.
internal simd fn Solid.distances(self, points: Points) -> List<F64> {
  claim result.size == points.xs.size
  claim every i, distance in result { identical(distance, @distance(points.at(i))) }

  match @form {
    :sphere(radius) => @distances_to(:sphere(radius), points)
    :box(size) => @distances_to(:box(size), points)
    :cylinder(radius, height) => @distances_to(:cylinder(radius, height), points)
    :torus(ring, tube) => @distances_to(:torus(ring, tube), points)
    :extrusion(_, _) | :revolution(_) | :nothing => @distances_to(@form, points)
  }
}

inline fn Solid.distances_to(self, form: Form, points: Points) -> List<F64> {
  require points.ys.size == points.xs.size, points.zs.size == points.xs.size

  claim result.size == points.xs.size
  claim every i, distance in result { identical(distance, @distance_as(form, points.at(i))) }

  var distances = List.filled(points.xs.size, 0.0)
  for i in 0..distances.size {
    distances[i] = @distance_as(form, vec3(points.xs[i], points.ys[i], points.zs[i]))
  }

  distances
}

// Returns the direction in which the distance grows. It's zero where there's none, as at the center
// of a sphere. `lower` is the same point, or one just across a surface where the distance is less.
internal fn Solid.gradient(self, point: Vec, lower: Vec) -> Vec {
  @axes.apply(@form.gradient(@growth.inset, @to_local(point), @to_local(lower)))
}

internal fn Solid.to_local(self, point: Vec) -> Vec {
  offset = point - @center
  vec3(along(@axes.x, offset), along(@axes.y, offset), along(@axes.z, offset))
}

fn along(axis: Vec, offset: Vec) -> F64 {
  offset.x * axis.x + offset.y * axis.y + offset.z * axis.z
}

inline fn Form.distance(self, inset: F64, local: Vec) -> F64 {
  // Apart from a profile, every form is its own mirror image on each axis.
  p = local.abs()
  match self {
    // Squaring loses the signs anyway, and it's quicker not to mirror the point.
    :sphere(radius) => length3(local.x, local.y, local.z) - radius
    :box(size) => {
      faces = box_faces(p, size, inset)
      corner3(faces.x, faces.y, faces.z)
    }
    :cylinder(radius, height) => {
      (wall, cap) = cylinder_faces(p, radius, height, inset)
      corner2(wall, cap)
    }
    :torus(ring, tube) => length2((length2(p.x, p.y) - ring).abs(), p.z) - tube
    :extrusion(profile, height) => {
      // A wall that's further away than the cap makes no difference.
      cap = p.z - height * 0.5
      corner2(profile.distance_down_to(local.xy(), min(cap, 0.0)), cap)
    }
    :revolution(profile) => profile.distance(unrevolved(local))
    :nothing => F64.infinity()
  }
}

// These two return the distances to a form's faces, from a point with no negative coordinate.
inline fn box_faces(p: Vec, size: Vec, inset: F64) -> Vec {
  p - size * 0.5 + vec3(inset, inset, inset)
}

inline fn cylinder_faces(p: Vec, radius: F64, height: F64, inset: F64) -> (F64, F64) {
  (length2(p.x, p.y) - radius + inset, p.z - height * 0.5 + inset)
}

// Returns a point's distance from the z axis, and its height.
inline fn unrevolved(local: Vec) -> Vec2 { vec2(length2(local.x.abs(), local.y.abs()), local.z) }

// These take the distances to faces that meet at right angles, and return the distance to the solid
// behind them all.
inline fn corner2(a: F64, b: F64) -> F64 {
  deepest = max(a, b)
  if deepest <= 0.0 { deepest } else { length2(max(a, 0.0), max(b, 0.0)) }
}

internal inline fn corner3(a: F64, b: F64, c: F64) -> F64 {
  deepest = max(max(a, b), c)
  if deepest <= 0.0 { deepest } else { length3(max(a, 0.0), max(b, 0.0), max(c, 0.0)) }
}

// Returns limits on `distance` anywhere in a region. This does the same operations in the same
// order, on the most extreme operands. Rounding never swaps the order of two results, so the limits
// hold exactly, with no margin for error.
internal fn Solid.span(self, region: Region) -> Span {
  (x, y, z) = @local_spans(region)
  span = @form.span(@growth.inset, x, y, z)
  Span { low: span.low - @growth.outset, high: span.high - @growth.outset }
}

// Returns limits on each coordinate of a region's points, along the solid's own axes.
internal inline fn Solid.local_spans(self, region: Region) -> (Span, Span, Span) {
  offsets = Region { low: region.low - @center, high: region.high - @center }
  (span_along(@axes.x, offsets), span_along(@axes.y, offsets), span_along(@axes.z, offsets))
}

fn span_along(axis: Vec, offsets: Region) -> Span {
  Span {
    low: along(axis, corner_toward(axis, offsets.high, offsets.low)),
    high: along(axis, corner_toward(axis, offsets.low, offsets.high)),
  }
}

fn corner_toward(axis: Vec, if_negative: Vec, otherwise: Vec) -> Vec {
  vec3(
    if axis.x < 0.0 { if_negative.x } else { otherwise.x },
    if axis.y < 0.0 { if_negative.y } else { otherwise.y },
    if axis.z < 0.0 { if_negative.z } else { otherwise.z },
  )
}

internal inline fn Form.span(self, inset: F64, x: Span, y: Span, z: Span) -> Span {
  near = vec3(x.abs().low, y.abs().low, z.abs().low)
  far = vec3(x.abs().high, y.abs().high, z.abs().high)
  match self {
    :sphere(_) | :box(_) | :cylinder(_, _) | :nothing => Span {
      low: @distance(inset, near),
      high: @distance(inset, far),
    }
    :torus(ring, tube) => torus_span(ring, tube, near, far)
    :extrusion(profile, height) => {
      wall = profile.span(Rect { low: vec2(x.low, y.low), high: vec2(x.high, y.high) })
      Span {
        low: corner2(wall.low, near.z - height * 0.5),
        high: corner2(wall.high, far.z - height * 0.5),
      }
    }
    :revolution(profile) => profile.span(Rect {
      low: vec2(length2(near.x, near.y), z.low),
      high: vec2(length2(far.x, far.y), z.high),
    })
  }
}

fn torus_span(ring: F64, tube: F64, near: Vec, far: Vec) -> Span {
  across = Span { low: length2(near.x, near.y) - ring, high: length2(far.x, far.y) - ring }.abs()
  Span { low: length2(across.low, near.z) - tube, high: length2(across.high, far.z) - tube }
}

fn Form.gradient(self, inset: F64, local: Vec, lower: Vec) -> Vec {
  (p, signs) = (local.abs(), local.map(x => if x < 0.0 { -1.0 } else { 1.0 }))
  match self {
    :sphere(_) => p.normalize_or_zero() * signs
    :box(size) => corner_gradient(box_faces(p, size, inset)) * signs
    :cylinder(radius, height) => {
      (wall, cap) = cylinder_faces(p, radius, height, inset)
      revolved(corner_gradient(vec3(wall, -F64.infinity(), cap)), p) * signs
    }
    :torus(ring, _) =>
      revolved(vec3(length2(p.x, p.y) - ring, 0.0, p.z).normalize_or_zero(), p) * signs
    :extrusion(profile, height) => {
      // The wall wins a tie, so the floor is just under the cap.
      cap = p.z - height * 0.5
      floor = min(cap, 0.0).nextafter(-F64.infinity())
      shares =
        corner_gradient(vec3(profile.distance_down_to(local.xy(), floor), -F64.infinity(), cap))
      wall = if shares.x == 0.0 { Vec2.zero() } else { profile.gradient(local.xy(), lower.xy()) }
      Vec.of(wall * shares.x, shares.z * signs.z)
    }
    :revolution(profile) => {
      flat = profile.gradient(unrevolved(local), unrevolved(lower))
      revolved(vec3(flat.x, 0.0, flat.y), local)
    }
    :nothing => Vec.zero()
  }
}

// `faces` has the distance to the face that's across each axis.
fn corner_gradient(faces: Vec) -> Vec {
  if faces.max(Vec.zero()).normalize() is some(outward) { return outward }

  if faces.x >= faces.y and faces.x >= faces.z {
    vec3(1.0, 0.0, 0.0)
  } else if faces.y >= faces.z {
    vec3(0.0, 1.0, 0.0)
  } else {
    vec3(0.0, 0.0, 1.0)
  }
}

// Turns a direction in the xz plane about the z axis, into the plane of `p`.
fn revolved(direction: Vec, p: Vec) -> Vec {
  Vec.of(vec2(p.x, p.y).normalize_or_zero() * direction.x, direction.z)
}
