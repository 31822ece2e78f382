// A plain model of shapes, which shares no code with the package. The package moves each solid into
// place as a shape is built. This keeps the calls that were made, and moves the point back instead.

import sdfmesh { Outline, Shape, Vec, vec }
import ./drawings { distance_to_outline, distance_to_revolution, radius_of }

pub type Recipe =
  | sphere(F64)
  | box(Vec)
  | cylinder(F64, F64)
  | torus(F64, F64)
  | extrude(Outline, F64)
  | revolve(Outline)
  | union(Recipe, Recipe, F64)
  | intersection(Recipe, Recipe, F64)
  | difference(Recipe, Recipe, F64)
  | shell(Recipe, F64)
  | grown(Recipe, F64)
  | moved(Recipe, Vec)
  | rotated(Recipe, Vec, F64)
  | scaled(Recipe, F64)
  | repeated(Recipe, Int, Vec)
  | repeated_around(Recipe, Int, Vec)
  | with_material(Recipe, Int)

pub fn Recipe.build(self) -> Shape {
  match self {
    :sphere(radius) => sdfmesh.sphere(radius)
    :box(size) => sdfmesh.box(size)
    :cylinder(radius, height) => sdfmesh.cylinder(radius, height)
    :torus(ring, tube) => sdfmesh.torus(ring, tube)
    :extrude(loops, height) => sdfmesh.extrude(loops, height)
    :revolve(loops) => sdfmesh.revolve(loops)
    :union(a, b, blend) => a.build().union(b.build(), blend)
    :intersection(a, b, blend) => a.build().intersection(b.build(), blend)
    :difference(a, b, blend) => a.build().difference(b.build(), blend)
    :shell(inner, thickness) => inner.build().shell(thickness)
    :grown(inner, amount) => inner.build().grown(amount)
    :moved(inner, offset) => inner.build().moved(offset)
    :rotated(inner, axis, degrees) => inner.build().rotated(axis, degrees)
    :scaled(inner, factor) => inner.build().scaled(factor)
    :repeated(inner, count, offset) => inner.build().repeated(count, offset)
    :repeated_around(inner, count, axis) => inner.build().repeated_around(count, axis)
    :with_material(inner, material) => inner.build().with_material(material)
  }
}

pub fn Recipe.distance(self, p: Vec) -> F64 {
  match self {
    :sphere(radius) => p.length() - radius
    :box(size) => behind_faces(p.abs() - size / 2.0)
    :cylinder(radius, height) =>
      behind_faces(vec(p.xy().length() - radius, p.z.abs() - height / 2.0, -F64.infinity()))
    :torus(ring, tube) => (p.xy().length() - ring).hypot(p.z) - tube
    :extrude(loops, height) => behind_faces(
      vec(distance_to_outline(loops, p.xy()), p.z.abs() - height / 2.0, -F64.infinity())
    )
    :revolve(loops) => distance_to_revolution(loops, p)
    :union(a, b, blend) => rounded_min(a.distance(p), b.distance(p), blend)
    :intersection(a, b, blend) => -rounded_min(-a.distance(p), -b.distance(p), blend)
    :difference(a, b, blend) => -rounded_min(-a.distance(p), b.distance(p), blend)
    :shell(inner, thickness) if inner.is_filled_by_wall(thickness) => inner.distance(p)
    :shell(inner, thickness) => max(inner.distance(p), -inner.grown_distance(p, -thickness))
    :grown(inner, amount) => inner.grown_distance(p, amount)
    :moved(inner, offset) => inner.distance(p - offset)
    :rotated(inner, axis, degrees) => inner.distance(turned(p, axis, -degrees))
    :scaled(inner, factor) => inner.distance(p / factor) * factor
    :repeated(inner, count, offset) =>
      least(seen_from_row(p, count, offset).map(q => inner.distance(q)))
    :repeated_around(inner, count, axis) =>
      least(seen_from_ring(p, count, axis).map(q => inner.distance(q)))
    :with_material(inner, _) => inner.distance(p)
  }
}

fn Recipe.grown_distance(self, p: Vec, amount: F64) -> F64 {
  if amount < 0.0 and @shrunk_distance(p, -amount) is some(distance) { return distance }

  @distance(p) - amount
}

// Returns the true distance to what's at least `depth` inside the shape, which is infinite if
// nothing is. It's none for a shape that goes by estimates.
fn Recipe.shrunk_distance(self, p: Vec, depth: F64) -> F64? {
  match self {
    :sphere(radius) | :torus(_, radius) if depth > radius => F64.infinity()
    :box(size) if 2.0 * depth > least([size.x, size.y, size.z]) => F64.infinity()
    :cylinder(radius, height) if depth > min(radius, height / 2.0) => F64.infinity()
    :sphere(radius) => Recipe.sphere(radius - depth).distance(p)
    :torus(ring, tube) => Recipe.torus(ring, tube - depth).distance(p)
    :box(size) => Recipe.box(size.map(side => side - 2.0 * depth)).distance(p)
    :cylinder(radius, height) => Recipe.cylinder(radius - depth, height - 2.0 * depth).distance(p)
    :grown(inner, amount) if amount <= depth => inner.shrunk_distance(p, depth - amount)
    :grown(inner, amount) => (try inner.shrunk_distance(p, 0.0)) - (amount - depth)
    :shell(inner, thickness) if inner.is_filled_by_wall(thickness) =>
      inner.shrunk_distance(p, depth)
    :moved(inner, offset) => inner.shrunk_distance(p - offset, depth)
    :rotated(inner, axis, degrees) => inner.shrunk_distance(turned(p, axis, -degrees), depth)
    :scaled(inner, factor) => (try inner.shrunk_distance(p / factor, depth / factor)) * factor
    :with_material(inner, _) | :repeated(inner, 1, _) | :repeated_around(inner, 1, _) =>
      inner.shrunk_distance(p, depth)
    else => none
  }
}

// A cavity that would be only a point, a line or a plane doesn't count.
fn Recipe.is_filled_by_wall(self, thickness: F64) -> Bool {
  @shrunk_distance(Vec.zero(), thickness + 1e-13) == F64.infinity()
}

// Returns the material of the part whose surface is nearest. If others are within `slack` of being
// as near, it returns theirs too, since the model doesn't round as the package does.
pub fn Recipe.materials(self, p: Vec, slack: F64) -> List<Int> {
  match self {
    :sphere(_) | :box(_) | :cylinder(_, _) | :torus(_, _) | :extrude(_, _) | :revolve(_) => [0]
    :union(a, b, _) => nearest([a.seen(p, 1.0, slack), b.seen(p, 1.0, slack)], slack)
    :intersection(a, b, _) => nearest([a.seen(p, -1.0, slack), b.seen(p, -1.0, slack)], slack)
    :difference(a, b, _) => nearest([a.seen(p, -1.0, slack), b.seen(p, 1.0, slack)], slack)
    :shell(inner, _) | :grown(inner, _) => inner.materials(p, slack)
    :moved(inner, offset) => inner.materials(p - offset, slack)
    :rotated(inner, axis, degrees) => inner.materials(turned(p, axis, -degrees), slack)
    :scaled(inner, factor) => inner.materials(p / factor, slack / factor)
    :repeated(inner, count, offset) =>
      nearest(seen_from_row(p, count, offset).map(q => inner.seen(q, 1.0, slack)), slack)
    :repeated_around(inner, count, axis) =>
      nearest(seen_from_ring(p, count, axis).map(q => inner.seen(q, 1.0, slack)), slack)
    :with_material(_, material) => [material]
  }
}

data Part { distance: F64, materials: List<Int> }

// `sign` is -1 for a part that limits the shape from outside.
fn Recipe.seen(self, p: Vec, sign: F64, slack: F64) -> Part {
  Part { distance: @distance(p) * sign, materials: @materials(p, slack) }
}

fn nearest(parts: [Part], slack: F64) -> List<Int> {
  limit = least(parts.map(part => part.distance)) + slack
  parts.filter(part => part.distance <= limit).flat_map(part => part.materials)
}

// No point of the shape is further than this from the origin.
pub fn Recipe.radius(self) -> F64 {
  match self {
    :sphere(radius) => radius
    :box(size) => size.length() / 2.0
    :cylinder(radius, height) => radius.hypot(height / 2.0)
    :torus(ring, tube) => ring + tube
    :extrude(loops, height) => radius_of(loops).hypot(height / 2.0)
    :revolve(loops) => radius_of(loops)
    :union(a, b, blend) => max(a.radius(), b.radius()) + blend
    :intersection(a, b, _) => min(a.radius(), b.radius())
    :difference(inner, _, _) | :shell(inner, _) | :with_material(inner, _) => inner.radius()
    :rotated(inner, _, _) | :repeated_around(inner, _, _) => inner.radius()
    :grown(inner, amount) => inner.radius() + max(amount, 0.0)
    :moved(inner, offset) => inner.radius() + offset.length()
    :scaled(inner, factor) => inner.radius() * factor
    :repeated(inner, count, offset) => inner.radius() + offset.length() * F64(count - 1)
  }
}

// `faces` has the distances to three faces that meet at right angles.
fn behind_faces(faces: Vec) -> F64 {
  faces.max(Vec.zero()).length() + min(max(faces.x, max(faces.y, faces.z)), 0.0)
}

fn rounded_min(a: F64, b: F64, radius: F64) -> F64 {
  if radius == 0.0 { return min(a, b) }

  max(radius, min(a, b)) - max(radius - a, 0.0).hypot(max(radius - b, 0.0))
}

fn least(distances: [F64]) -> F64 { distances.min() else panic("there's at least one copy") }

// These two return where a point is, as each copy sees it.
fn seen_from_row(p: Vec, count: Int, offset: Vec) -> List<Vec> {
  List.filled_by(count, i => p - offset * F64(i))
}

fn seen_from_ring(p: Vec, count: Int, axis: Vec) -> List<Vec> {
  List.filled_by(count, i => turned(p, axis, -360.0 * F64(i) / F64(count)))
}

// Rodrigues' formula.
fn turned(p: Vec, axis: Vec, degrees: F64) -> Vec {
  (unit, angle) = (axis / axis.length(), degrees.to_radians())
  p * angle.cos() + unit.cross(p) * angle.sin() + unit * unit.dot(p) * (1.0 - angle.cos())
}
