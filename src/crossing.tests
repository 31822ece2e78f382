import random
import vectors { vec3 }
import /sdfmesh { box, sphere }
import /tests/generated { any_point, any_shape }

fn end_at(shape: Shape, start: Vec, axis: Axis, at: F64) -> End {
  End { at, distance: shape.distance(with_component(start, axis, at)) }
}

fn between(shape: Shape, start: Vec, axis: Axis, inside: F64, outside: F64) -> Crossing {
  var scratch = Scratch()
  (first, second) = (end_at(shape, start, axis, inside), end_at(shape, start, axis, outside))
  find(shape, start, axis, first, second, edit scratch)
}

test "a crossing has the surface's place, normal and material" {
  sign = each(1.0, -1.0)
  crossing = between(sphere(5.0).with_material(7), vec3(3.0, 0.0, 0.0), 1, sign, sign * 9.0)
  expect (crossing.point - vec3(3.0, sign * 4.0, 0.0)).length() < 1e-6
  expect (crossing.normal - vec3(0.6, sign * 0.8, 0.0)).length() < 1e-6
  expect crossing.material == 7
}

test "an edge may end on the surface" {
  crossing = between(box(vec3(2.0, 2.0, 2.0)), Vec.zero(), 2, 0.5, 1.0)
  expect crossing.point == vec3(0.0, 0.0, 1.0) and crossing.normal == vec3(0.0, 0.0, 1.0)
}

test "an edge that runs along one face finds the face that it crosses" {
  floor = box(vec3(8.0, 2.0, 8.0)).moved(vec3(0.0, -1.0, 0.0))
  crossing = between(floor.union(box(vec3(0.6, 4.0, 4.0))), Vec.zero(), 0, 0.0, 1.0)
  expect crossing.point.x.is_near(0.3, 1e-6) and crossing.normal == vec3(1.0, 0.0, 0.0)
}

test "an edge along a face that rounding has tilted finds the face that it crosses" {
  floor = box(vec3(8.0, 2.0, 8.0)).moved(vec3(0.0, -1.0, 0.0))
  tilted = floor.rotated(vec3(0.0, 0.0, 1.0), each(1e-15, -1e-15))
  crossing = between(tilted.union(box(vec3(0.6, 4.0, 4.0))), Vec.zero(), 0, 0.0, 1.0)
  expect crossing.point.x.is_near(0.3, 1e-6) and crossing.normal == vec3(1.0, 0.0, 0.0)
}

test "an edge just inside one face, then just outside another, finds the face that it crosses" {
  floor = box(vec3(8.0, 2.0, 8.0)).moved(vec3(0.0, -1.0, 0.0))
  post = box(vec3(0.6, 4.0, 4.0)).with_material(7)
  crossing = between(floor.union(post), vec3(0.0, 1e-12, 2.0 - 1e-12), 0, 0.0, 1.0)
  expect crossing.point.x.is_near(0.3, 1e-6) and crossing.normal == vec3(1.0, 0.0, 0.0)
  expect crossing.material == 7
}

test "a crossing is on its edge and on the surface" (seed: u32) {
  var rng = random.new(seed)
  shape = any_shape(edit rng)
  for _ in 0..20 {
    (start, axis) = (any_point(edit rng, 1.0), rng.below(3))
    inside = end_at(shape, start, axis, start.component(axis))
    outside = end_at(shape, start, axis, inside.at + rng.float() * 2.0 - 1.0)
    if inside.distance >= 0.0 or outside.distance < 0.0 { continue }

    point = between(shape, start, axis, inside.at, outside.at).point
    expect with_component(point, axis, inside.at) == start
    expect min(inside.at, outside.at) <= point.component(axis) <= max(inside.at, outside.at)
    expect shape.distance(point).abs() < 1e-6
  }
}
