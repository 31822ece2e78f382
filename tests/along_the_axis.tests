import math { pi }
import sdfmesh { BadOutline, Outline, Place, extrude, mesh, revolve, vec, vec2 }
import ./drawings { drawn, rectangle }
import ./generated { cube }

test "a thin tip leaves a cone" {
  cone = revolve([drawn([(0.0, 0.0), (3.0, 0.0), (1e-13, 4.0), (0.0, 5.0)])])
  (z, expected) = each((2.0, -1.2), (4.5, 0.5), (5.0, 1.0))
  expect cone.distance(vec(0.0, 0.0, z)).is_near(expected, 1e-12)

  plain = revolve([drawn([(0.0, 0.0), (3.0, 0.0), (0.0, 4.0)])])
  expect mesh(cone, cube(4.5), 0.5) == mesh(plain, cube(4.5), 0.5)
}

test "a computed teardrop is solid" {
  angles = List.filled_by(401, i => pi * F64(i) / 400.0)
  drop = revolve([angles.map(a => vec2(a.sin() * (a / 2.0).sin().powi(5), a.cos()))])
  expect drop.distance(vec(0.0, 0.0, 0.0)).is_near(-0.162630776151645, 1e-12)
}

test "a spire ends where it comes within the tolerance" {
  slope = List.filled_by(21, i => vec2(3.0 * (1.0 - F64(i) / 20.0).powi(2), F64(i) / 2.0))
  spire = revolve([drawn([(0.0, 0.0)]) + slope], tolerance: 0.01)
  expect spire.distance(vec(0.0, 0.0, 1.0)).is_near(-1.0, 1e-12)
  expect spire.distance(vec(0.0, 0.0, 10.0)).is_near(0.5, 1e-12)
}

test "a loop within a loop may be a cavity on the axis, but can't be extruded" {
  loops: Outline = [rectangle(0.0, -2.0, 2.0, 2.0), rectangle(0.0, -1.0, 1.0, 1.0)]
  expect revolve(loops).distance(vec(0.0, 0.0, 0.0)) == 1.0
  expect revolve(loops).distance(vec(0.0, 0.0, 1.5)) == -0.5
  expect extrude(loops, 1.0) fails BadOutline.sides_meet(_, _)
}

test "so may a loop that goes around twice, by way of the axis" {
  coil = revolve([drawn([(0.0, 7.0), (0.0, 4.0), (4.0, 6.0), (0.0, 8.0), (0.0, 6.0), (1.0, 5.0)])])
  expect coil.distance(vec(0.3, 0.0, 6.0)) > 0.0 and coil.distance(vec(2.0, 0.0, 6.0)) < 0.0
}

test "a notch may reach the axis" {
  notched = drawn([(0.0, 0.0), (2.0, 0.0), (0.0, 1.0), (2.0, 2.0), (0.0, 2.0)])
  expect revolve([notched]).distance(vec(0.0, 0.0, 0.25)) == -0.25
}

test "two other sides may not meet on the axis" {
  lower = drawn([(0.0, 0.0), (2.0, 0.0), (0.0, 1.0)])
  upper = drawn([(0.0, 1.0), (2.0, 2.0), (0.0, 2.0)])
  expect revolve([lower, upper]) fails BadOutline.sides_meet(
    Place { loop_index: 0, index: 1 },
    Place { loop_index: 1, index: 0 },
  )
}

test "a loop may not lie wholly on the axis" {
  sliver = drawn([(0.0, 0.0), (0.005, 1.0), (0.0, 2.0)])
  expect revolve([sliver], tolerance: 0.01) fails BadOutline.sides_meet(_, _)
}
