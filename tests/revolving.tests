// Checks the solids that `revolve` makes, including those with sides along the axis.

import math { pi }
import random
import sdfmesh {
  BadOutline, CutOff, OutOfRange, Outline, Region, Shape, box, cylinder, extrude, mesh, revolve,
  vec, vec2,
}
import ./drawings { any_section, distance_to_revolution, drawn, rectangle }
import ./generated { any_point, cube }
import ./measuring { has_vertex_at, is_closed, middle, volume }

fn cone() -> Shape { revolve([drawn([(0.0, 0.0), (3.0, 0.0), (0.0, 4.0)])]) }

test "a cone's distance is to its base or its slope, and not to its axis" {
  expect cone().distance(vec(0.0, 0.0, 1.0)) == -1.0
  expect cone().distance(vec(0.0, 0.0, 2.0)).is_near(-1.2, 1e-12)
  expect cone().distance(vec(0.0, 0.0, 5.0)).is_near(1.0, 1e-12)
  expect cone().distance(vec(3.0, 4.0, 0.0)).is_near(2.0, 1e-12)
  expect cone().shell(0.5).distance(vec(0.0, 0.0, 2.0)).is_near(0.7, 1e-12)
  expect cone().scaled(10.0).distance(vec(0.0, 0.0, 20.0)).is_near(-12.0, 1e-12)
}

test "a cone's mesh is closed, and has its volume and its tip" {
  part = mesh(cone(), Region { low: vec(-4.0, -4.0, -1.0), high: vec(4.0, 4.0, 5.0) }, 0.1)
  expect is_closed(part) and volume(part).is_near(37.70, 0.377)
  expect has_vertex_at(part, vec(0.0, 0.0, 4.0), 0.01)
}

test "a revolved rectangle is a cylinder, however many sides lie along the axis" (seed: u32) {
  var rng = random.new(seed)
  can = revolve([rectangle(0.0, -1.0, 2.0, 1.0) + drawn([(0.0, 0.5), (-0.0, 0.0)])[..rng.below(3)]])
  expect can.distance(vec(0.0, 0.0, 0.0)) == -1.0
  for _ in 0..50 {
    point = any_point(edit rng, 3.0)
    expect can.distance(point).is_near(cylinder(2.0, 2.0).distance(point), 1e-12)
  }
}

test "a revolved rectangle may touch its region, and its shell has no tube along the axis" {
  can = revolve([rectangle(0.0, -1.0, 2.0, 1.0)])
  expect mesh(can.shell(0.5), cube(3.0), 0.25).quads.size == 1292
  expect mesh(cylinder(2.0, 2.0).shell(0.5), cube(3.0), 0.25).quads.size == 1292
  expect is_closed(mesh(can, Region { low: vec(-2.0, -2.0, -1.0), high: vec(2.0, 2.0, 1.0) }, 0.25))
}

test "a point on the axis has its true distance" (seed: u32, is_aligned: Bool) {
  var rng = random.new(seed)
  section = any_section(edit rng, is_aligned)
  part = revolve(section)
  for step in -12..=12 {
    point = vec(0.0, 0.0, F64(step) / 8.0)
    expect part.distance(point).is_near(distance_to_revolution(section, point), 1e-12)
  }
}

test "a ring that goes around the region is cut off at four sides" {
  expect mesh(revolve([rectangle(5.0, 0.0, 6.0, 1.0)]), cube(2.0), 0.25) fails CutOff {
    sides: [:low_x, :high_x, :low_y, :high_y],
  }
}

test "a countersunk hole has the cutter's material" {
  set_time_limit(120s)
  cutter = revolve([drawn([(0.0, -2.0), (1.0, -2.0), (1.0, 0.0), (3.0, 2.0), (0.0, 2.0)])])
  plate = box(vec(10.0, 10.0, 2.0)).with_material(1).difference(cutter.with_material(2))
  part = mesh(plate, Region { low: vec(-6.0, -6.0, -2.0), high: vec(6.0, 6.0, 2.0) }, 0.1)
  expect is_closed(part) and volume(part).is_near(189.53, 0.1)
  for quad in part.quads {
    center = middle(part, quad)
    if cutter.distance(center) > 0.1 { expect quad.material == 1 }
    if center.xy().length() < 3.0 and center.z.abs() < 0.9 { expect quad.material == 2 }
  }
}

test "a coordinate can't be scaled out of range" {
  expect cone().scaled(1e15).scaled(1e15) fails OutOfRange { .. }
}

test "a point with a NaN in it has no distance" {
  point = each(vec(F64.nan(), 0.0, 0.0), vec(0.0, 0.0, F64.nan()))
  expect each(cone(), extrude([rectangle(0.0, 0.0, 1.0, 1.0)], 1.0)).distance(point).is_nan()
}

test "a thin tip leaves a cone" {
  cone = revolve([drawn([(0.0, 0.0), (3.0, 0.0), (1e-13, 4.0), (0.0, 5.0)])])
  (z, expected) = each((2.0, -1.2), (4.5, 0.5), (5.0, 1.0))
  expect cone.distance(vec(0.0, 0.0, z)).is_near(expected, 1e-12)

  plain = revolve([drawn([(0.0, 0.0), (3.0, 0.0), (0.0, 4.0)])])
  expect mesh(cone, cube(4.5), 0.5) == mesh(plain, cube(4.5), 0.5)
}

test "a computed teardrop is solid" {
  angles = List.filled_by(401, i => pi * F64(i) / 400.0)
  drop = revolve([angles.map(a => vec2(a.sin() * (a / 2.0).sin().powi(5), a.cos()))])
  expect drop.distance(vec(0.0, 0.0, 0.0)).is_near(-0.162630776151645, 1e-12)
}

test "a loop within a loop may be a cavity on the axis, but can't be extruded" {
  loops: Outline = [rectangle(0.0, -2.0, 2.0, 2.0), rectangle(0.0, -1.0, 1.0, 1.0)]
  expect revolve(loops).distance(vec(0.0, 0.0, 0.0)) == 1.0
  expect revolve(loops).distance(vec(0.0, 0.0, 1.5)) == -0.5
  expect extrude(loops, 1.0) fails BadOutline.sides_meet(_, _)
}

test "a loop that goes around twice, by way of the axis, leaves a cavity" {
  coil = revolve([drawn([(0.0, 7.0), (0.0, 4.0), (4.0, 6.0), (0.0, 8.0), (0.0, 6.0), (1.0, 5.0)])])
  expect coil.distance(vec(0.3, 0.0, 6.0)) > 0.0 and coil.distance(vec(2.0, 0.0, 6.0)) < 0.0
}

test "a notch may reach the axis" {
  notched = drawn([(0.0, 0.0), (2.0, 0.0), (0.0, 1.0), (2.0, 2.0), (0.0, 2.0)])
  expect revolve([notched]).distance(vec(0.0, 0.0, 0.25)) == -0.25
}
