import random
import sdfmesh { CutOff, Region, Shape, Side, Vec, box, cylinder, mesh, mesh_clipped, sphere, vec }
import ./generated { any_point, cube }
import ./measuring { is_closed, volume }

test "a shape that sticks out is refused, or else left open" {
  rod = cylinder(0.5, 4.0)
  expect mesh(rod, cube(1.0), 0.25) fails CutOff { sides: [:low_z, :high_z] }

  tube = mesh_clipped(rod, cube(1.0), 0.25)
  expect tube.cut_sides == [:low_z, :high_z] and not is_closed(tube)
}

test "a shape that swallows the region is reported, though it has no surface there" {
  nothing = mesh_clipped(sphere(9.0), cube(1.0), 0.25)
  expect nothing.quads.is_empty() and nothing.cut_sides == Side.all
}

test "a part that's wholly outside the region is reported, however far away" {
  moon = sphere(0.5).moved(vec(0.0, -each(3.0, 1e9, 1e29), 0.0))
  expect mesh(sphere(0.5).union(moon), cube(1.0), 0.25) fails CutOff { sides: [:low_y] }
}

test "a part is reported even where the grid's planes are too far away to be told apart" {
  start = each(1e13, 1e14, 1e15, 1e16, 1e17, 1e18)
  for i in 0..50 {
    moon = sphere(0.5).moved(vec(start * (1.0 + F64(i) * 0.00137), 0.0, 0.0))
    expect mesh(moon, cube(2.0), 0.3) fails CutOff { sides: [:high_x] }
  }
}

test "a far part is reported at each side that it's past" {
  moon = sphere(0.5).moved(vec(-5.0, each(5.0, 1e9, 1e29), 0.0))
  expect mesh(moon, cube(1.0), 0.25) fails CutOff { sides: [:low_x, :high_y] }
}

test "a thin, wide floor below the region is reported" {
  floor = box(vec(1e6, 1e6, 0.3)).moved(vec(0.0, 0.0, -5.0))
  expect mesh(floor, cube(1.0), 0.25) fails CutOff {
    sides: [:low_x, :high_x, :low_y, :high_y, :low_z],
  }
}

test "a fillet or a grown surface that reaches past the solids is reported" {
  expect mesh(sphere(0.1).grown(1.0), cube(1.0), 0.25) fails CutOff { .. }
  expect mesh(sphere(0.1).union(sphere(0.1), blend: 4.0), cube(1.0), 0.25) fails CutOff { .. }
}

test "a shape that just touches the region's faces isn't cut off" {
  brick = mesh(box(vec(2.0, 2.0, 2.0)), cube(1.0), 0.25)
  expect is_closed(brick) and volume(brick).is_near(8.0, 1e-6)
  expect is_closed(mesh(sphere(1.0), cube(1.0), 0.25))
}

test "a ring of posts that's just as tall as the region isn't cut off" {
  post = cylinder(0.2, 2.0).moved(vec(0.6, 0.0, 0.0))
  expect is_closed(mesh(post.repeated_around(8, vec(0.0, 0.0, 1.0)), cube(1.0), 0.125))
}

test "turning a shape about x, y or z never takes it past the sides that it touches there" (
  seed: u32,
) {
  var rng = random.new(seed)
  up = [vec(1.0, 0.0, 0.0), vec(0.0, 1.0, 0.0), vec(0.0, 0.0, 1.0)][rng.below(3)]
  across = vec(1.0, 1.0, 1.0) - up
  (bottom, height) = (F64(rng.between(-40, 40)) / 4.0, F64(rng.between(1, 12)) / 4.0)
  var post = box(across + up * height).moved(across * 0.25 + up * (bottom + height / 2.0))
  for _ in 0..rng.between(1, 3) {
    post = post.rotated(up * (rng.float() * 200.0 - 100.0), rng.float() * 720.0 - 360.0)
  }

  region = Region { low: up * bottom - across * 2.0, high: up * (bottom + height) + across * 2.0 }
  expect mesh_clipped(post, region, 0.5).cut_sides.is_empty()
}

test "a cutter may reach outside the region" {
  slab = box(vec(1e30, 1e30, 1.0))
  expect is_closed(mesh(sphere(0.9).intersection(slab), cube(1.0), 0.25))
  expect is_closed(mesh(sphere(0.9).difference(cylinder(0.3, 100.0)), cube(1.0), 0.25))
}

test "a vast cutter isn't a cut, even if what it cuts is tilted" {
  size = each(1e6, 1e15, 1e18, 1e30)
  (ball, slab) = (sphere(0.9).rotated(vec(1.0, 2.0, 3.0), 37.0), box(vec(size, size, 0.6)))
  shape = each(ball.difference(slab), ball.intersection(slab), slab.intersection(ball))
  expect is_closed(mesh(shape, cube(1.0), 0.25))
}

test "what's left where two vast, tilted rods cross isn't cut off" {
  rod = cylinder(0.5, each(1e6, 1e14, 1e30)).rotated(vec(1.0, 2.0, 3.0), 40.0)
  expect is_closed(mesh(rod.intersection(rod.rotated(vec(1.0, 0.0, 0.0), 90.0)), cube(2.0), 0.1))
}

// Three slabs that meet in a small, slanted brick at the origin, however wide they are.
fn crossed_slabs(widths: Vec, tilts: [Vec; 3]) -> Shape {
  first = box(vec(1.0, widths.x, widths.x)).rotated(tilts[0], 15.0)
  second = box(vec(widths.y, 1.0, widths.y)).rotated(tilts[1], 15.0)
  first.intersection(second).intersection(box(vec(widths.z, widths.z, 1.0)).rotated(tilts[2], 15.0))
}

test "the report goes by what's left of a shape, however vast its solids are" (seed: u32) {
  set_time_limit(120s)
  var rng = random.new(seed)
  tilts = [any_point(edit rng, 1.0), any_point(edit rng, 1.0), any_point(edit rng, 1.0)]
  widths = Vec.zero().map(_ => 10.0.powi(rng.between(2, 29)))
  (axis, angle) = (any_point(edit rng, 1.0), rng.float() * 360.0)
  region = Region { low: any_point(edit rng, 0.9) - 1.0, high: any_point(edit rng, 0.9) + 1.0 }
  modest = crossed_slabs(vec(20.0, 20.0, 20.0), tilts).rotated(axis, angle)
  vast = crossed_slabs(widths, tilts).rotated(axis, angle)
  expect mesh_clipped(vast, region, 0.3).cut_sides == mesh_clipped(modest, region, 0.3).cut_sides
}

test "solids that only overlap once they're grown are found outside the region" {
  (left, right) = (sphere(0.5).moved(vec(4.0, 0.0, 0.0)), sphere(0.5).moved(vec(6.0, 0.0, 0.0)))
  lens = each(left.grown(0.7).intersection(right.grown(0.7)), left.intersection(right).grown(0.7))
  expect mesh(lens, cube(1.0), 0.25) fails CutOff { sides: [:high_x] }
}

test "the report names the sides" {
  expect "{CutOff { sides: [:low_x, :high_z] }}" == "the region cuts off the shape at low_x, high_z"
}
