import random
import /sdfmesh { box, extrude, revolve, vec, vec2 }
import /tests/drawings { bracket, drawn, rectangle }
import /tests/generated { any_point, any_shape, cube }

test "a search that runs out of blocks reports its side" {
  // Nothing is left of this, but that takes a look at each point near its faces.
  brick = box(vec(4.0, 4.0, 4.0))
  nothing = brick.difference(brick)
  grid = Grid(cube(1.0), 0.3)
  expect is_cut(nothing, grid, nothing.reach(), :high_x, 20)
  expect not is_cut(nothing, grid, nothing.reach(), :high_x, max_blocks)
}

test "no point of a shape is out of its reach" (seed: u32) {
  var rng = random.new(seed)
  shape = any_shape(edit rng)
  reach = shape.reach()
  for _ in 0..200 {
    point = any_point(edit rng, 3.0)
    expect reach.has(point) or shape.distance(point) >= 0.0
  }
}

// The faces that touch have trillions of grid points, so they can't be tried one by one.
test "an upright outline that touches its region is cleared in a few blocks" {
  region = Region { low: vec(0.0, 0.0, -1.0), high: vec(4.0, 3.0, 1.0) }
  part = extrude([bracket()], 2.0)
  trimmed =
    box(vec(8.0, 6.0, 2.0)).difference(extrude([rectangle(-9.0, -9.0, 9.0, 9.0), bracket()], 3.0))
  (shape, grid) = (each(part, trimmed), Grid(region, 1e-6))
  expect not is_cut(shape, grid, shape.reach(), each(Side.all), 1000)
}

test "teeth that touch their region are cleared in a few blocks, extruded or revolved" {
  var teeth = drawn([(10.0, 0.0), (0.0, 0.0)])
  for i in 0..=100 { teeth.push(vec2(F64(i) / 10.0, 1.0 + F64(i % 2))) }

  grid = Grid(Region { low: vec(-11.0, -11.0, 0.0), high: vec(11.0, 11.0, 2.0) }, 1e-6)
  upright = extrude([teeth], 5.0).rotated(vec(1.0, 0.0, 0.0), 90.0)
  shape = each(upright, revolve([teeth]))
  expect not is_cut(shape, grid, shape.reach(), each(Side.low_z, Side.high_z), 1000)
}
