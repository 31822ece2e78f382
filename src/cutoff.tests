import random
import /sdfmesh { box, vec }
import /tests/generated { any_point, any_shape, cube }

test "a search that runs out of blocks reports its side" {
  // Nothing is left of this, but that takes a look at each point near its faces.
  brick = box(vec(4.0, 4.0, 4.0))
  nothing = brick.difference(brick)
  grid = Grid(cube(1.0), 0.3)
  expect is_cut(nothing, grid, nothing.reach(), :high_x, 20)
  expect not is_cut(nothing, grid, nothing.reach(), :high_x, max_blocks)
}

test "no point of a shape is out of its reach" (seed: u32) {
  var rng = random.new(seed)
  shape = any_shape(edit rng)
  reach = shape.reach()
  for _ in 0..200 {
    point = any_point(edit rng, 3.0)
    expect reach.has(point) or shape.distance(point) >= 0.0
  }
}
