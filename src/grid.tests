import random

fn region_to(x: F64, y: F64, z: F64) -> Region { Region { low: Vec.zero(), high: vec3(x, y, z) } }

test "the last cell ends where the region does" {
  grid = Grid(region_to(1.0, 1.25, 0.0001), 0.5)
  expect grid.cells == [2, 3, 1]
  expect grid.cell_region([1, 2, 0]) == Region { low: vec3(0.5, 1.0, 0.0), high: grid.region.high }
}

test "rounding doesn't add a layer of slivers" {
  expect Grid(region_to(0.1 + 0.2, 0.7, 1.1), 0.1).cells == [3, 7, 11]
}

test "the planes go on past the region" {
  expect Grid(region_to(1.0, 1.25, 1.0), 0.5).point([-2, 4, 3]) == vec3(-1.0, 1.75, 1.5)
}

test "the last cell has some width, even in the finest grid" (seed: u32) {
  var rng = random.new(seed)
  low = vec3(-rng.float(), -rng.float(), rng.float() * 0.5)
  grid = Grid(Region { low, high: vec3(1.0, 1.0, 1.0) }, 1e-11)
  for axis in 0..3 {
    width = 1.0 - grid.plane(axis, grid.cells[axis] - 1)
    expect 0.0 < width < 1.002e-11
  }
}

test "a bad cell size is refused" {
  cell_size = each(0.0, -1.0, 1e-12, F64.nan(), F64.infinity())
  expect Grid(region_to(1.0, 1.0, 1.0), cell_size) fails OutOfRange { .. }
}

test "a region that's empty, inside out or endless is refused" {
  y = each(0.0, -1.0, F64.nan(), F64.infinity())
  expect Grid(region_to(1.0, y, 1.0), 0.5) fails OutOfRange { .. }
}
