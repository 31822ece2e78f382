import random
import sdfmesh { Region, box, mesh, mesh_clipped, sphere, vec }
import ./generated { any_grid, any_point, any_shape, cube }
import ./measuring { is_closed }

test "skipping empty blocks changes nothing, down to the order of the vertices" (seed: u32) {
  set_time_limit(120s)
  var rng = random.new(seed)
  shape = any_shape(edit rng)
  (region, cell_size) = any_grid(edit rng)
  quick = mesh_clipped(shape, region, cell_size)
  slow = mesh_clipped(shape, region, cell_size, skip_empty: false)
  expect quick.vertices == slow.vertices and quick.quads == slow.quads
}

test "a speck around one grid point isn't skipped, even at the corner of eight blocks" {
  center = each(vec(0.0, 0.0, 0.0), vec(8.0, -16.0, 3.0), vec(-31.0, 31.0, 5.0))
  speck = mesh(sphere(1e-9).moved(center), cube(32.0), 1.0)
  expect speck.quads.size == 6 and is_closed(speck)
}

test "a bubble in solid material isn't skipped" {
  expect mesh_clipped(sphere(99.0).difference(sphere(1e-9)), cube(32.0), 1.0).quads.size == 6
}

test "a small shape in a grid of 10^27 cells takes no time" {
  expect mesh(sphere(3.5), cube(5e8), 1.0).quads.size
    == mesh(sphere(3.5), cube(5.0), 1.0).quads.size
}

test "a tilted box in a region that's far longer than it's wide takes no time" {
  brick = box(vec(5.0, 5.0, 5.0)).rotated(vec(1.0, 2.0, 3.0), 40.0)
  long = Region { low: vec(-3.7e9, -1e6, -1e6), high: vec(1e10, 1e6, 1e6) }
  expect mesh(brick, long, 1.0).quads.size == mesh(brick, cube(5.0), 1.0).quads.size
}

// This fails by running out of time if the empty space isn't skipped.
test "a small shape takes no time, whatever the region's proportions" (seed: u32) {
  var rng = random.new(seed)
  shape = any_shape(edit rng).rotated(any_point(edit rng, 1.0), rng.float() * 360.0)
  var sizes = [10.0.powi(rng.between(2, 10)), 10.0.powi(rng.between(4, 6)), 1e5]
  rng.shuffle(edit sizes)
  reach = vec(sizes[0], sizes[1], sizes[2])
  low = reach.map(size => -(size * rng.float()).round() - 16.0)
  region = Region { low, high: reach }
  expect mesh(shape, region, 0.5).quads.size == mesh(shape, cube(16.0), 0.5).quads.size
}
