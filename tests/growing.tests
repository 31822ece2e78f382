// Checks growing, shrinking and shelling.

import random
import sdfmesh { OutOfRange, Shape, box, cylinder, extrude, mesh, mesh_clipped, sphere, torus, vec }
import /src/shape as shapes { has_true_distance_at }
import ./drawings { rectangle }
import ./generated { any_point, cube }
import ./measuring { volume }

const origin = vec(0.0, 0.0, 0.0)
const corner = vec(1.0, 1.0, 1.0)

fn has_volume(shape: Shape, expected: F64) -> Bool {
  volume(mesh(shape, cube(2.0), 0.05)).is_near(expected, 0.005 * expected)
}

test "growing a box rounds its edges" {
  expect box(vec(2.0, 2.0, 2.0)).grown(5.0).distance(vec(4.0, 5.0, 0.0)) == 0.0
  expect sphere(3.0).grown(-1.0).distance(vec(2.0, 0.0, 0.0)) == 0.0
}

test "a shell keeps the outer surface, and has its wall inside" {
  ball = sphere(4.0).shell(1.0)
  distances = [0.0, 3.0, 3.5, 4.0, 6.0].map(x => ball.distance(vec(x, 0.0, 0.0)))
  expect distances == [3.0, 0.0, -0.5, 0.0, 2.0]
}

test "a cube that's shrunk and grown back is rounded, whatever is done in between" {
  set_time_limit(120s)
  shrunk = each(
    box(corner * 2.0).grown(-0.5),
    box(corner * 4.0).grown(-1.0).scaled(0.5).rotated(vec(0.0, 0.0, 1.0), 90.0).with_material(3),
  )

  expect shrunk.distance(corner).is_near(0.75.sqrt(), 1e-12)

  rounded = shrunk.grown(0.5)
  expect rounded.distance(corner).is_near(0.75.sqrt() - 0.5, 1e-12) and has_volume(rounded, 6.88)
  expect rounded.shell(0.25).distance(corner).is_near(0.75.sqrt() - 0.5, 1e-12)
  expect rounded.shell(0.25).distance(corner * 0.5).is_near(0.25, 1e-12)
}

test "a cylinder that's shrunk and grown back is rounded, and by its whole radius is a capsule" {
  set_time_limit(120s)
  expect has_volume(cylinder(1.0, 2.0).grown(-0.5).grown(0.5), 5.68)
  expect has_volume(cylinder(1.0, 3.0).grown(-1.0).grown(1.0), 7.33)
}

test "a solid that's shrunk to nothing doesn't come back" {
  gone = each(box(vec(2.0, 2.0, 0.5)), torus(1.0, 0.25)).grown(-0.5)
  nothing = mesh_clipped(gone.grown(each(0.5, 5.0, 1e30)), cube(2.0), 0.05)
  expect nothing.quads.is_empty() and nothing.cut_sides.is_empty()
}

test "a solid that's gone stays gone through each later call" {
  east = vec(1.0, 0.0, 0.0)
  placed = sphere(1.0).grown(-1.1).moved(east * 9.0).rotated(vec(1.0, 2.0, 3.0), 30.0).scaled(2.0)
  gone = placed.repeated(3, east).shell(0.1).grown(5.0)
  expect gone.distance(origin) == F64.infinity()

  nothing = mesh(gone, cube(1.52), 0.05)
  expect nothing.quads.is_empty() and nothing.cut_sides.is_empty()
}

test "a shell with no cavity doesn't gain one when it's shrunk" {
  ball = sphere(1.0).shell(each(1.0, 1.1)).grown(-0.4)
  expect ball.distance(origin).is_near(-0.6, 1e-12) and has_volume(ball, 0.905)
}

test "in a shell's wall, the distance may be to a corner of the cavity" {
  expect box(corner * 2.0).shell(0.5).distance(corner * 0.6).is_near(-(0.03.sqrt()), 1e-12)
}

test "a solid survives being shrunk by exactly half, and no more" {
  solid = each(box(vec(2.0, 0.5, 2.0)), cylinder(0.25, 2.0), cylinder(1.0, 0.5), sphere(0.25))
  expect solid.grown(-0.25).moved(corner).scaled(2.0).grown(1.0).distance(corner * 2.0) == -1.0
  expect solid.grown(-(0.25.nextafter(1.0))).grown(1.0).distance(origin) == F64.infinity()
}

test "rounding in earlier steps doesn't turn exactly half into more or less" {
  (rod, radius) = each(
    (cylinder(0.3, 9.0).grown(-0.1), 0.2),
    (cylinder(0.1, 9.0).grown(0.7), 0.8),
    (cylinder(0.1, 9.0).grown(0.2), 0.3),
    (cylinder(0.75, 9.0).scaled(25.4), 19.05),
  )

  expect rod.grown(-radius).grown(radius).distance(origin).is_near(-radius, 1e-12)
  expect rod.shell(radius).distance(origin).is_near(-radius, 1e-12)
}

test "a solid that's gone adds nothing to a combination, and cuts nothing from it" {
  (ball, gone, blend) = (sphere(1.0), sphere(1.0).grown(-1.1), each(0.0, 0.5))
  whole = each(gone.union(ball, blend), ball.difference(gone.shell(0.1), blend))
  expect mesh(whole, cube(2.0), 0.25) == mesh(ball, cube(2.0), 0.25)
  expect mesh(ball.intersection(gone, blend).grown(9.0), cube(2.0), 0.25).quads.is_empty()
}

test "a combination goes by estimates, so it isn't rounded" {
  both = box(corner * 2.0).union(sphere(0.5))
  expect both.grown(-0.5).grown(0.5).distance(corner) == 0.0
}

test "a hollow solid, an outline and a torus with no hole go by estimates" {
  hollow = sphere(1.0).shell(0.2).grown(-0.5).grown(0.5)
  expect hollow.distance(vec(0.9, 0.0, 0.0)).is_near(-0.1, 1e-12)

  square = extrude([rectangle(-1.0, -1.0, 1.0, 1.0)], 2.0).grown(-0.5).grown(0.5)
  expect square.distance(corner).is_near(0.0, 1e-12)
  expect torus(1.0, 2.0).grown(-1.2).distance(origin).is_near(0.2, 1e-12)
}

test "a shell has a wall across it where two parts barely overlap" {
  (brick, offset) = (box(corner * 2.0), vec(0.9, 0.0, 0.0))
  hollow = brick.moved(-offset).union(brick.moved(offset)).shell(0.2)
  expect hollow.distance(origin).is_near(-0.1, 1e-12)
  expect hollow.distance(offset).is_near(0.8, 1e-12)
}

test "if scaling takes a plain solid and a grown one out of range, the grown one is named" {
  grown =
    each(sphere(3.0).grown(1.0), sphere(3.0).grown(0.0), sphere(3.0).grown(-1.0).moved(corner))
  both = each(sphere(2.0).union(grown), grown.union(sphere(2.0)))
  expect both.scaled(1e30) fails OutOfRange(refusal) and refusal.value == 3.0 * 1e30
}

test "the limit on growing is for each amount, and not for their sum" {
  expect sphere(1.0).grown(1e30).grown(1e30).distance(origin) == -2e30
}

test "a bad thickness or amount is refused" {
  ball = sphere(1.0)
  bad = each(-1e31, F64.nan(), F64.infinity())
  expect ball.shell(bad) fails OutOfRange { .. }
  expect ball.shell(0.0) fails OutOfRange { .. }
  expect ball.grown(bad) fails OutOfRange { .. }
}

test "each step of a run acts on the solid that the last one left, and leaves true distances" (
  seed: u32,
) {
  var rng = random.new(seed)
  size = any_point(edit rng, 0.9) + 1.0
  ring = torus(9.0, size.x).moved(vec(9.0, 0.0, 0.0))
  var shape = each(sphere(size.x), box(size * 2.0), cylinder(size.x, size.y * 2.0), ring)
  for _ in 0..6 {
    (amount, thickness) = (rng.float() * 1.6 - 0.9, 0.01 + rng.float())
    (grown, hollow) = (shape.grown(amount), shape.shell(thickness))
    for _ in 0..30 {
      point = any_point(edit rng, 2.0)
      before = shape.distance(point)
      expect (grown.distance(point) < 0.0) == (before < amount)
      expect (hollow.distance(point) < 0.0) == (-thickness < before < 0.0)
      expect has_true_distance_at(grown, point) and has_true_distance_at(hollow, point)
    }

    shape = match rng.below(6) {
      0 => grown.moved(any_point(edit rng, 0.5))
      1 => grown.rotated(any_point(edit rng, 1.0), rng.float() * 360.0)
      2 => grown.scaled(0.8 + 0.4 * rng.float())
      3 => grown.with_material(7)
      4 => grown.shell(99.0)
      else => grown
    }
  }
}
