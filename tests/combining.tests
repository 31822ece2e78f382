import random
import sdfmesh { OutOfRange, box, sphere, vec }

test "union, intersection and difference keep the right points" {
  (left, right) = (sphere(2.0).moved(vec(-1.0, 0.0, 0.0)), sphere(2.0).moved(vec(1.0, 0.0, 0.0)))
  x = each(-4.0, -2.0, 0.0, 2.0, 4.0)
  (in_left, in_right) = (-3.0 < x < 1.0, -1.0 < x < 3.0)
  point = vec(x, 0.0, 0.0)
  expect (left.union(right).distance(point) < 0.0) == (in_left or in_right)
  expect (left.intersection(right).distance(point) < 0.0) == (in_left and in_right)
  expect (left.difference(right).distance(point) < 0.0) == (in_left and not in_right)
  expect (left.difference(left.difference(right)).distance(point) < 0.0) == (in_left and in_right)
}

test "a blend is a circular fillet, and leaves the rest alone" {
  floor = box(vec(100.0, 100.0, 100.0)).moved(vec(0.0, -50.0, 0.0))
  wall = box(vec(100.0, 100.0, 100.0)).moved(vec(-50.0, 0.0, 0.0))

  // Each point is 5 from the fillet's center, and 1 or 2 from the plain surfaces.
  expect floor.union(wall, blend: 5.0).distance(vec(1.0, 2.0, 0.0)) == 0.0
  expect floor.intersection(wall, blend: 5.0).distance(vec(-1.0, -2.0, 0.0)) == 0.0
  expect floor.difference(wall, blend: 5.0).distance(vec(1.0, -2.0, 0.0)) == 0.0
  expect floor.union(wall, blend: 5.0).distance(vec(5.5, 0.125, 0.0)) == 0.125
}

test "scaling takes blends and shells along" {
  shape = sphere(1.0).union(box(vec(3.0, 1.0, 1.0)), blend: 0.5).grown(0.125).shell(0.25)
  point = vec(each(0.0, 0.75, 1.0, 2.0), 0.625, 0.25)
  expect shape.scaled(4.0).distance(point * 4.0) == shape.distance(point) * 4.0
}

test "a row has just the copies that were asked for, even if they overlap" {
  row = sphere(1.5).moved(vec(5.0, 0.0, 0.0)).repeated(3, vec(2.0, 0.0, 0.0))
  distances = [3.0, 5.0, 6.0, 7.0, 9.0, 11.0].map(x => row.distance(vec(x, 0.0, 0.0)))
  expect distances == [0.5, -1.5, -0.5, -1.5, -1.5, 0.5]
}

test "a ring's copies are evenly spaced" {
  ring = sphere(1.0).moved(vec(3.0, 0.0, 0.0)).repeated_around(4, vec(0.0, 0.0, 1.0))
  (x, y) = each((3.0, 0.0), (0.0, 3.0), (-3.0, 0.0), (0.0, -3.0))
  expect ring.distance(vec(x, y, 0.0)) == -1.0
}

test "a ring goes around the axis that it's given" {
  ring = sphere(1.0).moved(vec(0.0, 3.0, 0.0)).repeated_around(4, vec(1.0, 0.0, 0.0))
  expect ring.distance(vec(0.0, 0.0, -3.0)) == -1.0 and ring.distance(vec(4.0, 0.0, 3.0)) == 3.0
}

test "a shape can have more parts than a stack has levels" {
  expect sphere(0.25).repeated(100_000, vec(1.0, 0.0, 0.0)).distance(vec(1e5, 0.0, 0.0)) == 0.75
}

test "each part can go before all the others, and it takes no longer" {
  var row = sphere(0.25)
  for i in 1..100_000 { row = sphere(0.25).moved(vec(F64(i), 0.0, 0.0)).union(row) }
  expect row.distance(vec(1e5, 0.0, 0.0)) == 0.75
}

// This fails by running out of time if a step's cost goes with the size of the whole shape.
test "a shape of many parts is quick to build, by any mix of combinations in either order" {
  var rng = random.new(1), shape = sphere(1.0), expected = -1.0
  for _ in 0..200_000 {
    radius = 0.5 + rng.float()
    ball = sphere(radius)
    (shape, expected) = match rng.below(6) {
      0 => (shape.union(ball), min(expected, -radius))
      1 => (ball.union(shape), min(expected, -radius))
      2 => (shape.intersection(ball), max(expected, -radius))
      3 => (ball.intersection(shape), max(expected, -radius))
      4 => (shape.difference(ball), max(expected, radius))
      else => (ball.difference(shape), max(-expected, -radius))
    }
  }

  expect shape.distance(vec(0.0, 0.0, 0.0)) == expected
}

test "a bad blend, offset or count is refused" {
  ball = sphere(1.0)
  bad = each(-1e31, F64.nan(), F64.infinity())
  expect ball.union(ball, bad) fails OutOfRange { .. }
  expect ball.intersection(ball, bad) fails OutOfRange { .. }
  expect ball.difference(ball, -1.0) fails OutOfRange { .. }
  expect ball.repeated(2, vec(bad, 0.0, 0.0)) fails OutOfRange { .. }
  expect ball.repeated(0, vec(1.0, 0.0, 0.0)) fails OutOfRange { .. }
  expect ball.repeated_around(-3, vec(1.0, 0.0, 0.0)) fails OutOfRange { .. }
}
