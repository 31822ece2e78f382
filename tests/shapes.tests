import random
import sdfmesh { OutOfRange, box, cylinder, sphere, torus, vec }
import ./generated { any_point, any_recipe }

test "a shape has the distances that its description gives" (seed: u32) {
  var rng = random.new(seed)
  for _ in 0..10 {
    recipe = any_recipe(edit rng)
    shape = recipe.build()
    for _ in 0..20 {
      point = any_point(edit rng, 2.5)
      (ours, expected) = (shape.distance(point), recipe.distance(point))
      expect ours == expected or (ours - expected).abs() <= 1e-12
    }
  }
}

test "a sphere's distance is negative inside" {
  expect sphere(2.0).distance(vec(0.0, 0.0, 0.0)) == -2.0
  expect sphere(2.0).distance(vec(0.0, -3.0, 4.0)) == 3.0
}

test "a box's distance is to the nearest face, edge or corner" {
  brick = box(vec(2.0, 4.0, 6.0))
  expect brick.distance(vec(0.0, -1.5, 0.0)) == -0.5
  expect brick.distance(vec(0.0, 0.0, 5.0)) == 2.0
  expect brick.distance(vec(-4.0, 6.0, 0.0)) == 5.0
  expect brick.distance(vec(2.0, 4.0, -5.0)) == 3.0
}

test "a cylinder's distance is to its side, its cap or its rim" {
  can = cylinder(2.0, 6.0)
  expect can.distance(vec(3.0, 4.0, 1.0)) == 3.0
  expect can.distance(vec(0.0, 0.0, -2.5)) == -0.5
  expect can.distance(vec(3.0, -4.0, 7.0)) == 5.0
}

test "a torus has a hole" {
  ring = torus(3.0, 1.0)
  expect ring.distance(vec(0.0, 0.0, 4.0)) == 4.0
  expect ring.distance(vec(0.0, -3.0, 0.0)) == -1.0
}

test "moving, rotating and scaling apply in the order that they're written" {
  bar = box(vec(4.0, 2.0, 2.0)).moved(vec(10.0, 0.0, 0.0)).rotated(vec(0.0, 0.0, 5.0), 90.0)
  expect bar.distance(vec(0.0, 12.0, 0.0)) == 0.0
  expect bar.distance(vec(2.0, 10.0, 0.0)) == 1.0
  expect bar.scaled(3.0).distance(vec(0.0, 40.0, 0.0)) == 4.0
}

test "a second rotation turns the shape as the first one left it" {
  (x, z) = (vec(1.0, 0.0, 0.0), vec(0.0, 0.0, 1.0))
  rod = cylinder(1.0, 10.0).rotated(x, 90.0).rotated(z, 90.0)
  expect rod.distance(vec(5.0, 0.0, 0.0)) == 0.0 and rod.distance(vec(0.0, 5.0, 0.0)) == 4.0
}

test "scaling takes each of a solid's sizes along" {
  expect cylinder(1.0, 4.0).scaled(3.0).distance(vec(6.0, 0.0, 10.0)) == 5.0
  expect torus(2.0, 0.5).scaled(3.0).distance(vec(9.0, 0.0, 4.0)) == 3.5
}

test "a length that isn't a positive number is refused" {
  bad = each(0.0, -1.0, 1e31, F64.nan(), F64.infinity())
  expect sphere(bad) fails OutOfRange { .. }
  expect box(vec(1.0, 1.0, bad)) fails OutOfRange { .. }
  expect cylinder(bad, 1.0) fails OutOfRange { .. }
  expect cylinder(1.0, bad) fails OutOfRange { .. }
  expect torus(bad, 1.0) fails OutOfRange { .. }
  expect torus(1.0, bad) fails OutOfRange { .. }
  expect sphere(1.0).scaled(bad) fails OutOfRange { .. }
}

test "a shape can't be moved or scaled out of range bit by bit" {
  far = vec(9e29, 0.0, 0.0)
  expect sphere(1.0).moved(far).moved(far) fails OutOfRange { .. }
  expect sphere(1.0).scaled(1e-20).scaled(1e-20) fails OutOfRange { .. }
}

test "a refusal says what was wrong" {
  _ = sphere(-1.0) catch e {
    expect "{e}" == "a sphere's radius has to be from 1e-30 to 1e+30, but it's -1"
    return
  }

  expect false
}

test "a rotation needs a direction and an angle" {
  expect sphere(1.0).rotated(vec(0.0, 0.0, 0.0), 5.0) fails OutOfRange { .. }
  expect sphere(1.0).rotated(vec(0.0, F64.nan(), 1.0), 5.0) fails OutOfRange { .. }
  expect sphere(1.0).rotated(vec(0.0, 0.0, 1.0), F64.infinity()) fails OutOfRange { .. }
}
