import random
import vectors { vec3 }
import /tests/generated { any_point, any_shape }

test "the gradient is the rate at which the distance changes" (seed: u32) {
  var rng = random.new(seed)
  shape = any_shape(edit rng)
  point = any_point(edit rng, 2.0)
  step = each(vec3(1e-7, 0.0, 0.0), vec3(0.0, 1e-7, 0.0), vec3(0.0, 0.0, 1e-7))

  // At a crease, the gradient is that of one side.
  expected = shape.sample(point).gradient.dot(step)
  ahead = shape.distance(point + step) - shape.distance(point)
  behind = shape.distance(point) - shape.distance(point - step)
  expect min((ahead - expected).abs(), (behind - expected).abs()) < 1e-10
}
