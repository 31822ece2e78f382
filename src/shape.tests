import random
import vectors { vec3 }
import /sdfmesh { sphere }
import /tests/generated { any_point, any_shape }

fn Shape.sample_at(self, point: Vec) -> Sample {
  var scratch = Scratch()
  @sample(point, edit scratch)
}

test "the gradient is the rate at which the distance changes" (seed: u32) {
  var rng = random.new(seed)
  shape = any_shape(edit rng)
  point = any_point(edit rng, 2.0)
  step = each(vec3(1e-7, 0.0, 0.0), vec3(0.0, 1e-7, 0.0), vec3(0.0, 0.0, 1e-7))

  // A shape that was shrunk to nothing has no slope.
  if shape.distance(point) == F64.infinity() { return }

  // At a crease, the gradient is that of one side.
  expected = shape.sample_at(point).gradient.dot(step)
  ahead = shape.distance(point + step) - shape.distance(point)
  behind = shape.distance(point) - shape.distance(point - step)
  expect min((ahead - expected).abs(), (behind - expected).abs()) < 1e-10
}

// A true distance leads to the surface, where an estimate stops short of it. Only a shape with
// nothing left has no surface to lead to.
pub fn has_true_distance_at(shape: Shape, point: Vec) -> Bool {
  sample = shape.sample_at(point)
  sample.distance == F64.infinity()
    or shape.distance(point - sample.gradient * sample.distance).abs() <= 1e-12
}

// A region of any size from a few rounding errors up, with its corners and some points inside it.
fn any_region(edit rng: random.Rng) -> (Region, List<Vec>) {
  low = any_point(edit rng, 2.0).map(x => if rng.chance(0.5) { (x * 4.0).round() / 4.0 } else { x })
  size = rng.choice([0.0, 1e-15, 0.01, 0.25, 0.25, 1.0, 3.0]) else panic("there are sizes")
  region = Region { low, high: low + vec3(size, size, size) }
  points = List.filled_by(
    30,
    _ => region.nearest(region.low.mix(region.high, 0.5) + any_point(edit rng, size)),
  )
  (region, points)
}

test "a region's limits hold exactly at each of its points" (seed: u32) {
  var rng = random.new(seed)
  shape = any_shape(edit rng)
  for _ in 0..10 {
    (region, points) = any_region(edit rng)
    span = shape.bounds(region).span
    expect points.all(point => span.low <= shape.distance(point) <= span.high)
  }
}

test "the limits for a single point are its distance" (seed: u32) {
  var rng = random.new(seed)
  shape = any_shape(edit rng)
  point = any_point(edit rng, 2.0)
  distance = shape.distance(point)
  expect shape.bounds(Region { low: point, high: point }).span
    == Span { low: distance, high: distance }
}

test "a pruned shape has the same samples throughout its region" (seed: u32) {
  var rng = random.new(seed)
  var shape = any_shape(edit rng)
  for _ in 0..rng.below(4) {
    blend = if rng.chance(0.5) { 0.0 } else { 0.01 + rng.float() }
    other = any_shape(edit rng)
    shape = if rng.chance(0.5) { shape.union(other, blend) } else { other.difference(shape, blend) }
  }

  for _ in 0..10 {
    (region, points) = any_region(edit rng)
    pruned = shape.pruned(shape.bounds(region))
    expect points.all(point => pruned.sample_at(point) == shape.sample_at(point))

    var scratch = Scratch()
    expected = shape.sample_between(points[0], points[1], edit scratch)
    expect pruned.sample_between(points[0], points[1], edit scratch) == expected
  }
}

test "a long row is pruned to the copies near the region" {
  row = sphere(0.4).repeated(1000, vec3(1.0, 0.0, 0.0))
  region = Region { low: vec3(700.0, 0.0, 0.0), high: vec3(702.0, 0.5, 0.5) }
  expect row.pruned(row.bounds(region)).steps.count(step => step is :solid(_)) == 5
}

test "cuts that are far from the region leave no steps behind" {
  var block = sphere(100.0)
  for i in 0..10 {
    place = vec3(F64(i) * 5.0, 0.0, 0.0)
    block = block.difference(sphere(2.0).moved(place)).union(sphere(1.0).moved(place))
  }

  region = Region { low: vec3(0.0, 99.0, 0.0), high: vec3(1.0, 101.0, 1.0) }
  expect block.pruned(block.bounds(region)).steps.size == 1
}

test "a batch of points gets the same distances as each one alone" (seed: u32) {
  var rng = random.new(seed)
  shape = any_shape(edit rng)
  (region, points) = any_region(edit rng)
  var batch = Points {}
  for point in points { batch.push(point) }

  expected = points.map(point => shape.distance(point))
  expect shape.distances(batch) == expected
  expect shape.pruned(shape.bounds(region)).distances(batch) == expected
}
