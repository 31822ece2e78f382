import random
import vectors { vec3 }
import /tests/generated { any_point }

const unit_cell = Region { low: vec3(0.0, 0.0, 0.0), high: vec3(1.0, 1.0, 1.0) }

fn plane(point: Vec, normal: Vec) -> Crossing {
  Crossing { point, normal: normal.normalize_or_zero(), material: 0 }
}

fn fits_at(crossings: [Crossing], expected: Vec) -> Bool {
  (vertex(crossings, unit_cell) - expected).length() < 1e-6
}

test "a flat patch gets its vertex at the mean of its crossings" {
  up = vec3(0.0, 0.0, 1.0)
  corners = [vec3(0.0, 0.0, 0.3), vec3(1.0, 0.0, 0.3), vec3(0.0, 1.0, 0.3), vec3(1.0, 1.0, 0.3)]
  expect fits_at(corners.map(point => plane(point, up)), vec3(0.5, 0.5, 0.3))
}

test "three faces give their corner" {
  faces = [vec3(0.9, 0.0, 0.0), vec3(0.0, 0.2, 0.0), vec3(0.0, 0.0, 0.6)]
  expect fits_at(faces.map(point => plane(point, point)), vec3(0.9, 0.2, 0.6))
}

test "a corner beyond the cell gives the nearest point of the cell" {
  faces = [
    plane(vec3(0.0, 0.1, 0.0), vec3(-0.1, 1.0, 0.0)),
    plane(vec3(0.0, 0.9, 0.0), vec3(0.1, 1.0, 0.0)),
  ]

  expect fits_at(faces, vec3(1.0, 0.5, 0.0))
}

test "a vertex slides along a sharp edge to stay in its cell" {
  // The edge is where y = 0.9 and x + z / 2 = 1.3. Its nearest point to the mean has x over 1.
  faces = [
    plane(vec3(1.0, 0.9, 0.0), vec3(0.0, 1.0, 0.0)),
    plane(vec3(1.0, 0.0, 0.6), vec3(1.0, 0.0, 0.5)),
  ]

  expect fits_at(faces, vec3(1.0, 0.9, 0.6))
}

test "crossings with no slope give their mean" {
  points = [vec3(0.2, 0.0, 0.0), vec3(0.0, 0.4, 0.0)]
  expect fits_at(points.map(point => plane(point, Vec.zero())), vec3(0.1, 0.2, 0.0))
}

test "no point of the cell fits the planes much better than the vertex" (seed: u32) {
  var rng = random.new(seed)
  crossings = List.filled_by(
    rng.between(1, 12),
    _ => plane(any_point(edit rng, 0.5) + 0.5, any_point(edit rng, 1.0)),
  )

  found = vertex(crossings, unit_cell)
  expect unit_cell.has(found)

  // After n passes, damping can have cost at most its share of the cell's squared diagonal over n.
  for _ in 0..100 {
    other = unit_cell.nearest(any_point(edit rng, 0.7) + 0.5)
    expect misfit(crossings, found) <= misfit(crossings, other) + 0.005 * 3.0 / 4.0
  }
}

fn misfit(crossings: [Crossing], point: Vec) -> F64 {
  var total = 0.0
  for crossing in crossings { total += crossing.normal.dot(point - crossing.point).powi(2) }
  total
}
