// Checks shapes whose faces lie in the grid's planes, exactly or to within rounding, as they do
// when the sizes are round numbers. Some of the grid's edges then run along one face and cross
// another.

import random { Rng }
import sdfmesh { Mesh, Outline, Region, Vec, mesh, vec, vec2 }
import ./drawings { rectangle, redrawn }
import ./generated { cube }
import ./recipes { Recipe }

// Counts the triangles that don't have the shape just behind them and open space just in front, or
// that have another surface's material. Those with next to no area face no way, and are left out.
fn stray_triangles(part: Mesh, recipe: Recipe) -> Int {
  cell_size = part.grid.cell_size
  part.triangles().count(triangle => {
    points = triangle.corners.map(i => part.vertices[i].position)
    (u, v) = (points[1] - points[0], points[2] - points[0])
    if u.cross(v).length() < 1e-3 * cell_size * cell_size { return false }

    (middle, step) = (points[0] + (u + v) / 3.0, u.cross(v).normalize_or_zero() * cell_size * 1e-3)
    recipe.distance(middle - step) >= 0.0
      or recipe.distance(middle + step) <= 0.0
      or not recipe.materials(middle, step.length()).has(triangle.material)
  })
}

test "a square post or hole leaves no fins where it meets a plate" {
  (plate, post) = (Recipe.box(vec(3.0, 3.0, 0.6)), Recipe.box(vec(0.6, 0.6, 3.0)))
  recipe = each(Recipe.union(plate, post, 0.0), Recipe.difference(plate, post, 0.0))
  expect stray_triangles(mesh(recipe.build(), cube(2.0), 0.1), recipe) == 0
}

// Returns where six faces cross an axis, in cells. They're far enough apart that no cell has two,
// even with shells that are two cells thick. Most are on the grid's planes.
fn any_faces(edit rng: Rng) -> List<F64> {
  var faces = List.filled_by(6, i => F64(6 * i - 15) + if rng.chance(0.8) { 0.0 } else { 0.3 })
  rng.shuffle(edit faces)
  faces
}

// Three boxes, some of them hollow, each with its own material.
fn any_boxes(edit rng: Rng, center: Vec, cell_size: F64) -> List<Recipe> {
  (xs, ys, zs) = (any_faces(edit rng), any_faces(edit rng), any_faces(edit rng))
  List.filled_by(3, i => {
    (a, b) = (vec(xs[i], ys[i], zs[i]), vec(xs[i + 3], ys[i + 3], zs[i + 3]))
    solid = Recipe.moved(:box((a - b).abs() * cell_size), center + (a + b) * 0.5 * cell_size)
    Recipe.with_material(if rng.chance(0.3) { :shell(solid, 2.0 * cell_size) } else { solid }, i)
  })
}

fn any_combination(edit rng: Rng, a: Recipe, b: Recipe) -> Recipe {
  match rng.below(5) {
    0 | 1 => :union(a, b, 0.0)
    2 | 3 => :difference(a, b, 0.0)
    else => :intersection(a, b, 0.0)
  }
}

test "upright boxes, however they're combined, have all their triangles on the surface" (
  seed: u32,
) {
  set_time_limit(120s)
  var rng = random.new(seed)
  cell_size = rng.choice([0.1, 0.05, 0.3, 0.7, 0.25]) else panic("there are sizes")
  shift = rng.choice([0.0, 0.0, 17.0, 1e6, 1e10]) else panic("there are shifts")
  center = vec(shift, -shift, shift) * cell_size
  boxes = any_boxes(edit rng, center, cell_size)
  pair = any_combination(edit rng, boxes[0], boxes[1])
  (first, second) = if rng.chance(0.5) { (pair, boxes[2]) } else { (boxes[2], pair) }
  recipe = any_combination(edit rng, first, second)

  reach = cube(17.0 * cell_size)
  region = Region { low: center + reach.low, high: center + reach.high }
  expect stray_triangles(mesh(recipe.build(), region, cell_size), recipe) == 0
}

// Two rows, one wider than the other at each end, in a frame that may make them a hole.
fn any_steps(edit rng: Rng, center: Vec, cell_size: F64) -> Outline {
  (xs, ys) = (any_faces(edit rng).sorted(), any_faces(edit rng).sorted())
  (left, right) = (1 + rng.below(2), 3 + rng.below(2))
  (other_left, other_right) = (3 - left, 7 - right)
  steps = [
    (left, 1),
    (right, 1),
    (right, 2),
    (other_right, 2),
    (other_right, 4),
    (other_left, 4),
    (other_left, 2),
    (left, 2),
  ]
  var loops: Outline = [steps.map(((x, y)) => vec2(xs[x], ys[y]))]
  if rng.chance(0.3) { loops.push(rectangle(xs[0], ys[0], xs[5], ys[5])) }

  is_flipped = rng.chance(0.5)
  loops.map(
    points => redrawn(edit rng, points).map(
      point => center.xy() + (if is_flipped { vec2(point.y, point.x) } else { point }) * cell_size
    )
  )
}

test "an extruded outline with upright sides has all its triangles on the surface" (seed: u32) {
  set_time_limit(120s)
  var rng = random.new(seed)
  cell_size = rng.choice([0.1, 0.05, 0.3, 0.7, 0.25]) else panic("there are sizes")
  shift = rng.choice([0.0, 0.0, 17.0, 1e6, 1e10]) else panic("there are shifts")
  center = vec(shift, -shift, 0.0) * cell_size
  part =
    Recipe.extrude(any_steps(edit rng, center, cell_size), F64(rng.between(6, 7)) * 2.0 * cell_size)
  slab = Recipe.with_material(:moved(:box(vec(37.0, 37.0, 6.0) * cell_size), center), 1)
  recipe = match rng.below(4) {
    0 => Recipe.difference(slab, part, 0.0)
    1 => Recipe.union(slab, part, 0.0)
    else => part
  }

  reach = cube(20.0 * cell_size)
  region = Region { low: center + reach.low, high: center + reach.high }
  expect stray_triangles(mesh(recipe.build(), region, cell_size), recipe) == 0
}
