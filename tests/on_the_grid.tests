// Checks shapes whose faces lie in the grid's planes, exactly or to within rounding, as they do
// when the sizes are round numbers. Some of the grid's edges then run along one face and cross
// another.

import sdfmesh { Mesh, mesh, vec }
import ./generated { cube }
import ./recipes { Recipe }

// Counts the triangles that don't have the shape just behind them and open space just in front, or
// that have another surface's material. Those with next to no area face no way, and are left out.
fn stray_triangles(part: Mesh, recipe: Recipe) -> Int {
  cell_size = part.grid.cell_size
  part.triangles().count(triangle => {
    points = triangle.corners.map(i => part.vertices[i].position)
    (u, v) = (points[1] - points[0], points[2] - points[0])
    if u.cross(v).length() < 1e-3 * cell_size * cell_size { return false }

    (middle, step) = (points[0] + (u + v) / 3.0, u.cross(v).normalize_or_zero() * cell_size * 1e-3)
    recipe.distance(middle - step) >= 0.0
      or recipe.distance(middle + step) <= 0.0
      or not recipe.materials(middle, step.length()).has(triangle.material)
  })
}

test "a square post or hole leaves no fins where it meets a plate" {
  (plate, post) = (Recipe.box(vec(3.0, 3.0, 0.6)), Recipe.box(vec(0.6, 0.6, 3.0)))
  recipe = each(Recipe.union(plate, post, 0.0), Recipe.difference(plate, post, 0.0))
  expect stray_triangles(mesh(recipe.build(), cube(2.0), 0.1), recipe) == 0
}
