import random
import sdfmesh { Shape, Vec, box, mesh, mesh_clipped, sphere, vec }
import ./generated { any_recipe, cube }
import ./measuring { edge_of }
import ./recipes { Recipe }

// Whether the model has a surface of some material between two points, to within a thousandth.
fn Recipe.has_surface_of(self, material: Int, from: Vec, to: Vec) -> Bool {
  middle = (from + to) / 2.0

  // Each of up to three nested blends can make the distance change √2 times as fast.
  slack = 3.0 * (to - middle).length()
  if @distance(middle).abs() > slack { return false }
  if slack < 0.0005 { return @materials(middle, 2.0 * slack).has(material) }

  @has_surface_of(material, from, middle) or @has_surface_of(material, middle, to)
}

test "each quad has the material of a surface that crosses its edge" (seed: u32) {
  set_time_limit(120s)
  var rng = random.new(seed)
  recipe = any_recipe(edit rng)
  part = mesh_clipped(recipe.build(), cube(2.25), 0.25)
  for quad in part.quads {
    (inside, outside) = edge_of(part, quad)
    expect recipe.has_surface_of(quad.material, inside, outside)
  }
}

fn materials_of(shape: Shape) -> List<Int> {
  Set.of(mesh(shape, cube(4.1), 0.3).quads.map(quad => quad.material)).keys().sorted()
}

test "materials stay with their solids through each later call" {
  up = vec(0.0, 0.0, 1.0)
  pair = sphere(0.8).with_material(1).union(sphere(0.8).with_material(2).moved(up))
  changed = each(
    pair.moved(up),
    pair.rotated(vec(1.0, 2.0, 3.0), 40.0),
    pair.scaled(1.5),
    pair.grown(0.2),
    pair.shell(0.4),
    pair.repeated(2, vec(2.0, 0.0, 0.0)),
    pair.repeated_around(2, up),
  )

  expect materials_of(changed) == [1, 2]
}

test "where two surfaces coincide, the material is the first one's" {
  (first, second) = each((1, 2), (2, 1))
  solid = each(sphere(1.5), box(vec(2.0, 3.0, 2.5)))
  (a, b) = (solid.with_material(first), solid.with_material(second))
  blend = each(0.0, 0.5)
  expect materials_of(a.union(b, blend)) == [first]
  expect materials_of(a.intersection(b, blend)) == [first]

  // It makes no difference which of them has more parts.
  with_core = b.union(sphere(0.1))
  expect materials_of(a.union(with_core, blend)) == [first]
  expect materials_of(with_core.union(a, blend)) == [second]

  // This is all that's around the solid, so cutting it away leaves the solid.
  wrapping = box(vec(20.0, 20.0, 20.0)).with_material(second).difference(b)
  expect materials_of(a.difference(wrapping, blend)) == [first]
}
