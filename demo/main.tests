import /tests/generated { cube }
import /tests/measuring { is_closed }

test "the fitting is closed, and has all three materials" {
  mesh = sdfmesh.mesh(fitting(), cube(80.0), 2.0)
  expect is_closed(mesh)
  expect Set.of(mesh.quads.map(quad => quad.material)) == Set.of([steel, brass, rubber])
}
