import /tests/generated { cube }
import /tests/measuring { inward_triangles, is_closed }

test "the fitting is closed, and has all three materials" {
  mesh = sdfmesh.mesh(fitting(), cube(80.0), 2.0)
  expect is_closed(mesh)
  expect Set.of(mesh.quads.map(quad => quad.material)) == Set.of([steel, brass, rubber])
}

test "none of the fitting's triangles faces inward" {
  set_time_limit(120s)
  region = Region { low: vec(-45.0, -45.0, -10.0), high: vec(45.0, 45.0, 80.0) }
  expect inward_triangles(sdfmesh.mesh(fitting(), region, 1.0)) == 0
}
