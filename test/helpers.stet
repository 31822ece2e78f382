// What the scripts in this folder share. The tests use its `star` too.

import math { tau }
import sdfmesh { Mesh, Region, Shape, Vec, Vec2, vec2 }

// The case with this name didn't do `what` it should.
pub data Wrong { name: Text, what: Text }

pub fn check(name: Str, what: Str, holds: Bool) {
  if not holds { fail Wrong { name, what } }
}

// Returns the mesh that's made, and how long that takes.
pub fn timed<E>(make: fn() -> Mesh fails E) -> (Mesh, Duration) fails E {
  start = Clock.monotonic()
  mesh = make()
  (mesh, Clock.monotonic() - start)
}

// The region reaches this far from the origin along each axis.
pub fn mesh_within(shape: Shape, reach: Vec, cell_size: F64) -> Mesh {
  sdfmesh.mesh(shape, Region { low: -reach, high: reach }, cell_size)
}

pub fn report(name: Str, mesh: Mesh, time: Duration) {
  Console.print("{name}: {mesh.quads.size} quads in {time.ms()} ms")
}

// This goes by the mesh's triangles, as a program that reads its OBJ text would.
pub fn volume(mesh: Mesh) -> F64 {
  var total = 0.0
  for triangle in mesh.triangles() {
    [a, b, c] = triangle.corners
    (first, second) = (mesh.vertices[a].position, mesh.vertices[b].position)
    total += first.cross(second).dot(mesh.vertices[c].position) / 6.0
  }

  total
}

// Returns points at equal angles around the origin.
pub fn star(count: Int, radius_at: fn(F64) -> F64) -> List<Vec2> {
  List.filled_by(count, i => {
    angle = tau * F64(i) / F64(count)
    vec2(angle.cos(), angle.sin()) * radius_at(angle)
  })
}
