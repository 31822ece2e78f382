// Meshes shapes that are too large for the tests, and checks each against what geometry says.

import math { pi }
import random
import sdfmesh { Mesh, Region, Shape, sphere, torus, vec }

data Wrong { name: Text, what: Text }

fn timed_mesh(name: Str, shape: Shape, reach: F64, cell_size: F64) -> Mesh {
  region = Region { low: vec(-reach, -reach, -reach), high: vec(reach, reach, reach) }
  start = Clock.monotonic()
  mesh = sdfmesh.mesh(shape, region, cell_size)
  Console.print("{name}: {mesh.quads.size} quads in {(Clock.monotonic() - start).ms()} ms")
  mesh
}

fn volume(mesh: Mesh) -> F64 {
  var total = 0.0
  for triangle in mesh.triangles() {
    [a, b, c] = triangle.corners
    (first, second) = (mesh.vertices[a].position, mesh.vertices[b].position)
    total += first.cross(second).dot(mesh.vertices[c].position) / 6.0
  }

  total
}

fn check(name: Str, what: Str, holds: Bool) {
  if not holds { fail Wrong { name, what } }
}

// Euler's formula gives a closed quad mesh two more vertices than quads for each ball, and two
// fewer for each handle.
fn main() {
  ring = timed_mesh("a torus in 1000^3 cells", torus(0.7, 0.25), 1.0, 0.002)
  check("torus", "one handle", ring.vertices.size == ring.quads.size)
  check("torus", "volume", volume(ring).is_near(2.0 * pi * pi * 0.7 * 0.25 * 0.25, 1e-4))

  lattice = sphere(0.3)
    .repeated(30, vec(1.0, 0.0, 0.0))
    .repeated(30, vec(0.0, 1.0, 0.0))
    .repeated(30, vec(0.0, 0.0, 1.0))

  balls = timed_mesh("27,000 balls", lattice, 30.0, 0.13)
  check("balls", "count", balls.vertices.size == balls.quads.size + 2 * 27_000)

  var rng = random.new(1), cloud = sphere(0.03)
  for _ in 0..5000 {
    place = vec(rng.float(), rng.float(), rng.float()) * 1.8 - 0.9
    cloud = cloud.union(sphere(0.03).moved(place), blend: 0.03)
  }

  blobs = timed_mesh("5,000 blended balls", cloud, 1.0, 0.008)
  check("blobs", "volume", volume(blobs) > 5000.0 * 4.0 / 3.0 * pi * 0.03 * 0.03 * 0.03)
}
