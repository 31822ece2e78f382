// Meshes shapes that are too large for the tests, and checks each against what geometry says.

import math { pi }
import random
import sdfmesh { Grid, Index, Mesh, Region, Shape, box, cylinder, sphere, torus, vec }
import ./helpers { check, mesh_within, report, timed, volume }

fn reported_mesh(name: Str, shape: Shape, reach: F64, cell_size: F64) -> Mesh {
  (mesh, time) = timed(() => mesh_within(shape, vec(reach, reach, reach), cell_size))
  report(name, mesh, time)
  mesh
}

// Returns the inside and the outside end of each crossed interior edge, by visiting every point.
fn crossed_edges(shape: Shape, grid: Grid) -> List<(Index, Index)> {
  var edges = List<(Index, Index)>()
  for x in 0..=grid.cells[0] {
    for y in 0..=grid.cells[1] {
      for z in 0..=grid.cells[2] {
        inside = [x, y, z]
        if shape.distance(grid.point(inside)) >= 0.0 { continue }

        for outside in [
          [x - 1, y, z],
          [x + 1, y, z],
          [x, y - 1, z],
          [x, y + 1, z],
          [x, y, z - 1],
          [x, y, z + 1],
        ] {
          is_interior = [0, 1, 2].all(i => 0 < inside[i] + outside[i] < 2 * grid.cells[i])
          if is_interior and shape.distance(grid.point(outside)) >= 0.0 {
            edges.push((inside, outside))
          }
        }
      }
    }
  }

  edges
}

// Returns the ends of the edge that each quad goes around: the one behind it, and the one in front.
fn meshed_edges(mesh: Mesh) -> List<(Index, Index)> {
  mesh.quads.map(quad => {
    cells = quad.corners.map(i => mesh.vertices[i].cell)
    start = cells.max() else panic("a quad has corners")
    places = cells.map(cell => vec(F64(cell[0]), F64(cell[1]), F64(cell[2])))
    facing = (places[2] - places[0]).cross(places[3] - places[1])
    var end = start
    end[facing.dominant_axis()] += 1
    if facing.component(facing.dominant_axis()) > 0.0 { (start, end) } else { (end, start) }
  })
}

// This is far from the origin, has about 270 cells a side, and is cut at two sides.
fn check_every_edge() {
  (center, tilt) = (vec(3e7, -2e7, 1e7), vec(1.0, 2.0, 3.0))
  spokes = cylinder(0.1, 1.8).rotated(tilt, 70.0).repeated_around(3, vec(0.0, 1.0, 0.2))
  wheel = torus(0.7, 0.2).union(spokes, blend: 0.1).shell(0.03)
  shape = wheel.difference(box(vec(0.3, 3.0, 0.1)).rotated(tilt, 20.0)).moved(center)
  region = Region { low: center - vec(0.8, 1.003, 1.011), high: center + vec(1.007, 0.751, 1.0) }
  mesh = sdfmesh.mesh_clipped(shape, region, 0.007)
  Console.print("a wheel, against every grid point: {mesh.quads.size} quads")
  check("wheel", "cut sides", mesh.cut_sides == [:low_x, :high_y])
  check("wheel", "edges", meshed_edges(mesh).sorted() == crossed_edges(shape, mesh.grid).sorted())
}

// Euler's formula gives a closed quad mesh two more vertices than quads for each ball, and two
// fewer for each handle.
fn main() {
  check_every_edge()

  ring = reported_mesh("a torus in 1000^3 cells", torus(0.7, 0.25), 1.0, 0.002)
  check("torus", "one handle", ring.vertices.size == ring.quads.size)
  check("torus", "volume", volume(ring).is_near(2.0 * pi * pi * 0.7 * 0.25 * 0.25, 1e-4))

  lattice = sphere(0.3)
    .repeated(30, vec(1.0, 0.0, 0.0))
    .repeated(30, vec(0.0, 1.0, 0.0))
    .repeated(30, vec(0.0, 0.0, 1.0))

  balls = reported_mesh("27,000 balls", lattice, 30.0, 0.13)
  check("balls", "count", balls.vertices.size == balls.quads.size + 2 * 27_000)

  var rng = random.new(1), cloud = sphere(0.03)
  for _ in 0..5000 {
    place = vec(rng.float(), rng.float(), rng.float()) * 1.8 - 0.9
    cloud = cloud.union(sphere(0.03).moved(place), blend: 0.03)
  }

  blobs = reported_mesh("5,000 blended balls", cloud, 1.0, 0.008)
  check("blobs", "volume", volume(blobs) > 5000.0 * 4.0 / 3.0 * pi * 0.03 * 0.03 * 0.03)
}
