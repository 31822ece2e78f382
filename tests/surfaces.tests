// Checks the meshes of shapes whose surfaces are known from geometry.

import math { pi }
import sdfmesh { Region, box, cylinder, mesh, sphere, torus, vec }
import ./generated { cube }
import ./measuring { has_vertex_at, is_closed, middle, normal, volume }

test "a ball's mesh is closed, round and right side out" {
  ball = mesh(sphere(1.0), cube(1.23), 0.1)
  expect is_closed(ball) and ball.vertices.size == ball.quads.size + 2
  expect ball.vertices.all(vertex => vertex.position.length().is_near(1.0, 0.005))
  expect ball.quads.all(quad => normal(ball, quad).dot(middle(ball, quad)) > 0.0)
  expect volume(ball).is_near(4.0 / 3.0 * pi, 0.02)
}

test "a torus's mesh has one handle" {
  ring = mesh(torus(1.0, 0.4), cube(1.53), 0.1)
  expect is_closed(ring) and ring.vertices.size == ring.quads.size
  expect volume(ring).is_near(2.0 * pi * pi * 0.16, 0.03)
}

test "a box keeps its corners and its volume, whether or not its faces are on the grid" {
  (reach, cell_size) = each((1.37, 0.3), (1.5, 0.25), (1.2, 0.1), (1.3, 0.1))
  brick = mesh(box(vec(2.0, 1.0, 1.6)), cube(reach), cell_size)
  expect is_closed(brick) and volume(brick).is_near(3.2, 1e-6)
  for x in [-1.0, 1.0] {
    for y in [-0.5, 0.5] {
      for z in [-0.8, 0.8] { expect has_vertex_at(brick, vec(x, y, z), 1e-7) }
    }
  }
}

test "a tilted box has vertices all along its edges" {
  tilted = mesh(box(vec(1.0, 1.0, 1.0)).rotated(vec(0.0, 0.0, 1.0), 30.0), cube(0.93), 0.1)
  (along, across) = (vec(0.75.sqrt(), 0.5, 0.0), vec(-0.5, 0.75.sqrt(), 0.0))

  // This edge of the top face passes through a dozen cells, and only clips a few of them.
  on_edge = tilted.vertices.count(vertex => {
    point = vertex.position
    point.z.is_near(0.5, 1e-6) and point.dot(along).is_near(0.5, 1e-6) and point.dot(across) < 0.51
  })

  expect on_edge >= 11
  expect volume(tilted).is_near(1.0, 0.005)
}

test "the rim of a drilled hole is sharp" {
  plate = mesh(box(vec(2.0, 2.0, 0.5)).difference(cylinder(0.6, 2.0)), cube(1.13), 0.1)
  for vertex in plate.vertices {
    cell = plate.grid.cell_region(vertex.cell)
    radii = [cell.low, cell.high].map(corner => corner.xy().length())
    is_on_rim = cell.low.z < 0.25 < cell.high.z and radii[0] < 0.6 < radii[1]
    if is_on_rim and cell.low.x > 0.0 and cell.low.y > 0.0 {
      expect vertex.position.z.is_near(0.25, 1e-6)
      expect vertex.position.xy().length().is_near(0.6, 0.005)
    }
  }
}

test "the inner wall of a shell faces the hollow" {
  ball = mesh(sphere(1.0).shell(0.3), cube(1.23), 0.1)
  for quad in ball.quads {
    center = middle(ball, quad)
    expect (normal(ball, quad).dot(center) > 0.0) == (center.length() > 0.85)
  }
}

test "each quad has the material of the solid that it's on" {
  left = sphere(0.6).moved(vec(-0.4, 0.0, 0.0)).with_material(1)
  right = sphere(0.6).moved(vec(0.4, 0.0, 0.0)).with_material(2)
  drill = cylinder(0.2, 3.0).moved(vec(0.5, 0.0, 0.0)).with_material(3)
  part = mesh(left.union(right, blend: each(0.0, 0.2)).difference(drill), cube(1.13), 0.1)
  expect Set.of(part.quads.map(quad => quad.material)) == Set.of([1, 2, 3])
  for quad in part.quads {
    center = middle(part, quad)
    from_drill = drill.distance(center)
    if from_drill > 0.07 and center.x.abs() > 0.07 {
      expect quad.material == if center.x < 0.0 { 1 } else { 2 }
    }

    if from_drill < 0.07 and center.z.abs() < 0.4 { expect quad.material == 3 }
  }
}

test "a material that's given last covers the whole shape" {
  bitten = sphere(1.0).with_material(1).difference(sphere(0.5).moved(vec(1.0, 0.0, 0.0)))
  expect mesh(bitten.with_material(9), cube(1.2), 0.25).quads.all(quad => quad.material == 9)
}

test "a box stays sharp however small, large or far away it is" {
  (scale, shift) = each((1e-25, 0.0), (1e25, 0.0), (1.0, 1e9))
  center = vec(shift, -shift, shift)
  region = Region { low: cube(1.37 * scale).low + center, high: cube(1.37 * scale).high + center }
  brick = mesh(box(vec(2.0, 2.0, 2.0)).scaled(scale).moved(center), region, 0.3 * scale)
  expect is_closed(brick) and has_vertex_at(brick, center + vec(scale, scale, scale), 1e-6 * scale)
}

test "a shape that slips between the grid's points has an empty mesh" {
  speck = mesh(sphere(0.1), cube(1.5), 1.0)
  expect speck.vertices.is_empty() and speck.quads.is_empty()
}
