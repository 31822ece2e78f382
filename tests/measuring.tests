// Measures meshes for the other tests.

import sdfmesh { Mesh, Quad, Vec }

pub fn corners(mesh: Mesh, quad: Quad) -> List<Vec> {
  quad.corners.map(i => mesh.vertices[i].position)
}

pub fn middle(mesh: Mesh, quad: Quad) -> Vec {
  points = corners(mesh, quad)
  (points[0] + points[1] + points[2] + points[3]) / 4.0
}

// The length is the quad's area.
pub fn normal(mesh: Mesh, quad: Quad) -> Vec {
  points = corners(mesh, quad)
  (points[2] - points[0]).cross(points[3] - points[1]) / 2.0
}

// Returns the inside and the outside end of a quad's grid edge, going by its corners' cells.
pub fn edge_of(mesh: Mesh, quad: Quad) -> (Vec, Vec) {
  cells = quad.corners.map(i => mesh.grid.cell_region(mesh.vertices[i].cell))
  (low, high) = (cells[0].low.max(cells[2].low), cells[0].high.min(cells[2].high))
  facing = (cells[2].low - cells[0].low).cross(cells[3].low - cells[1].low)
  if facing.dot(high - low) > 0.0 { (low, high) } else { (high, low) }
}

// Counts the triangles that face against their quad's grid edge, by more than rounding.
pub fn inward_triangles(mesh: Mesh) -> Int {
  var count = 0
  for i, triangle in mesh.triangles() {
    (inside, outside) = edge_of(mesh, mesh.quads[i / 2])
    points = triangle.corners.map(corner => mesh.vertices[corner].position)
    facing = (points[1] - points[0]).cross(points[2] - points[0])
    if facing.dot(outside - inside) < -1e-14 * mesh.grid.cell_size.powi(3) { count += 1 }
  }

  count
}

// This is negative if the mesh is inside out.
pub fn volume(mesh: Mesh) -> F64 {
  var total = 0.0
  for quad in mesh.quads { total += middle(mesh, quad).dot(normal(mesh, quad)) / 3.0 }
  total
}

// Whether each side of a quad is matched by a side that goes the other way.
pub fn is_closed(mesh: Mesh) -> Bool {
  var sides = Map<(Int, Int), Int>()
  for quad in mesh.quads {
    for i in 0..4 {
      sides.increment((quad.corners[i], quad.corners[(i + 1) % 4]))
    }
  }

  sides.all((side, count) => sides.get((side.1, side.0)) == count)
}

pub fn has_vertex_at(mesh: Mesh, point: Vec, tolerance: F64) -> Bool {
  mesh.vertices.any(vertex => (vertex.position - point).length() <= tolerance)
}
