// The words in which claims say which quads and vertices a mesh has. None of this is the mesher's
// code, and it doesn't know of blocks, patches or pruning.

import ./edges { Edge, go_around }
import ./grid { Grid, Index }
import ./mesh { Mesh, Quad, Vertex }
import ./shape { Shape }

// Each interior edge whose ends differ in sign has exactly one quad, which faces outward, and the
// mesh has no other quads.
pub spec fn has_right_quads(mesh: Mesh, shape: Shape) -> Bool {
  (every edge: Edge {
    quads_around(mesh.quads, mesh.vertices, edge) == Int(needs_quad(edge, shape, mesh.grid))
  }) and are_around_edges(mesh.quads, mesh.vertices)
}

// Each cell whose corners differ in sign has exactly one vertex, and no other cell has any.
pub spec fn has_right_vertices(mesh: Mesh, shape: Shape) -> Bool {
  every cell: Index {
    vertices_in(mesh.vertices, cell) == Int(needs_vertex(cell, shape, mesh.grid))
  }
}

pub spec fn vertices_in(vertices: [Vertex], cell: Index) -> Int {
  vertices.count(vertex => vertex.cell == cell)
}

pub spec fn quads_around(quads: [Quad], vertices: [Vertex], edge: Edge) -> Int {
  quads.count(quad => is_around(quad, vertices, edge))
}

pub spec fn are_around_edges(quads: [Quad], vertices: [Vertex]) -> Bool {
  every quad in quads {
    any edge: Edge { is_around(quad, vertices, edge) }
  }
}

pub spec fn is_around(quad: Quad, vertices: [Vertex], edge: Edge) -> Bool {
  [a, b, c, d] = quad.corners
  0 <= min(min(a, b), min(c, d))
    and max(max(a, b), max(c, d)) < vertices.size
    and go_around([vertices[a].cell, vertices[b].cell, vertices[c].cell, vertices[d].cell], edge)
}

// Whether an edge has cells on all four sides, and has one end inside the shape and the other
// outside, the way around that it says.
pub spec fn needs_quad(edge: Edge, shape: Shape, grid: Grid) -> Bool {
  [x, y, z] = edge.start
  if not is_cell(grid, edge.start) { return false }

  (is_interior, end): (Bool, Index) = match edge.axis {
    0 => (y > 0 and z > 0, [x + 1, y, z])
    1 => (x > 0 and z > 0, [x, y + 1, z])
    else => (x > 0 and y > 0, [x, y, z + 1])
  }

  is_interior
    and shape.has(grid.point(edge.start)) == edge.starts_inside
    and shape.has(grid.point(end)) != edge.starts_inside
}

// Whether one of the grid's cells has some corners inside the shape and some outside.
pub spec fn needs_vertex(cell: Index, shape: Shape, grid: Grid) -> Bool {
  [x, y, z] = cell
  if not is_cell(grid, cell) { return false }

  first = shape.has(grid.point(cell))
  shape.has(grid.point([x + 1, y, z])) != first
    or shape.has(grid.point([x, y + 1, z])) != first
    or shape.has(grid.point([x + 1, y + 1, z])) != first
    or shape.has(grid.point([x, y, z + 1])) != first
    or shape.has(grid.point([x + 1, y, z + 1])) != first
    or shape.has(grid.point([x, y + 1, z + 1])) != first
    or shape.has(grid.point([x + 1, y + 1, z + 1])) != first
}

spec fn is_cell(grid: Grid, at: Index) -> Bool {
  0 <= at[0] < grid.cells[0] and 0 <= at[1] < grid.cells[1] and 0 <= at[2] < grid.cells[2]
}
