// The words in which claims say which quads and vertices a mesh has. None of this is the mesher's
// code, and it doesn't know of blocks, patches or pruning.

import ./edges { Edge }
import ./grid { Grid, Index }
import ./shape { Shape }

// Whether an edge has cells on all four sides, and has one end inside the shape and the other
// outside, the way around that it says.
pub spec fn needs_quad(edge: Edge, shape: Shape, grid: Grid) -> Bool {
  [x, y, z] = edge.start
  if not is_cell(grid, edge.start) { return false }

  (is_interior, end): (Bool, Index) = match edge.axis {
    0 => (y > 0 and z > 0, [x + 1, y, z])
    1 => (x > 0 and z > 0, [x, y + 1, z])
    else => (x > 0 and y > 0, [x, y, z + 1])
  }

  is_interior
    and shape.has(grid.point(edge.start)) == edge.starts_inside
    and shape.has(grid.point(end)) != edge.starts_inside
}

// Whether one of the grid's cells has some corners inside the shape and some outside.
pub spec fn needs_vertex(cell: Index, shape: Shape, grid: Grid) -> Bool {
  [x, y, z] = cell
  if not is_cell(grid, cell) { return false }

  first = shape.has(grid.point(cell))
  shape.has(grid.point([x + 1, y, z])) != first
    or shape.has(grid.point([x, y + 1, z])) != first
    or shape.has(grid.point([x + 1, y + 1, z])) != first
    or shape.has(grid.point([x, y, z + 1])) != first
    or shape.has(grid.point([x + 1, y, z + 1])) != first
    or shape.has(grid.point([x, y + 1, z + 1])) != first
    or shape.has(grid.point([x + 1, y + 1, z + 1])) != first
}

spec fn is_cell(grid: Grid, at: Index) -> Bool {
  0 <= at[0] < grid.cells[0] and 0 <= at[1] < grid.cells[1] and 0 <= at[2] < grid.cells[2]
}
