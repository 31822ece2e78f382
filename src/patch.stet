// Contours one small block of the grid, without looking at its neighbors.

import vectors { Axis }
import ./crossing { Crossing, End }
import ./fit
import ./geometry { Points }
import ./grid { Block, Grid, Index, shifted }
import ./mesh { Vertex, are_in_their_cells }
import ./shape { Scratch, Shape }

// A patch is at most this many cells along each side.
internal const patch_size = 8

// An interior edge whose ends differ in sign. It runs from `start` to the next point along `axis`.
internal data Edge { start: Index, axis: Axis, starts_inside: Bool, material: Int }

// A patch has the edges that start at its cells' lowest corners, so no edge is in two patches.
// `places` says where in `vertices` each slot's vertex is, counting from 1.
internal type Patch {
  internal readonly block: Block,
  internal readonly vertices: List<Vertex> = [],
  internal readonly edges: List<Edge> = [],
  places: List<u16> = List.filled(slots, 0),
}

// Returns the lowest corner of the patch that has a cell.
internal fn corner_of(cell: Index) -> Index {
  var corner = cell
  for edit at in corner { at -= at % patch_size }
  corner
}

// Returns where in `vertices` the vertex of one of the patch's cells is, if it has one.
internal fn Patch.find_vertex(self, cell: Index) -> Int? {
  place = @places[slot_of(@block, cell)]
  if place == 0 { none } else { Int(place) - 1 }
}

// A block's grid points are kept in flat tables, where a step along an axis moves by its stride.
const side = patch_size + 1
const strides = [1, side, side * side]
const slots = side * side * side

fn slot_of(block: Block, point: Index) -> Int {
  ((point[2] - block.low[2]) * side + point[1] - block.low[1]) * side + point[0] - block.low[0]
}

// `places` says where in `found` each edge's crossing is, counting from 1. It's 0 if there's none.
type Crossings { found: List<Crossing> = [], places: [[u16; 3]; slots] = [[0; 3]; slots] }

internal fn contour(shape: Shape, grid: Grid, block: Block) -> Patch {
  claim are_in_their_cells(result.vertices, grid)

  distances = shape.distances(points_of(grid, block))

  var patch = Patch { block }, crossings = Crossings {}, scratch = Scratch()
  each_point(block, start => {
    slot = slot_of(block, start)
    for axis in 0..3 {
      if start[axis] == block.high[axis] { continue }

      (near, far) = (distances[slot], distances[slot + strides[axis]])
      if (near < 0.0) == (far < 0.0) { continue }

      found = find_crossing(shape, grid, start, axis, near, far, edit scratch)
      crossings.found.push(found)
      crossings.places[slot][axis] = u16(crossings.found.size)
      if has_cell(block, start) and is_interior(start, axis) {
        patch.edges.push(Edge { start, axis, starts_inside: near < 0.0, material: found.material })
      }
    }
  })

  var around = List<Crossing>()
  each_point(block, cell => {
    invariant are_in_their_cells(patch.vertices, grid)

    if not has_cell(block, cell) { return }

    crossings.gather(slot_of(block, cell), edit around)
    if not around.is_empty() {
      patch.vertices.push(Vertex { position: fit.vertex(around, grid.cell_region(cell)), cell })
      patch.places[slot_of(block, cell)] = u16(patch.vertices.size)
    }
  })

  patch
}

// Returns a point for each slot. A block that's cut short by the region has some to spare.
fn points_of(grid: Grid, block: Block) -> Points {
  var points = Points {}
  high = [block.low[0] + patch_size, block.low[1] + patch_size, block.low[2] + patch_size]
  each_point(Block { ..block, high }, index => points.push(grid.point(index)))
  points
}

inline fn each_point(block: Block, visit: fn(Index)) {
  for z in block.low[2]..=block.high[2] {
    for y in block.low[1]..=block.high[1] {
      for x in block.low[0]..=block.high[0] { visit([x, y, z]) }
    }
  }
}

// Whether one of the block's points is the lowest corner of one of its cells.
fn has_cell(block: Block, point: Index) -> Bool {
  point[0] < block.high[0] and point[1] < block.high[1] and point[2] < block.high[2]
}

// Whether an edge from the lowest corner of a cell has cells on all four sides.
fn is_interior(start: Index, axis: Axis) -> Bool {
  start[(axis + 1) % 3] > 0 and start[(axis + 2) % 3] > 0
}

// `near` and `far` are the distances at the edge's start and at its other end.
fn find_crossing(
  shape: Shape,
  grid: Grid,
  start: Index,
  axis: Axis,
  near: F64,
  far: F64,
  edit scratch: Scratch,
) -> Crossing {
  first = End { at: grid.plane(axis, start[axis]), distance: near }
  second = End { at: grid.plane(axis, start[axis] + 1), distance: far }
  (inside, outside) = if near < 0.0 { (first, second) } else { (second, first) }
  crossing.find(shape, grid.point(start), axis, inside, outside, edit scratch)
}

// Sets `around` to the crossings on the twelve edges of the cell whose lowest corner is at `slot`.
fn Crossings.gather(self, slot: Int, edit around: List<Crossing>) {
  around.clear()
  for axis in 0..3 {
    (u, v) = (strides[(axis + 1) % 3], strides[(axis + 2) % 3])
    for offset in [0, u, v, u + v] {
      place = @places[slot + offset][axis]
      if place != 0 { around.push(@found[place - 1]) }
    }
  }
}

// Returns the four cells around an edge, counterclockwise as seen from its outside end.
internal fn Edge.cells(self) -> [Index; 4] {
  claim every cell in result { touches(cell, self) }
  claim every i in 0..4 {
    turn(result[i], result[(i + 1) % 4], result[(i + 2) % 4], @axis)
      == if @starts_inside { 1 } else { -1 }
  }

  (u, v) = ((@axis + 1) % 3, (@axis + 2) % 3)
  (behind_u, behind_v) = (shifted(@start, u, -1), shifted(@start, v, -1))
  behind_both = shifted(behind_u, v, -1)
  if @starts_inside {
    [@start, behind_u, behind_both, behind_v]
  } else {
    [@start, behind_v, behind_both, behind_u]
  }
}

// Whether both ends of an edge are corners of a cell.
spec fn touches(cell: Index, edge: Edge) -> Bool {
  cell[edge.axis] == edge.start[edge.axis]
    and every axis in 0..3 { 0 <= edge.start[axis] - cell[axis] <= 1 }
}

// One component of the cross product (b - a) × (c - b). It's positive if the path turns
// counterclockwise, as seen from the positive end of the axis.
spec fn turn(a: Index, b: Index, c: Index, axis: Axis) -> Int {
  match axis {
    0 => (b[1] - a[1]) * (c[2] - b[2]) - (b[2] - a[2]) * (c[1] - b[1])
    1 => (b[2] - a[2]) * (c[0] - b[0]) - (b[0] - a[0]) * (c[2] - b[2])
    else => (b[0] - a[0]) * (c[1] - b[1]) - (b[1] - a[1]) * (c[0] - b[0])
  }
}
