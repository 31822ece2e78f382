// Contours one small block of the grid, without looking at its neighbors.

part patch_proofs

import vectors { Axis }
import ./crossing { Crossing, End }
import ./edges { Edge }
import ./fit
import ./geometry { Points }
import ./grid { Block, Grid, Index }
import ./mesh { Vertex, are_in_their_cells }
import ./rules { needs_quad, needs_vertex, vertices_in }
import ./shape { Scratch, Shape }

// A patch is at most this many cells along each axis.
internal const patch_size = 8

// What becomes a quad: an interior edge whose ends differ in sign, and the material there.
internal data QuadPlan { edge: Edge, material: Int }

// A patch has the edges that start at its cells' lowest corners, so no edge is in two patches.
// `places` says where in `vertices` each slot's vertex is, counting from 1.
internal type Patch {
  internal readonly block: Block,
  internal readonly vertices: List<Vertex>,
  internal readonly plans: List<QuadPlan>,
  places: List<u16>,
}
  claim are_places(@places, @vertices, @block)

// Returns the lowest corner of the patch that has a cell.
internal fn corner_of(cell: Index) -> Index {
  claim every axis in 0..3 {
    if cell[axis] >= 0 { 0 <= cell[axis] - result[axis] < patch_size }
  }

  var corner = cell
  for edit at in corner { at -= at % patch_size }
  corner
}

// Returns where in `vertices` the vertex of one of the patch's cells is, if it has one.
internal fn Patch.find_vertex(self, cell: Index) -> Int? {
  claim if has_slot(@block, cell) and result is some(i) {
    0 <= i < @vertices.size and @vertices[i].cell == cell
  }

  place = @places[slot_of(@block, cell)]
  if place == 0 { none } else { Int(place) - 1 }
}

// A block's grid points are kept in flat tables, where a step along an axis moves by its stride.
// A row has one more point than it has cells.
const row_size = patch_size + 1
const strides = [1, row_size, row_size * row_size]
const slots = row_size * row_size * row_size

fn slot_of(block: Block, point: Index) -> Int {
  ((point[2] - block.low[2]) * row_size + point[1] - block.low[1]) * row_size
    + point[0]
    - block.low[0]
}

// A block that's cut short by the region has some slots to spare, whose points are outside it.
fn point_at(block: Block, slot: Size) -> Index {
  claim if slot < slots { has_slot(block, result) and slot_in(block, result) == slot }

  [
    block.low[0] + slot % row_size,
    block.low[1] + slot / row_size % row_size,
    block.low[2] + slot / (row_size * row_size),
  ]
}

// `places` says where in `found` each edge's crossing is, counting from 1. It's 0 if there's none.
type Crossings {
  found: List<Crossing> = [],
  places: [[u16; 3]; slots] = [[0; 3]; slots],
  plans: List<QuadPlan> = [],
}

internal fn contour(shape: Shape, grid: Grid, block: Block) -> Patch {
  proved require is_patch(block, grid)

  claim are_in_their_cells(result.vertices, grid)
  claim every edge: Edge {
    plans_on(result.plans, edge)
      == Int(block.has_cell(edge.start) and needs_quad(edge, shape, grid))
  }

  claim every cell: Index {
    vertices_in(result.vertices, cell)
      == Int(block.has_cell(cell) and needs_vertex(cell, shape, grid))
  }

  distances = shape.distances(points_of(grid, block))
  crossings = find_crossings(shape, grid, block, distances)

  var vertices = List<Vertex>(), places = List.filled(slots, u16(0)), around = List<Crossing>()
  for slot in 0..slots {
    invariant every cell: Index {
      vertices_in(vertices, cell) == Int(
        block.has_cell(cell)
          and slot_in(block, cell) < slot
          and is_mixed(distances, slot_in(block, cell))
      )
    }

    cell = point_at(block, slot)
    if not block.has_cell(cell) { continue }

    crossings.gather(slot, edit around)
    proof crossed_cell_is_mixed(crossings.places, distances, block, cell)
    if not around.is_empty() {
      vertices.push(Vertex { position: fit.vertex(around, grid.cell_region(cell)), cell })
      places[slot] = u16(vertices.size)
    }
  }

  proof signs_decide(distances, shape, grid, block)
  Patch { block, vertices, plans: take crossings.plans, places }
}

// Returns a point for each slot.
fn points_of(grid: Grid, block: Block) -> Points {
  claim are_points(result, grid, block, slots)

  var points = Points {}
  for z in 0..row_size {
    for y in 0..row_size {
      for x in 0..row_size {
        invariant are_points(points, grid, block, (z * row_size + y) * row_size + x)

        points.push(grid.point([block.low[0] + x, block.low[1] + y, block.low[2] + z]))
      }
    }
  }

  points
}

fn find_crossings(shape: Shape, grid: Grid, block: Block, distances: [F64]) -> Crossings {
  proved require is_patch(block, grid), distances.size == slots

  claim result.are_done(distances, block, slots * 3)

  var crossings = Crossings {}, scratch = Scratch()
  for slot in 0..slots {
    invariant crossings.are_done(distances, block, slot * 3)

    start = point_at(block, slot)
    if start[0] > block.high[0] or start[1] > block.high[1] or start[2] > block.high[2] { continue }

    for axis in 0..3 {
      invariant crossings.are_done(distances, block, slot * 3 + axis)

      if start[axis] == block.high[axis] { continue }

      (near, far) = (distances[slot], distances[slot + strides[axis]])
      if (near < 0.0) == (far < 0.0) { continue }

      found = find_crossing(shape, grid, start, axis, near, far, edit scratch)
      crossings.found.push(found)
      crossings.places[slot][axis] = u16(crossings.found.size)
      if block.has_cell(start) and is_interior(start, axis) {
        edge = Edge { start, axis, starts_inside: near < 0.0 }
        crossings.plans.push(QuadPlan { edge, material: found.material })
      }
    }
  }

  crossings
}

// Whether an edge from the lowest corner of a cell has cells on all four sides.
fn is_interior(start: Index, axis: Axis) -> Bool {
  start[(axis + 1) % 3] > 0 and start[(axis + 2) % 3] > 0
}

// `near` and `far` are the distances at the edge's start and at its other end.
fn find_crossing(
  shape: Shape,
  grid: Grid,
  start: Index,
  axis: Axis,
  near: F64,
  far: F64,
  edit scratch: Scratch,
) -> Crossing {
  first = End { at: grid.plane(axis, start[axis]), distance: near }
  second = End { at: grid.plane(axis, start[axis] + 1), distance: far }
  (inside, outside) = if near < 0.0 { (first, second) } else { (second, first) }
  crossing.find(shape, grid.point(start), axis, inside, outside, edit scratch)
}

// Sets `around` to the crossings on the twelve edges of the cell whose lowest corner is at `slot`.
fn Crossings.gather(self, slot: Int, edit around: List<Crossing>) {
  claim if 0 <= slot < slots - row_size * row_size - row_size - 1 {
    around.is_empty() == has_no_crossings(@places, slot)
  }

  around.clear()
  for axis in 0..3 {
    (u, v) = (strides[(axis + 1) % 3], strides[(axis + 2) % 3])
    for offset in [0, u, v, u + v] {
      place = @places[slot + offset][axis]
      if place != 0 { around.push(@found[place - 1]) }
    }
  }
}
