// Says what a patch's tables hold, and proves that their signs decide its plans and vertices.

part of patch

internal spec fn plans_on(plans: [QuadPlan], edge: Edge) -> Int {
  plans.count(plan => plan.edge == edge)
}

internal spec fn is_patch(block: Block, grid: Grid) -> Bool {
  block.is_within(grid.whole()) and has_slot(block, block.high)
}

internal spec fn has_slot(block: Block, at: Index) -> Bool {
  0 <= at[0] - block.low[0] < row_size
    and 0 <= at[1] - block.low[1] < row_size
    and 0 <= at[2] - block.low[2] < row_size
}

spec fn slot_in(block: Block, at: Index) -> Int {
  at[0]
    - block.low[0]
    + (at[1] - block.low[1]) * row_size
    + (at[2] - block.low[2]) * row_size * row_size
}

spec fn are_places(places: [u16], vertices: [Vertex], block: Block) -> Bool {
  places.size == slots and every slot, place in places {
    place == 0
      or (place <= vertices.size
        and has_slot(block, vertices[place - 1].cell)
        and slot_in(block, vertices[place - 1].cell) == slot)
  }
}

spec fn are_points(points: Points, grid: Grid, block: Block, count: Int) -> Bool {
  points.has_size(count) and every at: Index {
    if has_slot(block, at) and slot_in(block, at) < count {
      identical(points.at(slot_in(block, at)), grid.point(at))
    }
  }
}

spec fn is_inside(distances: [F64], slot: Int) -> Bool {
  0 <= slot < distances.size and distances[slot] < 0.0
}

spec fn are_signs(distances: [F64], shape: Shape, grid: Grid, block: Block) -> Bool {
  every at: Index {
    if has_slot(block, at) {
      is_inside(distances, slot_in(block, at)) == shape.has(grid.point(at))
    }
  }
}

spec fn is_crossed(distances: [F64], slot: Int, axis: Axis) -> Bool {
  is_inside(distances, slot) != is_inside(distances, slot + strides[axis])
}

// Whether the corners of the cell at a slot differ in sign.
spec fn is_mixed(distances: [F64], slot: Int) -> Bool {
  (first, y, z) = (is_inside(distances, slot), row_size, row_size * row_size)
  is_inside(distances, slot + 1) != first
    or is_inside(distances, slot + y) != first
    or is_inside(distances, slot + y + 1) != first
    or is_inside(distances, slot + z) != first
    or is_inside(distances, slot + z + 1) != first
    or is_inside(distances, slot + z + y) != first
    or is_inside(distances, slot + z + y + 1) != first
}

spec fn needs_plan(distances: [F64], block: Block, edge: Edge) -> Bool {
  slot = slot_in(block, edge.start)
  block.has_cell(edge.start)
    and is_interior(edge.start, edge.axis)
    and is_crossed(distances, slot, edge.axis)
    and is_inside(distances, slot) == edge.starts_inside
}

// Whether the first `count` edges have been looked at. There are three for each slot.
spec fn Crossings.are_done(self, distances: [F64], block: Block, count: Int) -> Bool {
  are_marked(@places, distances, block, count) and every edge: Edge {
    plans_on(@plans, edge) == Int(
      needs_plan(distances, block, edge) and slot_in(block, edge.start) * 3 + edge.axis < count
    )
  }
}

spec fn are_marked(places: [[u16; 3]; slots], distances: [F64], block: Block, count: Int) -> Bool {
  every slot in 0..slots {
    every axis in 0..3 {
      (places[slot][axis] != 0)
        == (slot * 3 + axis < count
          and has_edge(block, slot, axis)
          and is_crossed(distances, slot, axis))
    }
  }
}

spec fn has_edge(block: Block, slot: Int, axis: Axis) -> Bool {
  block.low[0] + slot % row_size + Int(axis == 0) <= block.high[0]
    and block.low[1] + slot / row_size % row_size + Int(axis == 1) <= block.high[1]
    and block.low[2] + slot / (row_size * row_size) + Int(axis == 2) <= block.high[2]
}

spec fn has_no_crossings(places: [[u16; 3]; slots], slot: Int) -> Bool {
  require 0 <= slot < slots - row_size * row_size - row_size - 1

  (x, y, z) = (1, row_size, row_size * row_size)
  places[slot][0] == 0
    and places[slot + y][0] == 0
    and places[slot + z][0] == 0
    and places[slot + y + z][0] == 0
    and places[slot][1] == 0
    and places[slot + z][1] == 0
    and places[slot + x][1] == 0
    and places[slot + z + x][1] == 0
    and places[slot][2] == 0
    and places[slot + x][2] == 0
    and places[slot + y][2] == 0
    and places[slot + x + y][2] == 0
}

proof fn crossed_cell_is_mixed(
  places: [[u16; 3]; slots],
  distances: [F64],
  block: Block,
  cell: Index,
) {
  require has_slot(block, block.high), block.has_cell(cell)
  require are_marked(places, distances, block, slots * 3)

  claim has_no_crossings(places, slot_in(block, cell)) != is_mixed(distances, slot_in(block, cell))
}

proof fn signs_decide(distances: [F64], shape: Shape, grid: Grid, block: Block) {
  require is_patch(block, grid), are_signs(distances, shape, grid, block)

  claim every edge: Edge {
    needs_plan(distances, block, edge)
      == (block.has_cell(edge.start) and needs_quad(edge, shape, grid))
  }

  claim every cell: Index {
    if block.has_cell(cell) {
      is_mixed(distances, slot_in(block, cell)) == needs_vertex(cell, shape, grid)
    }
  }
}
