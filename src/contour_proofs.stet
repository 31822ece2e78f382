// Proves that the patches of a block have just the plans and vertices that it needs, whichever of
// its pieces were skipped or pruned.

part of contour

// Whether the patches have just the plans and vertices that a block's cells need, once each.
spec fn cover(patches: [Patch], shape: Shape, grid: Grid, block: Block) -> Bool {
  opaque

  are_placed(patches, grid)
    and (every edge: Edge {
      total_plans(patches, edge)
        == Int(block.has_cell(edge.start) and needs_quad(edge, shape, grid))
    })
    and every cell: Index {
      total_vertices(patches, cell) == Int(block.has_cell(cell) and needs_vertex(cell, shape, grid))
    }
}

spec fn are_placed(patches: [Patch], grid: Grid) -> Bool {
  every patch in patches { are_in_their_cells(patch.vertices, grid) }
}

spec fn total_plans(patches: [Patch], edge: Edge) -> Int {
  patches.sum(patch => plans_on(patch.plans, edge))
}

spec fn total_vertices(patches: [Patch], cell: Index) -> Int {
  patches.sum(patch => vertices_in(patch.vertices, cell))
}

// Whether a block has no grid point inside the shape, or else has none outside it.
spec fn has_one_sign(shape: Shape, grid: Grid, block: Block) -> Bool {
  (every at: Index {
    if block.has(at) { not shape.has(grid.point(at)) }
  })
    or every at: Index {
      if block.has(at) { shape.has(grid.point(at)) }
    }
}

proof fn cover_goes_by_signs(patches: [Patch], a: Shape, b: Shape, grid: Grid, block: Block) {
  require cover(patches, a, grid, block)
  require every at: Index {
    if block.has(at) { a.has(grid.point(at)) == b.has(grid.point(at)) }
  }

  claim cover(patches, b, grid, block)
}

spec fn flattened(lists: [List<Patch>]) -> [Patch] {
  if lists.size == 0 { [] } else { flattened(lists[..lists.size - 1]) + lists[lists.size - 1] }
}

proof fn pieces_cover_block(
  lists: [List<Patch>],
  pieces: [Block],
  shape: Shape,
  grid: Grid,
  block: Block,
) {
  require lists.size == pieces.size, are_pieces_of(pieces, block)
  require every i in 0..pieces.size { cover(lists[i], shape, grid, pieces[i]) }

  claim cover(flattened(lists), shape, grid, block)

  totals_add_up(lists, pieces, shape, grid)
}

proof fn totals_add_up(lists: [List<Patch>], pieces: [Block], shape: Shape, grid: Grid) {
  require lists.size == pieces.size
  require every i in 0..pieces.size { cover(lists[i], shape, grid, pieces[i]) }
  decreases lists.size

  claim are_placed(flattened(lists), grid)
  claim every edge: Edge {
    total_plans(flattened(lists), edge)
      == if needs_quad(edge, shape, grid) { pieces_with(pieces, edge.start) } else { 0 }
  }

  claim every cell: Index {
    total_vertices(flattened(lists), cell)
      == if needs_vertex(cell, shape, grid) { pieces_with(pieces, cell) } else { 0 }
  }

  if lists.size == 0 { return }

  last = lists.size - 1
  totals_add_up(lists[..last], pieces[..last], shape, grid)
}
