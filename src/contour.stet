// Turns a shape into a mesh, by contouring patches of the grid and joining them up.

part contour_proofs, joining_proofs

import parallel
import ./cutoff { Side }
import ./edges { Edge, cells_have_one_edge }
import ./grid { Block, Grid, Index, are_pieces_of, pieces_with }
import ./mesh { Mesh, Quad, Vertex, are_in_their_cells }
import ./patch { Patch, QuadPlan, patch_size, plans_on }
import ./rules {
  are_around_edges, has_right_quads, has_right_vertices, is_around, needs_quad, needs_vertex,
  quads_around, vertices_in,
}
import ./shape { Shape, shape_has_distance }

pub fn contour(shape: Shape, grid: Grid, take cut_sides: List<Side>, skip_empty: Bool) -> Mesh {
  claim identical(result.grid, grid) and are_in_their_cells(result.vertices, grid)
  claim has_right_quads(result, shape) and has_right_vertices(result, shape)
  claim result.cut_sides == cut_sides

  patches = patches_in(shape, grid, grid.whole(), skip_empty)
  proof plans_are_interior(patches, shape, grid)
  proof vertices_add_up(patches, grid)
  quads = quads_of(patches)
  Mesh { grid, vertices: patches.flat_map(patch => patch.vertices), quads, cut_sides }
}

// Skipping leaves the other patches in the same order, so it doesn't even renumber the vertices.
fn patches_in(shape: Shape, grid: Grid, block: Block, skip_empty: Bool) -> List<Patch> {
  require block.is_within(grid.whole())

  claim cover(result, shape, grid, block)

  // allow(may-not-terminate): each level halves the long sides, so there are under 40 of them.
  if not skip_empty { return patches_of_pieces(shape, grid, block, skip_empty) }

  nearby = narrowed(shape, grid, block) else return []
  patches = patches_of_pieces(nearby, grid, block, skip_empty)

  // The pruned shape has the same signs in this block, so it needs the same plans and vertices.
  proof cover_goes_by_signs(patches, nearby, shape, grid, block)
  patches
}

fn patches_of_pieces(shape: Shape, grid: Grid, block: Block, skip_empty: Bool) -> List<Patch> {
  require block.is_within(grid.whole())

  claim cover(result, shape, grid, block)

  pieces = block.split(patch_size)
  if pieces.size > 1 {
    lists = parallel.filled_by(pieces.size, i => patches_in(shape, grid, pieces[i], skip_empty))
    proof pieces_cover_block(lists, pieces, shape, grid, block)
    return concatenated(lists)
  }

  found = patch.contour(shape, grid, block)
  if found.vertices.is_empty() and found.plans.is_empty() { [] } else { [found] }
}

// Unlike `flatten`, this moves the patches and doesn't copy them.
fn concatenated(take lists: List<List<Patch>>) -> List<Patch> {
  claim identical(result, flattened(lists))

  var all = List<Patch>()
  for list in take lists { all.append(list) }

  all
}

// Returns what matters of the shape in a block, or none if the block can be skipped.
fn narrowed(shape: Shape, grid: Grid, block: Block) -> Shape? {
  claim if result is none { has_one_sign(shape, grid, block) }
  claim if result is some(nearby) {
    every at: Index {
      if block.has(at) {
        identical(nearby.value(grid.point(at)), shape.value(grid.point(at)))
      }
    }
  }

  prove every at: Index { not shape.value(grid.point(at)).is_nan() } by {
    shape_has_distance(shape, grid.point(at))
  }

  bounds = shape.bounds(grid.block_region(block))
  if bounds.span.low >= 0.0 or bounds.span.high < 0.0 { none } else { shape.pruned(bounds) }
}

// Where a patch is in the list, and where its vertices start in the mesh.
data Entry { place: Size, first_vertex: Int }

fn quads_of(patches: [Patch]) -> List<Quad> {
  proved require every patch in patches {
    every plan in patch.plans { has_four_cells(plan.edge) }
  }

  claim are_quads_of(result, patches, all_vertices(patches))

  var entries = Map<Index, Entry>(), first_vertex = 0
  for place, patch in patches {
    invariant first_vertex == all_vertices(patches[..place]).size and are_entries(entries, patches)

    entries[patch.block.low] = Entry { place, first_vertex }
    first_vertex += patch.vertices.size
  }

  lists = parallel.map(patches, patch => patch_quads(patch, patches, entries))
  proof quads_add_up(lists, patches, all_vertices(patches))
  lists.flatten()
}

fn patch_quads(patch: Patch, patches: [Patch], entries: Map<Index, Entry>) -> List<Quad> {
  proved require are_entries(entries, patches),
    every plan in patch.plans { has_four_cells(plan.edge) }

  claim match_plans(result, patch.plans, all_vertices(patches))

  patch.plans.map(plan => quad_of(plan, patches, entries))
}

fn quad_of(plan: QuadPlan, patches: [Patch], entries: Map<Index, Entry>) -> Quad {
  proved require are_entries(entries, patches), has_four_cells(plan.edge)

  claim is_around(result, all_vertices(patches), plan.edge)

  var corners = [0; 4]
  for i, cell in plan.edge.cells() {
    corners[i] =
      find_vertex(cell, patches, entries) else panic("each cell around a crossed edge has a vertex")
  }

  Quad { corners, material: plan.material }
}

fn find_vertex(cell: Index, patches: [Patch], entries: Map<Index, Entry>) -> Int? {
  proved require are_entries(entries, patches), cell[0] >= 0, cell[1] >= 0, cell[2] >= 0

  claim if result is some(i) {
    0 <= i < all_vertices(patches).size and all_vertices(patches)[i].cell == cell
  }

  entry = try entries.get(patch.corner_of(cell))
  entry.first_vertex + try patches[entry.place].find_vertex(cell)
}
