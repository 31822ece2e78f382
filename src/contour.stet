// Turns a shape into a mesh, by contouring patches of the grid and joining them up.

import parallel
import ./cutoff { Side }
import ./grid { Block, Grid, Index }
import ./mesh { Mesh, Quad, are_in_their_cells }
import ./patch { Face, Patch, patch_size }
import ./shape { Shape }

pub fn contour(shape: Shape, grid: Grid, take cut_sides: List<Side>, skip_empty: Bool) -> Mesh {
  claim identical(result.grid, grid) and are_in_their_cells(result.vertices, grid)
  claim result.cut_sides == cut_sides

  patches = patches_in(shape, grid, grid.whole(), skip_empty)
  quads = quads_of(patches)
  Mesh { grid, vertices: patches.flat_map(patch => patch.vertices), quads, cut_sides }
}

// Skipping leaves the other patches in the same order, so it doesn't even renumber the vertices.
fn patches_in(shape: Shape, grid: Grid, block: Block, skip_empty: Bool) -> List<Patch> {
  claim every patch in result { are_in_their_cells(patch.vertices, grid) }

  // allow(may-not-terminate): each level halves the block, so there are under 40 of them.
  if not skip_empty { return patches_of_pieces(shape, grid, block, skip_empty) }

  nearby = narrowed(shape, grid, block) else return []
  patches_of_pieces(nearby, grid, block, skip_empty)
}

fn patches_of_pieces(shape: Shape, grid: Grid, block: Block, skip_empty: Bool) -> List<Patch> {
  claim every patch in result { are_in_their_cells(patch.vertices, grid) }

  pieces = block.split(patch_size)
  if pieces.size > 1 {
    lists = parallel.map(pieces, piece => patches_in(shape, grid, piece, skip_empty))
    prove every list in lists {
      every patch in list { are_in_their_cells(patch.vertices, grid) }
    }

    // Unlike `flatten`, this moves the patches and doesn't copy them.
    var all = List<Patch>()
    for list in take lists { all.append(list) }

    return all
  }

  found = patch.contour(shape, grid, block)
  if found.vertices.is_empty() { [] } else { [found] }
}

// Returns what matters of the shape in a block, or none if the block can be skipped.
fn narrowed(shape: Shape, grid: Grid, block: Block) -> Shape? {
  // A block that's skipped has no point inside the shape, or else has none outside it.
  claim if result is none {
    (every at: Index {
      if block.has(at) { not (shape.value(grid.point(at)) < 0.0) }
    })
      or every at: Index {
        if block.has(at) { not (shape.value(grid.point(at)) >= 0.0) }
      }
  }

  bounds = shape.bounds(grid.block_region(block))
  if bounds.span.low >= 0.0 or bounds.span.high < 0.0 { none } else { shape.pruned(bounds) }
}

// Where a patch is in the list, and where its vertices start in the mesh.
data Entry { place: Size, first_vertex: Int }

fn quads_of(patches: [Patch]) -> List<Quad> {
  var entries = Map<Index, Entry>(), first_vertex = 0
  for place, patch in patches {
    entries[patch.block.low] = Entry { place, first_vertex }
    first_vertex += patch.vertices.size
  }

  parallel.map(patches, patch => patch.faces.map(face => quad_of(face, patches, entries))).flatten()
}

fn quad_of(face: Face, patches: [Patch], entries: Map<Index, Entry>) -> Quad {
  var corners = [0; 4]
  for i, cell in face.edge.cells() {
    corners[i] =
      find_vertex(cell, patches, entries) else panic("each cell around a crossed edge has a vertex")
  }

  Quad { corners, material: face.material }
}

fn find_vertex(cell: Index, patches: [Patch], entries: Map<Index, Entry>) -> Int? {
  entry = try entries.get(patch.corner_of(cell))
  entry.first_vertex + try patches[entry.place].find_vertex(cell)
}
