// Turns a shape into a mesh, by contouring patches of the grid and joining them up.

import arrays
import ./cutoff { Side }
import ./geometry { Span }
import ./grid { Block, Grid, Index }
import ./mesh { Mesh, Quad, Vertex }
import ./patch { Patch, patch_size }
import ./shape { Shape }

pub fn contour(shape: Shape, grid: Grid, take cut_sides: List<Side>, skip_empty: Bool) -> Mesh {
  (vertices, quads) = join(patches_in(shape, grid, grid.whole(), skip_empty))
  Mesh { grid, vertices, quads, cut_sides }
}

// Skipping leaves the other patches in the same order, so it doesn't even renumber the vertices.
fn patches_in(shape: Shape, grid: Grid, block: Block, skip_empty: Bool) -> List<Patch> {
  if not skip_empty { return patches_of_pieces(shape, grid, block, skip_empty) }

  bounds = shape.bounds(grid.block_region(block))
  if has_one_sign(bounds.span()) { return [] }

  patches_of_pieces(shape.pruned(bounds), grid, block, skip_empty)
}

fn patches_of_pieces(shape: Shape, grid: Grid, block: Block, skip_empty: Bool) -> List<Patch> {
  pieces = block.split(patch_size)
  if pieces.size == 1 { return [patch.contour(shape, grid, block)] }

  pieces.flat_map(piece => patches_in(shape, grid, piece, skip_empty))
}

fn has_one_sign(distances: Span) -> Bool { distances.low >= 0.0 or distances.high < 0.0 }

fn join(patches: [Patch]) -> (List<Vertex>, List<Quad>) {
  vertices = patches.flat_map(patch => patch.vertices)
  var numbers = Map<Index, Int>()
  for number, vertex in vertices { numbers[vertex.cell] = number }

  var quads = List<Quad>()
  for patch in patches {
    for edge in patch.edges {
      corners = arrays.map(edge.cells(), cell => {
        numbers.get(cell) else panic("each cell around a crossed edge has a vertex")
      })

      quads.push(Quad { corners, material: edge.material })
    }
  }

  (vertices, quads)
}
