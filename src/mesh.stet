// The mesh that a shape is turned into.

import ./cutoff { Side }
import ./geometry { Vec }
import ./grid { Grid, Index }

// `position` is inside `grid.cell_region(cell)`, or on one of its walls.
pub data Vertex { position: Vec, cell: Index }

// `corners` are places in the mesh's `vertices`. They go counterclockwise as seen from outside.
pub data Quad { corners: [Int; 4], material: Int }

// `cut_sides` has the sides at which the region cuts off the shape. If there are none, the mesh is
// closed.
pub data Mesh { grid: Grid, vertices: List<Vertex>, quads: List<Quad>, cut_sides: List<Side> }
