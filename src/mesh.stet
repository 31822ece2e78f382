// The mesh that a shape is turned into.

import ./geometry { Vec }
import ./grid { Grid, Index }

// `position` is inside `grid.cell_region(cell)`, or on one of its walls.
pub data Vertex { position: Vec, cell: Index }

// `corners` are places in the mesh's `vertices`. They go counterclockwise as seen from outside.
pub data Quad { corners: [Int; 4], material: Int }

pub data Mesh { grid: Grid, vertices: List<Vertex>, quads: List<Quad> }
