// Describes shapes by each point's distance to their surface, and turns them into meshes by dual
// contouring.

pub module

import vectors
import ./src/contour
import ./src/geometry
import ./src/grid
import ./src/mesh as meshes
import ./src/shape

pub type Vec = geometry.Vec
pub type Shape = shape.Shape
pub type Region = geometry.Region
pub type Grid = grid.Grid
pub type Index = grid.Index
pub type Mesh = meshes.Mesh
pub type Vertex = meshes.Vertex
pub type Quad = meshes.Quad
pub type OutOfRange = geometry.OutOfRange

pub fn vec(x: F64, y: F64, z: F64) -> Vec { vectors.vec3(x, y, z) }

// Each solid starts out centered on the origin, with material 0.
pub fn sphere(radius: F64) -> Shape fails OutOfRange { shape.of_form(:sphere(radius)) }

// `size` is the whole length of the box along each axis.
pub fn box(size: Vec) -> Shape fails OutOfRange { shape.of_form(:box(size)) }

// The cylinder stands along the z axis.
pub fn cylinder(radius: F64, height: F64) -> Shape fails OutOfRange {
  shape.of_form(:cylinder(radius, height))
}

// The torus circles the z axis, and `ring_radius` reaches to the middle of its tube.
pub fn torus(ring_radius: F64, tube_radius: F64) -> Shape fails OutOfRange {
  shape.of_form(:torus(ring_radius, tube_radius))
}

// Returns the mesh of the part of a shape's surface that's in the region. Turning `skip_empty`
// off visits every cell, which gives the same mesh far more slowly.
pub fn mesh(subject: Shape, region: Region, cell_size: F64, skip_empty: Bool = true) -> Mesh
    fails OutOfRange {
  contour.contour(subject, Grid(region, cell_size), skip_empty)
}
