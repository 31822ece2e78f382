// Describes shapes by each point's distance to their surface, and turns them into meshes by dual
// contouring.

pub module

import vectors
import ./src/contour
import ./src/cutoff
import ./src/flat
import ./src/geometry
import ./src/grid
import ./src/mesh as meshes
import ./src/outline
import ./src/rules
import ./src/segment
import ./src/shape

pub type Vec = geometry.Vec
pub type Vec2 = flat.Vec2
pub type Outline = outline.Outline
pub type Shape = shape.Shape
pub type Region = geometry.Region
pub type Grid = grid.Grid
pub type Index = grid.Index
pub type Mesh = meshes.Mesh
pub type Vertex = meshes.Vertex
pub type Quad = meshes.Quad
pub type Triangle = meshes.Triangle
pub type Side = cutoff.Side
pub type CutOff = cutoff.CutOff
pub type OutOfRange = geometry.OutOfRange
pub type BadOutline = outline.BadOutline
pub type Place = segment.Place

pub fn vec(x: F64, y: F64, z: F64) -> Vec { vectors.vec3(x, y, z) }

pub fn vec2(x: F64, y: F64) -> Vec2 { vectors.vec2(x, y) }

// Each solid starts out with material 0, and these four are centered on the origin.
pub fn sphere(radius: F64) -> Shape fails OutOfRange { shape.of_form(:sphere(radius)) }

// `size` is the whole length of the box along each axis.
pub fn box(size: Vec) -> Shape fails OutOfRange { shape.of_form(:box(size)) }

// The cylinder stands along the z axis.
pub fn cylinder(radius: F64, height: F64) -> Shape fails OutOfRange {
  shape.of_form(:cylinder(radius, height))
}

// The torus circles the z axis, and `ring_radius` reaches to the middle of its tube.
pub fn torus(ring_radius: F64, tube_radius: F64) -> Shape fails OutOfRange {
  shape.of_form(:torus(ring_radius, tube_radius))
}

// The outline stays where it was drawn in x and y, and the solid goes half the height each way
// along z. A place is in the outline if it's inside an odd number of loops.
pub fn extrude(drawing: Outline, height: F64) -> Shape fails OutOfRange | BadOutline {
  shape.of_form(:extrusion(Frozen.of(outline.to_extrude(drawing)), height))
}

// Turns an outline all the way around the z axis. A point's first coordinate is its distance from
// the axis, and its second is its z. A side that lies along the axis isn't a surface.
//
// A point that's within `tolerance` of the axis, on either side, is first put on it. With none
// given, it's 1e-12 of the outline's largest coordinate, ignoring signs. Sides that meet further
// from the axis than that are refused, even if moving the points would part them.
pub fn revolve(drawing: Outline, tolerance: F64? = none) -> Shape fails OutOfRange | BadOutline {
  // The solid is the one that an outline mended by hand gives, with no tolerance involved.
  claim if succeeds {
    every by_hand: Outline {
      if outline.is_snapped(drawing, by_hand, tolerance else outline.default_tolerance(drawing)) {
        identical(result, revolve_exactly(by_hand))
      }
    }
  }

  limit = tolerance else outline.default_tolerance(drawing)
  shape.of_form(:revolution(Frozen.of(outline.to_revolve(drawing, limit))))
}

spec fn revolve_exactly(drawing: Outline) -> Shape fails OutOfRange | BadOutline {
  shape.of_form(:revolution(Frozen.of(outline.to_revolve_exactly(drawing))))
}

// Returns the closed mesh of a shape, or fails with CutOff if the shape doesn't fit in the region.
// A surface that's too vast to place within a cell fails with OutOfRange, here and in
// `mesh_clipped`.
pub fn mesh(subject: Shape, region: Region, cell_size: F64) -> Mesh fails OutOfRange | CutOff {
  claim if succeeds { identical(result.grid, Grid(region, cell_size)) }
  claim if succeeds { rules.has_right_quads(result, subject) }
  claim if succeeds { rules.has_right_vertices(result, subject) }
  claim if succeeds { meshes.are_in_their_cells(result.vertices, result.grid) }
  claim if succeeds {
    cutoff.are_all_cuts([], subject, result.grid) and result.cut_sides.is_empty()
  }

  claim if fails CutOff(cut) {
    cutoff.are_all_cuts(cut.sides, subject, Grid(region, cell_size))
  }

  cells = Grid(region, cell_size)
  sides = cutoff.cut_sides(subject, cells)
  if not sides.is_empty() { fail CutOff { sides } }

  shape.check_precision(subject, region, cell_size, is_cut: false)
  contour.contour(subject, cells, [], true)
}

// Returns the mesh of whatever part of a shape's surface is in the region. It's left open where the
// region cuts it, and its `cut_sides` say where that is. Turning `skip_empty` off visits every
// cell, which gives the same mesh far more slowly.
pub fn mesh_clipped(subject: Shape, region: Region, cell_size: F64, skip_empty: Bool = true) -> Mesh
    fails OutOfRange {
  claim if succeeds { identical(result.grid, Grid(region, cell_size)) }
  claim if succeeds { rules.has_right_quads(result, subject) }
  claim if succeeds { rules.has_right_vertices(result, subject) }
  claim if succeeds { meshes.are_in_their_cells(result.vertices, result.grid) }
  claim if succeeds { cutoff.are_all_cuts(result.cut_sides, subject, result.grid) }

  cells = Grid(region, cell_size)
  sides = cutoff.cut_sides(subject, cells)
  shape.check_precision(subject, region, cell_size, is_cut: not sides.is_empty())
  contour.contour(subject, cells, sides, skip_empty)
}
