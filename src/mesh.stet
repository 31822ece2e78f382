// The mesh that a shape is turned into.

import vectors { vec3 }
import ./cutoff { Side }
import ./geometry { Vec }
import ./grid { Grid, Index }

// `position` is inside `grid.cell_region(cell)`, or on one of its walls.
pub data Vertex { position: Vec, cell: Index }

pub spec fn are_in_their_cells(vertices: [Vertex], grid: Grid) -> Bool {
  every vertex in vertices {
    grid.whole().has_cell(vertex.cell) and grid.cell_region(vertex.cell).has(vertex.position)
  }
}

// `corners` are places in the mesh's `vertices`. They go counterclockwise as seen from outside.
pub data Quad { corners: [Int; 4], material: Int }
pub data Triangle { corners: [Int; 3], material: Int }

// `cut_sides` has the sides at which the region cuts off the shape. If there are none, the mesh is
// closed.
pub data Mesh { grid: Grid, vertices: List<Vertex>, quads: List<Quad>, cut_sides: List<Side> }

// Splits each quad in two, for a renderer that needs triangles. Quad i gives triangles 2i and
// 2i + 1.
pub fn Mesh.triangles(self) -> List<Triangle> {
  claim result.size == 2 * @quads.size
  claim every i, quad in @quads { are_halves(result[2 * i], result[2 * i + 1], quad) }

  var triangles = List<Triangle>()
  for done, quad in @quads {
    invariant triangles.size == 2 * done
    invariant every i in 0..done {
      are_halves(triangles[2 * i], triangles[2 * i + 1], @quads[i])
    }

    [a, b, c, d] = quad.corners
    halves = if @is_first_diagonal_better(quad) {
      [[a, b, c], [a, c, d]]
    } else {
      [[b, c, d], [b, d, a]]
    }

    triangles.push(Triangle { corners: halves[0], material: quad.material })
    triangles.push(Triangle { corners: halves[1], material: quad.material })
  }

  triangles
}

// Whether two triangles meet at a diagonal of a quad, go the same way around and have its material.
pub spec fn are_halves(first: Triangle, second: Triangle, quad: Quad) -> Bool {
  [a, b, c, d] = quad.corners
  halves = (first.corners, second.corners)
  first.material == quad.material
    and second.material == quad.material
    and (halves == ([a, b, c], [a, c, d]) or halves == ([b, c, d], [b, d, a]))
}

// Seen along its grid edge, a quad has a corner in each quadrant, so it never crosses itself. But
// it may be concave, and then one diagonal is outside it and gives a triangle that faces inward. If
// both diagonals will do, the better one is the one whose smaller triangle is larger.
fn Mesh.is_first_diagonal_better(self, quad: Quad) -> Bool {
  (a, b) = (@vertices[quad.corners[0]], @vertices[quad.corners[1]])
  (c, d) = (@vertices[quad.corners[2]], @vertices[quad.corners[3]])
  corners = [a.position, b.position, c.position, d.position]
  outward = step_between(a.cell, c.cell).cross(step_between(b.cell, d.cell))
  (first, second) = smaller_areas(outward, corners)
  if first < 0.0 or second < 0.0 { return first >= second }

  areas = smaller_areas((c.position - a.position).cross(d.position - b.position), corners)
  areas.0 >= areas.1
}

fn step_between(from: Index, to: Index) -> Vec {
  vec3(F64(to[0] - from[0]), F64(to[1] - from[1]), F64(to[2] - from[2]))
}

// Returns the area of the smaller triangle for each diagonal. One that faces away is negative.
fn smaller_areas(facing: Vec, corners: [Vec; 4]) -> (F64, F64) {
  [a, b, c, d] = corners
  first = min(area_along(facing, a, b, c), area_along(facing, a, c, d))
  (first, min(area_along(facing, b, c, d), area_along(facing, b, d, a)))
}

fn area_along(facing: Vec, a: Vec, b: Vec, c: Vec) -> F64 { (b - a).cross(c - a).dot(facing) }

// Returns the mesh's triangles as a Wavefront OBJ file. Material 7 is named material_7.
pub fn Mesh.to_obj(self) -> Text {
  var text = ""
  for vertex in @vertices {
    text.add("v {vertex.position.x} {vertex.position.y} {vertex.position.z}\n")
  }

  for material, triangles in @triangles().group_by(triangle => triangle.material) {
    text.add("usemtl material_{material}\n")
    for triangle in triangles {
      [a, b, c] = triangle.corners
      text.add("f {a + 1} {b + 1} {c + 1}\n")
    }
  }

  text
}
