// The mesh that a shape is turned into.

import ./cutoff { Side }
import ./geometry { Vec }
import ./grid { Grid, Index }

// `position` is inside `grid.cell_region(cell)`, or on one of its walls.
pub data Vertex { position: Vec, cell: Index }

pub spec fn are_in_their_cells(vertices: [Vertex], grid: Grid) -> Bool {
  every vertex in vertices { grid.cell_region(vertex.cell).has(vertex.position) }
}

// `corners` are places in the mesh's `vertices`. They go counterclockwise as seen from outside.
pub data Quad { corners: [Int; 4], material: Int }
pub data Triangle { corners: [Int; 3], material: Int }

// `cut_sides` has the sides at which the region cuts off the shape. If there are none, the mesh is
// closed.
pub data Mesh { grid: Grid, vertices: List<Vertex>, quads: List<Quad>, cut_sides: List<Side> }

// Splits each quad in two, for a renderer that needs triangles. Quad i gives triangles 2i and
// 2i + 1.
pub fn Mesh.triangles(self) -> List<Triangle> {
  var triangles = List<Triangle>()
  for quad in @quads {
    [a, b, c, d] = quad.corners
    halves = if @is_first_diagonal_better(quad) {
      [[a, b, c], [a, c, d]]
    } else {
      [[b, c, d], [b, d, a]]
    }

    for corners in halves {
      triangles.push(Triangle { corners, material: quad.material })
    }
  }

  triangles
}

// The better diagonal is the one whose smaller triangle is larger. In a concave quad, the other one
// would give a triangle that faces inward, whose area counts as negative.
fn Mesh.is_first_diagonal_better(self, quad: Quad) -> Bool {
  (a, b) = (@vertices[quad.corners[0]].position, @vertices[quad.corners[1]].position)
  (c, d) = (@vertices[quad.corners[2]].position, @vertices[quad.corners[3]].position)
  facing = (c - a).cross(d - b)
  first = min(area_along(facing, a, b, c), area_along(facing, a, c, d))
  first >= min(area_along(facing, b, c, d), area_along(facing, b, d, a))
}

fn area_along(facing: Vec, a: Vec, b: Vec, c: Vec) -> F64 { (b - a).cross(c - a).dot(facing) }

// Returns the mesh's triangles as a Wavefront OBJ file. Material 7 is named material_7.
pub fn Mesh.to_obj(self) -> Text {
  var text = ""
  for vertex in @vertices {
    text.add("v {vertex.position.x} {vertex.position.y} {vertex.position.z}\n")
  }

  for material, triangles in @triangles().group_by(triangle => triangle.material) {
    text.add("usemtl material_{material}\n")
    for triangle in triangles {
      [a, b, c] = triangle.corners
      text.add("f {a + 1} {b + 1} {c + 1}\n")
    }
  }

  text
}
