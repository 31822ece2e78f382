import sdfmesh { Grid, Mesh, Quad, Vec, Vertex, vec }
import ./generated { cube }

fn mesh_of(points: [Vec], take quads: List<Quad>) -> Mesh {
  vertices = points.map(position => Vertex { position, cell: [0, 0, 0] })
  Mesh { grid: Grid(cube(9.0), 18.0), vertices, quads, cut_sides: [] }
}

test "both triangles of a concave quad face the way that it does" {
  dart = [vec(0.0, 0.0, 0.0), vec(2.0, 1.0, 0.0), vec(4.0, 0.0, 0.0), vec(2.0, 3.0, 0.0)]
  corners = each([0, 1, 2, 3], [1, 2, 3, 0], [2, 3, 0, 1], [3, 0, 1, 2])
  triangles = mesh_of(dart, [Quad { corners, material: 4 }]).triangles()
  expect triangles.size == 2 and triangles[0].corners != triangles[1].corners
  for triangle in triangles {
    [a, b, c] = triangle.corners
    expect (dart[b] - dart[a]).cross(dart[c] - dart[a]) == vec(0.0, 0.0, 4.0)
    expect triangle.material == 4
  }
}

test "a quad isn't split into a sliver, if its other diagonal will do" {
  kite = [vec(0.0, 0.0, 0.0), vec(2.0, -0.01, 0.0), vec(4.0, 0.0, 0.0), vec(2.0, 3.0, 0.0)]
  corners = each([0, 1, 2, 3], [1, 2, 3, 0], [2, 3, 0, 1], [3, 0, 1, 2])
  triangles = mesh_of(kite, [Quad { corners, material: 0 }]).triangles()
  expect triangles.map(triangle => triangle.corners.sorted()).sorted() == [[0, 1, 3], [1, 2, 3]]
}

test "an OBJ file counts vertices from 1, and groups faces by material" {
  square = [vec(0.0, 0.0, 0.5), vec(1.0, 0.0, 0.5), vec(1.0, -1.0, 0.5), vec(0.0, -1.0, 0.5)]
  front = Quad { corners: [0, 1, 2, 3], material: 7 }
  back = Quad { corners: [3, 2, 1, 0], material: 0 }
  expect mesh_of(square, [front, back, front]).to_obj() == """
    v 0 0 0.5
    v 1 0 0.5
    v 1 -1 0.5
    v 0 -1 0.5
    usemtl material_7
    f 1 2 3
    f 1 3 4
    f 1 2 3
    f 1 3 4
    usemtl material_0
    f 4 3 2
    f 4 2 1

    """
}
