// Checks meshes of random shapes against a plain model, which looks at every edge of the grid.

import random
import sdfmesh { Grid, Index, Mesh, Quad, Shape, Side, Vec }
import ./generated { any_grid, any_recipe, any_shape }
import ./measuring { inward_triangles, is_closed }

// An edge whose ends differ in sign, and those of the cells that touch it that are in the grid.
data CrossedEdge { inside: Index, outside: Index, cells: List<Index> }

fn crossed_edges(shape: Shape, grid: Grid) -> List<CrossedEdge> {
  var is_inside = Map<Index, Bool>()
  for x in 0..=grid.cells[0] {
    for y in 0..=grid.cells[1] {
      for z in 0..=grid.cells[2] {
        is_inside[[x, y, z]] = shape.distance(grid.point([x, y, z])) < 0.0
      }
    }
  }

  var edges = List<CrossedEdge>()
  for inside, is_in in is_inside {
    if not is_in { continue }

    for axis in 0..3 {
      for step in [-1, 1] {
        var outside = inside
        outside[axis] += step
        if is_inside.get(outside) == false {
          edges.push(CrossedEdge { inside, outside, cells: cells_touching(grid, inside, outside) })
        }
      }
    }
  }

  edges
}

fn cells_touching(grid: Grid, a: Index, b: Index) -> List<Index> {
  var cells = List<Index>()
  for x in max(max(a[0], b[0]) - 1, 0)..=min(min(a[0], b[0]), grid.cells[0] - 1) {
    for y in max(max(a[1], b[1]) - 1, 0)..=min(min(a[1], b[1]), grid.cells[1] - 1) {
      for z in max(max(a[2], b[2]) - 1, 0)..=min(min(a[2], b[2]), grid.cells[2] - 1) {
        cells.push([x, y, z])
      }
    }
  }

  cells
}

fn any_mesh(seed: u32) -> (Shape, Mesh) {
  var rng = random.new(seed)
  shape = any_shape(edit rng)
  (region, cell_size) = any_grid(edit rng)
  (shape, sdfmesh.mesh_clipped(shape, region, cell_size))
}

// The length is twice the quad's area.
fn normal(corners: [Vec]) -> Vec { (corners[2] - corners[0]).cross(corners[3] - corners[1]) }

test "each crossed interior edge has exactly one quad, which faces outward" (seed: u32) {
  set_time_limit(120s)
  (shape, mesh) = any_mesh(seed)
  interior = crossed_edges(shape, mesh.grid).filter(edge => edge.cells.size == 4)
  quads = Map.of(mesh.quads, quad => (quad.corners.map(i => mesh.vertices[i].cell).sorted(), quad))
  expect mesh.quads.size == interior.size

  for edge in interior {
    quad = quads.get(edge.cells) else panic("the edge from {edge.inside} has no quad")
    outward = mesh.grid.point(edge.outside) - mesh.grid.point(edge.inside)
    vertices = quad.corners.map(i => mesh.vertices[i])
    expect normal(vertices.map(vertex => mesh.grid.point(vertex.cell))).dot(outward) > 0.0

    // The vertices themselves can all be in one plane with the edge.
    expect normal(vertices.map(vertex => vertex.position)).dot(outward) > -1e-15
  }
}

test "no triangle faces inward" (seed: u32) {
  set_time_limit(120s)
  (_, mesh) = any_mesh(seed)
  expect inward_triangles(mesh) == 0
}

test "each crossed cell has exactly one vertex, which is inside it" (seed: u32) {
  set_time_limit(120s)
  (shape, mesh) = any_mesh(seed)
  crossed = Set.of(crossed_edges(shape, mesh.grid).flat_map(edge => edge.cells))
  expect mesh.vertices.map(vertex => vertex.cell).sorted() == crossed.keys().sorted()

  for vertex in mesh.vertices {
    for axis in 0..3 {
      start = mesh.grid.region.low.component(axis)
      low = start + F64(vertex.cell[axis]) * mesh.grid.cell_size
      high = if vertex.cell[axis] + 1 < mesh.grid.cells[axis] {
        start + F64(vertex.cell[axis] + 1) * mesh.grid.cell_size
      } else {
        mesh.grid.region.high.component(axis)
      }

      expect low <= vertex.position.component(axis) <= high
    }
  }
}

test "a side is reported exactly if the shape has a grid point on it or past it" (seed: u32) {
  set_time_limit(120s)
  var rng = random.new(seed)
  recipe = any_recipe(edit rng)
  shape = recipe.build()
  (region, _) = any_grid(edit rng)
  mesh = sdfmesh.mesh_clipped(shape, region, 0.5)

  margin = (recipe.radius() / 0.5).ceil().to_int() else panic("the radius is small")
  var expected = Set<Side>()
  for x in -margin..mesh.grid.cells[0] + margin {
    for y in -margin..mesh.grid.cells[1] + margin {
      for z in -margin..mesh.grid.cells[2] + margin {
        index = [x, y, z]
        is_within = (0 < x < mesh.grid.cells[0])
          and (0 < y < mesh.grid.cells[1])
          and (0 < z < mesh.grid.cells[2])
        if is_within or shape.distance(mesh.grid.point(index)) >= 0.0 { continue }

        for axis, (low, high) in [(Side.low_x, Side.high_x), (:low_y, :high_y), (:low_z, :high_z)] {
          if index[axis] <= 0 { expected.add(low) }
          if index[axis] >= mesh.grid.cells[axis] { expected.add(high) }
        }
      }
    }
  }

  expect Set.of(mesh.cut_sides) == expected
}

test "a mesh with no cut side has no holes" (seed: u32) {
  set_time_limit(120s)
  (_, mesh) = any_mesh(seed)
  expect is_closed(mesh) or not mesh.cut_sides.is_empty()
}
