// Checks meshes of random shapes against a plain model, which looks at every edge near them.

import random
import sdfmesh { CutOff, Grid, Index, Mesh, Quad, Region, Shape, Side, Vec, vec }
import ./generated { any_grid, any_point, any_recipe }
import ./measuring { inward_triangles, is_closed }

// All of the shape is in `around`.
data Case { shape: Shape, around: Region, mesh: Mesh }

// A small grid is near the origin. A vast one is at any scale and up to billions of cells away, and
// each of its sides is either close to the shape or billions of cells from it.
type Setting = small | vast

fn any_case(seed: u32, setting: Setting, coarseness: F64 = 1.0) -> Case {
  var rng = random.new(seed)
  recipe = any_recipe(edit rng)
  (near, cell_size) = any_grid(edit rng)
  var region = near, scale = 1.0, center = Vec.zero()
  if setting is :vast {
    scale = 10.0.powi(rng.between(-25, 18))
    center = any_point(edit rng, 10.0.powi(rng.between(0, 9))).map(x => x.round())
    region = Region {
      low: (center + near.low - any_gaps(edit rng)) * scale,
      high: (center + near.high + any_gaps(edit rng)) * scale,
    }
  }

  shape = recipe.build().moved(center).scaled(scale)
  radii = vec(1.0, 1.0, 1.0) * recipe.radius()
  around = Region { low: (center - radii) * scale, high: (center + radii) * scale }
  Case { shape, around, mesh: sdfmesh.mesh_clipped(shape, region, cell_size * coarseness * scale) }
}

fn any_gaps(edit rng: random.Rng) -> Vec {
  Vec.zero().map(_ => if rng.chance(0.3) { 0.0 } else { 10.0.pow(rng.float() * 9.0).round() })
}

// Returns the grid's points around the shape, with a cell to spare. They may be outside the region.
fn Case.points(self) -> List<Index> {
  grid = @mesh.grid
  low = index_below((@around.low - grid.region.low) / grid.cell_size - 1.0)
  high = index_below((@around.high - grid.region.low) / grid.cell_size + 3.0)
  var points = List<Index>()
  for x in low[0]..=high[0] {
    for y in low[1]..=high[1] {
      for z in low[2]..=high[2] { points.push([x, y, z]) }
    }
  }

  points
}

fn index_below(place: Vec) -> Index {
  var index = [0; 3]
  for axis in 0..3 {
    index[axis] = place.component(axis).floor().to_int() else panic("it fits")
  }

  index
}

// An edge whose ends differ in sign, and those of the cells that touch it that are in the grid.
data CrossedEdge { inside: Index, outside: Index, cells: List<Index> }

fn Case.crossed_edges(self) -> List<CrossedEdge> {
  grid = @mesh.grid
  var is_inside = Map<Index, Bool>()
  for at in @points() {
    if [0, 1, 2].all(axis => 0 <= at[axis] <= grid.cells[axis]) {
      is_inside[at] = @shape.distance(grid.point(at)) < 0.0
    }
  }

  var edges = List<CrossedEdge>()
  for inside, is_in in is_inside {
    if not is_in { continue }

    for axis in 0..3 {
      for step in [-1, 1] {
        var outside = inside
        outside[axis] += step
        if is_inside.get(outside) == false {
          edges.push(CrossedEdge { inside, outside, cells: cells_touching(grid, inside, outside) })
        }
      }
    }
  }

  edges
}

fn cells_touching(grid: Grid, a: Index, b: Index) -> List<Index> {
  var cells = List<Index>()
  for x in max(max(a[0], b[0]) - 1, 0)..=min(min(a[0], b[0]), grid.cells[0] - 1) {
    for y in max(max(a[1], b[1]) - 1, 0)..=min(min(a[1], b[1]), grid.cells[1] - 1) {
      for z in max(max(a[2], b[2]) - 1, 0)..=min(min(a[2], b[2]), grid.cells[2] - 1) {
        cells.push([x, y, z])
      }
    }
  }

  cells
}

// The length is twice the quad's area.
fn normal(corners: [Vec]) -> Vec { (corners[2] - corners[0]).cross(corners[3] - corners[1]) }

test "each crossed interior edge has exactly one quad, which faces outward" (
  seed: u32,
  setting: Setting,
) {
  set_time_limit(120s)
  case = any_case(seed, setting)
  mesh = case.mesh
  interior = case.crossed_edges().filter(edge => edge.cells.size == 4)
  quads = Map.of(mesh.quads, quad => (quad.corners.map(i => mesh.vertices[i].cell).sorted(), quad))
  expect mesh.quads.size == interior.size

  for edge in interior {
    quad = quads.get(edge.cells) else panic("the edge from {edge.inside} has no quad")
    outward = mesh.grid.point(edge.outside) - mesh.grid.point(edge.inside)
    vertices = quad.corners.map(i => mesh.vertices[i])
    expect normal(vertices.map(vertex => mesh.grid.point(vertex.cell))).dot(outward) > 0.0

    // The vertices themselves can all be in one plane with the edge.
    facing = normal(vertices.map(vertex => vertex.position)).dot(outward)
    expect facing > -5e-14 * mesh.grid.cell_size.powi(3)
  }
}

test "no triangle faces inward" (seed: u32, setting: Setting) {
  set_time_limit(120s)
  mesh = any_case(seed, setting).mesh
  expect inward_triangles(mesh) == 0
}

test "each crossed cell has exactly one vertex, which is inside it" (seed: u32, setting: Setting) {
  set_time_limit(120s)
  case = any_case(seed, setting)
  mesh = case.mesh
  crossed = Set.of(case.crossed_edges().flat_map(edge => edge.cells))
  expect mesh.vertices.map(vertex => vertex.cell).sorted() == crossed.keys().sorted()

  for vertex in mesh.vertices {
    for axis in 0..3 {
      start = mesh.grid.region.low.component(axis)
      low = start + F64(vertex.cell[axis]) * mesh.grid.cell_size
      high = if vertex.cell[axis] + 1 < mesh.grid.cells[axis] {
        start + F64(vertex.cell[axis] + 1) * mesh.grid.cell_size
      } else {
        mesh.grid.region.high.component(axis)
      }

      expect low <= vertex.position.component(axis) <= high
    }
  }
}

test "a side is reported exactly if the shape has a grid point on it or past it" (
  seed: u32,
  setting: Setting,
) {
  set_time_limit(120s)
  case = any_case(seed, setting, coarseness: 2.0)
  grid = case.mesh.grid
  var expected = Set<Side>()
  for at in case.points() {
    is_within = [0, 1, 2].all(axis => 0 < at[axis] < grid.cells[axis])
    if is_within or case.shape.distance(grid.point(at)) >= 0.0 { continue }

    for axis, (low, high) in [(Side.low_x, Side.high_x), (:low_y, :high_y), (:low_z, :high_z)] {
      if at[axis] <= 0 { expected.add(low) }
      if at[axis] >= grid.cells[axis] { expected.add(high) }
    }
  }

  expect Set.of(case.mesh.cut_sides) == expected
}

test "`mesh` refuses just what has a cut side, and else gives the same mesh" (
  seed: u32,
  setting: Setting,
) {
  set_time_limit(120s)
  case = any_case(seed, setting, coarseness: 2.0)
  (grid, sides) = (case.mesh.grid, case.mesh.cut_sides)
  closed = sdfmesh.mesh(case.shape, grid.region, grid.cell_size) catch CutOff(cut) {
    expect cut.sides == sides and not sides.is_empty()
    return
  }

  expect sides.is_empty() and closed == case.mesh
}

test "a mesh with no cut side has no holes" (seed: u32, setting: Setting) {
  set_time_limit(120s)
  mesh = any_case(seed, setting).mesh
  expect is_closed(mesh) or not mesh.cut_sides.is_empty()
}
