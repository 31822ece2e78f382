// Compares the mesher with a plain one. That has no blocks, so it can't skip any, and it always
// asks the whole shape. The two only share the code that finds one crossing and fits one vertex.

import random
import vectors { Axis }
import /sdfmesh
import /tests/generated { any_grid, any_point, any_shape }
import ./crossing { Crossing, End }
import ./fit
import ./geometry { Vec }
import ./grid { shifted }
import ./shape { Scratch }

type Crossings = Map<(Index, Axis), Crossing>

fn points_up_to(last: Index) -> List<Index> {
  var points = List<Index>()
  for x in 0..=last[0] {
    for y in 0..=last[1] {
      for z in 0..=last[2] { points.push([x, y, z]) }
    }
  }

  points
}

fn plain_crossings(shape: Shape, grid: Grid) -> Crossings {
  distances = Map.of(points_up_to(grid.cells), at => (at, shape.distance(grid.point(at))))
  var crossings = Crossings(), scratch = Scratch()
  for start, near in distances {
    for axis in 0..3 {
      far = distances.get(shifted(start, axis, 1)) else continue
      if (near < 0.0) == (far < 0.0) { continue }

      first = End { at: grid.plane(axis, start[axis]), distance: near }
      second = End { at: grid.plane(axis, start[axis] + 1), distance: far }
      (inside, outside) = if near < 0.0 { (first, second) } else { (second, first) }
      crossings[(start, axis)] =
        crossing.find(shape, grid.point(start), axis, inside, outside, edit scratch)
    }
  }

  crossings
}

// The order of a cell's crossings decides how their sums round, so it's the mesher's.
fn plain_position(crossings: Crossings, grid: Grid, cell: Index) -> Vec? {
  var around = List<Crossing>()
  for axis in 0..3 {
    for (u, v) in [(0, 0), (1, 0), (0, 1), (1, 1)] {
      start = shifted(shifted(cell, (axis + 1) % 3, u), (axis + 2) % 3, v)
      if crossings.get((start, axis)) is some(found) { around.push(found) }
    }
  }

  if around.is_empty() { none } else { fit.vertex(around, grid.cell_region(cell)) }
}

// A quad's edge starts at the highest of its four cells, and they're all level along its axis.
fn edge_under(mesh: Mesh, quad: Quad) -> (Index, Axis) {
  cells = quad.corners.map(i => mesh.vertices[i].cell).sorted()
  axis = [0, 1, 2].first_where(axis => cells[0][axis] == cells[3][axis]) else panic("it's level")
  (cells[3], axis)
}

test "skipping or not, the vertices and materials are exactly a plain mesher's" (seed: u32) {
  set_time_limit(120s)
  var rng = random.new(seed)

  // Small parts that are spread out give many blocks to skip, and parts to drop from the others.
  var shape = any_shape(edit rng)
  for _ in 0..rng.below(3) {
    part = any_shape(edit rng).scaled(0.5).moved(any_point(edit rng, 1.5))
    blend = if rng.chance(0.5) { 0.0 } else { 0.4 }
    shape = if rng.chance(0.7) { shape.union(part, blend) } else { shape.difference(part, blend) }
  }

  (region, cell_size) = any_grid(edit rng)
  grid = Grid(region, cell_size)
  crossings = plain_crossings(shape, grid)
  vertices = points_up_to([grid.cells[0] - 1, grid.cells[1] - 1, grid.cells[2] - 1])
    .filter_map(cell => plain_position(crossings, grid, cell).map(position => (cell, position)))

  for skip_empty in [true, false] {
    mesh = sdfmesh.mesh_clipped(shape, region, cell_size, skip_empty)
    expect mesh.vertices.map(v => (v.cell, v.position)).sorted_by(pair => pair.0) == vertices
    expect mesh.quads.all(quad => quad.material == crossings[edge_under(mesh, quad)].material)
  }
}
