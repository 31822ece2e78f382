// The edges of the grid, and the cells around them.

import vectors { Axis }
import ./grid { Index, shifted }

// An edge that a surface crosses. It runs from `start` to the next point along `axis`.
pub data Edge { start: Index, axis: Axis, starts_inside: Bool }

// Returns the four cells around an edge, counterclockwise as seen from its outside end.
internal fn Edge.cells(self) -> [Index; 4] {
  claim go_around(result, self)

  (u, v) = ((@axis + 1) % 3, (@axis + 2) % 3)
  (behind_u, behind_v) = (shifted(@start, u, -1), shifted(@start, v, -1))
  behind_both = shifted(behind_u, v, -1)
  if @starts_inside {
    [@start, behind_u, behind_both, behind_v]
  } else {
    [@start, behind_v, behind_both, behind_u]
  }
}

// Whether four cells all touch an edge, and go counterclockwise as seen from its outside end.
pub spec fn go_around(cells: [Index; 4], edge: Edge) -> Bool {
  [a, b, c, d] = cells
  left = if edge.starts_inside { 1 } else { -1 }
  touches(a, edge)
    and touches(b, edge)
    and touches(c, edge)
    and touches(d, edge)
    and turn(a, b, c, edge.axis) == left
    and turn(b, c, d, edge.axis) == left
    and turn(c, d, a, edge.axis) == left
    and turn(d, a, b, edge.axis) == left
}

// Whether both ends of an edge are corners of a cell.
spec fn touches(cell: Index, edge: Edge) -> Bool {
  cell[edge.axis] == edge.start[edge.axis]
    and every axis in 0..3 { 0 <= edge.start[axis] - cell[axis] <= 1 }
}

// One component of the cross product (b - a) × (c - b). It's positive if the path turns
// counterclockwise, as seen from the positive end of the axis.
spec fn turn(a: Index, b: Index, c: Index, axis: Axis) -> Int {
  match axis {
    0 => (b[1] - a[1]) * (c[2] - b[2]) - (b[2] - a[2]) * (c[1] - b[1])
    1 => (b[2] - a[2]) * (c[0] - b[0]) - (b[0] - a[0]) * (c[2] - b[2])
    else => (b[0] - a[0]) * (c[1] - b[1]) - (b[1] - a[1]) * (c[0] - b[0])
  }
}

pub proof fn cells_have_one_edge(cells: [Index; 4], a: Edge, b: Edge) {
  require go_around(cells, a), go_around(cells, b)

  claim a == b
}
