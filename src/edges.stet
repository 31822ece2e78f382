// The edges of the grid, and the cells around them.

import vectors { Axis }
import ./grid { Index, shifted }

// An edge that a surface crosses. It runs from `start` to the next point along `axis`.
pub data Edge { start: Index, axis: Axis, starts_inside: Bool }

// Returns the four cells around an edge, counterclockwise as seen from its outside end.
internal fn Edge.cells(self) -> [Index; 4] {
  claim every cell in result { touches(cell, self) }
  claim every i in 0..4 {
    turn(result[i], result[(i + 1) % 4], result[(i + 2) % 4], @axis)
      == if @starts_inside { 1 } else { -1 }
  }

  (u, v) = ((@axis + 1) % 3, (@axis + 2) % 3)
  (behind_u, behind_v) = (shifted(@start, u, -1), shifted(@start, v, -1))
  behind_both = shifted(behind_u, v, -1)
  if @starts_inside {
    [@start, behind_u, behind_both, behind_v]
  } else {
    [@start, behind_v, behind_both, behind_u]
  }
}

// Whether both ends of an edge are corners of a cell.
pub spec fn touches(cell: Index, edge: Edge) -> Bool {
  cell[edge.axis] == edge.start[edge.axis]
    and every axis in 0..3 { 0 <= edge.start[axis] - cell[axis] <= 1 }
}

// One component of the cross product (b - a) × (c - b). It's positive if the path turns
// counterclockwise, as seen from the positive end of the axis.
pub spec fn turn(a: Index, b: Index, c: Index, axis: Axis) -> Int {
  match axis {
    0 => (b[1] - a[1]) * (c[2] - b[2]) - (b[2] - a[2]) * (c[1] - b[1])
    1 => (b[2] - a[2]) * (c[0] - b[0]) - (b[0] - a[0]) * (c[2] - b[2])
    else => (b[0] - a[0]) * (c[1] - b[1]) - (b[1] - a[1]) * (c[0] - b[0])
  }
}
