// The grid of cells that divides up a region.

import vectors { Axis, vec3 }
import ./geometry {
  OutOfRange, Region, Vec, check_point, check_range, is_in_range, is_usable, max_length, min_length,
}

// Numbers a grid point along x, y and z, from 0 at the region's low corner. A cell has the index of
// its lowest corner.
pub type Index = [Int; 3]

// The cells are cubes, except that the last one on each axis ends where the region does. `cells`
// says how many there are along each axis.
pub type Grid {
  pub readonly region: Region,
  pub readonly cell_size: F64,
  pub readonly cells: Index,
}
  where 0.0 < cell_size <= max_length and every axis in 0..3 {
    fits(region.low.component(axis), region.high.component(axis), cells[axis], cell_size)
  }

// Whether a row of cells that begins at `low` has its last cell begin by `high`.
fn fits(low: F64, high: F64, cells: Int, cell_size: F64) -> Bool {
  -max_length <= low <= high <= max_length
    and cells >= 1
    and low + F64(cells - 1) * cell_size <= high
}

// A remainder under this fraction of a cell goes to the cell before it, so that rounding doesn't
// add a layer of slivers.
const sliver = 1e-3

// Below this fraction of a coordinate, rounding errors would be larger than a sliver.
const finest_cell = 1e-11

pub fn Grid.new(region: Region, cell_size: F64) -> Grid fails OutOfRange {
  claim if succeeds {
    identical(result.region, region) and identical(result.cell_size, cell_size)
  }

  check_point("a coordinate of the region", region.low)
  check_point("a coordinate of the region", region.high)
  farthest = max(region.low.max_abs_component(), region.high.max_abs_component())
  finest = max(farthest * finest_cell, min_length)
  check_range("the cell size", cell_size, finest, max_length)

  var cells = [0; 3]
  for axis in 0..3 {
    size = region.high.component(axis) - region.low.component(axis)
    check_range("the region's size along each axis", size, min_length, 2.0 * max_length)
    count = (size / cell_size - sliver).ceil().to_int() else panic("the cells aren't too fine")
    cells[axis] = max(count, 1)
  }

  Grid { region, cell_size, cells }
}

// Returns where a plane of the grid meets an axis. The planes go on past the region, both ways.
internal fn Grid.plane(self, axis: Axis, number: Int) -> F64 {
  claim -1e50 <= result <= 1e50

  (low, high) = (@region.low.component(axis), @region.high.component(axis))
  proof step_is_in_range(low, @cell_size, number)
  proof if number >= @cells[axis] { step_is_in_range(high, @cell_size, number - @cells[axis]) }
  if number < @cells[axis] {
    low + F64(number) * @cell_size
  } else {
    high + F64(number - @cells[axis]) * @cell_size
  }
}

pub fn Grid.point(self, index: Index) -> Vec {
  claim is_in_range(result)

  vec3(@plane(0, index[0]), @plane(1, index[1]), @plane(2, index[2]))
}

pub fn Grid.cell_region(self, cell: Index) -> Region {
  claim result.has(result.low)

  next = [cell[0] + 1, cell[1] + 1, cell[2] + 1]
  proof points_are_in_order(self, cell, next)
  Region { low: @point(cell), high: @point(next) }
}

// The grid points from `low` to `high`, including both, and the cells between them.
internal data Block { low: Index, high: Index }
  where low[0] <= high[0], low[1] <= high[1], low[2] <= high[2]

internal fn Block.has(self, point: Index) -> Bool {
  @low[0] <= point[0] <= @high[0]
    and @low[1] <= point[1] <= @high[1]
    and @low[2] <= point[2] <= @high[2]
}

// Whether a point is the lowest corner of one of the block's cells.
internal fn Block.has_cell(self, at: Index) -> Bool {
  @low[0] <= at[0] < @high[0] and @low[1] <= at[1] < @high[1] and @low[2] <= at[2] < @high[2]
}

internal fn Block.is_within(self, other: Block) -> Bool { other.has(@low) and other.has(@high) }

internal fn Grid.whole(self) -> Block { Block { low: [0, 0, 0], high: @cells } }

internal fn Grid.block_region(self, block: Block) -> Region {
  claim is_usable(result)
  claim every at: Index {
    if block.has(at) { result.has(@point(at)) }
  } by {
    if block.has(at) { block_region_has_point(self, block, at) }
  }

  proof points_are_in_order(self, block.low, block.high)
  Region { low: @point(block.low), high: @point(block.high) }
}

internal fn Block.cells_along(self, axis: Axis) -> Int { @high[axis] - @low[axis] }

// Halves the block's long sides at a multiple of `unit`, unless they're no longer than that. The
// pieces share the grid points on the faces between them.
//
// The short sides wait, so that pieces tend toward cubes. The limits on a tilted solid are as loose
// as a block is long, so none of a bundle of thin blocks around it could be skipped.
internal fn Block.split(self, unit: Int) -> List<Block> {
  require unit > 0

  claim are_pieces_of(result, self)
  claim result.size > 1 or every axis in 0..3 { @high[axis] - @low[axis] <= unit }

  longest = max(@cells_along(0), max(@cells_along(1), @cells_along(2)))
  var pieces: List<Block> = [self]
  for axis in 0..3 {
    invariant are_pieces_of(pieces, self) and pieces.size >= 1

    if @cells_along(axis) <= max(unit, longest / 2) { continue }

    middle = @low[axis] + @cells_along(axis).ceil_div(2 * unit) * unit
    for i in 0..pieces.size {
      var upper = pieces[i]
      upper.low[axis] = middle
      pieces[i].high[axis] = middle
      pieces.push(upper)
    }
  }

  pieces
}

// Whether each of a block's cells is in exactly one of the pieces, and they have no others.
internal spec fn are_pieces_of(pieces: [Block], block: Block) -> Bool {
  (every piece in pieces { piece.is_within(block) })
    and every cell: Index { pieces_with(pieces, cell) == Int(block.has_cell(cell)) }
}

internal spec fn pieces_with(pieces: [Block], cell: Index) -> Int {
  pieces.count(piece => piece.has_cell(cell))
}

internal fn shifted(index: Index, axis: Axis, amount: Int) -> Index {
  var moved = index
  moved[axis] += amount
  moved
}

proof fn block_region_has_point(grid: Grid, block: Block, point: Index) {
  require block.has(point)

  claim Region { low: grid.point(block.low), high: grid.point(block.high) }.has(grid.point(point))

  points_are_in_order(grid, block.low, point)
  points_are_in_order(grid, point, block.high)
}

proof fn points_are_in_order(grid: Grid, a: Index, b: Index) {
  require a[0] <= b[0], a[1] <= b[1], a[2] <= b[2]

  claim grid.point(a).x <= grid.point(b).x
  claim grid.point(a).y <= grid.point(b).y
  claim grid.point(a).z <= grid.point(b).z

  planes_are_in_order(grid, 0, a[0], b[0])
  planes_are_in_order(grid, 1, a[1], b[1])
  planes_are_in_order(grid, 2, a[2], b[2])
}

internal proof fn planes_are_in_order(grid: Grid, axis: Axis, a: Int, b: Int) {
  require Int.min_value() <= a <= b <= Int.max_value()

  claim grid.plane(axis, a) <= grid.plane(axis, b)

  (low, high, cells) =
    (grid.region.low.component(axis), grid.region.high.component(axis), grid.cells[axis])
  if b < cells {
    steps_are_in_order(low, grid.cell_size, a, b)
  } else if a >= cells {
    steps_are_in_order(high, grid.cell_size, a - cells, b - cells)
  } else {
    steps_are_in_order(low, grid.cell_size, a, cells - 1)
    steps_are_in_order(high, grid.cell_size, 0, b - cells)
  }
}

proof fn steps_are_in_order(start: F64, step: F64, a: Int, b: Int) {
  require -max_length <= start <= max_length, 0.0 < step <= max_length
  require Int.min_value() <= a <= b <= Int.max_value()

  claim start + F64(a) * step <= start + F64(b) * step
  claim if a == 0 { start <= start + F64(b) * step }
}

proof fn step_is_in_range(start: F64, step: F64, count: Int) {
  require -max_length <= start <= max_length, 0.0 < step <= max_length
  require Int.min_value() <= count <= Int.max_value()

  claim -1e50 <= start + F64(count) * step <= 1e50
}
