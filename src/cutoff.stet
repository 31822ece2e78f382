// Finds the sides at which a region cuts off a shape.
//
// It isn't enough to look at the region's faces, since a part that's wholly outside would be lost
// without a trace. So the grid is continued outward, and searched for a point inside the shape.

import vectors { Axis }
import ./geometry { Region, Vec, is_usable, whole_range, with_component }
import ./grid { Block, Grid, Index, planes_are_in_order }
import ./shape { Shape }

pub table Side | axis: Axis | is_high: Bool {
  low_x        | 0          | false
  high_x       | 0          | true
  low_y        | 1          | false
  high_y       | 1          | true
  low_z        | 2          | false
  high_z       | 2          | true
}

// The shape doesn't fit in the region, and goes past it at these sides.
pub data CutOff { sides: List<Side> }

pub CutOff is Shown {
  fn text(self) -> Text {
    "the region cuts off the shape at {@sides.map(side => side.name).join(", ")}"
  }
}

// The space outside can be vastly larger than the region. A search that reaches this limit stops
// and reports its side, because a false alarm does less harm than a lost part.
const max_blocks = 1_000_000

// Much further out, rounding would leave gaps of several cells between the grid's planes, and a
// part could hide there. So what's beyond is searched by regions, and not by grid points.
const max_cells_outside = 1 << 48

// Whether `sides` has each side that the shape has a grid point on or past. Outside the region,
// this only covers the shape's reach.
pub spec fn are_all_cuts(sides: [Side], shape: Shape, grid: Grid) -> Bool {
  every side: Side {
    sides.has(side) or is_uncut(shape, grid, shape.reach(), side)
  }
}

spec fn is_uncut(shape: Shape, grid: Grid, reach: Region, side: Side) -> Bool {
  every at: Index {
    if is_on_or_past(grid, side, at) and (grid.whole().has(at) or reach.has(grid.point(at))) {
      not shape.has(grid.point(at))
    }
  }
}

spec fn is_on_or_past(grid: Grid, side: Side, at: Index) -> Bool {
  match side {
    :low_x => at[0] <= 0
    :low_y => at[1] <= 0
    :low_z => at[2] <= 0
    :high_x => at[0] >= grid.cells[0]
    :high_y => at[1] >= grid.cells[1]
    :high_z => at[2] >= grid.cells[2]
  }
}

pub fn cut_sides(shape: Shape, grid: Grid) -> List<Side> {
  claim are_all_cuts(result, shape, grid)

  reach = shape.reach()
  Side.all.filter(side => is_cut(shape, grid, reach, side, max_blocks))
}

fn is_cut(shape: Shape, grid: Grid, reach: Region, side: Side, block_limit: Size) -> Bool {
  claim result or is_uncut(shape, grid, reach, side)

  searched = continued(grid, reach)
  var block = copy searched
  if side.is_high {
    block.low[side.axis] = grid.cells[side.axis]
  } else {
    block.high[side.axis] = 0
  }

  var blocks_left = block_limit
  if not is_clear(shape, grid, block, edit blocks_left) { return true }

  (walls, in_range) = (grid.block_region(searched), reach.overlap(whole_range))
  outside = beyond(grid.block_region(grid.whole()), in_range, side)
  for far_side in Side.all {
    far = beyond(walls, outside, far_side)
    if not is_ruled_out(shape, far, grid.cell_size, edit blocks_left) { return true }
  }

  prove every at: Index {
    if is_on_or_past(grid, side, at) and reach.has(grid.point(at)) { not shape.has(grid.point(at)) }
  } by {
    if is_on_or_past(grid, side, at) and reach.has(grid.point(at)) and not searched.has(at) {
      is_beyond(grid, grid.whole(), in_range, side, at)
      is_beyond(grid, searched, outside, side_passed(searched, at), at)
    }
  }

  false
}

// Whether a region can be shown to have none of the shape, by pieces that are no finer than a cell.
// One look isn't enough, since vast solids can each pass through it and never meet there.
fn is_ruled_out(shape: Shape, region: Region, cell_size: F64, edit blocks_left: Size) -> Bool {
  proved require if region.has(region.low) { is_usable(region) }

  claim every point: Vec {
    if result and region.has(point) { not shape.has(point) }
  }

  if not region.has(region.low) { return true }
  if blocks_left == 0 { return false }
  blocks_left -= 1

  bounds = shape.bounds(region)
  if bounds.span.low >= 0.0 { return true }

  axis = (region.high - region.low).dominant_axis()
  (low, high) = (region.low.component(axis), region.high.component(axis))
  middle = (low + high) * 0.5
  if high - low <= cell_size or not (low < middle < high) { return false }

  nearby = shape.pruned(bounds)
  lower = Region { ..region, high: with_component(region.high, axis, middle) }
  upper = Region { ..region, low: with_component(region.low, axis, middle) }

  // allow(may-not-terminate): each call halves one of three sides, so it's under 800 calls deep.
  is_ruled_out(nearby, lower, cell_size, edit blocks_left)
    and is_ruled_out(nearby, upper, cell_size, edit blocks_left)
}

// Returns the grid, continued outward until it's clear of `reach` or gets to its limit.
fn continued(grid: Grid, reach: Region) -> Block {
  claim every axis in 0..3 {
    result.low[axis] <= 0 and result.high[axis] >= grid.cells[axis]
  }

  var block = grid.whole()
  for axis in 0..3 {
    block.low[axis] -= cells_to_cover(grid, (grid.region.low - reach.low).component(axis))
    block.high[axis] += cells_to_cover(grid, (reach.high - grid.region.high).component(axis))
  }

  block
}

fn cells_to_cover(grid: Grid, length: F64) -> Int {
  ((length / grid.cell_size).ceil() + 1.0).to_int_clamped(0, max_cells_outside)
}

// Returns the part of `region` that's on one side of `walls` or past it, which may be nothing.
fn beyond(walls: Region, region: Region, side: Side) -> Region {
  axis = side.axis
  if side.is_high {
    low = max(region.low.component(axis), walls.high.component(axis))
    Region { ..region, low: with_component(region.low, axis, low) }
  } else {
    high = min(region.high.component(axis), walls.low.component(axis))
    Region { ..region, high: with_component(region.high, axis, high) }
  }
}

fn is_clear(shape: Shape, grid: Grid, block: Block, edit blocks_left: Size) -> Bool {
  claim every at: Index {
    if result and block.has(at) { not shape.has(grid.point(at)) }
  }

  if blocks_left == 0 { return false }
  blocks_left -= 1

  bounds = shape.bounds(grid.block_region(block))
  if bounds.span.low >= 0.0 { return true }

  // The limits for a single point are exact, so this is what ends the recursion there.
  if bounds.span.high < 0.0 { return false }

  nearby = shape.pruned(bounds)
  (lower, upper) = halves(block)

  // allow(may-not-terminate): each call halves one of three sides, so it's under 200 calls deep.
  is_clear(nearby, grid, lower, edit blocks_left)
    and is_clear(nearby, grid, upper, edit blocks_left)
}

// Divides a block's points in two, across its longest side.
fn halves(block: Block) -> (Block, Block) {
  claim every at: Index { block.has(at) == (result.0.has(at) or result.1.has(at)) }

  var axis: Axis = 0
  for other in 1..3 {
    if block.cells_along(other) > block.cells_along(axis) { axis = other }
  }

  var lower = block, upper = block
  lower.high[axis] = block.low[axis] + block.cells_along(axis) / 2
  upper.low[axis] = lower.high[axis] + 1
  (lower, upper)
}

// Returns a side of a block that a point outside it is past.
spec fn side_passed(block: Block, at: Index) -> Side {
  if at[0] < block.low[0] { return :low_x }
  if at[1] < block.low[1] { return :low_y }
  if at[2] < block.low[2] { return :low_z }
  if at[0] > block.high[0] { :high_x } else if at[1] > block.high[1] { :high_y } else { :high_z }
}

proof fn is_beyond(grid: Grid, block: Block, region: Region, side: Side, at: Index) {
  require region.has(grid.point(at))
  require if side.is_high {
    at[side.axis] >= block.high[side.axis]
  } else {
    at[side.axis] <= block.low[side.axis]
  }

  claim beyond(grid.block_region(block), region, side).has(grid.point(at))

  if side.is_high {
    planes_are_in_order(grid, side.axis, block.high[side.axis], at[side.axis])
  } else {
    planes_are_in_order(grid, side.axis, at[side.axis], block.low[side.axis])
  }
}
