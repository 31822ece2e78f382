// Finds the sides at which a region cuts off a shape.
//
// It isn't enough to look at the region's faces, since a part that's wholly outside would be lost
// without a trace. So the grid is continued outward, and searched for a point inside the shape.

import vectors { Axis }
import ./geometry { Region, with_component }
import ./grid { Block, Grid }
import ./shape { Shape }

pub table Side | axis: Axis | is_high: Bool {
  low_x        | 0          | false
  high_x       | 0          | true
  low_y        | 1          | false
  high_y       | 1          | true
  low_z        | 2          | false
  high_z       | 2          | true
}

// The shape doesn't fit in the region, and goes past it at these sides.
pub data CutOff { sides: List<Side> }

pub CutOff is Shown {
  fn text(self) -> Text {
    "the region cuts off the shape at {@sides.map(side => side.name).join(", ")}"
  }
}

// The space outside can be vastly larger than the region. A search that reaches this limit stops
// and reports its side, because a false alarm does less harm than a lost part.
const max_blocks = 1_000_000

// Much further out, rounding would leave gaps of several cells between the grid's planes, and a
// part could hide there. So what's beyond is only ruled out as a whole.
const max_cells_outside = 1 << 48

pub fn cut_sides(shape: Shape, grid: Grid) -> List<Side> {
  reach = shape.reach()
  Side.all.filter(side => is_cut(shape, grid, reach, side, max_blocks))
}

fn is_cut(shape: Shape, grid: Grid, reach: Region, side: Side, block_limit: Size) -> Bool {
  searched = continued(grid, reach)
  var block = copy searched
  if side.is_high {
    block.low[side.axis] = grid.cells[side.axis]
  } else {
    block.high[side.axis] = 0
  }

  var blocks_left = block_limit
  if not is_clear(shape, grid, block, edit blocks_left) { return true }

  outside = beyond(grid.region, reach, side)
  Side.all.any(
    far_side => not is_ruled_out(shape, beyond(grid.block_region(searched), outside, far_side))
  )
}

fn is_ruled_out(shape: Shape, region: Region) -> Bool {
  not region.has(region.low) or shape.bounds(region).span.low >= 0.0
}

// Returns the grid, continued outward until it's clear of `reach` or gets to its limit.
fn continued(grid: Grid, reach: Region) -> Block {
  var block = grid.whole()
  for axis in 0..3 {
    block.low[axis] -= cells_to_cover(grid, (grid.region.low - reach.low).component(axis))
    block.high[axis] += cells_to_cover(grid, (reach.high - grid.region.high).component(axis))
  }

  block
}

fn cells_to_cover(grid: Grid, length: F64) -> Int {
  ((length / grid.cell_size).ceil() + 1.0).to_int_clamped(0, max_cells_outside)
}

// Returns the part of `region` that's on one side of `walls` or past it, which may be nothing.
fn beyond(walls: Region, region: Region, side: Side) -> Region {
  axis = side.axis
  if side.is_high {
    low = max(region.low.component(axis), walls.high.component(axis))
    Region { ..region, low: with_component(region.low, axis, low) }
  } else {
    high = min(region.high.component(axis), walls.low.component(axis))
    Region { ..region, high: with_component(region.high, axis, high) }
  }
}

// Returns true only if none of the block's points is inside the shape.
fn is_clear(shape: Shape, grid: Grid, block: Block, edit blocks_left: Size) -> Bool {
  if blocks_left == 0 { return false }
  blocks_left -= 1

  bounds = shape.bounds(grid.block_region(block))
  if bounds.span.low >= 0.0 { return true }

  // The limits for a single point are exact, so this is what ends the recursion there.
  if bounds.span.high < 0.0 { return false }

  nearby = shape.pruned(bounds)
  (lower, upper) = halves(block)

  // allow(may-not-terminate): each call halves one of three sides, so it's under 200 calls deep.
  is_clear(nearby, grid, lower, edit blocks_left)
    and is_clear(nearby, grid, upper, edit blocks_left)
}

// Divides a block's points in two, across its longest side.
fn halves(block: Block) -> (Block, Block) {
  var axis: Axis = 0
  for other in 1..3 {
    if block.cells_along(other) > block.cells_along(axis) { axis = other }
  }

  var lower = block, upper = block
  lower.high[axis] = block.low[axis] + block.cells_along(axis) / 2
  upper.low[axis] = lower.high[axis] + 1
  (lower, upper)
}
