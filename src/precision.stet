// Refuses a shape whose surface can't be placed to well within a cell.
//
// A distance is a difference of lengths, so near a face of a vast solid it's mostly rounding. How
// far that may have moved a surface is its blur. A slab or a drill may still be vast, as the faces
// that it cuts with are measured by small lengths.

part of shape

// A surface that's no further from the region than this many cells has a blur of under a cell,
// unless it belongs to something vast.
const cells_nearby = 1e12

// Unless the shape `is_cut` anyway, this also looks outside the region, where a blurred cutter
// could hide a part that should have been reported.
pub fn check_precision(shape: Shape, region: Region, cell_size: F64, is_cut: Bool) {
  nearby = region.widened(cells_nearby * cell_size)
  around = if is_cut { region } else { region.hull(shape.reach().overlap(nearby)) }
  levels = shape.levels()
  var finest = 0.0
  for at, step in shape.steps {
    if step is :solid(solid) and max(solid.blur_limit(), levels[at].blur) > cell_size {
      finest = max(finest, solid.blur(around, levels[at]))
    }
  }

  check_range("the cell size at so vast a surface", cell_size, finest, max_length)
}

// Returns the level at which each step can be on the whole shape's surface.
fn Shape.levels(self) -> List<Level> {
  var levels = List.filled(@steps.size, Level { low: 0.0, high: 0.0, blur: 0.0 })
  for at, step in reverse @steps {
    Level { low, high, blur } = levels[at]
    level = match step {
      :solid(solid) => {
        levels[at] = before_growing(levels[at], solid.growth.outset)
        continue
      }
      :invert => Level { low: -high, high: -low, blur }
      :grow(amount) => before_growing(levels[at], amount)
      :hollow(thickness) => Level {
        low: min(low, -thickness - high),
        high: max(high, -thickness - low),
        blur,
      }
      :join(join) if join.blend == 0.0 => levels[at]
      :join(join) => Level {
        low,
        high: max(high, join.blend),
        blur: max(blur, blur_of(join.blend)),
      }
    }

    levels[at - 1] = level
    if step is :join(join) { levels[at - join.back] = level }
  }

  levels
}

fn before_growing(level: Level, amount: F64) -> Level {
  Level {
    low: level.low + amount,
    high: level.high + amount,
    blur: max(level.blur, blur_of(amount)),
  }
}
