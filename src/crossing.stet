// Finds where the surface crosses an edge of the grid.

import vectors { Axis }
import ./geometry { Vec, with_component }
import ./shape { Sample, Scratch, Shape }

// `normal` points outward. Its length is 1, or 0 where the shape has no slope.
internal data Crossing { point: Vec, normal: Vec, material: Int }

// One end of an edge: its coordinate along the edge's axis, and the shape's distance there.
internal data End { at: F64, distance: F64 }

// A crossing is found to within this fraction of its edge.
const tolerance = 1e-7

// An edge runs along a face if the distance changes more slowly than this. Rotations can tilt a
// face by a rounding error, so that the slope isn't quite 0.
const level_slope = 1e-9

// Newton's method nearly always needs two or three steps. If it hasn't settled after its share, the
// rest of the steps halve the range, and there are enough of them to reach the tolerance.
const newton_steps = 8
const max_steps = newton_steps + 25

// The edge runs along `axis`, on the line through `start`. If the surface crosses it several times,
// this finds one of the places.
internal fn find(
  shape: Shape,
  start: Vec,
  axis: Axis,
  inside: End,
  outside: End,
  edit scratch: Scratch,
) -> Crossing {
  require inside.distance < 0.0, outside.distance >= 0.0

  span = outside.at - inside.at
  var inner = inside.at, outer = outside.at, steps = 0
  var at = inside.at + span * (inside.distance / (inside.distance - outside.distance))
  loop {
    point = with_component(start, axis, at)
    sample = shape.sample(point, edit scratch)
    if sample.distance < 0.0 { inner = at } else { outer = at }

    // A distance of 0 isn't enough to stop at. An edge may run along a face before it gets to the
    // one that it crosses, and the first face's normal would blunt the corner between them.
    slope = sample.gradient.component(axis)
    is_leaving = slope * span > level_slope * span.abs()
    estimate = at - sample.distance / slope
    steps += 1
    if is_leaving and (estimate - at).abs() <= tolerance * span.abs() {
      return crossing_at(point, sample)
    }

    // Rounding can leave such a face nearer than the crossed one at every point that was tried.
    if steps == max_steps {
      (from, to) = (with_component(start, axis, inner), with_component(start, axis, outer))
      return crossing_at(to, shape.sample_between(from, to, edit scratch))
    }

    is_in_range = min(inner, outer) < estimate < max(inner, outer)
    at = if is_in_range and steps < newton_steps { estimate } else { (inner + outer) * 0.5 }
  }
}

fn crossing_at(point: Vec, sample: Sample) -> Crossing {
  Crossing { point, normal: sample.gradient.normalize_or_zero(), material: sample.material }
}
