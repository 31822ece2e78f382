// Works out limits on a shape's distance over a whole region, and which of its parts matter there.

part of shape

// A shape's distance keeps to `span` throughout some region, rounding included. `spans` has such
// limits for each of its steps.
internal type Bounds { internal readonly span: Span, spans: List<Span> }

internal fn Shape.bounds(self, region: Region) -> Bounds {
  claim every point: Vec {
    if region.has(point) { result.span.admits(@value(point)) }
  }

  var spans = List<Span>()
  for at, step in @steps {
    invariant every i in 0..at { identical(spans[i], span_of(@steps, i, region)) }

    spans.push(match step {
      :solid(solid) => solid.span(region)
      :invert => Span { low: -spans[at - 1].high, high: -spans[at - 1].low }
      :grow(amount) => Span { low: spans[at - 1].low - amount, high: spans[at - 1].high - amount }
      :hollow(thickness) => hollowed_span(spans[at - 1], thickness)
      :join(join) => joined_span(spans[at - join.back], spans[at - 1], join.blend)
    })
  }

  prove every point: Vec {
    if region.has(point) {
      span_of(@steps, @steps.size - 1, region).admits(@value(point))
    }
  } by {
    if region.has(point) { step_keeps_to_span(@steps, @steps.size - 1, region, point) }
  }

  Bounds { span: spans[spans.size - 1], spans }
}

fn hollowed_span(span: Span, thickness: F64) -> Span {
  Span { low: max(span.low, -thickness - span.high), high: max(span.high, -thickness - span.low) }
}

fn joined_span(a: Span, b: Span, blend: F64) -> Span {
  Span { low: joined(a.low, b.low, blend), high: joined(a.high, b.high, blend) }
}

// A region that has all of a step's surface in it, apart from blends and growth. What's beyond it
// is outside the step's shape, or inside if it `is_inverted`.
data Extent { region: Region, is_inverted: Bool = false }

// Returns a region that has all of the shape in it, usually with room to spare. A cutter doesn't
// add to it, however large it is. Its `low` may be past its `high` if nothing is left of the shape.
internal fn Shape.reach(self) -> Region {
  var extents = List<Extent>(), margin = 0.0
  for at, step in @steps {
    if step is :grow(amount) { margin += max(amount, 0.0) }
    if step is :join(join) { margin += join.blend }
    extents.push(match step {
      :solid(solid) => Extent {
        region: Region { low: solid.center, high: solid.center }.widened(solid.outer_radius()),
      }
      :invert => Extent { ..extents[at - 1], is_inverted: not extents[at - 1].is_inverted }
      :grow(_) | :hollow(_) => extents[at - 1]
      :join(join) => joined_extent(extents[at - join.back], extents[at - 1])
    })
  }

  extents[extents.size - 1].region.widened(margin)
}

// An inverted operand fills all that's beyond its region, and so hides the other's surface there.
fn joined_extent(a: Extent, b: Extent) -> Extent {
  if a.is_inverted != b.is_inverted {
    return if a.is_inverted { a } else { b }
  }

  region = if a.is_inverted { a.region.overlap(b.region) } else { a.region.hull(b.region) }
  Extent { ..a, region }
}

// Returns a shape that has exactly the same samples in the region that `bounds` is for, but without
// the parts that can't affect them. So a block's cost depends only on the parts that are near it.
internal fn Shape.pruned(self, bounds: Bounds) -> Shape {
  ceilings = @ceilings(bounds.spans)

  // `new_places` says where in the pruned shape each step's value is.
  var kept = List<Step>(), new_places = List.filled(@steps.size, 0)
  for at, step in @steps {
    if ceilings[at] is none { continue }

    match step {
      :solid(_) | :grow(_) | :hollow(_) => kept.push(step)
      :invert => invert_last(edit kept)
      :join(join) => if ceilings[at - join.back] is not none and ceilings[at - 1] is not none {
        kept.push(:join(Join { ..join, back: kept.size - new_places[at - join.back] }))
      }
    }

    new_places[at] = kept.size - 1
  }

  Shape { steps: kept }
}

// Returns a ceiling for each step: wherever the step's value is above it, something else is nearer
// and the two are too far apart to blend. It's none for a step that's above its ceiling everywhere,
// and for all that such a step is made of. Ceilings are handed down through nested joins, so a part
// is compared with a whole union, in whatever order that was built.
fn Shape.ceilings(self, spans: [Span]) -> List<F64?> {
  var ceilings = List<F64?>.filled(@steps.size, none)
  ceilings[@steps.size - 1] = F64.infinity()
  for at, step in reverse @steps {
    own = ceilings[at] else continue
    match step {
      :solid(_) => {}
      :invert | :grow(_) | :hollow(_) => ceilings[at - 1] = F64.infinity()
      :join(join) => {
        nearer_high = min(spans[at - join.back].high, spans[at - 1].high)
        ceiling = max(min(own, nearer_high), join.blend)
        for operand in [at - join.back, at - 1] {
          if spans[operand].low <= ceiling { ceilings[operand] = ceiling }
        }
      }
    }
  }

  ceilings
}
