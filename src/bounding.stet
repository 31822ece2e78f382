// Works out limits on a shape's distance over a whole region, and which of its parts matter there.

part of shape

// A shape's distance keeps to `span` throughout some region, rounding included. `spans` has such
// limits for each of its steps.
internal type Bounds { internal readonly span: Span, spans: List<Span> }

internal fn Shape.bounds(self, region: Region) -> Bounds {
  claim every point: Vec {
    if region.has(point) { result.span.admits(@value(point)) }
  }

  var spans = List<Span>()
  for at, step in @steps {
    invariant every i in 0..at { identical(spans[i], span_of(@steps, i, region)) }

    spans.push(match step {
      :solid(solid) => solid.span(region)
      :invert => Span { low: -spans[at - 1].high, high: -spans[at - 1].low }
      :grow(amount) => Span { low: spans[at - 1].low - amount, high: spans[at - 1].high - amount }
      :hollow(thickness) => hollowed_span(spans[at - 1], thickness)
      :join(join) => joined_span(spans[at - join.back], spans[at - 1], join.blend)
    })
  }

  prove every point: Vec {
    if region.has(point) {
      span_of(@steps, @steps.size - 1, region).admits(@value(point))
    }
  } by {
    if region.has(point) { step_keeps_to_span(@steps, @steps.size - 1, region, point) }
  }

  Bounds { span: spans[spans.size - 1], spans }
}

fn hollowed_span(span: Span, thickness: F64) -> Span {
  Span { low: max(span.low, -thickness - span.high), high: max(span.high, -thickness - span.low) }
}

fn joined_span(a: Span, b: Span, blend: F64) -> Span {
  Span { low: joined(a.low, b.low, blend), high: joined(a.high, b.high, blend) }
}

// Returns a region that has all of the shape in it, usually with a lot of room to spare.
internal fn Shape.reach(self) -> Region {
  var low = Vec.zero().map(_ => F64.infinity()), high = -low, margin = 0.0
  for step in @steps {
    match step {
      :solid(solid) => {
        radius = solid.outer_radius()
        low = low.min(solid.center.map(x => x - radius))
        high = high.max(solid.center.map(x => x + radius))
      }
      :grow(amount) => margin += max(amount, 0.0)
      :join(join) => margin += join.blend
      :invert | :hollow(_) => {}
    }
  }

  Region { low: low.map(x => x - margin), high: high.map(x => x + margin) }
}

// Returns a shape that has exactly the same samples in the region that `bounds` is for, but without
// the parts that can't affect them. So a block's cost depends only on the parts that are near it.
internal fn Shape.pruned(self, bounds: Bounds) -> Shape {
  ceilings = @ceilings(bounds.spans)

  // `new_places` says where in the pruned shape each step's value is.
  var pruned = Shape { steps: [] }, new_places = List.filled(@steps.size, 0)
  for at, step in @steps {
    if ceilings[at] is none { continue }

    match step {
      :solid(_) | :grow(_) | :hollow(_) => pruned.steps.push(step)
      :invert => pruned = pruned.inverted()
      :join(join) => if ceilings[at - join.back] is not none and ceilings[at - 1] is not none {
        pruned.steps.push(:join(Join {
          ..join,
          back: pruned.steps.size - new_places[at - join.back],
        }))
      }
    }

    new_places[at] = pruned.steps.size - 1
  }

  pruned
}

// Returns a ceiling for each step: wherever the step's value is above it, something else is nearer
// and the two are too far apart to blend. It's none for a step that's above its ceiling everywhere,
// and for all that such a step is made of. Ceilings are handed down through nested joins, so a part
// is compared with a whole union, in whatever order that was built.
fn Shape.ceilings(self, spans: [Span]) -> List<F64?> {
  var ceilings = List<F64?>.filled(@steps.size, none)
  ceilings[@steps.size - 1] = F64.infinity()
  for at, step in reverse @steps {
    own = ceilings[at] else continue
    match step {
      :solid(_) => {}
      :invert | :grow(_) | :hollow(_) => ceilings[at - 1] = F64.infinity()
      :join(join) => {
        nearer_high = min(spans[at - join.back].high, spans[at - 1].high)
        ceiling = max(min(own, nearer_high), join.blend)
        for operand in [at - join.back, at - 1] {
          if spans[operand].low <= ceiling { ceilings[operand] = ceiling }
        }
      }
    }
  }

  ceilings
}
