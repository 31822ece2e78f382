// Works out limits on a shape's distance over a whole region, and which of its parts matter there.

part of shape

// A shape's distance keeps to `span` throughout `region`, rounding included. `spans` has such
// limits for each of its steps.
internal type Bounds {
  internal readonly span: Span,
  internal readonly region: ProofOnly<Region>,
  spans: List<Span>,
}

internal spec fn Bounds.are_for(self, shape: Shape) -> Bool {
  are_spans(@spans, shape.steps, @region)
}

internal fn Shape.bounds(self, region: Region) -> Bounds {
  claim identical(result.region, region) and result.are_for(self)
  claim every point: Vec {
    if region.has(point) { result.span.admits(@value(point)) }
  }

  var spans = List<Span>()
  for at, step in @steps {
    invariant every i in 0..at { identical(spans[i], span_of(@steps, i, region)) }

    spans.push(match step {
      :solid(solid) => solid.span(region)
      :invert => Span { low: -spans[at - 1].high, high: -spans[at - 1].low }
      :grow(amount) => Span { low: spans[at - 1].low - amount, high: spans[at - 1].high - amount }
      :hollow(thickness) => hollowed_span(spans[at - 1], thickness)
      :join(join) => joined_span(spans[at - join.back], spans[at - 1], join.blend)
    })
  }

  prove every point: Vec {
    if region.has(point) {
      span_of(@steps, @steps.size - 1, region).admits(@value(point))
    }
  } by {
    if region.has(point) { step_keeps_to_span(@steps, @steps.size - 1, region, point) }
  }

  Bounds { span: spans[spans.size - 1], region: proof_only(region), spans }
}

fn hollowed_span(span: Span, thickness: F64) -> Span {
  Span { low: max(span.low, -thickness - span.high), high: max(span.high, -thickness - span.low) }
}

fn joined_span(a: Span, b: Span, blend: F64) -> Span {
  Span { low: joined(a.low, b.low, blend), high: joined(a.high, b.high, blend) }
}

// A region that has all of a step's surface in it, apart from blends and growth. What's beyond it
// is outside the step's shape, or inside if it `is_inverted`.
data Extent { region: Region, is_inverted: Bool = false }

// Returns a region that has all of the shape in it, usually with room to spare. A cutter doesn't
// add to it, however large it is. Its `low` may be past its `high` if nothing is left of the shape.
internal fn Shape.reach(self) -> Region {
  var extents = List<Extent>(), margin = 0.0
  for at, step in @steps {
    if step is :solid(solid) { margin += max(solid.growth.outset, 0.0) }
    if step is :grow(amount) { margin += max(amount, 0.0) }
    if step is :join(join) { margin += join.blend }
    extents.push(match step {
      :solid(solid) => Extent {
        region: Region { low: solid.center, high: solid.center }.widened(solid.outer_radius()),
      }
      :invert => Extent { ..extents[at - 1], is_inverted: not extents[at - 1].is_inverted }
      :grow(_) | :hollow(_) => extents[at - 1]
      :join(join) => joined_extent(extents[at - join.back], extents[at - 1])
    })
  }

  extents[extents.size - 1].region.widened(margin)
}

// An inverted operand fills all that's beyond its region, and so hides the other's surface there.
fn joined_extent(a: Extent, b: Extent) -> Extent {
  if a.is_inverted != b.is_inverted {
    return if a.is_inverted { a } else { b }
  }

  region = if a.is_inverted { a.region.overlap(b.region) } else { a.region.hull(b.region) }
  Extent { ..a, region }
}

// Returns a shape that has exactly the same samples in the region that `bounds` is for, but without
// the parts that can't affect them. So a block's cost depends only on the parts that are near it.
internal fn Shape.pruned(self, bounds: Bounds) -> Shape {
  proved require bounds.are_for(self), is_usable(bounds.region)

  claim every point: Vec {
    if bounds.region.has(point) { identical(result.value(point), @value(point)) }
  }

  ceilings = @ceilings(bounds.spans)

  // `new_places` says where in the pruned shape each step's value is.
  var kept = List<Step>(), new_places = List.filled(@steps.size, 0)
  for at, step in @steps {
    invariant identical(kept, kept_of(@steps, ceilings, at))
    invariant every i in 0..at {
      ceilings[i] is none or new_places[i] == kept_of(@steps, ceilings, i + 1).size - 1
    }

    if ceilings[at] is none { continue }

    match step {
      :solid(_) | :grow(_) | :hollow(_) => kept.push(step)
      :invert => invert_last(edit kept)
      :join(join) => if ceilings[at - join.back] is not none and ceilings[at - 1] is not none {
        kept.push(:join(Join { ..join, back: kept.size - new_places[at - join.back] }))
      }
    }

    new_places[at] = kept.size - 1
  }

  proof pruning_keeps_values(@steps, bounds.spans, ceilings, bounds.region)
  Shape { steps: kept }
}

// Returns a ceiling for each step: wherever the step's value is above it, something else is nearer
// and the two are too far apart to blend. It's none for a step that's above its ceiling everywhere,
// and for all that such a step is made of. Ceilings are handed down through nested joins, so a part
// is compared with a whole union, in whatever order that was built.
fn Shape.ceilings(self, spans: [Span]) -> List<F64?> {
  proved require spans.size == @steps.size

  claim are_ceilings(result, @steps, spans)

  proof links_nest(@steps, 0, @steps.size - 1)
  var ceilings = List<F64?>.filled(@steps.size, none)
  ceilings[@steps.size - 1] = F64.infinity()
  for at, step in reverse @steps {
    invariant ceilings.size == @steps.size
      and identical(ceilings[@steps.size - 1], some(F64.infinity()))
    invariant every i in at..@steps.size { is_handed_down(ceilings, @steps, spans, i) }
    invariant every i in 0..at { has_no_operands(ceilings, @steps, i) }

    own = ceilings[at] else continue
    match step {
      :solid(_) => {}
      :invert | :grow(_) | :hollow(_) => ceilings[at - 1] = F64.infinity()
      :join(join) => {
        (first, second) = (spans[at - join.back], spans[at - 1])
        ceiling = max(min(own, min(first.high, second.high)), join.blend)
        ceilings[at - join.back] = unless_above(first, ceiling)
        ceilings[at - 1] = unless_above(second, ceiling)
      }
    }
  }

  ceilings
}

fn unless_above(span: Span, ceiling: F64) -> F64? {
  if span.low > ceiling { none } else { ceiling }
}
