// Works out limits on a shape's distance over a whole region.

part of shape

// Returns limits that `distance` keeps to at every point of the region, rounding included.
internal fn Shape.span(self, region: Region) -> Span {
  spans = @spans(region)
  spans[spans.size - 1]
}

// Returns the limits for each step.
fn Shape.spans(self, region: Region) -> List<Span> {
  var spans = List<Span>()
  for at, step in @steps {
    spans.push(match step {
      :solid(solid) => solid.span(region)
      :invert => Span { low: -spans[at - 1].high, high: -spans[at - 1].low }
      :grow(amount) => Span { low: spans[at - 1].low - amount, high: spans[at - 1].high - amount }
      :hollow(thickness) => hollowed_span(spans[at - 1], thickness)
      :join(join) => joined_span(spans[at - join.back], spans[at - 1], join.blend)
    })
  }

  spans
}

fn hollowed_span(span: Span, thickness: F64) -> Span {
  Span { low: max(span.low, -thickness - span.high), high: max(span.high, -thickness - span.low) }
}

fn joined_span(a: Span, b: Span, blend: F64) -> Span {
  Span { low: joined(a.low, b.low, blend), high: joined(a.high, b.high, blend) }
}
