// Proves that a shape's distance is a number, and keeps to its limits for a region.

part of shape

internal proof fn shape_has_distance(shape: Shape, point: Vec) {
  require is_in_range(point)

  claim not shape.value(point).is_nan()

  step_has_value(shape.steps, 0, shape.steps.size - 1, point)
}

proof fn step_has_value(steps: [Step], start: Int, at: Int, point: Vec) {
  require is_subtree(steps, start, at), are_valid(steps), is_in_range(point)
  decreases at

  claim not value_of(steps, at, point).is_nan()

  link = link_of(steps[at])
  if link >= 1 { step_has_value(steps, start, at - link, point) }
  if link > 1 { step_has_value(steps, at - link + 1, at - 1, point) }
  prove steps[at].is_valid()
  if steps[at] is :solid(solid) { solid_has_distance(solid, point) }
  if steps[at] is :join(join) {
    join_is_number(value_of(steps, at - link, point), value_of(steps, at - 1, point), join.blend)
  }
}

proof fn join_is_number(a: F64, b: F64, blend: F64) {
  require not a.is_nan(), not b.is_nan(), 0.0 <= blend <= max_length

  claim not joined(a, b, blend).is_nan()
}

proof fn step_keeps_to_span(steps: [Step], at: Int, region: Region, point: Vec) {
  require region.has(point)
  decreases at + 1

  claim span_of(steps, at, region).admits(value_of(steps, at, point))

  if not (0 <= at < steps.size) { return }
  step_keeps_to_span(steps, at - 1, region, point)
  (span, value) = (span_of(steps, at - 1, region), value_of(steps, at - 1, point))
  match steps[at] {
    :solid(solid) => solid_keeps_to_span(solid, region, point)
    :invert => inverse_keeps_to_span(span, value)
    :grow(amount) => growth_keeps_to_span(span, value, amount)
    :hollow(thickness) => hollow_keeps_to_span(span, value, thickness)
    :join(join) => if 0 < join.back <= at {
      first = at - join.back
      step_keeps_to_span(steps, first, region, point)
      (first_span, first_value) = (span_of(steps, first, region), value_of(steps, first, point))
      join_keeps_order(first_span.low, span.low, first_value, value, join.blend)
      join_keeps_order(first_value, value, first_span.high, span.high, join.blend)
    }
  }
}

proof fn inverse_keeps_to_span(span: Span, value: F64) {
  require span.admits(value)

  claim Span { low: -span.high, high: -span.low }.admits(-value)
}

proof fn growth_keeps_to_span(span: Span, value: F64, amount: F64) {
  require span.admits(value)

  claim Span { low: span.low - amount, high: span.high - amount }.admits(value - amount)
}

proof fn hollow_keeps_to_span(span: Span, value: F64, thickness: F64) {
  require span.admits(value)

  claim hollowed_span(span, thickness).admits(hollowed(value, thickness))
}

proof fn join_keeps_order(a: F64, b: F64, big_a: F64, big_b: F64, blend: F64) {
  require at_most(a, big_a), at_most(b, big_b)

  claim at_most(joined(a, b, blend), joined(big_a, big_b, blend))

  if is_in_fillet(big_a, big_b, blend) {
    length2_keeps_order(blend - big_a, blend - big_b, blend - a, blend - b)
    prove at_most(
      blend - length2(blend - a, blend - b),
      blend - length2(blend - big_a, blend - big_b),
    )
  }
}

// These two say what `evaluate` and `bounds` work out for one step. They're NaN for a step that
// isn't there, where the code would panic.
spec fn value_of(steps: [Step], at: Int, point: Vec) -> F64 {
  if not (0 <= at < steps.size) { return F64.nan() }

  previous = value_of(steps, at - 1, point)
  match steps[at] {
    :solid(solid) => solid.distance(point)
    :invert => -previous
    :grow(amount) => previous - amount
    :hollow(thickness) => hollowed(previous, thickness)
    :join(join) if 0 < join.back <= at =>
      joined(value_of(steps, at - join.back, point), previous, join.blend)
    :join(_) => F64.nan()
  }
}

spec fn span_of(steps: [Step], at: Int, region: Region) -> Span {
  unknown = Span { low: F64.nan(), high: F64.nan() }
  if not (0 <= at < steps.size) { return unknown }

  previous = span_of(steps, at - 1, region)
  match steps[at] {
    :solid(solid) => solid.span(region)
    :invert => Span { low: -previous.high, high: -previous.low }
    :grow(amount) => Span { low: previous.low - amount, high: previous.high - amount }
    :hollow(thickness) => hollowed_span(previous, thickness)
    :join(join) if 0 < join.back <= at =>
      joined_span(span_of(steps, at - join.back, region), previous, join.blend)
    :join(_) => unknown
  }
}
