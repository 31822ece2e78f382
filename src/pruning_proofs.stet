// Proves that pruning a shape for a region doesn't change its distance anywhere in that region.

part of shape

spec fn are_spans(spans: [Span], steps: [Step], region: Region) -> Bool {
  spans.size == steps.size
    and every i in 0..steps.size { identical(spans[i], span_of(steps, i, region)) }
}

// These say what `ceilings` works out.
spec fn are_ceilings(ceilings: [F64?], steps: [Step], spans: [Span]) -> Bool {
  ceilings.size == steps.size
    and spans.size == steps.size
    and steps.size > 0
    and identical(ceilings[steps.size - 1], some(F64.infinity()))
    and every i in 0..steps.size { is_handed_down(ceilings, steps, spans, i) }
}

spec fn is_handed_down(ceilings: [F64?], steps: [Step], spans: [Span], at: Int) -> Bool {
  require 0 <= at < steps.size, ceilings.size == steps.size, spans.size == steps.size

  link = link_of(steps[at])
  if not (1 <= link <= at) { return true }

  own = ceilings[at] else return has_no_operands(ceilings, steps, at)
  :join(join) = steps[at] else return identical(ceilings[at - 1], some(F64.infinity()))
  ceiling = ceiling_in_join(own, spans[at - link], spans[at - 1], join.blend)
  identical(ceilings[at - link], unless_above(spans[at - link], ceiling))
    and identical(ceilings[at - 1], unless_above(spans[at - 1], ceiling))
}

spec fn has_no_operands(ceilings: [F64?], steps: [Step], at: Int) -> Bool {
  require 0 <= at < steps.size, ceilings.size == steps.size

  link = link_of(steps[at])
  not (1 <= link <= at) or (ceilings[at - link] is none and ceilings[at - 1] is none)
}

spec fn ceiling_in_join(own: F64, a: Span, b: Span, blend: F64) -> F64 {
  max(min(own, min(a.high, b.high)), blend)
}

// What `pruned` has made of the first `count` steps.
spec fn kept_of(steps: [Step], ceilings: [F64?], count: Int) -> [Step] {
  decreases max(count, 0)

  claim result.size <= max(count, 0)

  if not (0 < count <= steps.size and ceilings.size == steps.size) { return [] }

  at = count - 1
  before = kept_of(steps, ceilings, at)
  if ceilings[at] is none { return before }

  match steps[at] {
    :solid(_) | :grow(_) | :hollow(_) => before + [steps[at]]
    :invert => inverse_of(before)
    :join(join) => {
      first = at - join.back
      if not (0 <= first < at) or ceilings[first] is none or ceilings[at - 1] is none {
        return before
      }

      back = before.size - kept_of(steps, ceilings, first + 1).size + 1
      if 0 <= back <= 1 << 56 { before + [Step.join(Join { ..join, back })] } else { before }
    }
  }
}

spec fn starts_with(steps: [Step], prefix: [Step]) -> Bool {
  prefix.size <= steps.size and every i in 0..prefix.size { identical(steps[i], prefix[i]) }
}

// Pruning may only change a value that's above its ceiling, and then leaves it above it.
spec fn agrees(value: F64, pruned: F64, ceiling: F64) -> Bool {
  identical(value, pruned) or (value > ceiling and pruned > ceiling)
}

// All that the lemmas below know of one call of `pruned`, and a point of its region.
spec data Pruning {
  steps: List<Step>,
  spans: List<Span>,
  ceilings: List<F64?>,
  region: Region,
  point: Vec,
}

spec fn Pruning.is_valid(self) -> Bool {
  are_valid(@steps)
    and @steps.size <= 1 << 50
    and are_spans(@spans, @steps, @region)
    and are_ceilings(@ceilings, @steps, @spans)
    and @region.has(@point)
    and is_in_range(@point)
}

spec fn Pruning.kept(self, count: Int) -> [Step] { kept_of(@steps, @ceilings, count) }

// Whether the steps from `start` to `at` have been pruned to one expression that agrees with
// theirs.
spec fn Pruning.is_right(self, start: Int, at: Int, ceiling: F64) -> Bool {
  (before, after) = (@kept(start), @kept(at + 1))
  starts_with(after, before)
    and is_subtree(after, before.size, after.size - 1)
    and agrees(value_of(@steps, at, @point), value_of(after, after.size - 1, @point), ceiling)
}

proof fn pruning_keeps_values(steps: [Step], spans: [Span], ceilings: [F64?], region: Region) {
  require is_tree(steps), are_valid(steps), steps.size <= 1 << 50, is_usable(region)
  require are_spans(spans, steps, region), are_ceilings(ceilings, steps, spans)

  spec kept = kept_of(steps, ceilings, steps.size)
  spec last = steps.size - 1

  claim is_tree(kept) and are_valid(kept)
  claim every point: Vec {
    if region.has(point) {
      identical(value_of(kept, kept.size - 1, point), value_of(steps, last, point))
    }
  } by {
    if region.has(point) {
      kept_part_is_right(Pruning { steps, spans, ceilings, region, point }, 0, last, F64.infinity())
    }
  }

  kept_steps_are_valid(steps, ceilings, steps.size)
  kept_part_is_right(
    Pruning { steps, spans, ceilings, region, point: region.low },
    0,
    last,
    F64.infinity(),
  )
}

proof fn kept_steps_are_valid(steps: [Step], ceilings: [F64?], count: Int) {
  require are_valid(steps)
  decreases max(count, 0)

  claim are_valid(kept_of(steps, ceilings, count))

  if count > 0 { kept_steps_are_valid(steps, ceilings, count - 1) }
}

proof fn dropped_part_adds_nothing(p: Pruning, start: Int, at: Int) {
  require p.is_valid(), is_subtree(p.steps, start, at), p.ceilings[at] is none
  decreases at

  claim identical(p.kept(at + 1), p.kept(start))

  link = link_of(p.steps[at])
  if link >= 1 { dropped_part_adds_nothing(p, start, at - link) }
  if link > 1 { dropped_part_adds_nothing(p, at - link + 1, at - 1) }
}

proof fn kept_part_is_right(p: Pruning, start: Int, at: Int, own: F64) {
  require p.is_valid(), is_subtree(p.steps, start, at)
  require identical(p.ceilings[at], some(own)), not (p.spans[at].low > own)
  decreases (at, 1)

  claim p.is_right(start, at, own)

  link = link_of(p.steps[at])
  if link == 1 {
    kept_part_is_right(p, start, at - 1, F64.infinity())
    modifier_is_right(p, start, at, own)
  }

  if p.steps[at] is :join(join) { join_is_right(p, start, at, own, join) }
}

proof fn modifier_is_right(p: Pruning, start: Int, at: Int, own: F64) {
  require 0 < at < p.steps.size, p.ceilings.size == p.steps.size, link_of(p.steps[at]) == 1
  require p.ceilings[at] is not none, p.is_right(start, at - 1, F64.infinity())

  claim p.is_right(start, at, own)

  (before, after) = (p.kept(at), p.kept(at + 1))
  prove identical(value_of(p.steps, at - 1, p.point), value_of(before, before.size - 1, p.point))
  if p.steps[at] is :invert {
    inverse_is_subtree(before, p.kept(start).size)
  } else {
    prefix_is_kept(before, after, p.kept(start).size, before.size - 1)
  }
}

proof fn join_is_right(p: Pruning, start: Int, at: Int, own: F64, join: Join) {
  require p.is_valid(), is_subtree(p.steps, start, at), identical(p.steps[at], :join(join))
  require identical(p.ceilings[at], some(own)), not (p.spans[at].low > own)
  decreases (at, 0)

  claim p.is_right(start, at, own)

  (first, second) = (at - join.back, at - 1)
  prove is_subtree(p.steps, start, first) and is_subtree(p.steps, first + 1, second)
  prove is_handed_down(p.ceilings, p.steps, p.spans, at)

  // Each operand has a value, which keeps to its span.
  step_has_value(p.steps, start, first, p.point)
  step_has_value(p.steps, first + 1, second, p.point)
  step_keeps_to_span(p.steps, first, p.region, p.point)
  step_keeps_to_span(p.steps, second, p.region, p.point)

  (a, b) = (value_of(p.steps, first, p.point), value_of(p.steps, second, p.point))
  (a_span, b_span) = (p.spans[first], p.spans[second])
  prove a_span.admits(a) and b_span.admits(b)
  prove identical(p.spans[at], joined_span(a_span, b_span, join.blend))
  ceiling = ceiling_in_join(own, a_span, b_span, join.blend)
  one_operand_is_kept(a, b, a_span, b_span, own, join.blend)

  // Each operand is either dropped whole, or pruned to one expression that agrees with it.
  if a_span.low > ceiling {
    dropped_part_adds_nothing(p, start, first)
  } else {
    kept_part_is_right(p, start, first, ceiling)
  }

  if b_span.low > ceiling {
    dropped_part_adds_nothing(p, first + 1, second)
  } else {
    kept_part_is_right(p, first + 1, second, ceiling)
  }

  (middle, before) = (p.kept(first + 1), p.kept(at))
  (new_a, new_b) =
    (value_of(middle, middle.size - 1, p.point), value_of(before, before.size - 1, p.point))
  prove identical(value_of(p.steps, at, p.point), joined(a, b, join.blend))
  join_agrees(a, b, new_a, new_b, a_span, b_span, own, join.blend)

  // If one operand was dropped, the other stands for the join.
  if a_span.low > ceiling or b_span.low > ceiling {
    prove identical(p.kept(at + 1), before)
  } else {
    kept_join_is_subtree(p, start, at, join, ceiling)
  }
}

proof fn kept_join_is_subtree(p: Pruning, start: Int, at: Int, join: Join, ceiling: F64) {
  require 1 < join.back <= at < p.steps.size <= 1 << 50, p.ceilings.size == p.steps.size
  require identical(p.steps[at], :join(join)), p.ceilings[at] is not none
  require p.ceilings[at - join.back] is not none, p.is_right(start, at - join.back, ceiling)
  require p.ceilings[at - 1] is not none, p.is_right(at - join.back + 1, at - 1, ceiling)

  spec middle = p.kept(at - join.back + 1)
  spec before = p.kept(at)
  spec after = p.kept(at + 1)

  claim starts_with(after, p.kept(start)), is_subtree(after, p.kept(start).size, after.size - 1)
  claim identical(
    value_of(after, after.size - 1, p.point),
    joined(
      value_of(middle, middle.size - 1, p.point),
      value_of(before, before.size - 1, p.point),
      join.blend,
    ),
  )

  prefix_is_kept(middle, after, p.kept(start).size, middle.size - 1)
  prefix_is_kept(before, after, middle.size, before.size - 1)
}

proof fn one_operand_is_kept(a: F64, b: F64, a_span: Span, b_span: Span, own: F64, blend: F64) {
  require not a.is_nan(), not b.is_nan(), a_span.admits(a), b_span.admits(b)
  require not (joined_span(a_span, b_span, blend).low > own)

  spec ceiling = ceiling_in_join(own, a_span, b_span, blend)

  claim not (a_span.low > ceiling and b_span.low > ceiling)
}

// An operand that's above the ceiling is too far away to blend. If both are, so is the join.
proof fn join_agrees(
  a: F64,
  b: F64,
  new_a: F64,
  new_b: F64,
  a_span: Span,
  b_span: Span,
  own: F64,
  blend: F64,
) {
  require not a.is_nan(), not b.is_nan(), a_span.admits(a), b_span.admits(b)

  spec ceiling = ceiling_in_join(own, a_span, b_span, blend)
  spec value = joined(a, b, blend)

  claim if agrees(a, new_a, ceiling) and b_span.low > ceiling { agrees(value, new_a, own) }
  claim if agrees(b, new_b, ceiling) and a_span.low > ceiling { agrees(value, new_b, own) }
  claim if agrees(a, new_a, ceiling) and agrees(b, new_b, ceiling) {
    agrees(value, joined(new_a, new_b, blend), own)
  }
}
