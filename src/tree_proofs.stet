// Says when a list of steps is an expression, and proves that a part of one can be moved.

part of shape

spec fn is_tree(steps: [Step]) -> Bool { is_subtree(steps, 0, steps.size - 1) }

// How far back a step's first operand is, or 0 if it has none.
spec fn link_of(step: Step) -> Int {
  match step {
    :solid(_) => 0
    :invert | :grow(_) | :hollow(_) => 1
    :join(join) => if join.back > 1 { join.back } else { -1 }
  }
}

// Whether the steps from `start` to `at` are just those that the one at `at` is made of.
spec fn is_subtree(steps: [Step], start: Int, at: Int) -> Bool {
  decreases max(at + 1, 0)

  claim if result { 0 <= start <= at < steps.size }

  if not (0 <= start <= at < steps.size) { return false }

  link = link_of(steps[at])
  if link <= 0 { return link == 0 and start == at }

  is_subtree(steps, start, at - link) and (link == 1 or is_subtree(steps, at - link + 1, at - 1))
}

proof fn links_make_subtree(a: [Step], b: [Step], start: Int, at: Int, shift: Int) {
  require is_subtree(a, start, at), shift >= 0, at + shift < b.size
  require every i in start..at + 1 { link_of(b[i + shift]) == link_of(a[i]) }
  decreases at

  claim is_subtree(b, start + shift, at + shift)

  link = link_of(a[at])
  if link >= 1 { links_make_subtree(a, b, start, at - link, shift) }
  if link > 1 { links_make_subtree(a, b, at - link + 1, at - 1, shift) }
}

proof fn copy_is_subtree(a: [Step], b: [Step], start: Int, at: Int, shift: Int) {
  require is_subtree(a, start, at), shift >= 0, at + shift < b.size
  require every i in start..at + 1 { identical(b[i + shift], a[i]) }

  claim is_subtree(b, start + shift, at + shift)
  claim every point: Vec {
    identical(value_of(b, at + shift, point), value_of(a, at, point))
  } by {
    copy_keeps_value(a, b, start, at, shift, point)
  }

  links_make_subtree(a, b, start, at, shift)
}

proof fn copy_keeps_value(a: [Step], b: [Step], start: Int, at: Int, shift: Int, point: Vec) {
  require is_subtree(a, start, at), shift >= 0, at + shift < b.size
  require every i in start..at + 1 { identical(b[i + shift], a[i]) }
  decreases at

  claim identical(value_of(b, at + shift, point), value_of(a, at, point))

  link = link_of(a[at])
  if link >= 1 { copy_keeps_value(a, b, start, at - link, shift, point) }
  if link > 1 { copy_keeps_value(a, b, at - link + 1, at - 1, shift, point) }
}

proof fn prefix_is_kept(a: [Step], b: [Step], start: Int, at: Int) {
  require is_subtree(a, start, at), at < b.size
  require every i in 0..at + 1 { identical(b[i], a[i]) }

  claim is_subtree(b, start, at)
  claim every point: Vec { identical(value_of(b, at, point), value_of(a, at, point)) }
}

spec fn inverse_of(steps: [Step]) -> [Step] {
  if steps.last() is some(:invert) { steps[..steps.size - 1] } else { steps + [Step.invert] }
}

proof fn inverse_is_subtree(steps: [Step], start: Int) {
  require is_subtree(steps, start, steps.size - 1)

  spec inverse = inverse_of(steps)

  claim is_subtree(inverse, start, inverse.size - 1)
  claim every point: Vec {
    identical(value_of(inverse, inverse.size - 1, point), -value_of(steps, steps.size - 1, point))
  }

  prefix_is_kept(steps, inverse, start, min(steps.size, inverse.size) - 1)
}

// No link crosses another or ends where another does, so no step is an operand of two others.
proof fn links_nest(steps: [Step], start: Int, at: Int) {
  require is_subtree(steps, start, at)
  decreases at

  claim every i in start..at + 1 { 0 <= link_of(steps[i]) <= i - start }
  claim every i in start..at + 1 {
    every j in start..i {
      if i - link_of(steps[i]) < j { i - link_of(steps[i]) < j - link_of(steps[j]) }
    }
  }

  link = link_of(steps[at])
  if link >= 1 { links_nest(steps, start, at - link) }
  if link > 1 { links_nest(steps, at - link + 1, at - 1) }
}

// The steps among the first `count` whose values haven't been used yet, oldest first.
spec fn pending_after(steps: [Step], count: Int) -> [Int] {
  decreases max(count, 0)

  if not (0 < count <= steps.size) { return [] }

  before = pending_after(steps, count - 1)
  used = min(max(link_of(steps[count - 1]), 0), 2)
  before[..max(before.size - used, 0)] + [count - 1]
}

spec fn has_operands_on_top(steps: [Step], at: Int) -> Bool {
  require 0 <= at < steps.size

  (pending, link) = (pending_after(steps, at), link_of(steps[at]))
  0 <= link <= at
    and (link < 1 or (pending.size >= 1 and pending[pending.size - 1] == at - 1))
    and (link < 2 or (pending.size >= 2 and pending[pending.size - 2] == at - link))
}

proof fn operands_are_pending(steps: [Step], start: Int, at: Int) {
  require is_subtree(steps, start, at)
  decreases at

  claim pending_after(steps, at + 1) == pending_after(steps, start) + [at]
  claim every i in start..at + 1 { has_operands_on_top(steps, i) }

  link = link_of(steps[at])
  if link >= 1 { operands_are_pending(steps, start, at - link) }
  if link > 1 { operands_are_pending(steps, at - link + 1, at - 1) }
}

spec fn are_values(values: [F64], steps: [Step], at: Int, points: Points) -> Bool {
  values.size == points.xs.size
    and every i in 0..values.size { identical(values[i], value_of(steps, at, points.at(i))) }
}
