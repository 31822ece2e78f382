// Works out a shape's distance, slope and material at a point.

part of shape

// `gradient` is the direction in which the distance grows.
internal data Sample { distance: F64, gradient: Vec, material: Int }

// Returns the distance from a point to the surface, which is negative inside. It's exact for a
// solid. For a combination, and the other shapes that README.md lists, it's 0 on the surface and
// has the right sign, but is an estimate. It's infinite for a solid that was shrunk to nothing.
pub fn Shape.distance(self, point: Vec) -> F64 {
  claim identical(result, @value(point))

  var values = List<F64>()
  @evaluate(point, edit values)
  values[values.size - 1]
}

// What `distance` returns, for claims to use.
internal spec fn Shape.value(self, point: Vec) -> F64 { value_of(@steps, @steps.size - 1, point) }

internal spec fn Shape.has(self, point: Vec) -> Bool { @value(point) < 0.0 }

// Sets `values` to the value of each step.
fn Shape.evaluate(self, point: Vec, edit values: List<F64>) {
  claim values.size == @steps.size
  claim every i in 0..values.size { identical(values[i], value_of(@steps, i, point)) }

  values.clear()
  for at, step in @steps {
    values.push(match step {
      :solid(solid) => solid.distance(point)
      :invert => -values[at - 1]
      :grow(amount) => values[at - 1] - amount
      :hollow(thickness) => hollowed(values[at - 1], thickness)
      :join(join) => joined(values[at - join.back], values[at - 1], join.blend)
    })
  }
}

// Returns exactly what `distance` does for each point, but takes all of them through each step at
// once. It only keeps the values that later steps still need.
internal simd fn Shape.distances(self, points: Points) -> List<F64> {
  claim result.size == points.xs.size
  claim every i, distance in result { identical(distance, @value(points.at(i))) }

  var stack = List<List<F64>>()
  for at, step in @steps {
    invariant stack.size == pending_after(@steps, at).size
    invariant every k in 0..stack.size {
      are_values(stack[k], @steps, pending_after(@steps, at)[k], points)
    }

    proof operands_are_pending(@steps, 0, @steps.size - 1)
    top = stack.size - 1
    match step {
      :solid(solid) => stack.push(solid.distances(points))
      :invert => invert_all(edit stack[top])
      :grow(amount) => grow_all(edit stack[top], amount)
      :hollow(thickness) => hollow_all(edit stack[top], thickness)
      :join(join) => {
        second = stack.remove(top)
        join_all(edit stack[top - 1], second, join.blend)
      }
    }
  }

  proof operands_are_pending(@steps, 0, @steps.size - 1)
  stack.remove(0)
}

inline fn invert_all(edit values: [F64]) {
  claim every i in 0..values.size { identical(values[i], -(old values)[i]) }

  for edit value in values { value = -value }
}

inline fn grow_all(edit values: [F64], amount: F64) {
  claim every i in 0..values.size { identical(values[i], (old values)[i] - amount) }

  for edit value in values { value -= amount }
}

inline fn hollow_all(edit values: [F64], thickness: F64) {
  claim every i in 0..values.size { identical(values[i], hollowed((old values)[i], thickness)) }

  for edit value in values { value = hollowed(value, thickness) }
}

inline fn join_all(edit first: [F64], second: [F64], blend: F64) {
  require first.size == second.size

  claim every i in 0..first.size {
    identical(first[i], joined((old first)[i], second[i], blend))
  }

  // With the blend as a constant, the first loop has no square roots.
  if blend == 0.0 {
    for i in 0..first.size { first[i] = joined(first[i], second[i], 0.0) }
  } else {
    for i in 0..first.size { first[i] = joined(first[i], second[i], blend) }
  }
}

// Space that one sample after another can work in, so that they don't allocate.
internal type Scratch {
  values: List<F64> = [],
  inner_values: List<F64> = [],
  pending: List<Share> = [],
}

internal fn Scratch.new() -> Scratch { Scratch {} }

// The shape's distance changes `weight` times as fast as the value of the step at `at` does. Only
// one share at a time is the nearest, and that one decides the material.
data Share { at: Int, weight: F64, is_nearest: Bool }

// The value of each step at one point.
data Probe { point: Vec, values: [F64] }

internal fn Shape.sample(self, point: Vec, edit scratch: Scratch) -> Sample {
  @evaluate(point, edit scratch.values)
  probe = Probe { point, values: scratch.values }
  @follow(probe, probe, edit scratch.pending)
}

// Returns the sample at `outer`, but with the gradient and material of a surface that passes
// between the two points. The nearest surface at either one may just run alongside them.
internal fn Shape.sample_between(self, inner: Vec, outer: Vec, edit scratch: Scratch) -> Sample {
  @evaluate(inner, edit scratch.inner_values)
  @evaluate(outer, edit scratch.values)
  @follow(
    Probe { point: inner, values: scratch.inner_values },
    Probe { point: outer, values: scratch.values },
    edit scratch.pending,
  )
}

// Gradients cost more than distances, and few solids count at any one point. So this works back
// from the last step, and follows just the operands that count.
//
// Between the probes, each step that's followed passes through some level. For a minimum, such as a
// join, the operand that does so too is the one that decides it where it's lower. For a maximum,
// such as a shell or a box's faces, it's the one that decides it where it's higher.
inline fn Shape.follow(self, inner: Probe, outer: Probe, edit pending: List<Share>) -> Sample {
  last = @steps.size - 1
  var sample = Sample { distance: outer.values[last], gradient: Vec.zero(), material: 0 }
  var share = Share { at: last, weight: 1.0, is_nearest: true }
  loop {
    at = share.at
    share.at -= 1
    (lower, higher) = if share.weight > 0.0 { (inner, outer) } else { (outer, inner) }
    match @steps[at] {
      :solid(solid) => {
        sample.gradient += solid.gradient(higher.point, lower.point) * share.weight
        if share.is_nearest { sample.material = solid.material }
        share = pending.pop() else return sample
      }
      :invert => share.weight = -share.weight
      :grow(_) => {}
      :hollow(_) => if higher.values[at] != higher.values[at - 1] { share.weight = -share.weight }
      :join(join) => {
        (earlier, values) = (at - join.back, lower.values)
        (first, second) = if join.is_swapped { (at - 1, earlier) } else { (earlier, at - 1) }
        (near, far) = if values[second] < values[first] { (second, first) } else { (first, second) }
        share.at = near
        if is_in_fillet(values[near], values[far], join.blend) {
          (near_depth, far_depth) = (join.blend - values[near], join.blend - values[far])
          scale = share.weight / length2(near_depth, far_depth)
          pending.push(Share { at: far, weight: far_depth * scale, is_nearest: false })
          share.weight = near_depth * scale
        }
      }
    }
  }
}

fn hollowed(distance: F64, thickness: F64) -> F64 { max(distance, -thickness - distance) }

fn is_in_fillet(a: F64, b: F64, blend: F64) -> Bool { blend > 0.0 and a < blend and b < blend }

// The fillet is an arc of a circle. Unlike the usual polynomial blend, this never falls when an
// operand rises, even by a rounding error.
inline fn joined(a: F64, b: F64, blend: F64) -> F64 {
  nearer = min(a, b)
  if is_in_fillet(a, b, blend) {
    min(nearer, blend - length2(blend - a, blend - b))
  } else {
    nearer
  }
}
