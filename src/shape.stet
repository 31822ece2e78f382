// A shape is an expression that gives each point's distance to a surface, negative inside.

part growing, sampling, bounding, precision, shape_proofs, tree_proofs, pruning_proofs

import vectors { vec2 }
import extra/space { Mat3 }
import ./flat { Rect, Vec2 }
import ./geometry {
  OutOfRange, Points, Region, Span, Vec, check_length, check_point, check_range, length2,
  is_in_range, is_length, is_usable, max_length, with_component,
}
import ./profile { Profile }
import ./rounding { at_most, length2_keeps_order }
import ./segment { Segment }
import ./solid { Form, Growth, Solid, corner3, solid_has_distance, solid_keeps_to_span }

// The expression is a flat list in postfix order, and its value is that of the last step. Nothing
// recurses over it, so a shape can be built from any number of parts. `outsets` counts the
// solids that were last grown by their outset, which is only needed for `weight`.
pub type Shape { steps: List<Step>, outsets: Int = 0 }
  claim is_tree(@steps) and are_valid(@steps)

// A step that isn't a solid works on the step just before it. A join has a second operand, which is
// `back` steps before it. `grow` and `hollow` go by estimates, and growing.stet says when.
type Step = solid(Solid) | invert | grow(F64) | hollow(F64) | join(Join)

// A union whose crease is filled by a fillet of radius `blend`. Intersections and differences are
// made from this and `invert`. If it `is_swapped`, the caller gave its operands the other way
// around, which only matters in a tie between their materials.
data Join { blend: F64, back: Size, is_swapped: Bool }

pub fn of_form(form: Form) -> Shape { checked([:solid(Solid(form))]) }

fn checked(take steps: List<Step>, outsets: Int = 0) -> Shape {
  proved require is_tree(steps)

  for step in steps { step.check() }
  Shape { steps, outsets }
}

spec fn are_valid(steps: [Step]) -> Bool {
  every step in steps { step.is_valid() }
}

spec fn Step.is_valid(self) -> Bool {
  match self {
    :solid(solid) => solid.is_valid()
    :invert => true
    :grow(amount) => -max_length <= amount <= max_length
    :hollow(thickness) => is_length(thickness)
    :join(join) => join.blend == 0.0 or is_length(join.blend)
  }
}

fn Step.check(self) {
  claim succeeds == @is_valid()

  match self {
    :solid(solid) => solid.check()
    :invert => {}
    :grow(amount) => check_range("the amount to grow by", amount, -max_length, max_length)
    :hollow(thickness) => check_length("a shell's thickness", thickness)
    :join(join) => if join.blend != 0.0 { check_length("a blend other than 0", join.blend) }
  }
}

fn Shape.then(take self, step: Step) -> Shape {
  proved require link_of(step) == 1

  claim if succeeds { identical(result.steps, @steps + [step]) }

  step.check()
  @steps.push(step)
  self
}

fn Shape.inverted(take self) -> Shape {
  claim every point: Vec { identical(result.value(point), -@value(point)) }

  proof inverse_is_subtree(@steps, 0)
  invert_last(edit @steps)
  self
}

fn invert_last(edit steps: List<Step>) {
  claim identical(steps, inverse_of(old steps))

  if steps.last() is some(:invert) { _ = steps.pop() } else { steps.push(:invert) }
}

inline fn map_solids(take steps: List<Step>, change: fn(Solid) -> Solid) -> List<Step> {
  proved require is_tree(steps)

  claim is_tree(result)

  spec before = steps
  for edit step in steps {
    if edit step is :solid(solid) { solid = change(solid) }
  }

  proof links_make_subtree(before, steps, 0, steps.size - 1, 0)
  steps
}

// Returns what's in either shape. A `blend` over 0 rounds off the crease where they meet, by a
// fillet that has that radius if they meet at a right angle.
pub fn Shape.union(take self, take other: Shape, blend: F64 = 0.0) -> Shape fails OutOfRange {
  claim if succeeds {
    every point: Vec {
      identical(result.value(point), joined(@value(point), other.value(point), blend))
    }
  }

  claim if succeeds and blend == 0.0 {
    every point: Vec {
      if is_in_range(point) { result.has(point) == (@has(point) or other.has(point)) }
    }
  }

  // A NaN in one shape would hide the other.
  prove every point: Vec {
    if is_in_range(point) {
      not @value(point).is_nan() and not other.value(point).is_nan()
    }
  } by {
    if is_in_range(point) {
      shape_has_distance(self, point)
      shape_has_distance(other, point)
    }
  }

  // The lighter shape is the one that's moved, so parts can be added from either side.
  if other.weight() <= @weight() { return @joined_to(other, blend, false) }

  other.joined_to(self, blend, true)
}

// The heavier operand of a join comes first in the list. A caller can tell, since a refusal names
// the first solid that's out of range. An outset weighs as much as a `grow` step.
fn Shape.weight(self) -> Int { @steps.size + @outsets }

fn Shape.joined_to(take self, take other: Shape, blend: F64, is_swapped: Bool) -> Shape {
  claim if succeeds {
    every point: Vec {
      identical(result.value(point), joined(@value(point), other.value(point), blend))
    }
  }

  join = Step.join(Join { blend, back: other.steps.size + 1, is_swapped })
  join.check()
  spec first = @steps
  spec second = other.steps
  @outsets += other.outsets
  @steps.append(take other.steps)
  @steps.push(join)
  proof copy_is_subtree(second, @steps, 0, second.size - 1, first.size)
  self
}

// Returns what's in both shapes. A `blend` rounds off the edge where their surfaces meet.
pub fn Shape.intersection(take self, take other: Shape, blend: F64 = 0.0) -> Shape
    fails OutOfRange {
  claim if succeeds and blend == 0.0 {
    every point: Vec { result.has(point) == (@has(point) and other.has(point)) }
  }

  @difference(other.inverted(), blend)
}

// Cuts `other` out of the shape. A `blend` rounds off the edge of the cut.
pub fn Shape.difference(take self, take other: Shape, blend: F64 = 0.0) -> Shape fails OutOfRange {
  claim if succeeds and blend == 0.0 {
    every point: Vec {
      result.has(point) == (@has(point) and other.value(point) > 0.0)
    }
  }

  @inverted().union(other, blend).inverted()
}

// Gives the whole shape one material, in place of any that its parts had.
pub fn Shape.with_material(take self, material: Int) -> Shape {
  Shape { steps: map_solids(take @steps, solid => Solid { ..solid, material }), outsets: @outsets }
}

pub fn Shape.moved(take self, offset: Vec) -> Shape fails OutOfRange {
  check_point("a coordinate of an offset", offset)
  checked(
    map_solids(take @steps, solid => Solid { ..solid, center: solid.center + offset }),
    @outsets,
  )
}

// Rotates the shape about a line through the origin, counterclockwise as seen from the tip of
// `axis`. About an axis such as (0, 0, 1), quarter turns are exact, and so is each height along it.
pub fn Shape.rotated(take self, axis: Vec, degrees: F64) -> Shape fails OutOfRange {
  check_length("the length of an axis", axis.length())
  check_range("an angle", degrees, -max_degrees, max_degrees)
  rotation = rotation_about(axis, degrees)
  checked(map_solids(take @steps, solid => solid.rotated(rotation)), @outsets)
}

fn rotation_about(axis: Vec, degrees: F64) -> Mat3<F64> {
  var rotation = Mat3.from_axis_cos_sin(axis, space.direction_from_degrees(degrees))
    else panic("an axis whose length is in range can be normalized")

  // Rounding can leave these just off 1, and so stretch a shape past a side that it only touches.
  if axis.y == 0.0 and axis.z == 0.0 { rotation.x.x = 1.0 }
  if axis.x == 0.0 and axis.z == 0.0 { rotation.y.y = 1.0 }
  if axis.x == 0.0 and axis.y == 0.0 { rotation.z.z = 1.0 }
  rotation
}

// This is the limit of `direction_from_degrees`.
const max_degrees = 1e15

// Scales the shape about the origin, along with its blends and shells.
pub fn Shape.scaled(self, factor: F64) -> Shape fails OutOfRange {
  check_length("a scale factor", factor)
  steps = @steps.map(step => step.scaled(factor))
  proof links_make_subtree(@steps, steps, 0, steps.size - 1, 0)
  checked(steps, @outsets)
}

fn Step.scaled(self, factor: F64) -> Step {
  match self {
    :solid(solid) => :solid(solid.scaled(factor))
    :invert => :invert
    :grow(amount) => :grow(amount * factor)
    :hollow(thickness) => :hollow(thickness * factor)
    :join(join) => :join(Join { ..join, blend: join.blend * factor })
  }
}

// Returns a row of `count` copies, each `offset` further on than the last. They may overlap.
pub fn Shape.repeated(self, count: Int, offset: Vec) -> Shape fails OutOfRange {
  union_of_copies(count, i => @moved(offset * F64(i)))
}

// Returns `count` copies, spaced evenly around a line through the origin.
pub fn Shape.repeated_around(self, count: Int, axis: Vec) -> Shape fails OutOfRange {
  union_of_copies(count, i => @rotated(axis, 360.0 * F64(i) / F64(count)))
}

// Real copies cost more memory than folding space onto one would. But folding gives wrong
// distances as soon as a copy is lopsided or reaches its neighbor.
fn union_of_copies(count: Int, nth: fn(Int) -> Shape fails OutOfRange) -> Shape {
  check_range("the number of copies", F64(count), 1.0, F64.infinity())
  var all = nth(0)
  for i in 1..count { all = all.union(nth(i)) }
  all
}
