// A shape is an expression that gives each point's distance to a surface, negative inside.

import extra/space { Mat3 }
import ./geometry { OutOfRange, Vec, check_length, check_point, check_range }
import ./solid { Form, Solid }

pub type Shape { solid: Solid }

// What a shape is like at one point. `gradient` is the direction in which the distance grows.
internal data Sample { distance: F64, gradient: Vec }

pub fn of_form(form: Form) -> Shape { checked(Solid(form)) }

fn checked(solid: Solid) -> Shape {
  solid.check()
  Shape { solid }
}

pub fn Shape.moved(take self, offset: Vec) -> Shape fails OutOfRange {
  check_point("a coordinate of an offset", offset)
  checked(Solid { ..@solid, center: @solid.center + offset })
}

// Rotates the shape about a line through the origin, counterclockwise as seen from the tip of
// `axis`. Quarter turns about x, y and z are exact.
pub fn Shape.rotated(take self, axis: Vec, degrees: F64) -> Shape fails OutOfRange {
  check_length("the length of an axis", axis.length())
  check_range("an angle", degrees, -max_degrees, max_degrees)
  rotation = Mat3.from_axis_cos_sin(axis, space.direction_from_degrees(degrees))
    else panic("an axis whose length is in range can be normalized")

  checked(@solid.rotated(rotation))
}

// This is the limit of `direction_from_degrees`.
const max_degrees = 1e15

// Scales the shape about the origin.
pub fn Shape.scaled(take self, factor: F64) -> Shape fails OutOfRange {
  check_length("a scale factor", factor)
  checked(@solid.scaled(factor))
}

// Returns the distance from a point to the surface, which is negative inside.
pub fn Shape.distance(self, point: Vec) -> F64 { @sample(point).distance }

internal fn Shape.sample(self, point: Vec) -> Sample {
  Sample { distance: @solid.distance(point), gradient: @solid.gradient(point) }
}
