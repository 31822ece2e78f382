// Places a cell's vertex where it best fits the tangent planes at the cell's crossings.

import vectors { Axis, vec3 }
import extra/space { Mat3 }
import ./crossing { Crossing }
import ./geometry { Region, Vec, with_component }

// On a face or along an edge, the planes leave the vertex free to slide. So each pass also ties it
// weakly to where it was, starting from the mean of the crossings. One pass would leave a corner
// about 0.5% short, and each further pass removes 99.5% of what's left.
const damping = 0.005
const passes = 4

// Returns the point of the cell with the least sum of squared distances to the planes.
internal fn vertex(crossings: [Crossing], cell: Region) -> Vec {
  require not crossings.is_empty()

  claim if cell.has(cell.low) { cell.has(result) }

  var total = Vec.zero()
  for crossing in crossings { total += crossing.point - cell.low }
  mean = cell.low + total / F64(crossings.size)

  // The rest is measured from the mean, so that a cell far from the origin loses no precision.
  var matrix = Mat3<F64>.identity() * damping, pull = Vec.zero()
  for crossing in crossings {
    normal = crossing.normal
    matrix += Mat3 { x: normal * normal.x, y: normal * normal.y, z: normal * normal.z }
    pull += normal * normal.dot(crossing.point - mean)
  }

  limits = Region { low: cell.low - mean, high: cell.high - mean }
  var offset = Vec.zero()
  for _ in 0..passes {
    bowl = Bowl { matrix, pull: pull + offset * damping }
    offset = bowl.lowest_within(limits, [none; 3])
  }

  // Adding the mean back can round a point on a wall to just outside it.
  cell.nearest(mean + offset)
}

// The function p·(matrix p) / 2 - pull·p. The matrix is symmetric and positive definite.
data Bowl { matrix: Mat3<F64>, pull: Vec }

// Says for each axis which coordinate a point is held at, if any.
type Pins = [F64?; 3]

// Just clamping the lowest point would pull it off a sharp edge that passes through the cell. The
// best point is on one of the walls that the lowest point is beyond, so this tries each of those.
fn Bowl.lowest_within(self, limits: Region, pins: Pins) -> Vec {
  claim terminates
  decreases Int(pins[0] is none) + Int(pins[1] is none) + Int(pins[2] is none)

  lowest = @lowest(pins)
  var best = limits.nearest(lowest)
  for axis in 0..3 {
    wall = limits.nearest(lowest).component(axis)
    if pins[axis] is none and wall != lowest.component(axis) {
      var more_pins = pins
      more_pins[axis] = wall
      candidate = @lowest_within(limits, more_pins)
      if @height(candidate) < @height(best) { best = candidate }
    }
  }

  best
}

fn Bowl.height(self, point: Vec) -> F64 { point.dot(@matrix.apply(point) * 0.5 - @pull) }

// Solves three equations by Cramer's rule.
fn Bowl.lowest(self, pins: Pins) -> Vec {
  (a, a_value) = equation(0, pins, @matrix.x, @pull.x)
  (b, b_value) = equation(1, pins, @matrix.y, @pull.y)
  (c, c_value) = equation(2, pins, @matrix.z, @pull.z)
  (b.cross(c) * a_value + c.cross(a) * b_value + a.cross(b) * c_value) / a.dot(b.cross(c))
}

// Along a free axis the bowl has to be level, and along a pinned one the coordinate is given.
fn equation(axis: Axis, pins: Pins, row: Vec, pull: F64) -> (Vec, F64) {
  if pins[axis] is some(pin) { (with_component(Vec.zero(), axis, 1.0), pin) } else { (row, pull) }
}
