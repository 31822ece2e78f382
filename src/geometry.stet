// Points, regions, and the range of numbers that the package accepts.

import vectors { Axis, vec3 }

pub type Vec = vectors.Vec3<F64>

// A box that's lined up with the axes, including its faces.
pub data Region { low: Vec, high: Vec }

pub fn Region.has(self, point: Vec) -> Bool {
  @low.x <= point.x <= @high.x and @low.y <= point.y <= @high.y and @low.z <= point.z <= @high.z
}

// Returns the point of the region that's nearest to `point`.
internal fn Region.nearest(self, point: Vec) -> Vec {
  claim if @has(@low) { @has(result) }

  @low.max(point).min(@high)
}

// Returns what's in both regions. If that's nothing, its `low` is past its `high` on some axis.
internal fn Region.overlap(self, other: Region) -> Region {
  Region { low: @low.max(other.low), high: @high.min(other.high) }
}

internal fn Region.hull(self, other: Region) -> Region {
  Region { low: @low.min(other.low), high: @high.max(other.high) }
}

internal fn Region.widened(self, margin: F64) -> Region {
  Region { low: @low.map(x => x - margin), high: @high.map(x => x + margin) }
}

// Many points, with a list for each coordinate so that loops over them can be vectorized.
internal data Points { xs: List<F64> = [], ys: List<F64> = [], zs: List<F64> = [] }

internal spec fn Points.has_size(self, size: Int) -> Bool {
  @xs.size == size and @ys.size == size and @zs.size == size
}

internal spec fn Points.at(self, i: Int) -> Vec {
  vec3(@xs.get(i) else 0.0, @ys.get(i) else 0.0, @zs.get(i) else 0.0)
}

internal fn Points.push(edit self, point: Vec) {
  @xs.push(point.x)
  @ys.push(point.y)
  @zs.push(point.z)
}

// The numbers from `low` to `high`.
internal data Span { low: F64, high: F64 }

// Whether a number is neither below the span nor above it.
internal spec fn Span.admits(self, number: F64) -> Bool { not (number < @low or number > @high) }

internal fn Span.abs(self) -> Span {
  Span { low: max(max(@low, -@high), 0.0), high: max(-@low, @high) }
}

internal fn Span.widened(self, margin: F64) -> Span {
  Span { low: @low - margin, high: @high + margin }
}

// Distances are worked out from squares of lengths. Within these limits those are far from
// overflowing or vanishing, so no distance to a surface is ever infinite or NaN.
internal const max_length = 1e30
internal const min_length = 1e-30

internal spec fn is_length(length: F64) -> Bool { min_length <= length <= max_length }

internal spec fn is_within(point: Vec, limit: F64) -> Bool {
  -limit <= point.x <= limit and -limit <= point.y <= limit and -limit <= point.z <= limit
}

// This is true of each point of a grid, however far the grid is continued.
internal spec fn is_in_range(point: Vec) -> Bool { is_within(point, 1e50) }

// The region that has just the points that are in range.
internal const whole_range = Region { low: vec3(-1e50, -1e50, -1e50), high: vec3(1e50, 1e50, 1e50) }

internal spec fn is_usable(region: Region) -> Bool {
  region.has(region.low) and is_in_range(region.low) and is_in_range(region.high)
}

// A number was refused, because it's NaN or isn't from `low` to `high`.
pub data OutOfRange { name: Text, value: F64, low: F64, high: F64 }

pub OutOfRange is Shown {
  fn text(self) -> Text {
    "{@name} has to be from {@low} to {@high}, but it's {@value}"
  }
}

internal fn check_range(name: Str, value: F64, low: F64, high: F64) {
  if not (low <= value <= high) { fail OutOfRange { name, value, low, high } }
}

internal fn check_length(name: Str, length: F64) {
  check_range(name, length, min_length, max_length)
}

internal fn check_point(name: Str, point: Vec) {
  for axis in 0..3 {
    check_range(name, point.component(axis), -max_length, max_length)
  }
}

internal fn length2(x: F64, y: F64) -> F64 { (x * x + y * y).sqrt() }

internal fn length3(x: F64, y: F64, z: F64) -> F64 { (x * x + y * y + z * z).sqrt() }

internal fn with_component(point: Vec, axis: Axis, value: F64) -> Vec {
  match axis {
    0 => vec3(value, point.y, point.z)
    1 => vec3(point.x, value, point.z)
    else => vec3(point.x, point.y, value)
  }
}
