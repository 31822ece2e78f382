// Makes outlines for the other tests, and has a plain model of their distances. The model shares no
// code with the package. It tries every side, and finds what's inside by adding up angles.

import math { tau }
import random { Rng }
import vectors { Vec2, Vec3, vec2 }
import /test/helpers { star }

pub type Loop = List<Vec2<F64>>

pub fn drawn(points: [(F64, F64)]) -> Loop { points.map(((x, y)) => vec2(x, y)) }

pub fn bracket() -> Loop {
  drawn([(0.0, 0.0), (4.0, 0.0), (4.0, 1.0), (1.0, 1.0), (1.0, 3.0), (0.0, 3.0)])
}

pub fn rectangle(left: F64, bottom: F64, right: F64, top: F64) -> Loop {
  drawn([(left, bottom), (right, bottom), (right, top), (left, top)])
}

// An outline that's within 1.25 of the origin on each axis. If it `is_aligned`, its coordinates are
// multiples of a quarter.
pub fn any_outline(edit rng: Rng, is_aligned: Bool) -> List<Loop> {
  var loops = if is_aligned { any_terraces(edit rng) } else { any_stars(edit rng) }
  rng.shuffle(edit loops)
  loops.map(points => redrawn(edit rng, points))
}

// An outline to revolve, which is within 1.5 of the origin on each axis. It often has a corner or
// some sides on the axis.
pub fn any_section(edit rng: Rng, is_aligned: Bool) -> List<Loop> {
  loops = any_outline(edit rng, is_aligned)
  left = loops.flat_map(points => points.map(point => point.x)).min() else panic("it has points")
  gap = if rng.chance(0.7) { 0.0 } else { 0.25 }
  loops.map(points => points.map(point => vec2((point.x - left) * 0.5 + gap, point.y)))
}

// Returns the same loop, either way around and from any start, and perhaps with a repeated point.
pub fn redrawn(edit rng: Rng, points: Loop) -> Loop {
  start = rng.below(points.size)
  var turned = points[start..] + points[..start]
  if rng.chance(0.5) { turned.reverse() }
  if rng.chance(0.3) { turned.insert(start, turned[start]) }
  if rng.chance(0.3) { turned.push(turned[0]) }
  turned
}

// A star, with up to two smaller ones nested in it, and up to four specks outside it.
fn any_stars(edit rng: Rng) -> List<Loop> {
  outer = star(rng.between(3, 12), _ => 0.4 + 0.8 * rng.float())
  var loops =
    List.filled_by(rng.between(1, 3), i => outer.map(point => point * (1.0 - 0.35 * F64(i))))
  for center in rectangle(-1.05, -1.05, 1.05, 1.05) {
    if rng.chance(0.3) {
      loops.push(star(3, _ => 0.1 + 0.1 * rng.float()).map(p => p + center))
    }
  }

  loops
}

// Rows that start at the left and have various widths, joined by steps or slopes. There may be a
// hole. Many of the corners are level with each other, or in a line.
fn any_terraces(edit rng: Rng) -> List<Loop> {
  var outer = drawn([(-1.25, -1.0)])
  for row in 0..=4 {
    for _ in 0..if 0 < row < 4 { rng.between(1, 2) } else { 1 } {
      outer.push(vec2(F64(rng.between(-1, 5)) * 0.25, F64(row) * 0.5 - 1.0))
    }
  }

  outer.push(vec2(-1.25, 1.0))
  if rng.chance(0.5) { outer.push(vec2(-1.25, 0.25)) }
  if rng.chance(0.5) { [outer] } else { [outer, rectangle(-1.0, -0.5, -0.5, 0.25)] }
}

// Writes 0 for each first coordinate that's within the tolerance, as a user would by hand.
pub fn mended(loops: [Loop], tolerance: F64?) -> List<Loop> {
  limit = tolerance else (1e-12 * largest_coordinate(loops))
  loops.map(points => points.map(p => vec2(if -limit <= p.x <= limit { 0.0 } else { p.x }, p.y)))
}

fn largest_coordinate(loops: [Loop]) -> F64 {
  loops.flat_map(points => points.map(p => p.max_abs_component())).max() else panic("it has points")
}

// A point on the axis may be on a side, so it's nudged off it, too little to change its distance.
pub fn distance_to_revolution(loops: [Loop], point: Vec3<F64>, tolerance: F64? = none) -> F64 {
  flat = vec2(max(point.xy().length(), 1e-15), point.z)
  distance_to_outline(mended(loops, tolerance), flat, is_revolved: true)
}

pub fn distance_to_outline(loops: [Loop], point: Vec2<F64>, is_revolved: Bool = false) -> F64 {
  var nearest = F64.infinity(), depth = 0
  for points in loops {
    var angle = 0.0
    for i, start in points {
      (a, b) = (start - point, points[(i + 1) % points.size] - point)
      if a == b { continue }

      angle += a.cross(b).atan2(a.dot(b))
      if is_revolved and start.x == 0.0 and points[(i + 1) % points.size].x == 0.0 { continue }

      nearest =
        min(nearest, a.mix(b, (a.dot(a - b) / (a - b).length_squared()).clamp(0.0, 1.0)).length())
    }

    depth += (angle.abs() / tau).round().to_int() else panic("the angles are finite")
  }

  if depth % 2 == 1 { -nearest } else { nearest }
}

// No point of the outline is further than this from the origin.
pub fn radius_of(loops: [Loop]) -> F64 {
  loops.flat_map(points => points.map(point => point.length())).max() else panic("it has points")
}
