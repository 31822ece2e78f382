// Checks how `revolve` puts points on the axis if they're within its tolerance.

import math { pi }
import random { Rng }
import sdfmesh { BadOutline, OutOfRange, Outline, Place, extrude, mesh, revolve, vec, vec2 }
import ./dots {
  any_dotted_section, are_at_fault, faults_of, from_dots, meet_beyond, revolved_faults,
}
import ./drawings { any_section, distance_to_revolution, drawn, mended, rectangle }
import ./generated { any_point, cube }
import ./measuring { volume }

const origin = vec(0.0, 0.0, 0.0)

fn tube(bore: F64) -> Outline { [rectangle(bore, -1.0, 2.0, 1.0)] }

fn traced_cone() -> Outline { [drawn([(0.004, 0.0), (3.0, 0.0), (-0.003, 4.0)])] }

test "points on either side are put on the axis, and neighbors that meet there count once" {
  doubled: Outline = [drawn([(0.002, 0.0), (0.005, 0.0), (3.0, 0.0), (0.0, 4.0)])]
  doubled_back: Outline = [drawn([(0.005, 0.0), (0.002, 0.0), (3.0, 0.0), (0.0, 4.0)])]
  cone = revolve(each(traced_cone(), doubled, doubled_back), tolerance: 0.01)
  expect cone.distance(vec(0.0, 0.0, 1.0)) == -1.0
  expect cone.distance(vec(0.0, 0.0, 2.0)).is_near(-1.2, 1e-14)
}

test "a point that's further over the axis is refused, and counted as it was given" {
  expect revolve(
    traced_cone(),
    tolerance: each(some(0.002), none),
  ) fails BadOutline.negative_radius(Place { loop_index: 0, index: 2 })

  leaning = drawn([(0.002, 0.0), (0.005, 0.0), (3.0, 0.0), (-0.5, 4.0)])
  expect revolve([leaning], tolerance: 0.01) fails BadOutline.negative_radius(Place {
    loop_index: 0,
    index: 3,
  })
}

test "a point that's exactly at the tolerance moves, and one that's past it doesn't" {
  expect revolve(tube(each(0.25, -0.25)), tolerance: 0.25).distance(origin) == -1.0

  less = each(0.24, 0.25.nextafter(0.0))
  expect revolve(tube(0.25), tolerance: less).distance(origin) == 0.25
  expect revolve(tube(-0.25), tolerance: less) fails BadOutline.negative_radius(_)
}

test "a tolerance of 0 moves nothing" {
  expect revolve(tube(1e-13), tolerance: 0.0).distance(origin) == 1e-13
  expect revolve(tube(-1e-300), tolerance: 0.0) fails BadOutline.negative_radius(_)
}

test "scaling puts no more points on the axis, and takes none off it" {
  expect revolve(tube(0.25), tolerance: 0.24).scaled(0.5).distance(origin) == 0.125
  expect revolve(tube(0.25), tolerance: 0.25).scaled(2.0).distance(origin) == -2.0
}

test "the tolerance applies to every loop" {
  outer = drawn([(0.01, -2.0), (4.0, -2.0), (4.0, 2.0), (-0.01, 2.0)])
  part = revolve([rectangle(2.0, -1.0, 3.0, 1.0), outer], tolerance: 0.05)
  expect part.distance(vec(0.0, 0.0, 0.5)) == -1.5
  expect part.distance(vec(2.5, 0.0, 0.0)) == 0.5
  expect part.distance(vec(3.75, 0.0, 0.0)) == -0.25
}

test "sides that end up touching are refused, and counted as they were given" {
  // The first two points become one, and the wedge reaches the end of the notch.
  notched = drawn([(0.002, 0.0), (0.005, 0.0), (2.0, 0.0), (0.0, 1.0), (2.0, 2.0), (0.0, 2.0)])
  wedge = drawn([(0.008, 1.0), (2.0, 0.5), (2.0, 1.5)])
  expect revolve([notched, wedge], tolerance: 0.005) succeeds
  expect revolve([notched, wedge], tolerance: 0.01) fails BadOutline.sides_meet(
    Place { loop_index: 0, index: 2 | 3 },
    Place { loop_index: 1, index: 0 | 2 },
  )
}

test "sides that cross as they were drawn are refused, even if moving a point parts them" {
  outer = drawn([(0.009, 0.0), (3.0, 0.0), (3.0, 4.0)])
  inner = drawn([(1.502, 2.0), (2.5, 1.0), (2.5, 2.0)])
  expect revolve([outer, inner], tolerance: each(0.0, 0.01)) fails BadOutline.sides_meet(
    Place { loop_index: 0, index: 2 },
    Place { loop_index: 1, index: 0 | 2 },
  )
}

test "a fault that's left after points move is named before one that's only in the drawing" {
  outer = drawn([(0.009, 0.0), (3.0, 0.0), (3.0, 4.0)])
  inner = drawn([(1.502, 2.0), (2.5, 1.0), (2.5, 2.0)])
  speck = drawn([(0.001, 5.0), (0.005, 5.0), (0.001, 6.0)])
  expect revolve([outer, inner, speck], tolerance: 0.01) fails BadOutline.too_few_points(2)
  expect revolve([outer, inner, speck], tolerance: 0.0) fails BadOutline.sides_meet(
    Place { loop_index: 0, index: 2 },
    Place { loop_index: 1, index: 0 },
  )
}

test "sides that only meet within the tolerance are mended" {
  points = drawn([(-0.004, 0.0), (3.0, 0.0), (0.0, 4.0), (each(0.004, 0.01), 0.0)])
  expect revolve([points], tolerance: 0.01).distance(vec(0.0, 0.0, 2.0)).is_near(-1.2, 1e-12)
}

test "a tip that ends up doubling back along the axis is accepted, as it is with zeros" {
  angles = List.filled_by(5000, i => pi * F64(i) / 4999.0)
  ball: Outline = [angles.map(angle => vec2(10.0 * angle.sin() - 0.004, -10.0 * angle.cos()))]
  part = each(revolve(ball, tolerance: 0.01), revolve(mended(ball, 0.01), tolerance: 0.0))
  expect part.distance(origin).is_near(distance_to_revolution(ball, origin, 0.01), 1e-12)
}

test "a loop that ends up all on the axis is refused" {
  expect revolve(tube(0.25), tolerance: each(2.0, 1e30)) fails BadOutline.too_few_points(0)

  sliver = drawn([(0.001, 0.0), (0.005, 0.25), (0.001, 0.5)])
  expect revolve(tube(0.25) + [sliver], tolerance: 0.01) fails BadOutline.sides_meet(_, _)
}

test "a tolerance has to be from 0 to 1e30" {
  tolerance = each(-0.01, F64.nan(), 1e31, F64.infinity())
  expect revolve(each(tube(0.25), []), tolerance) fails OutOfRange { name: "a tolerance", .. }
}

fn half_circle(miss: F64) -> Outline {
  angles = List.filled_by(49, i => pi * F64(i) / 48.0)
  var points = angles.map(angle => vec2(10.0 * angle.sin(), -10.0 * angle.cos()))
  points[0] = vec2(miss, -10.0)
  points[48] = vec2(miss, 10.0)
  [points]
}

test "a half circle that misses the axis by a rounding error is a whole ball" {
  set_time_limit(120s)
  ball = revolve(half_circle(each(6e-16, -2e-15)))
  expect ball.distance(origin).is_near(-10.0 * 1.875.to_radians().cos(), 1e-14)

  hollow = mesh(ball.shell(2.0), cube(12.0), 0.5)
  exact = mesh(revolve(half_circle(0.0), tolerance: 0.0).shell(2.0), cube(12.0), 0.5)
  expect hollow.vertices == exact.vertices and hollow.quads == exact.quads
  expect volume(hollow).is_near(2043.0, 20.43)
}

test "with no tolerance given, a pinhole is closed and a fine bore is kept" {
  expect revolve(tube(1e-13)).distance(origin) == -1.0
  expect revolve(tube(1e-9)).distance(origin) == 1e-9
}

test "extruding moves nothing" { expect extrude(tube(1e-13), 2.0).distance(origin) == 1e-13 }

test "the default tolerance is 1e-12 of the largest coordinate, of either sign and in any loop" {
  far = each(
    rectangle(9.0, 0.0, 10.0, 1.0),
    rectangle(8.0, 9.0, 9.0, 10.0),
    rectangle(8.0, -10.0, 9.0, -9.0),
  )

  scale = each(2.0.powi(-200), 1.0, 2.0.powi(90))
  (bore, is_closed) = each((1e-11, true), (-1e-11, true), (1e-11.nextafter(1.0), false))
  loops = each(tube(bore) + [far], [far] + tube(bore))
  part = revolve(loops.map(points => points.map(point => point * scale)))
  expect part.distance(origin) == if is_closed { -scale } else { bore * scale }
}

test "a bad coordinate gets the blame, and not the default tolerance or another loop" {
  bad = each(1.1e30, -1e300, F64.nan(), F64.infinity())
  wedge = drawn([(5.0, 0.0), (6.0, 0.0), each((bad, 1.0), (0.0, bad))])
  expect revolve(tube(0.25) + [wedge]) fails OutOfRange { name: "a coordinate in loop 1", .. }
}

// An outline whose points on the axis have each missed it, and a tolerance. That may be too small
// for the misses, or so large that it takes in other points too.
fn any_tracing(edit rng: Rng) -> (Outline, F64?) {
  tolerances: List<F64?> = [none, 0.0, 1e-6, 0.01, 0.125, 0.25, 0.5]
  tolerance = tolerances[rng.below(tolerances.size)]
  reach = (tolerance else 1e-12) * if rng.chance(0.7) { 1.0 } else { 2.0 }
  traced = any_section(edit rng, rng.chance(0.5)).map(points => points.map(point => {
    if point.x == 0.0 { vec2(reach * (rng.float() * 2.0 - 1.0), point.y) } else { point }
  }))

  (traced, tolerance)
}

test "a good outline whose points miss the axis gives what it would if it were mended by hand" (
  seed: u32,
) {
  set_time_limit(120s)
  var rng = random.new(seed)
  (traced, tolerance) = any_tracing(edit rng)
  by_hand = revolve(mended(traced, tolerance), tolerance: 0.0) catch BadOutline(expected) {
    expect revolve(traced, tolerance) fails BadOutline(fault) and fault == expected
    return
  }

  part = revolve(traced, tolerance)
  for _ in 0..20 {
    anywhere = any_point(edit rng, 1.5)
    for point in [anywhere, vec(0.0, 0.0, anywhere.z)] {
      expect part.distance(point) == by_hand.distance(point)
      expect part.distance(point).is_near(distance_to_revolution(traced, point, tolerance), 1e-14)
    }
  }

  (ours, theirs) = (mesh(part, cube(2.0), 0.25), mesh(by_hand, cube(2.0), 0.25))
  expect ours.vertices == theirs.vertices and ours.quads == theirs.quads
}

test "a spire ends where it comes within the tolerance" {
  slope = List.filled_by(21, i => vec2(3.0 * (1.0 - F64(i) / 20.0).powi(2), F64(i) / 2.0))
  spire = revolve([drawn([(0.0, 0.0)]) + slope], tolerance: 0.01)
  expect spire.distance(vec(0.0, 0.0, 1.0)).is_near(-1.0, 1e-12)
  expect spire.distance(vec(0.0, 0.0, 10.0)).is_near(0.5, 1e-12)
}

test "an outline is refused just for a fault that the tolerance leaves, or one drawn beyond it" (
  seed: u32,
) {
  var rng = random.new(seed)
  for _ in 0..100 {
    limit = rng.between(1, 3)
    loops = any_dotted_section(edit rng).map(dots => dots.map(((x, y)) => {
      if x == 0 { (-rng.below(limit + 1), y) } else { (x, y) }
    }))

    moved = loops.map(dots => dots.map(((x, y)) => (if x <= limit { 0 } else { x }, y)))
    faults = revolved_faults(moved)
      + faults_of(loops, (a, b) => are_at_fault(a, b) and meet_beyond(a, b, limit))

    scale = 2.0.powi(rng.between(-900, 60))
    _ = revolve(from_dots(loops, scale), F64(limit) * scale) catch BadOutline(fault) {
      expect faults.has(fault)
      continue
    }

    expect faults.is_empty()
  }
}
