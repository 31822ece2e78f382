// Checks and meshes outlines that are too large for the tests, and compares each volume with what
// geometry says.

import math { pi, tau }
import random
import sdfmesh { BadOutline, OutOfRange, Outline, Shape, Vec, Vec2, extrude, revolve, vec, vec2 }
import ./helpers { check, mesh_within, report, star, timed, volume }

fn gear(count: Int, center: Vec2) -> Outline {
  [star(count, angle => 24.0 + (50.0 * angle).cos()).map(point => point + center)]
}

fn half_circle(count: Int, miss: F64) -> Outline {
  angles = List.filled_by(count, i => pi * F64(i) / F64(count - 1))
  [angles.map(angle => vec2(miss + 10.0 * angle.sin(), -10.0 * angle.cos()))]
}

// Each of these takes about a second at most. The limit is the one that a user would accept.
fn check_solid(
  name: Str,
  build: fn() -> Shape fails OutOfRange | BadOutline,
  reach: Vec,
  cell_size: F64,
  expected: F64,
) {
  (mesh, time) = timed(() => mesh_within(build(), reach, cell_size))
  report(name, mesh, time)
  check(name, "it takes under 10 seconds", time <= 10s)

  total = volume(mesh)
  check(
    name,
    "the volume is {expected}, and not {total}",
    total.is_near(expected, 0.005 * expected),
  )
}

fn main() {
  (origin, reach, gear_area) = (Vec2.zero(), vec(26.0, 26.0, 3.0), pi * 576.5)
  check_solid("a gear of 1,000 points", () => extrude(gear(1000, origin), 5.0), reach, 0.2, 9055.2)
  check_solid(
    "a gear of 100,000 points",
    () => extrude(gear(100_000, origin), 5.0),
    reach,
    0.2,
    gear_area * 5.0,
  )
  check_solid(
    "a revolved gear of 10,000 points",
    () => revolve(gear(10_000, vec2(26.0, 0.0))),
    vec(52.0, 52.0, 26.0),
    0.4,
    gear_area * tau * 26.0,
  )

  // The points are 0.0003 apart, so only the two ends are put on the axis.
  check_solid(
    "a traced ball of 100,000 points",
    () => revolve(half_circle(100_000, -0.00004), tolerance: 0.0001).shell(2.0),
    vec(12.0, 12.0, 12.0),
    0.25,
    4.0 / 3.0 * pi * (1000.0 - 512.0),
  )

  // The loops come in no order, and each is a square that's standing on a corner.
  var sieve = List.filled_by(2500, i => {
    center = vec2(F64(i % 50) - 24.5, F64(i / 50) - 24.5)
    star(4, _ => 0.4).map(point => point + center)
  })

  sieve.push([vec2(-26.0, -26.0), vec2(26.0, -26.0), vec2(26.0, 26.0), vec2(-26.0, 26.0)])
  var rng = random.new(1)
  rng.shuffle(edit sieve)
  check_solid(
    "a plate with 2,500 holes",
    () => extrude(sieve, 0.5),
    reach,
    0.1,
    (52.0 * 52.0 - 2500.0 * 0.32) * 0.5,
  )
}
