// Checks and meshes outlines that are too large for the tests, and compares each volume with what
// geometry says.

import math { pi, tau }
import random
import sdfmesh {
  BadOutline, OutOfRange, Outline, Region, Shape, Vec, Vec2, extrude, revolve, vec, vec2,
}

data Wrong { name: Text, what: Text }

fn star(count: Int, center: Vec2, radius_at: fn(F64) -> F64) -> List<Vec2> {
  List.filled_by(count, i => {
    angle = tau * F64(i) / F64(count)
    center + vec2(angle.cos(), angle.sin()) * radius_at(angle)
  })
}

fn gear(count: Int, center: Vec2) -> Outline {
  [star(count, center, angle => 24.0 + (50.0 * angle).cos())]
}

fn half_circle(count: Int, miss: F64) -> Outline {
  angles = List.filled_by(count, i => pi * F64(i) / F64(count - 1))
  [angles.map(angle => vec2(miss + 10.0 * angle.sin(), -10.0 * angle.cos()))]
}

// Each of these takes about a second at most. The limit is the one that a user would accept.
fn check(
  name: Str,
  build: fn() -> Shape fails OutOfRange | BadOutline,
  reach: Vec,
  cell_size: F64,
  volume: F64,
) {
  start = Clock.monotonic()
  mesh = sdfmesh.mesh(build(), Region { low: -reach, high: reach }, cell_size)
  time = Clock.monotonic() - start
  Console.print("{name}: {mesh.quads.size} quads in {time.ms()} ms")
  if time > 10s { fail Wrong { name, what: "it takes under 10 seconds" } }

  var total = 0.0
  for triangle in mesh.triangles() {
    points = triangle.corners.map(i => mesh.vertices[i].position)
    total += points[0].cross(points[1]).dot(points[2]) / 6.0
  }

  if not total.is_near(volume, 0.005 * volume) {
    fail Wrong { name, what: "the volume is {volume}, and not {total}" }
  }
}

fn main() {
  (origin, reach, gear_area) = (Vec2.zero(), vec(26.0, 26.0, 3.0), pi * 576.5)
  check("a gear of 1,000 points", () => extrude(gear(1000, origin), 5.0), reach, 0.2, 9055.2)
  check(
    "a gear of 100,000 points",
    () => extrude(gear(100_000, origin), 5.0),
    reach,
    0.2,
    gear_area * 5.0,
  )
  check(
    "a revolved gear of 10,000 points",
    () => revolve(gear(10_000, vec2(26.0, 0.0))),
    vec(52.0, 52.0, 26.0),
    0.4,
    gear_area * tau * 26.0,
  )

  // The points are 0.0003 apart, so only the two ends are put on the axis.
  check(
    "a traced ball of 100,000 points",
    () => revolve(half_circle(100_000, -0.00004), tolerance: 0.0001).shell(2.0),
    vec(12.0, 12.0, 12.0),
    0.25,
    4.0 / 3.0 * pi * (1000.0 - 512.0),
  )

  // The loops come in no order, and each is a square that's standing on a corner.
  var sieve =
    List.filled_by(2500, i => star(4, vec2(F64(i % 50) - 24.5, F64(i / 50) - 24.5), _ => 0.4))
  sieve.push([vec2(-26.0, -26.0), vec2(26.0, -26.0), vec2(26.0, 26.0), vec2(-26.0, 26.0)])
  var rng = random.new(1)
  rng.shuffle(edit sieve)
  check(
    "a plate with 2,500 holes",
    () => extrude(sieve, 0.5),
    reach,
    0.1,
    (52.0 * 52.0 - 2500.0 * 0.32) * 0.5,
  )
}
