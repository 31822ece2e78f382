// Checks that a hundred times the points take at most three times as long to mesh.

import math { tau }
import sdfmesh { Region, Shape, Vec, Vec2, extrude, vec, vec2 }

data Wrong { name: Text, what: Text }

fn oval(count: Int, radii: Vec2) -> List<Vec2> {
  List.filled_by(count, i => {
    angle = tau * F64(i) / F64(count)
    vec2(angle.cos(), angle.sin()) * radii
  })
}

fn disc(count: Int) -> Shape { extrude([oval(count, vec2(50.0, 50.0))], 4.0) }

fn timed_quads(shape: Shape, reach: Vec, cell_size: F64) -> (Int, Duration) {
  start = Clock.monotonic()
  mesh = sdfmesh.mesh(shape, Region { low: -reach, high: reach }, cell_size)
  (mesh.quads.size, Clock.monotonic() - start)
}

// Returns how many quads the fine shape has. A busy machine can slow any one run, so this tries
// several times.
fn compare(name: Str, coarse: Shape, fine: Shape, reach: Vec, cell_size: F64) -> Int {
  for _ in 0..5 {
    (_, short) = timed_quads(coarse, reach, cell_size)
    (quads, long) = timed_quads(fine, reach, cell_size)
    Console.print("{name}: {long.ms()} ms, against {short.ms()} ms")
    if long <= short * 3 { return quads }
  }

  fail Wrong { name, what: "it takes at most three times as long" }
}

fn main() {
  for count in [10_000, 100_000] {
    name = "a disc of {count} points"
    if compare(name, disc(count / 100), disc(count), vec(51.0, 51.0, 3.0), 0.1) != 1_726_486 {
      fail Wrong { name, what: "it has 1,726,486 quads" }
    }
  }
}
