// Checks that a hundred times the points take at most three times as long to mesh.

import random
import sdfmesh { Shape, Vec, Vec2, box, extrude, vec, vec2 }
import ./helpers { Wrong, check, mesh_within, star, timed }

fn oval(count: Int, radii: Vec2) -> List<Vec2> { star(count, _ => 1.0).map(point => point * radii) }

fn disc(count: Int) -> Shape { extrude([oval(count, vec2(50.0, 50.0))], 4.0) }

// Returns how many quads the fine shape has. A busy machine can slow any one run, so this tries
// several times.
fn compare(name: Str, coarse: Shape, fine: Shape, reach: Vec, cell_size: F64) -> Int {
  for _ in 0..5 {
    (_, short) = timed(() => mesh_within(coarse, reach, cell_size))
    (mesh, long) = timed(() => mesh_within(fine, reach, cell_size))
    Console.print("{name}: {long.ms()} ms, against {short.ms()} ms")
    if long <= short * 3 { return mesh.quads.size }
  }

  fail Wrong { name, what: "it takes at most three times as long" }
}

type Use = plain | holed | hollow | grown | shrunk | tilted | pocket | blended

// A part whose flat faces are mostly far from a round outline.
fn any_part(seed: Int, use: Use, count: Int) -> Shape {
  var rng = random.new(seed)
  radii = vec2(45.0 + 5.0 * rng.float(), 45.0 + 5.0 * rng.float())
  height = 2.0 + 2.0 * rng.float()
  plate = extrude([oval(count, radii)], height)
  base = box(vec(104.0, 104.0, 4.0)).moved(vec(0.0, 0.0, -2.0))
  match use {
    :plain => plate
    :holed => extrude([oval(count, radii), oval(count, radii * 0.1)], height)
    :hollow => plate.shell(0.5)
    :grown => plate.grown(rng.float())
    :shrunk => plate.grown(-0.5 * rng.float())
    :tilted => plate.rotated(vec(rng.float(), 1.0, rng.float()), 20.0 + 50.0 * rng.float())
    :pocket => base.difference(plate)
    :blended => base.union(plate, blend: 1.0)
  }
}

fn main() {
  for seed, use in Use.all {
    (coarse, fine) = (any_part(seed, use, 100), any_part(seed, use, 10_000))
    _ = compare("{use.name} oval", coarse, fine, vec(53.0, 53.0, 53.0), 0.25)
  }

  for count in [10_000, 100_000] {
    name = "a disc of {count} points"
    quads = compare(name, disc(count / 100), disc(count), vec(51.0, 51.0, 3.0), 0.1)
    check(name, "it has 1,726,486 quads", quads == 1_726_486)
  }
}
