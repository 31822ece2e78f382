// Checks that turning `skip_empty` off really does visit every cell. The mesh is the same either
// way, so only the time shows it. The true ratio is in the thousands, which leaves room for a busy
// machine.

import sdfmesh { Region, sphere, vec }

data Wrong { what: Text }

fn time_to_mesh(skip_empty: Bool) -> Duration {
  region = Region { low: vec(-4.0, -4.0, -4.0), high: vec(250.0, 250.0, 250.0) }
  start = Clock.monotonic()
  mesh = sdfmesh.mesh_clipped(sphere(0.5), region, 1.0, skip_empty)
  if mesh.quads.size != 6 {
    fail Wrong { what: "a ball around one grid point has six quads" }
  }

  Clock.monotonic() - start
}

fn main() {
  var quick = time_to_mesh(true)
  for _ in 0..20 { quick = min(quick, time_to_mesh(true)) }
  slow = time_to_mesh(false)
  Console.print("{quick} with skipping, and {slow} without")
  if slow < quick * 20 {
    fail Wrong { what: "it takes far longer to visit every cell" }
  }
}
