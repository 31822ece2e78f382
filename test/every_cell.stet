// Checks that turning `skip_empty` off really does visit every cell. The mesh is the same either
// way, so only the time shows it. The true ratio is in the thousands, which leaves room for a busy
// machine.

import sdfmesh { Region, sphere, vec }
import ./helpers { check, timed }

fn time_to_mesh(skip_empty: Bool) -> Duration {
  region = Region { low: vec(-4.0, -4.0, -4.0), high: vec(250.0, 250.0, 250.0) }
  (mesh, time) = timed(() => sdfmesh.mesh_clipped(sphere(0.5), region, 1.0, skip_empty))
  check("a ball around one grid point", "it has six quads", mesh.quads.size == 6)
  time
}

fn main() {
  var quick = time_to_mesh(true)
  for _ in 0..20 { quick = min(quick, time_to_mesh(true)) }
  slow = time_to_mesh(false)
  Console.print("{quick} with skipping, and {slow} without")
  check("visiting every cell", "it takes far longer than skipping", slow >= quick * 20)
}
