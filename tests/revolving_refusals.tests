// Checks which outlines `revolve` refuses. revolving_tolerance.tests has what a tolerance adds to
// that, and src/outline.tests has the faults that need no axis.

import random
import sdfmesh { BadOutline, Place, extrude, revolve, vec }
import ./dots { any_dotted_section, from_dots, revolved_faults }
import ./drawings { distance_to_revolution, drawn }

test "an outline that crosses the axis can be extruded, but not revolved" {
  wedge = drawn([(-1.0, 0.0), (1.0, 0.0), (0.0, 1.0)])
  expect extrude([wedge], 1.0).distance(vec(0.0, 0.25, 0.0)) == -0.25
  expect revolve([wedge]) fails BadOutline.negative_radius(Place { loop_index: 0, index: 0 })
}

test "two other sides may not meet on the axis" {
  lower = drawn([(0.0, 0.0), (2.0, 0.0), (0.0, 1.0)])
  upper = drawn([(0.0, 1.0), (2.0, 2.0), (0.0, 2.0)])
  expect revolve([lower, upper]) fails BadOutline.sides_meet(
    Place { loop_index: 0, index: 1 },
    Place { loop_index: 1, index: 0 },
  )
}

test "a loop may not lie wholly on the axis" {
  sliver = drawn([(0.0, 0.0), (0.005, 1.0), (0.0, 2.0)])
  expect revolve([sliver], tolerance: 0.01) fails BadOutline.sides_meet(_, _)
}

test "a revolved outline is refused just if it's at fault, and else has true distances" (
  seed: u32,
) {
  var rng = random.new(seed)
  for _ in 0..100 {
    loops = any_dotted_section(edit rng)
    faults = revolved_faults(loops)
    part = revolve(from_dots(loops)) catch BadOutline(fault) {
      expect faults.has(fault)
      continue
    }

    expect faults.is_empty()
    for _ in 0..10 {
      point = vec(F64(rng.below(4)) * rng.float(), 0.0, F64(rng.below(18)) / 2.0)
      expect part.distance(point).is_near(distance_to_revolution(from_dots(loops), point), 1e-12)
    }
  }
}
