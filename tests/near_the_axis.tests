import sdfmesh { BadOutline, OutOfRange, Outline, Place, revolve, vec }
import ./drawings { drawn, rectangle }

const origin = vec(0.0, 0.0, 0.0)

fn tube(bore: F64) -> Outline { [rectangle(bore, -1.0, 2.0, 1.0)] }

fn traced_cone() -> Outline { [drawn([(0.004, 0.0), (3.0, 0.0), (-0.003, 4.0)])] }

test "points on either side are put on the axis, and neighbors that meet there count once" {
  doubled: Outline = [drawn([(0.002, 0.0), (0.005, 0.0), (3.0, 0.0), (0.0, 4.0)])]
  doubled_back: Outline = [drawn([(0.005, 0.0), (0.002, 0.0), (3.0, 0.0), (0.0, 4.0)])]
  cone = revolve(each(traced_cone(), doubled, doubled_back), tolerance: 0.01)
  expect cone.distance(vec(0.0, 0.0, 1.0)) == -1.0
  expect cone.distance(vec(0.0, 0.0, 2.0)).is_near(-1.2, 1e-14)
}

test "a point that's further over the axis is refused, and counted as it was given" {
  expect revolve(traced_cone(), tolerance: 0.002) fails BadOutline.negative_radius(Place {
    loop_index: 0,
    index: 2,
  })

  leaning = drawn([(0.002, 0.0), (0.005, 0.0), (3.0, 0.0), (-0.5, 4.0)])
  expect revolve([leaning], tolerance: 0.01) fails BadOutline.negative_radius(Place {
    loop_index: 0,
    index: 3,
  })
}

test "a point that's exactly at the tolerance moves, and one that's past it doesn't" {
  expect revolve(tube(each(0.25, -0.25)), tolerance: 0.25).distance(origin) == -1.0

  less = each(0.24, 0.25.nextafter(0.0))
  expect revolve(tube(0.25), tolerance: less).distance(origin) == 0.25
  expect revolve(tube(-0.25), tolerance: less) fails BadOutline.negative_radius(_)
}

test "a tolerance of 0 moves nothing" {
  expect revolve(tube(1e-13), tolerance: 0.0).distance(origin) == 1e-13
  expect revolve(tube(-1e-300), tolerance: 0.0) fails BadOutline.negative_radius(_)
}

test "scaling puts no more points on the axis, and takes none off it" {
  expect revolve(tube(0.25), tolerance: 0.24).scaled(0.5).distance(origin) == 0.125
  expect revolve(tube(0.25), tolerance: 0.25).scaled(2.0).distance(origin) == -2.0
}

test "the tolerance applies to every loop" {
  outer = drawn([(0.01, -2.0), (4.0, -2.0), (4.0, 2.0), (-0.01, 2.0)])
  part = revolve([rectangle(2.0, -1.0, 3.0, 1.0), outer], tolerance: 0.05)
  expect part.distance(vec(0.0, 0.0, 0.5)) == -1.5
  expect part.distance(vec(2.5, 0.0, 0.0)) == 0.5
  expect part.distance(vec(3.75, 0.0, 0.0)) == -0.25
}

test "sides that end up touching are refused, and counted as they were given" {
  // The first two points become one, and the notch reaches the last side.
  notched = drawn([(0.002, 0.0), (0.005, 0.0), (2.0, 0.0), (0.008, 1.0), (2.0, 2.0), (0.0, 2.0)])
  expect revolve([notched], tolerance: 0.005) succeeds
  expect revolve([notched], tolerance: 0.01) fails BadOutline.sides_meet(
    Place { loop_index: 0, index: 2 | 3 },
    Place { loop_index: 0, index: 5 },
  )
}

test "a loop that ends up all on the axis is refused" {
  expect revolve(tube(0.25), tolerance: each(2.0, 1e30)) fails BadOutline.too_few_points(0)

  sliver = drawn([(0.001, 0.0), (0.005, 0.25), (0.001, 0.5)])
  expect revolve(tube(0.25) + [sliver], tolerance: 0.01) fails BadOutline.sides_meet(_, _)
}

test "a tolerance has to be from 0 to 1e30" {
  tolerance = each(-0.01, F64.nan(), 1e31, F64.infinity())
  expect revolve(each(tube(0.25), []), tolerance) fails OutOfRange { name: "a tolerance", .. }
}
