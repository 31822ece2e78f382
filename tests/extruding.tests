import sdfmesh { BadOutline, CutOff, OutOfRange, Region, Shape, extrude, mesh, vec }
import /test/helpers { star }
import ./drawings { bracket, drawn, rectangle }
import ./generated { cube }
import ./measuring { is_closed, volume }

fn either_bracket() -> Shape { extrude([each(bracket(), bracket().reversed())], 2.0) }

test "a bracket's distance is to its nearest wall, cap or corner" {
  part = either_bracket()
  expect part.distance(vec(0.7, 0.6, 0.0)).is_near(-0.5, 1e-12)
  expect part.distance(vec(0.5, 1.0, 0.0)) == -0.5
  expect part.distance(vec(0.5, 1.0, -0.75)) == -0.25
  expect part.distance(vec(2.0, 2.0, 0.0)) == 1.0
  expect part.distance(vec(-1.0, 1.0, 0.0)) == 1.0
  expect part.distance(vec(5.0, -2.0, 3.0)).is_near(3.0, 1e-12)
}

test "a bracket's mesh is closed, and has its volume" {
  part =
    mesh(either_bracket(), Region { low: vec(-1.0, -1.0, -2.0), high: vec(5.0, 4.0, 2.0) }, 0.25)
  expect is_closed(part) and part.quads.size == 502 and volume(part).is_near(12.0, 0.001)
  expect part.quads.all(quad => quad.material == 0)
}

test "a bracket may touch its region, but not stick out of it" {
  snug = Region { low: vec(0.0, 0.0, -1.0), high: vec(4.0, 3.0, 1.0) }
  expect is_closed(mesh(either_bracket(), snug, 0.25))

  short = Region { low: vec(-1.0, -1.0, -2.0), high: vec(3.0, 4.0, 2.0) }
  expect mesh(extrude([bracket()], 2.0), short, 0.25) fails CutOff { sides: [:high_x] }
}

test "a loop in another is a hole, and a loop in a hole is solid" {
  part = extrude([1.0, 3.0, 2.0].map(half => rectangle(-half, -half, half, half)), 4.0)
  expect part.distance(vec(0.0, 0.0, 0.0)) == -1.0
  expect part.distance(vec(1.5, 0.0, 0.0)) == 0.5
  expect part.distance(vec(2.5, 0.0, 0.0)) == -0.5
  expect volume(mesh(part, cube(4.0), 0.25)).is_near(96.0, 0.001)
}

test "repeated points and points in a line leave a square as it is" {
  points =
    drawn([(0.0, 0.0), (1.0, 0.0), (1.0, 0.0), (2.0, 0.0), (2.0, 2.0), (0.0, 2.0), (0.0, 0.0)])
  expect mesh(extrude([points], 1.0), cube(2.5), 0.25)
    == mesh(extrude([rectangle(0.0, 0.0, 2.0, 2.0)], 1.0), cube(2.5), 0.25)
}

test "a gear of 1,000 points is closed, and has its volume" {
  set_time_limit(120s)
  gear = extrude([star(1000, angle => 24.0 + (50.0 * angle).cos())], 5.0)
  part = mesh(gear, Region { low: vec(-26.0, -26.0, -3.0), high: vec(26.0, 26.0, 3.0) }, 0.2)
  expect is_closed(part) and volume(part).is_near(9055.2, 0.005 * 9055.2)
}

test "a finely drawn disc's distance is to its cap, its rim or its wall" {
  circle = star(10_000, _ => 50.0)
  expect extrude([circle], 4.0).distance(vec(0.0, 0.0, 0.0)) == -2.0
  expect extrude([circle], 4.0).distance(vec(53.0, 0.0, 6.0)).is_near(5.0, 1e-12)

  to_wall = extrude([circle], 400.0).distance(vec(0.0, 0.0, 0.0))
  expect to_wall.is_near(-50.0 * 0.018.to_radians().cos(), 1e-12)
}

test "a bad outline is refused with a failure that says where" {
  _ = extrude(
    [drawn([(0.0, 0.0), (2.0, 2.0), (2.0, 0.0), (0.0, 2.0)])],
    1.0,
  ) catch BadOutline(fault) {
    expect fault is :sides_meet(a, b)
      and (a.loop_index, a.index, b.loop_index, b.index) == (0, 0, 0, 2)
    return
  }

  expect false
}

test "a height or a coordinate that's out of range is refused, also after scaling" {
  expect extrude([bracket()], each(0.0, -1.0, 1e31, F64.nan())) fails OutOfRange { .. }
  expect extrude([rectangle(0.0, -1e31, 1.0, 1.0)], 1.0) fails OutOfRange { .. }
  expect extrude([rectangle(0.0, -1e20, 1.0, 1.0)], 1.0).scaled(1e11) fails OutOfRange { .. }
  expect extrude([bracket()], 1e20).scaled(1e11) fails OutOfRange { .. }
  expect extrude([bracket()], 1e-20).scaled(1e-11) fails OutOfRange { .. }
}

test "scaling takes the outline and the height along" {
  part = extrude([bracket()], 2.0).scaled(0.1)
  expect part.distance(vec(3.0 * 0.1, 0.1, 0.0)) == 0.0
  expect part.distance(vec(0.5, -0.2, 0.3)).is_near(0.3, 1e-15)
}

test "a vast wedge is sharp at the origin, whichever way around it's drawn" {
  size = each(1e9, 1e29)
  wedge = drawn([(0.0, 0.0), (3.0, 4.0), (-3.0, 4.0)]).map(point => point * size)
  part = extrude([each(wedge, wedge.reversed())], 100.0)
  expect part.distance(vec(each(1.0, -1.0), 2.0, 0.0)).is_near(-0.4, 1e-12)
}
