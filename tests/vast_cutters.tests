import sdfmesh { OutOfRange, Shape, box, cylinder, extrude, mesh, sphere, vec }
import ./drawings { drawn }
import ./generated { cube }
import ./measuring { volume }

// Returns what's left of a ball of radius 1, or none if that's refused for a bad number.
fn volume_left(cutter: Shape) -> F64? {
  part = mesh(sphere(1.0).difference(cutter), cube(1.52), 0.05) catch OutOfRange(_) { return none }
  volume(part)
}

fn leaves(cutter: Shape, expected: F64) -> Bool {
  volume_left(cutter) is some(left) and left.is_near(expected, 0.005 * expected)
}

fn cube_below(size: F64) -> Shape { box(vec(size, size, size)).moved(vec(0.0, 0.0, -size / 2.0)) }

test "a large cube halves a ball" { expect leaves(cube_below(each(1e3, 1e9)), 2.094) }

test "a cutter whose surface is lost to rounding is refused" {
  cutter = each(
    cube_below(1e15),
    cube_below(1e16),
    cube_below(1e17),
    cube_below(1e30),
    sphere(1e17).moved(vec(0.0, 0.0, -1e17)),
    extrude([drawn([(-1e17, -1e17), (1e17, -1e17), (1e17, 1e17)])], 4.0),
  )

  expect volume_left(cutter) is none
}

test "a vast slab and a long drill work" {
  expect leaves(box(vec(1e30, 1e30, 4.0)).moved(vec(0.0, 0.0, -2.0)), 2.094)
  expect leaves(cylinder(0.5, 1e30), 2.721)
}
