import random { Rng }
import sdfmesh {
  CutOff, OutOfRange, Shape, Vec, box, cylinder, extrude, mesh, mesh_clipped, revolve, sphere,
  torus, vec, vec2,
}
import ./drawings { drawn, rectangle, redrawn }
import ./generated { any_point, cube }
import ./measuring { edge_of, volume }

const east = vec(1.0, 0.0, 0.0)
const up = vec(0.0, 0.0, 1.0)

// Returns what's left of a ball of radius 1, or none if that's refused for a bad number.
fn volume_left(cutter: Shape) -> F64? {
  part = mesh(sphere(1.0).difference(cutter), cube(1.52), 0.05) catch OutOfRange(_) { return none }
  volume(part)
}

fn leaves(cutter: Shape, expected: F64) -> Bool {
  volume_left(cutter) is some(left) and left.is_near(expected, 0.005 * expected)
}

fn cube_below(size: F64) -> Shape { box(vec(size, size, size)).moved(vec(0.0, 0.0, -size / 2.0)) }

test "a large cube halves a ball" { expect leaves(cube_below(each(1e3, 1e9, 1e12)), 2.094) }

test "a cutter whose surface is lost to rounding is refused" {
  cutter = each(
    cube_below(1e15),
    cube_below(1e16),
    cube_below(1e17),
    cube_below(1e30),
    sphere(1e17).moved(vec(0.0, 0.0, -1e17)),
    extrude([drawn([(-1e17, -1e17), (1e17, -1e17), (1e17, 1e17)])], 4.0),
  )

  expect volume_left(cutter) is none
}

test "a vast slab and a long drill work" {
  expect leaves(box(vec(1e30, 1e30, 4.0)).moved(vec(0.0, 0.0, -2.0)), 2.094)
  expect leaves(cylinder(0.5, 1e30), 2.721)
}

test "a vast slab that's drawn, spun, slid or rounded works, and so does a revolved drill" {
  slab = each(
    extrude([rectangle(-1e30, -1e30, 1e30, 0.0)], 1e30).rotated(east, 90.0),
    revolve([rectangle(0.0, -1e30, 1e30, 0.0)]),
    box(vec(1e30, 1e30, 4.0)).moved(vec(1e29, 0.0, -2.0)).rotated(up, 30.0),
    cylinder(1e30, 4.0).grown(-1.0).grown(1.0).moved(up * -2.0),
  )

  expect leaves(slab, 2.094)
  expect leaves(revolve([rectangle(0.0, -1e30, 0.5, 1e30)], tolerance: 0.0), 2.721)
}

test "a vast cutter that's well clear of the region takes nothing, or all of it" {
  expect leaves(cube_below(1e17).moved(up * -1e6), 4.189)
  expect leaves(each(cube_below(1e17).moved(up * 1e6), sphere(1.0).grown(1e20)), 0.0)
}

test "the refusal gives the least cell size that would do" {
  half = sphere(1.0).difference(cube_below(5e12))
  expect mesh(half, cube(1.52), 0.25) succeeds
  expect mesh(half, cube(1.52), 0.24) fails OutOfRange(refusal) and refusal.low == 0.25
}

test "a vast side is found among many small ones, wherever it's drawn in the loop" (seed: u32) {
  var rng = random.new(seed)
  teeth = List.filled_by(90, i => vec2(100.0 - F64(i), -5.0 - F64(i % 2)))
  wedge = redrawn(edit rng, drawn([(-1e14, -1e14), (1e14, 1e14), (1e14, -5.0)]) + teeth)
  expect mesh(sphere(1.0).difference(extrude([wedge], 4.0)), cube(1.52), 0.25) fails OutOfRange(
    refusal
  ) and refusal.low.is_near(10.0 * 0.5.sqrt(), 1e-9)
}

test "a vast blend is refused where it meets the shape" {
  blended = sphere(1.0).difference(sphere(1.0).moved(east * 1e17), blend: 1e17)
  expect mesh_clipped(blended, cube(1.52), 0.25) fails OutOfRange { .. }
}

test "a far-off part is reported as cut, however vast it is" {
  both = sphere(1.0).union(sphere(each(1.0, 1e17, 9e28)).moved(east * 1e29))
  expect mesh(both, cube(1.52), 0.25) fails CutOff { .. }
  expect mesh_clipped(both, cube(1.52), 0.25).cut_sides.has(:high_x)
}

test "a vast cutter can't hide a part that's outside the region" {
  both = sphere(1.0).union(sphere(1.0).moved(up * (2.0 - 1e6)))
  cut = both.difference(cube_below(1e17).moved(up * -1e6))
  expect mesh(cut, cube(1.52), 0.25) fails OutOfRange { .. }
}

fn halved_by_shrinking(size: F64) -> Shape {
  sphere(3e6).difference(cube_below(size).moved(up * -1e6)).grown(-1e6).intersection(sphere(1.0))
}

test "a vast cutter is judged where a later shrinking puts its surface" {
  (large, vast) = (halved_by_shrinking(1e9), halved_by_shrinking(1e17))
  expect volume(mesh(large, cube(1.52), 0.05)).is_near(2.094, 0.005 * 2.094)
  expect mesh(vast, cube(1.52), 0.05) fails OutOfRange { .. }
}

fn shrunk_cylinder(size: F64) -> Shape {
  cylinder(2.0 * size, 10.0 * size).grown(-size).moved(east * size)
}

test "a vast cylinder is judged where shrinking has put its wall" {
  expect leaves(shrunk_cylinder(1e9), 2.094)
  expect volume_left(shrunk_cylinder(1e17)) is none
}

fn shrunk_square(size: F64) -> Shape {
  extrude([rectangle(-size, -size, size, size)], 1e7).moved(east * (size - 1e6)).grown(-1e6)
}

test "a vast outline is judged where shrinking has put its sides" {
  expect leaves(shrunk_square(1e9), 2.094)
  expect volume_left(shrunk_square(1e17)) is none
}

test "a vast surface outside the region doesn't count if the shape is cut off anyway" {
  rod = cylinder(0.5, 4e6).difference(cube_below(1e17).moved(up * -1e6))
  clipped = mesh_clipped(rod, cube(1.52), 0.05)
  expect clipped == mesh_clipped(cylinder(0.5, 9.0), cube(1.52), 0.05)
  expect clipped.cut_sides == [:low_z, :high_z]
  expect mesh(rod, cube(1.52), 0.05) fails CutOff { sides: [:low_z, :high_z] }
}

// Near the origin, each of these is just what's below z = 0.
fn any_half_space(edit rng: Rng, size: F64) -> Shape {
  (down, sides) = (up * -size, vec(size, size, size))
  wedge = drawn([(-size, -size), (size, -size), (size, size)])
  match rng.below(13) {
    0 => box(sides * 2.0).moved(down)
    1 => sphere(1.0).moved(-up).scaled(size)
    2 => cylinder(3.0, size * 2.0).moved(down)
    3 => cylinder(size, 6.0).rotated(east, 90.0).moved(down)
    4 => torus(size * 2.0, size).moved(down + east * size * 2.0)
    5 => extrude([rectangle(-3.0, -3.0, 3.0, 3.0)], size * 2.0).moved(down)
    6 => extrude([wedge], 6.0).rotated(up, -45.0).rotated(east, 90.0)
    7 => revolve([rectangle(0.0, 0.0, size, size)]).moved(down)
    8 => sphere(1e-9).moved(down).grown(size)
    9 => box(sides * 4.0).grown(-size).moved(down)
    10 => box(sides * 4.0).shell(size).moved(-down)
    11 => sphere(size * 2.0).shell(size).moved(-down)
    else => cube_below(8.0).union(cube_below(4.0)).grown(size).grown(-size)
  }
}

// Returns the cells that the surface crosses, when a ball is cut.
fn cells_left(cutter: Shape) -> List<sdfmesh.Index> {
  part = sphere(1.0).difference(cutter)
  mesh_clipped(part, cube(1.37), 0.25).vertices.map(vertex => vertex.cell)
}

test "a cutter of any size, made in any way, gives the right mesh or a refusal" (seed: u32) {
  set_time_limit(120s)
  var rng = random.new(seed)
  (size, scale) = (10.0.pow(6.0 + 16.0 * rng.float()), 10.0.powi(rng.between(-15, 6)))
  (axis, angle) =
    (any_point(edit rng, 1.0), if rng.chance(0.5) { 0.0 } else { rng.float() * 360.0 })
  half = sphere(1.0).difference(any_half_space(edit rng, size)).rotated(axis, angle).scaled(scale)
  part = mesh_clipped(half, cube(1.37 * scale), 0.25 * scale) catch OutOfRange(_) {
    expect size > 1e11
    return
  }

  // The right surface crosses each quad's edge, to a hundredth of a cell, and none of it is
  // missing.
  right = sphere(1.0).difference(cube_below(4.0)).rotated(axis, angle)
  for quad in part.quads {
    (inside, outside) = edge_of(part, quad)
    expect right.distance(inside / scale) < 0.0025 and right.distance(outside / scale) > -0.0025
  }

  expect (volume(part) / scale.powi(3)).is_near(volume(mesh(right, cube(1.37), 0.25)), 0.01)
}

test "a long drill that's slid along itself cuts right, or is refused if it was tilted" (
  seed: u32,
) {
  set_time_limit(120s)
  var rng = random.new(seed)
  (slide, first) =
    (10.0.pow(29.0 * rng.float()), if rng.chance(0.5) { 0.0 } else { rng.float() * 90.0 })
  (drill, north) = (cylinder(0.5, 1e30).rotated(up, rng.float() * 360.0), vec(0.0, 1.0, 0.0))
  cutter = each(
    drill.moved(up * slide).rotated(east, first).rotated(east, 90.0 - first),
    drill.rotated(east, first).rotated(east, 90.0 - first).moved(north * slide),
  )

  cells = cells_left(cutter) catch OutOfRange(_) {
    expect first != 0.0 and slide > 1e12
    return
  }

  expect cells == cells_left(cylinder(0.5, 4.0).rotated(east, 90.0))
}
