// Checks the faults that any outline can have. Those that need an axis are tested through
// `revolve`.

import random
import vectors { vec2 }
import /tests/dots { Dot, any_dots, are_at_fault, faults_of, from_dots, place_at }
import ./geometry { OutOfRange }

fn refusal(outline: Outline) -> BadOutline? {
  _ = to_extrude(outline) catch BadOutline(fault) { return fault }
  none
}

test "repeated points and points in a line are fine" {
  expect refusal(from_dots([[(0, 0), (1, 0), (1, 0), (2, 0), (2, 2), (0, 2), (0, 0)]])) is none
}

test "an outline needs a loop, and each loop three different points" {
  expect refusal([]) == :no_loops

  few: List<List<Dot>> = [
    [],
    [(5, 5)],
    [(5, 5), (5, 5), (5, 5)],
    [(5, 5), (6, 5), (5, 5)],
    [(5, 5), (6, 5), (5, 5), (6, 5)],
  ]
  for dots in few {
    expect refusal(from_dots([[(0, 0), (1, 0), (0, 1)], dots])) == :too_few_points(1)
  }
}

test "sides that cross are named, counting repeats" {
  expect refusal(from_dots([[(0, 0), (2, 2), (2, 0), (0, 2)]]))
    == :sides_meet(place_at(0, 0), place_at(0, 2))
  expect refusal(from_dots([[(0, 0), (0, 0), (2, 2), (2, 0), (2, 0), (0, 2), (0, 0)]]))
    == :sides_meet(place_at(0, 1), place_at(0, 4))
}

test "a flat loop is refused, and so are loops that share a corner" {
  expect refusal(from_dots([[(0, 0), (1, 0), (2, 0)]]))
    is some(:sides_meet(_, Place { index: 2, .. }))
  expect refusal(from_dots([[(0, 0), (1, 0), (0, 1)], [(1, 0), (2, 0), (2, 1)]]))
    is some(:sides_meet(Place { loop_index: 0, .. }, Place { loop_index: 1, .. }))
}

test "a coordinate has the usual limits" {
  bad = each(1.1e30, -1.1e30, F64.nan(), F64.infinity())
  corner = each(vec2(bad, 1.0), vec2(1.0, bad))
  expect to_extrude([[vec2(0.0, 0.0), vec2(1.0, 0.0), corner]]) fails OutOfRange { .. }
  expect refusal(from_dots([[(-1, -1), (1, -1), (1, 1)]], scale: 1e30)) is none
}

test "a gap of 1e-12 is a gap, and a crossing of 1e-12 is a crossing" (seed: u32) {
  var rng = random.new(seed)
  (angle, scale) = (rng.float() * 7.0, 10.0.powi(rng.between(-200, 29)))
  (x, gap) = (rng.float() - 0.5, each(1.5e-12, -1.5e-12))
  notched = [vec2(-1.0, 0.0), vec2(1.0, 0.0), vec2(1.0, 1.0), vec2(x, gap), vec2(-1.0, 1.0)]
  turned = notched.map(point => point.rotate(vec2(angle.cos(), angle.sin())) * scale)
  expect (refusal([turned]) is none) == (gap > 0.0)
}

test "a circle of 100 sides from 0 to 360 degrees is fine, though its ends miss by rounding" {
  angles = List.filled_by(101, i => (3.6 * F64(i)).to_radians())
  expect refusal([angles.map(angle => vec2(angle.cos(), angle.sin()))]) is none
}

test "a refusal says what was wrong" {
  expect "{BadOutline.no_loops}" == "an outline needs at least one loop"
  expect "{BadOutline.too_few_points(2)}" == "loop 2 has fewer than three different points"
  expect "{BadOutline.sides_meet(place_at(0, 1), place_at(2, 3))}"
    == "side 1 of loop 0 crosses or touches side 3 of loop 2"
  expect "{BadOutline.negative_radius(place_at(1, 4))}"
    == "point 4 of loop 1 can't be revolved, as its first coordinate is negative"
}

test "an outline is refused just if it's at fault, and the fault that's named is real" (seed: u32) {
  var rng = random.new(seed)
  for _ in 0..100 {
    loops = List.filled_by(rng.between(1, 3), _ => any_dots(edit rng))
    faults = faults_of(loops, are_at_fault)
    (scale, shift) = (2.0.powi(rng.between(-1000, 60)), if rng.chance(0.3) { 1e9 } else { -5.0 })
    match refusal(from_dots(loops, scale, shift)) {
      some(fault) => expect faults.has(fault)
      none => expect faults.is_empty()
    }
  }
}

test "one fault is found among thousands of sides, wherever it is" (seed: u32) {
  set_time_limit(120s)
  var rng = random.new(seed)
  var squares = List.filled_by(250, i => {
    (x, y) = (i % 25 * 3, i / 25 * 3)
    square: List<Dot> = [(x, y), (x + 1, y), (x + 1, y + 1), (x, y + 1)]
    square
  })

  rng.shuffle(edit squares)
  var comb: List<Dot> = [(999, -9), (0, -9)]
  for x in 0..1000 { comb.push((x, -2 - x % 2)) }
  expect refusal(from_dots(squares + [comb])) is none

  // A new loop touches a corner of one square, or one tooth is pulled down to the comb's back.
  (which, tooth) = (rng.below(250), rng.between(3, 1000))
  (x, y) = squares[which][2]
  wedge: List<Dot> = [(x + 1, y + 1), (x, y), (x + 1, y)]
  expect refusal(from_dots(squares + [comb, wedge])) is some(:sides_meet(a, b))
    and (a.loop_index, b.loop_index) == (which, 251)

  comb[tooth].1 = -9
  expect refusal(from_dots(squares + [comb])) is some(:sides_meet(back, pulled))
    and back == place_at(250, 0)
    and tooth - 1 <= pulled.index <= tooth
}
