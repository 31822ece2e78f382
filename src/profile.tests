import random { Rng }
import vectors { vec2 }
import /test/helpers { star }
import /tests/drawings { any_outline, bracket, distance_to_outline, rectangle }
import ./outline { Outline, to_extrude }

// Half of the coordinates are multiples of an eighth, so that points are level with corners or on
// sides.
fn any_place(edit rng: Rng) -> Vec2 {
  Vec2.zero().map(_ => {
    x = rng.float() * 3.0 - 1.5
    if rng.chance(0.5) { (x * 8.0).round() / 8.0 } else { x }
  })
}

test "a distance is to the nearest side or corner, and is negative inside" {
  profile = to_extrude([each(bracket(), bracket().reversed())])
  expect profile.distance(vec2(0.7, 0.6)).is_near(-0.5, 1e-15)
  expect profile.distance(vec2(2.0, 2.0)) == 1.0
  expect profile.distance(vec2(7.0, -4.0)) == 5.0
}

test "an outline has the distances of a plain model" (seed: u32, is_aligned: Bool) {
  var rng = random.new(seed)
  drawing = any_outline(edit rng, is_aligned)
  profile = to_extrude(drawing)
  for _ in 0..200 {
    point = any_place(edit rng)
    expect (profile.distance(point) - distance_to_outline(drawing, point)).abs() <= 1e-14
  }
}

test "an outline with many points and many holes has the distances of a plain model" {
  var rng = random.new(1), drawing: Outline = [star(1000, _ => 1.0 + 0.4 * rng.float())]
  for i in 0..100 {
    center = vec2(F64(i % 10) - 4.5, F64(i / 10) - 4.5) * 0.125
    drawing.push(star(5, _ => 0.02 + 0.04 * rng.float()).map(point => point + center))
  }

  rng.shuffle(edit drawing)
  profile = to_extrude(drawing)
  for _ in 0..500 {
    point = any_place(edit rng)
    expect (profile.distance(point) - distance_to_outline(drawing, point)).abs() <= 1e-14
  }
}

test "a point on an upright side has a distance of exactly 0" (seed: u32) {
  var rng = random.new(seed)
  (a, b) = (any_place(edit rng) * 0.3 - 0.7, any_place(edit rng) * 1e-3 + 0.1)
  profile = to_extrude([rectangle(a.x, a.y, b.x, b.y)])
  within = a.mix(b, rng.float())
  for point in [
    vec2(a.x, within.y),
    vec2(b.x, within.y),
    vec2(within.x, a.y),
    vec2(within.x, b.y),
  ] {
    expect "{profile.distance(point)}" == "0"
  }
}

// A point on a side, at a corner or anywhere, give or take a rounding error.
fn any_place_by(edit rng: Rng, drawing: Outline) -> Vec2 {
  points = drawing[rng.below(drawing.size)]
  i = rng.below(points.size)
  place = match rng.below(3) {
    0 => points[i]
    1 => points[i].mix(points[(i + 1) % points.size], F64(rng.below(8)) / 8.0)
    else => any_place(edit rng)
  }

  place.map(x => if rng.chance(0.2) { x.nextafter(rng.float() * 20.0 - 10.0) } else { x })
}

test "a rectangle's limits hold exactly at each of its points" (seed: u32, is_aligned: Bool) {
  var rng = random.new(seed)
  drawing = any_outline(edit rng, is_aligned)
  profile = to_extrude(drawing)
  sizes = [0.0, 2e-16, 0.01, 0.125, 0.25, 1.0]
  for _ in 0..100 {
    corner = any_place_by(edit rng, drawing)
    other = corner.map(x => x + sizes[rng.below(6)] * if rng.chance(0.5) { 1.0 } else { -1.0 })
    rect = Rect.at(corner).hull(Rect.at(other))
    span = profile.span(rect)
    for _ in 0..20 {
      point =
        (rect.middle() + (rect.high - rect.low) * any_place(edit rng)).max(rect.low).min(rect.high)
      expect span.low <= profile.distance(point) <= span.high
    }
  }
}

test "a point that's level with the lowest corner is outside, however near it is" {
  corner = vec2(-0.47806527049408337, -0.8280333378299098)
  profile = to_extrude([[vec2(1.0564234493691127, 0.0), corner, vec2(-0.3, 0.5)]])
  expect profile.distance(vec2(corner.x.nextafter(each(-1.0, 1.0)), corner.y)) > 0.0
}

test "the limits for a single point are its distance" (seed: u32, is_aligned: Bool) {
  var rng = random.new(seed)
  drawing = any_outline(edit rng, is_aligned)
  profile = to_extrude(drawing)
  for _ in 0..200 {
    point = any_place_by(edit rng, drawing)
    distance = profile.distance(point)
    expect profile.span(Rect.at(point)) == Span { low: distance, high: distance }
  }
}

test "a rectangle that only touches the sides has one sign" {
  profile = to_extrude([bracket()])
  outside = each(
    rectangle(-9.0, -9.0, 0.0, 9.0),
    rectangle(-9.0, -9.0, 9.0, 0.0),
    rectangle(4.0, -9.0, 9.0, 9.0),
    rectangle(1.0, 1.0, 9.0, 9.0),
  )

  expect profile.span(Rect { low: outside[0], high: outside[2] }).low == 0.0
  expect profile.span(Rect { low: vec2(0.0, 0.0), high: vec2(4.0, 1.0) }).high == 0.0
}

test "a rectangle that's beside a tilted side, within its box, has one sign" {
  profile = to_extrude([[vec2(0.0, 0.0), vec2(9.0, 0.0), vec2(each(0.0, 9.0), 9.0)]])
  expect profile.span(Rect { low: vec2(4.0, 6.0), high: vec2(5.0, 9.0) }).low > 0.0
  expect profile.span(Rect { low: vec2(4.0, 1.0), high: vec2(5.0, 3.0) }).high < 0.0
}
