// Proves that a side's gap keeps to its limits for a rectangle, and says how the rays from two
// points of a rectangle differ if the side stays out of it.

part of segment

internal proof fn segment_gap_keeps_order(segment: Segment, big: Rect, rect: Rect) {
  require big.is_in_range(), rect.is_in_range(), big.covers(rect)

  claim 0.0 <= segment.gap(big) <= segment.gap(rect)

  gaps_keep_order(segment.box(), segment.box(), big, rect)
  (near, far) = (segment.offsets(big), segment.offsets(rect))
  offsets_keep_order(segment, big, rect)
  length2_is_number(near.x, near.y)
  length2_is_number(far.x, far.y)
  length2_keeps_order(near.x, near.y, far.x, far.y)
}

proof fn offsets_keep_order(segment: Segment, big: Rect, rect: Rect) {
  require big.is_in_range(), rect.is_in_range(), big.covers(rect)

  claim 0.0 <= segment.offsets(big).x <= segment.offsets(rect).x
  claim 0.0 <= segment.offsets(big).y <= segment.offsets(rect).y

  along_keeps_order(segment.direction, segment.start, big, rect)
  along_keeps_order(segment.direction, segment.end, big, rect)
  across_keeps_order(segment, big, rect)
}

spec fn is_wider(big: Span, span: Span) -> Bool { big.low <= span.low and span.high <= big.high }

proof fn across_keeps_order(segment: Segment, big: Rect, rect: Rect) {
  require big.is_in_range(), rect.is_in_range(), big.covers(rect)

  claim is_wider(segment.across(big), segment.across(rect))

  along_keeps_order(segment.normal(), segment.start, big, rect)
  along_keeps_order(segment.normal(), segment.end, big, rect)
}

proof fn along_keeps_order(direction: Vec2, origin: Vec2, big: Rect, rect: Rect) {
  require is_within(direction, 2.0), is_within(origin, max_length)
  require big.is_in_range(), rect.is_in_range(), big.covers(rect)

  claim is_wider(span_along(direction, origin, big), span_along(direction, origin, rect))

  (a, b) = (big.low - origin, big.high - origin)
  (c, d) = (rect.low - origin, rect.high - origin)
  products_keep_order(a.x, b.x, c.x, d.x, direction.x)
  products_keep_order(a.y, b.y, c.y, d.y, direction.y)
  (big_x, big_y) = (span_times(a.x, b.x, direction.x), span_times(a.y, b.y, direction.y))
  (x, y) = (span_times(c.x, d.x, direction.x), span_times(c.y, d.y, direction.y))
  sums_keep_order(big_x.low, big_y.low, x.low, y.low)
  sums_keep_order(x.high, y.high, big_x.high, big_y.high)
}

proof fn products_keep_order(big_low: F64, big_high: F64, low: F64, high: F64, factor: F64) {
  require -1e56 <= big_low <= 1e56, -1e56 <= low <= 1e56, big_low <= low, -2.0 <= factor <= 2.0
  require -1e56 <= big_high <= 1e56, -1e56 <= high <= 1e56, high <= big_high

  spec big = span_times(big_low, big_high, factor)
  spec span = span_times(low, high, factor)

  claim -1e57 <= big.low <= span.low <= 1e57 and -1e57 <= span.high <= big.high <= 1e57
}

internal proof fn segment_is_in_box(segment: Segment, rect: Rect) {
  require rect.is_in_range()

  claim segment.box().gap(rect) <= segment.gap(rect)

  gaps_keep_order(segment.box(), segment.box(), rect, rect)
  offsets_keep_order(segment, rect, rect)
  length2_is_number(segment.offsets(rect).x, segment.offsets(rect).y)
  if rect.has(segment.start) { gap_is_zero(segment.box(), rect, segment.start) }
  if rect.has(segment.end) { gap_is_zero(segment.box(), rect, segment.end) }
}

// Whether a ray passes over a corner, as its start moves straight from `middle` to `point`.
internal spec fn is_swept(corner: Vec2, middle: Vec2, point: Vec2) -> Bool {
  passes_between(corner.y, middle.y, point.y)
    and corner.x > if corner.y == point.y { point.x } else { middle.x }
}

spec fn passes_between(y: F64, a: F64, b: F64) -> Bool { (y <= a) != (y <= b) }

// A ray only starts or stops crossing such a side by passing over one of its ends.
internal proof fn segment_keeps_crossings(segment: Segment, rect: Rect, middle: Vec2, point: Vec2) {
  require rect.is_in_range(), rect.has(middle), rect.has(point)
  require segment.stays_out_of(rect, middle), segment.gap(Rect.at(point)) > 0.0

  claim (segment.crosses_ray(middle) != segment.crosses_ray(point))
    == (is_swept(segment.start, middle, point) != is_swept(segment.end, middle, point))

  across_keeps_order(segment, rect, Rect.at(middle))
  across_keeps_order(segment, rect, Rect.at(point))
  if rect.low == rect.high {
    across_keeps_order(segment, Rect.at(middle), Rect.at(point))
    across_keeps_order(segment, Rect.at(point), Rect.at(middle))
  }

  if segment.box().has(point) { gap_is_zero(segment.box(), Rect.at(point), point) }
}
