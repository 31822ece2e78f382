// Keeps an outline's sides in a tree of boxes, so that a search only looks at those nearby.

part chain_proofs

import ./flat { Rect, Vec2, gaps_keep_order }
import ./segment {
  Corner, Segment, is_swept, passes_level, segment_gap_keeps_order, segment_is_in_box,
  segment_keeps_crossings,
}

// Some sides that lead from `start` to `end`, or else some whole loops, for which those are the
// same point. They're all in `box`.
internal type Chain { start: Vec2, end: Vec2, internal readonly box: Rect, parts: Parts }
  claim @box.is_in_range() and @box.has(@start) and @box.has(@end)
  claim are_parts_of(@parts, @start, @end, @box)

// Each level halves a loop or a list of loops, so a tree is under 100 levels deep.
type Parts = one(Segment) | two(Chain, Chain)

internal fn Chain.new(loops: [List<Corner>], is_revolved: Bool) -> Chain {
  claim result.is_closed()

  gathered(loops.map(corners => chain_between(corners, 0, corners.size, is_revolved)))
}

// Returns a loop's sides from one corner to a later one. The last side goes back to the first.
fn chain_between(corners: [Corner], from: Int, to: Int, is_revolved: Bool) -> Chain {
  require 0 <= from < to <= corners.size
  decreases to - from

  claim identical(result.start, corners[from].point)
  claim identical(result.end, corners[if to == corners.size { 0 } else { to }].point)

  if to - from == 1 {
    segment = Segment(corners[from], corners[if to == corners.size { 0 } else { to }], is_revolved)
    return Chain {
      start: segment.start,
      end: segment.end,
      box: segment.box(),
      parts: :one(segment),
    }
  }

  middle = from + (to - from) / 2
  first = chain_between(corners, from, middle, is_revolved)
  second = chain_between(corners, middle, to, is_revolved)
  paired(first.start, second.end, first, second)
}

// Loops come in any order, so this sorts them to put near ones together.
fn gathered(take loops: List<Chain>) -> Chain {
  require not loops.is_empty()
  proved require every chain in loops { chain.is_closed() }
  decreases loops.size

  claim result.is_closed()

  if loops.size == 1 { return loops.remove(0) }

  var spread = Rect.at(loops[0].box.middle())
  for chain in loops { spread = spread.hull(Rect.at(chain.box.middle())) }

  axis = (spread.high - spread.low).dominant_axis()
  loops.sort_by(chain => chain.box.middle().component(axis))
  second = gathered(loops.split_off(loops.size / 2))
  first = gathered(loops)
  paired(first.start, first.start, first, second)
}

fn paired(start: Vec2, end: Vec2, take first: Chain, take second: Chain) -> Chain {
  proved require are_end_to_end(first, second, start, end)

  Chain { start, end, box: first.box.hull(second.box), parts: :two(first, second) }
}

// Whether an odd number of the sides cross the ray from a point toward high x.
internal fn Chain.crosses_ray(self, from: Vec2) -> Bool {
  claim if Rect.at(from).is_in_range() { result == @is_crossed_oddly(from) }

  proof if Rect.at(from).is_in_range() { box_decides_crossings(self, from) }
  if from.y < @box.low.y or from.y >= @box.high.y or from.x >= @box.high.x { return false }

  // All that's ahead of the point crosses the ray's line just as the ray does.
  if from.x < @box.low.x { return passes_level(@start, @end, from.y) }

  match @parts {
    :one(segment) => segment.crosses_ray(from)
    :two(first, second) => first.crosses_ray(from) != second.crosses_ray(from)
  }
}

internal fn Chain.stays_out_of(self, rect: Rect, middle: Vec2) -> Bool {
  claim result == @all_stay_out_of(rect, middle)

  if not @box.meets(rect) { return true }

  match @parts {
    :one(segment) => segment.stays_out_of(rect, middle)
    :two(first, second) => first.stays_out_of(rect, middle) and second.stays_out_of(rect, middle)
  }
}

// A side, and its gap to the rectangle that was searched from.
internal data Nearest { gap: F64, segment: read Segment }

// Returns the side that has the least gap to a rectangle.
internal fn Chain.nearest(self, rect: Rect) -> Nearest {
  claim @has(result.segment) and identical(result.gap, result.segment.gap(rect))
  claim if rect.is_in_range() { @has_none_nearer(rect, result.gap) }

  segment = @first_segment()
  proof if rect.is_in_range() { segment_gap_keeps_order(segment, rect, rect) }
  gap = segment.gap(rect)
  @nearest_under(rect, @box.gap(rect), gap) else Nearest { gap, segment }
}

// Returns the least gap from a side to a rectangle, or `limit` if that's less. Far from a finely
// drawn curve, thousands of sides are nearly as near as each other, and this skips them all.
internal fn Chain.gap_up_to(self, rect: Rect, limit: F64) -> F64 {
  claim if rect.is_in_range() and limit >= 0.0 { result == min(@nearest(rect).gap, limit) }

  @nearest_under(rect, @box.gap(rect), limit)?.gap else limit
}

fn Chain.first_segment(self) -> read Segment {
  claim @has(result)

  match @parts {
    :one(segment) => segment
    :two(first, _) => first.first_segment()
  }
}

// Returns the nearest side, if its gap is under `limit`. `box_gap` is the gap to the box.
fn Chain.nearest_under(self, rect: Rect, box_gap: F64, limit: F64) -> Nearest? {
  proved require identical(box_gap, @box.gap(rect))

  claim if result is some(found) {
    @has(found.segment) and identical(found.gap, found.segment.gap(rect)) and found.gap < limit
  }

  claim if rect.is_in_range() and not limit.is_nan() {
    @has_none_nearer(rect, result?.gap else limit)
  }

  proof if rect.is_in_range() { box_is_nearer(self, rect) }

  if box_gap >= limit { return none }

  match @parts {
    :one(segment) => {
      gap = segment.gap(rect)
      if gap < limit { Nearest { gap, segment } } else { none }
    }
    :two(first, second) => {
      // Starting with the nearer box lets more of the other be skipped.
      (first_gap, second_gap) = (first.box.gap(rect), second.box.gap(rect))
      if first_gap <= second_gap {
        found = first.nearest_under(rect, first_gap, limit)
        second.nearest_under(rect, second_gap, found?.gap else limit) else found
      } else {
        found = second.nearest_under(rect, second_gap, limit)
        first.nearest_under(rect, first_gap, found?.gap else limit) else found
      }
    }
  }
}

// Returns the greatest measure of any side, or `best` if none is greater. No side may measure more
// than the `limit` for a box that it's in.
internal fn Chain.greatest(
  self,
  measure: fn(Segment) -> F64,
  limit: fn(Rect) -> F64,
  best: F64,
) -> F64 {
  if limit(@box) <= best { return best }

  match @parts {
    :one(segment) => max(best, measure(segment))
    :two(first, second) => second.greatest(measure, limit, first.greatest(measure, limit, best))
  }
}

// Returns two sides that are wanted, if any are. It only tries those whose boxes meet.
internal fn Chain.find_pair(self, is_wanted: fn(Segment, Segment) -> Bool) -> (Segment, Segment)? {
  :two(first, second) = @parts else return none
  first.find_pair(is_wanted)
    else second.find_pair(is_wanted)
    else first.find_pair_with(second, is_wanted)
}

fn Chain.find_pair_with(
  self,
  other: Chain,
  is_wanted: fn(Segment, Segment) -> Bool,
) -> (Segment, Segment)? {
  if not @box.meets(other.box) { return none }

  // The two take turns at being split.
  match @parts {
    :two(first, second) =>
      other.find_pair_with(first, is_wanted) else other.find_pair_with(second, is_wanted)
    :one(own) => match other.parts {
      :two(first, second) =>
        @find_pair_with(first, is_wanted) else @find_pair_with(second, is_wanted)
      :one(theirs) => if is_wanted(own, theirs) { (own, theirs) } else { none }
    }
  }
}
