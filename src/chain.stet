// Keeps an outline's sides in a tree of boxes, so that a search only looks at those nearby.

import ./flat { Rect, Vec2 }
import ./segment { Corner, Segment }

// Some sides that lead from `start` to `end`, or else some whole loops, for which those are the
// same point. They're all in `box`.
internal type Chain { start: Vec2, end: Vec2, box: Rect, parts: Parts }

// Each level halves a loop or a list of loops, so a tree is under 100 levels deep.
type Parts = one(Segment) | two(Chain, Chain)

internal fn Chain.new(loops: [List<Corner>]) -> Chain {
  gathered(loops.map(corners => along(corners, 0, corners.size)))
}

// Returns a loop's sides from one corner to a later one. The last side goes back to the first.
fn along(corners: [Corner], from: Int, to: Int) -> Chain {
  require 0 <= from < to <= corners.size
  decreases to - from

  if to - from == 1 {
    segment = Segment(corners[from], corners[if to == corners.size { 0 } else { to }])
    return Chain {
      start: segment.start,
      end: segment.end,
      box: segment.box(),
      parts: :one(segment),
    }
  }

  middle = from + (to - from) / 2
  (first, second) = (along(corners, from, middle), along(corners, middle, to))
  paired(first.start, second.end, first, second)
}

// Loops come in any order, so this sorts them to put near ones together.
fn gathered(take loops: List<Chain>) -> Chain {
  require not loops.is_empty()
  decreases loops.size

  if loops.size == 1 { return loops.remove(0) }

  var spread = Rect { low: loops[0].box.middle(), high: loops[0].box.middle() }
  for chain in loops {
    spread = spread.hull(Rect { low: chain.box.middle(), high: chain.box.middle() })
  }

  axis = (spread.high - spread.low).dominant_axis()
  loops.sort_by(chain => chain.box.middle().component(axis))
  second = gathered(loops.split_off(loops.size / 2))
  first = gathered(loops)
  paired(first.start, first.start, first, second)
}

fn paired(start: Vec2, end: Vec2, take first: Chain, take second: Chain) -> Chain {
  Chain { start, end, box: first.box.hull(second.box), parts: :two(first, second) }
}

// Returns two sides that cross, overlap or touch, if any do.
internal fn Chain.clash(self) -> (Segment, Segment)? {
  :two(first, second) = @parts else return none
  first.clash() else second.clash() else first.clash_with(second)
}

fn Chain.clash_with(self, other: Chain) -> (Segment, Segment)? {
  if not @box.meets(other.box) { return none }

  // The two take turns at being split.
  match @parts {
    :two(first, second) => other.clash_with(first) else other.clash_with(second)
    :one(own) => match other.parts {
      :two(first, second) => @clash_with(first) else @clash_with(second)
      :one(theirs) => if own.clashes_with(theirs) { (own, theirs) } else { none }
    }
  }
}
