// Says what a search of the tree has to find, and proves that all of a rectangle is on one hand of
// an outline whose sides stay out of it.

part of chain

internal spec fn Chain.is_closed(self) -> Bool { identical(@start, @end) }

spec fn are_parts_of(parts: Parts, start: Vec2, end: Vec2, box: Rect) -> Bool {
  match parts {
    :one(segment) => identical(start, segment.start)
      and identical(end, segment.end)
      and identical(box, segment.box())
    :two(first, second) =>
      box.covers(first.box) and box.covers(second.box) and are_end_to_end(first, second, start, end)
  }
}

spec fn are_end_to_end(first: Chain, second: Chain, start: Vec2, end: Vec2) -> Bool {
  identical(start, first.start)
    and ((identical(first.end, second.start) and identical(second.end, end))
      or (first.is_closed() and second.is_closed() and identical(start, end)))
}

// These go through every side, and take no notice of the boxes.
internal spec fn Chain.has(self, segment: Segment) -> Bool {
  match @parts {
    :one(own) => identical(own, segment)
    :two(first, second) => first.has(segment) or second.has(segment)
  }
}

internal spec fn Chain.has_none_nearer(self, rect: Rect, gap: F64) -> Bool {
  every segment: Segment {
    if @has(segment) { gap <= segment.gap(rect) }
  }
}

internal spec fn Chain.is_crossed_oddly(self, from: Vec2) -> Bool {
  match @parts {
    :one(segment) => segment.crosses_ray(from)
    :two(first, second) => first.is_crossed_oddly(from) != second.is_crossed_oddly(from)
  }
}

internal spec fn Chain.all_stay_out_of(self, rect: Rect, middle: Vec2) -> Bool {
  if not @box.meets(rect) { return true }

  match @parts {
    :one(segment) => segment.stays_out_of(rect, middle)
    :two(first, second) =>
      first.all_stay_out_of(rect, middle) and second.all_stay_out_of(rect, middle)
  }
}

proof fn box_is_nearer(chain: Chain, rect: Rect) {
  require rect.is_in_range()

  claim chain.has_none_nearer(rect, chain.box.gap(rect))

  match chain.parts {
    :one(segment) => segment_is_in_box(segment, rect)
    :two(first, second) => {
      box_is_nearer(first, rect)
      box_is_nearer(second, rect)
      gaps_keep_order(chain.box, first.box, rect, rect)
      gaps_keep_order(chain.box, second.box, rect, rect)
    }
  }
}

proof fn box_decides_crossings(chain: Chain, from: Vec2) {
  require Rect.at(from).is_in_range()

  spec box = chain.box

  claim if from.y < box.low.y or from.y >= box.high.y or from.x >= box.high.x {
    not chain.is_crossed_oddly(from)
  }

  claim if from.x < box.low.x {
    chain.is_crossed_oddly(from) == passes_level(chain.start, chain.end, from.y)
  }

  if chain.parts is :two(first, second) {
    box_decides_crossings(first, from)
    box_decides_crossings(second, from)
  }
}

// The corners within a chain cancel out, since each is the end of two sides.
proof fn chain_keeps_crossings(chain: Chain, rect: Rect, middle: Vec2, point: Vec2, gap: F64) {
  require rect.is_in_range(), rect.has(middle), rect.has(point), chain.all_stay_out_of(rect, middle)
  require gap > 0.0, chain.has_none_nearer(Rect.at(point), gap)

  claim (chain.is_crossed_oddly(middle) != chain.is_crossed_oddly(point))
    == (is_swept(chain.start, middle, point) != is_swept(chain.end, middle, point))

  if not chain.box.meets(rect) {
    box_decides_crossings(chain, middle)
    box_decides_crossings(chain, point)
    return
  }

  match chain.parts {
    :one(segment) => segment_keeps_crossings(segment, rect, middle, point)
    :two(first, second) => {
      chain_keeps_crossings(first, rect, middle, point, gap)
      chain_keeps_crossings(second, rect, middle, point, gap)
    }
  }
}

internal proof fn rect_has_one_sign(chain: Chain, rect: Rect, middle: Vec2, point: Vec2, gap: F64) {
  require rect.is_in_range(), rect.has(middle), rect.has(point), chain.all_stay_out_of(rect, middle)
  require gap > 0.0, chain.has_none_nearer(Rect.at(point), gap), chain.is_closed()

  claim chain.is_crossed_oddly(middle) == chain.is_crossed_oddly(point)

  chain_keeps_crossings(chain, rect, middle, point, gap)
}
