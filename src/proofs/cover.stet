// The terms and lemmas for cover.stet's proofs. The search holds its copies as a `Way`, a list of
// offers' positions, while the claims count the copies of each offer.
part of cover

pub spec fn times(way: [Size], index: Int) -> Int { way.count(each => each == index) }

spec fn are_in_stock(offers: [Offer], way: [Size]) -> Bool {
  every index in way { index < offers.size }
    and every index, offer in offers { times(way, index) <= offer.sealed }
}

spec fn given_by(offers: [Offer], way: [Size], piece: Int) -> Int {
  way.sum(index => if index < offers.size { offers[index].gives_of(piece) } else { 0 })
}

pub spec fn is_tally(way: [Size], copies: [Size]) -> Bool {
  every index in way { index < copies.size }
    and every index, count in copies { count == times(way, index) }
}

spec fn is_surplus(short: [Size], offers: [Offer], copies: [Size], surplus: [Int]) -> Bool {
  surplus.size == short.size
    and every piece, count in short { surplus[piece] == given(offers, copies, piece) - count }
}

spec fn takes_at_least(short: [Size], offers: [Offer], size: Int) -> Bool {
  every other: [Size] {
    if makes_up(short, offers, other) { other.sum() >= size }
  }
}

pub spec fn is_way(short: [Size], offers: [Offer], way: [Size]) -> Bool {
  are_in_stock(offers, way)
    and every piece, count in short { given_by(offers, way, piece) >= count }
}

pub spec fn is_among(found: [Way], copies: [Size]) -> Bool {
  any way in found { is_tally(way, copies) }
}

proof fn all_copies_give_most(offers: [Offer], everything: [Size]) {
  require everything.size == offers.size
    and every index, offer in offers { everything[index] == offer.sealed }
  claim every other: [Size], piece: Int {
    if other.size == offers.size and every index, offer in offers { other[index] <= offer.sealed } {
      given(offers, other, piece) <= given(offers, everything, piece)
    }
  }
}

proof fn fewer_give_less(offers: [Offer], copies: [Size], fewer: [Size], index: Int) {
  require copies.size == offers.size and fewer.size == offers.size and 0 <= index < offers.size
  require every other in 0..offers.size { other == index or fewer[other] == copies[other] }
  claim every piece: Int {
    given(offers, fewer, piece)
      == given(offers, copies, piece)
        - (copies[index] - fewer[index]) * offers[index].gives_of(piece)
  } by {
    sum_differs_at(
      range_list(0, offers.size),
      index,
      at => (copies.get(at) else 0) * offers[at].gives_of(piece),
      at => (fewer.get(at) else 0) * offers[at].gives_of(piece),
    )
  }
}

pub proof fn tallies_agree(short: [Size], offers: [Offer], way: [Size], copies: [Size]) {
  require copies.size == offers.size and is_tally(way, copies)
  claim copies.sum() == way.size
  claim every piece in 0..short.size {
    given(offers, copies, piece) == given_by(offers, way, piece)
  }

  last = way.last() else {
    prove every piece in 0..short.size { given(offers, copies, piece) == 0 }
    return
  }

  earlier = way[..way.size - 1]
  prove every index: Int {
    times(way, index) == times(earlier, index) + if index == last { 1 } else { 0 }
  }

  fewer = copies.with_item_at(last, copies[last] - 1)
  prove is_tally(earlier, fewer)
  tallies_agree(short, offers, earlier, fewer)
  fewer_give_less(offers, copies, fewer, last)
}

// If a copy could be left out, fewer would do. `takes_at_least` is about lists that code can hold,
// and without the limit on the size, the proof is slow to find that out.
proof fn fewest_are_needed(short: [Size], offers: [Offer], copies: [Size]) {
  require makes_up(short, offers, copies) and takes_at_least(short, offers, copies.sum())
  require copies.size <= 1 << 48
  claim every index, offer in offers {
    if copies[index] > 0 { is_needed(short, offers, copies, offer) }
  } by {
    if copies[index] > 0 {
      fewer = copies.with_item_at(index, copies[index] - 1)
      fewer_give_less(offers, copies, fewer, index)
      prove not makes_up(short, offers, fewer)
    }
  }
}

// `left` is what the way's copies leave short.
spec fn is_left(short: [Size], offers: [Offer], way: [Size], left: [Int]) -> Bool {
  left.size == short.size
    and every piece, count in short { left[piece] == count - given_by(offers, way, piece) }
}

// `found` has each way that adds a last copy to `start`, of an offer before `end`.
spec fn is_extended(short: [Size], offers: [Offer], start: [Size], end: Int, found: [Way]) -> Bool {
  every last: Size {
    if (start.last() else 0) <= last < end and is_way(short, offers, start + [last]) {
      any way in found { way == start + [last] }
    }
  }
}

proof fn one_more(short: [Size], offers: [Offer], start: [Size], left: [Int], last: Size) {
  require are_in_stock(offers, start) and is_left(short, offers, start, left) and last < offers.size
  claim is_way(short, offers, start + [last])
    == (times(start, last) < offers[last].sealed
      and every piece, count in left { offers[last].gives_of(piece) >= count })
}

spec fn extends_one_of(short: [Size], offers: [Offer], starts: [Way], copies: [Size]) -> Bool {
  any start in starts {
    any last: Size {
      (start.last() else 0) <= last < offers.size
        and is_way(short, offers, start + [last])
        and is_tally(start + [last], copies)
    }
  }
}

proof fn each_extends_a_start(short: [Size], offers: [Offer], starts: [Way], size: Int) {
  require size > 0
  require every fewer: [Size] {
    if makes_up([], offers, fewer) and fewer.sum() == size - 1 { is_among(starts, fewer) }
  }

  claim every copies: [Size] {
    if makes_up(short, offers, copies) and copies.sum() == size {
      extends_one_of(short, offers, starts, copies)
    }
  } by {
    extends_a_start(short, offers, starts, copies)
  }
}

// Without a copy of their last offer, the copies are one of the starts.
proof fn extends_a_start(short: [Size], offers: [Offer], starts: [Way], copies: [Size]) {
  require makes_up(short, offers, copies) and copies.sum() > 0 and copies.size <= 1 << 48
  require every fewer: [Size] {
    if makes_up([], offers, fewer) and fewer.sum() == copies.sum() - 1 { is_among(starts, fewer) }
  }

  claim extends_one_of(short, offers, starts, copies)

  last = copies.find_last_where(count => count > 0) else return
  fewer = copies.with_item_at(last, copies[last] - 1)
  start = starts.first_where(way => is_tally(way, fewer)) else return
  tallies_agree(short, offers, start + [last], copies)
  prove is_way(short, offers, start + [last])
  if start.last() is some(before) { prove times(start, before) > 0 }
}
