// The terms and lemmas for cover.stet's proofs. The search holds its copies as `chosen`, a list of
// offers' positions, while the claims count the copies of each offer.
part of cover

spec fn times(chosen: [Size], index: Int) -> Int { chosen.count(each => each == index) }

spec fn are_in_stock(offers: [Offer], chosen: [Size]) -> Bool {
  every index in chosen { index < offers.size }
    and every index, offer in offers { times(chosen, index) <= offer.sealed }
}

spec fn given_by(offers: [Offer], chosen: [Size], piece: Int) -> Int {
  chosen.sum(index => if index < offers.size { offers[index].gives_of(piece) } else { 0 })
}

spec fn is_tally(offers: [Offer], chosen: [Size], copies: [Size]) -> Bool {
  copies.size == offers.size and every index, count in copies { count == times(chosen, index) }
}

spec fn is_surplus(short: [Size], offers: [Offer], copies: [Size], surplus: [Int]) -> Bool {
  surplus.size == short.size
    and every piece, count in short { surplus[piece] == given(offers, copies, piece) - count }
}

spec fn takes_at_least(short: [Size], offers: [Offer], size: Int) -> Bool {
  every other: [Size] {
    if makes_up(short, offers, other) { other.sum() >= size }
  }
}

// `other` makes up the shortage with the chosen copies and `more`, of the offers from `first` on.
spec fn completes(
  short: [Size],
  offers: [Offer],
  other: [Size],
  chosen: [Size],
  more: Int,
  first: Int,
) -> Bool {
  makes_up(short, offers, other)
    and other.sum() == chosen.size + more
    and every index, count in other {
      count >= times(chosen, index) and (index >= first or count == times(chosen, index))
    }
}

proof fn all_copies_give_most(offers: [Offer], everything: [Size]) {
  require everything.size == offers.size
    and every index, offer in offers { everything[index] == offer.sealed }
  claim every other: [Size], piece: Int {
    if other.size == offers.size and every index, offer in offers { other[index] <= offer.sealed } {
      given(offers, other, piece) <= given(offers, everything, piece)
    }
  }
}

proof fn fewer_give_less(offers: [Offer], copies: [Size], fewer: [Size], index: Int) {
  require copies.size == offers.size and fewer.size == offers.size and 0 <= index < offers.size
  require every other in 0..offers.size { other == index or fewer[other] == copies[other] }
  claim every piece: Int {
    given(offers, fewer, piece)
      == given(offers, copies, piece)
        - (copies[index] - fewer[index]) * offers[index].gives_of(piece)
  } by {
    sum_differs_at(
      range_list(0, offers.size),
      index,
      at => (copies.get(at) else 0) * offers[at].gives_of(piece),
      at => (fewer.get(at) else 0) * offers[at].gives_of(piece),
    )
  }
}

proof fn tallies_agree(short: [Size], offers: [Offer], chosen: [Size], copies: [Size]) {
  require every index in chosen { index < offers.size }
  claim if is_tally(offers, chosen, copies) {
    copies.sum() == chosen.size and every piece in 0..short.size {
      given(offers, copies, piece) == given_by(offers, chosen, piece)
    }
  }

  if not is_tally(offers, chosen, copies) { return }
  last = chosen.last() else {
    prove every piece in 0..short.size { given(offers, copies, piece) == 0 }
    return
  }

  earlier = chosen[..chosen.size - 1]
  prove every index: Int {
    times(chosen, index) == times(earlier, index) + if index == last { 1 } else { 0 }
  }

  fewer = copies.with_item_at(last, copies[last] - 1)
  prove is_tally(offers, earlier, fewer)
  tallies_agree(short, offers, earlier, fewer)
  fewer_give_less(offers, copies, fewer, last)
}

// If a copy could be left out, fewer would do. `takes_at_least` is about lists that code can hold,
// and without the limit on the size, the proof is slow to find that out.
proof fn fewest_are_needed(short: [Size], offers: [Offer], copies: [Size]) {
  require makes_up(short, offers, copies) and takes_at_least(short, offers, copies.sum())
  require copies.size <= 1 << 48
  claim every index, offer in offers {
    if copies[index] > 0 { is_needed(short, offers, copies, offer) }
  } by {
    if copies[index] > 0 {
      fewer = copies.with_item_at(index, copies[index] - 1)
      fewer_give_less(offers, copies, fewer, index)
      prove not makes_up(short, offers, fewer)
    }
  }
}

proof fn nothing_more_completes(
  short: [Size],
  offers: [Offer],
  other: [Size],
  chosen: [Size],
  first: Int,
  piece: Int,
) {
  require every index in chosen { index < offers.size }
  require 0 <= piece < short.size and given_by(offers, chosen, piece) < short[piece]
  claim not completes(short, offers, other, chosen, 0, first)

  if not completes(short, offers, other, chosen, 0, first) { return }
  has_no_more(chosen, other)
  tallies_agree(short, offers, chosen, other)
}

proof fn has_no_more(chosen: [Size], copies: [Size]) {
  require every index in chosen { index < copies.size }
  require every index, count in copies { count >= times(chosen, index) }
  require copies.sum() == chosen.size
  claim every index, count in copies { count == times(chosen, index) }

  last = chosen.last() else return
  earlier = chosen[..chosen.size - 1]
  has_no_more(earlier, copies.with_item_at(last, copies[last] - 1))
}

// A way to complete the chosen copies either has one more of this offer, or goes on to the next.
proof fn takes_one_or_none(short: [Size], offers: [Offer], chosen: [Size], more: Int, offer: Size) {
  require offer < offers.size
  claim every index: Int {
    times(chosen + [offer], index) == times(chosen, index) + if index == offer { 1 } else { 0 }
  }

  claim every other: [Size] {
    if completes(short, offers, other, chosen, more, offer) {
      completes(short, offers, other, chosen, more, offer + 1)
        or (times(chosen, offer) < offers[offer].sealed
          and completes(short, offers, other, chosen + [offer], more - 1, offer))
    }
  }
}
