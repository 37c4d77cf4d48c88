// Finds few sealed copies that together make up a shortage. This is the set cover problem, so it's
// solved exactly only for the sizes that come up. One copy of the player's own run is always
// enough.
part proofs/cover

// A run's sealed copies. `gives` says how many of each short piece one copy has.
pub data Offer { sealed: Size, gives: List<Size> }

pub spec fn Offer.gives_of(self, piece: Int) -> Int { @gives.get(piece) else 0 }

// How many of one short piece are in so many copies of each offer.
pub spec fn given(offers: [Offer], copies: [Size], piece: Int) -> Int {
  range_list(0, offers.size)
    .sum(index => (copies.get(index) else 0) * offers[index].gives_of(piece))
}

// There are that many sealed copies of each offer, and they make up the shortage.
pub spec fn makes_up(short: [Size], offers: [Offer], copies: [Size]) -> Bool {
  copies.size == offers.size
    and every index, offer in offers { copies[index] <= offer.sealed }
    and every piece, count in short { given(offers, copies, piece) >= count }
}

// With one copy less of this offer, some piece would still be short.
pub spec fn is_needed(short: [Size], offers: [Offer], copies: [Size], offer: Offer) -> Bool {
  any piece, count in short { given(offers, copies, piece) - offer.gives_of(piece) < count }
}

// Returns how many copies to open of each offer, or none if all of them together aren't enough.
// It's the fewest possible if `most_searched` will do. Otherwise it's the better of two guesses,
// and has no copy that could be left out. Earlier offers are preferred.
pub fn choose(short: [Size], offers: [Offer]) -> List<Size>? {
  require offers.all(offer => offer.gives.size == short.size)

  claim if result is some(copies) { makes_up(short, offers, copies) }
  claim if result is none {
    every other: [Size] { not makes_up(short, offers, other) }
  }

  claim if result is some(copies) {
    every index, offer in offers {
      copies[index] == 0 or is_needed(short, offers, copies, offer)
    }
  }

  claim if result is some(copies) {
    every other: [Size] {
      if makes_up(short, offers, other) and other.sum() <= if offers.size <= 5 { 12 } else { 3 } {
        copies.sum() <= other.sum()
      }
    }
  }

  everything = offers.map(offer => offer.sealed)
  surplus = List.filled_by(short.size, at => offers.sum(it => it.sealed * it.gives[at]) - short[at])
  proof all_copies_give_most(offers, everything)
  prove every at in 0..short.size { surplus[at] == given(offers, everything, at) - short[at] }

  if surplus.any(count => count < 0) { return none }

  for size in 0..=most_searched(offers) {
    // Every smaller number of copies has been tried.
    invariant takes_at_least(short, offers, size)

    var chosen = List<Size>()
    if search(short, offers, size, edit chosen) {
      copies: List<Size> = List.filled_by(offers.size, offer => chosen.count(each => each == offer))
      proof tallies_agree(short, offers, chosen, copies)
      proof fewest_are_needed(short, offers, copies)
      return copies
    }
  }

  preferred = without_surplus(short, offers, everything, surplus)
  greedy = most_useful_first(short, offers)
  if greedy.sum() < preferred.sum() { greedy } else { preferred }
}

// Five offers have 6,188 combinations of up to 12 copies, and a hundred have 176,851 of up to 3.
fn most_searched(offers: [Offer]) -> Size {
  if offers.size <= 5 { 12 } else { 3 }
}

// Adds `more` copies to `chosen`, as offers' positions in rising order, so as to cover the
// shortage. Returns false, with `chosen` as it was, if there's no way to.
// allow(deep-input): `more` starts at `most_searched` or less, and falls with each call.
fn search(short: [Size], offers: [Offer], more: Size, edit chosen: List<Size>) -> Bool {
  proved require offers.all(offer => offer.gives.size == short.size)
  proved require are_in_stock(offers, chosen)
  claim terminates
  claim if result {
    chosen.size == (old chosen).size + more
      and are_in_stock(offers, chosen)
      and every piece, count in short { given_by(offers, chosen, piece) >= count }
  }

  claim if not result {
    chosen == old chosen and every other: [Size] {
      not completes(short, offers, other, chosen, more, chosen.last() else 0)
    }
  }

  if more == 0 {
    for at, count in short {
      prove chosen.sum(offer => offers[offer].gives[at]) == given_by(offers, chosen, at)
      if chosen.sum(offer => offers[offer].gives[at]) < count {
        prove every other: [Size] {
          not completes(short, offers, other, chosen, 0, chosen.last() else 0)
        } by {
          nothing_more_completes(short, offers, other, chosen, chosen.last() else 0, at)
        }

        return false
      }
    }

    return true
  }

  for offer in (chosen.last() else 0)..offers.size {
    invariant chosen == old chosen
    invariant every other: [Size] {
      if completes(short, offers, other, chosen, more, chosen.last() else 0) {
        completes(short, offers, other, chosen, more, offer)
      }
    }

    proof takes_one_or_none(short, offers, chosen, more, offer)
    if chosen.count(each => each == offer) >= offers[offer].sealed { continue }
    chosen.push(offer)
    if search(short, offers, more - 1, edit chosen) { return true }
    _ = chosen.pop()
  }

  prove every other: [Size] {
    not completes(short, offers, other, chosen, more, offers.size)
  } by {
    tallies_agree(short, offers, chosen, other)
  }

  false
}

// Keeps taking the copy that has most of what's still short, and then puts back any that the later
// ones made needless. All of the offers together have to be enough.
fn most_useful_first(short: [Size], offers: [Offer]) -> List<Size> {
  proved require offers.all(offer => offer.gives.size == short.size)
  claim makes_up(short, offers, result)
  claim every index, offer in offers {
    result[index] == 0 or is_needed(short, offers, result, offer)
  }

  var copies = List.filled(offers.size, Size(0))
  var surplus = short.map(count => -count)
  while surplus.any(count => count < 0) {
    invariant copies.size == offers.size
      and every index, offer in offers { copies[index] <= offer.sealed }

    invariant is_surplus(short, offers, copies, surplus)

    uses = List.filled_by(offers.size, index => {
      if copies[index] < offers[index].sealed { offers[index].useful_pieces(surplus) } else { 0 }
    })

    index = uses.find_max_by(count => count) else panic("there's an offer")
    if uses[index] == 0 { panic("all of the offers together are enough") }

    // Further copies are just as useful until one of its pieces runs out, so they're taken at once.
    offer = offers[index]
    var more = offer.sealed - copies[index]
    for at, count in offer.gives {
      if count > 0 and surplus[at] < 0 { more = min(more, max(-surplus[at] / count, 1)) }
    }

    spec copies_before = copies
    copies[index] += more
    for at, count in offer.gives { surplus[at] += more * count }
    proof fewer_give_less(offers, copies, copies_before, index)
  }

  without_surplus(short, offers, copies, surplus)
}

// How many of a copy's pieces are still short.
fn Offer.useful_pieces(self, surplus: [Int]) -> Int {
  var useful = 0
  for at, count in @gives { useful += min(count, max(-surplus[at], 0)) }
  useful
}

// Puts back every copy that the surplus can spare, starting with the last offer's.
fn without_surplus(
  short: [Size],
  offers: [Offer],
  take copies: List<Size>,
  take surplus: List<Int>,
) -> List<Size> {
  proved require offers.all(offer => offer.gives.size == short.size)
  proved require makes_up(short, offers, copies) and is_surplus(short, offers, copies, surplus)
  claim makes_up(short, offers, result)
  claim every index, offer in offers {
    result[index] == 0 or is_needed(short, offers, result, offer)
  }

  for index, offer in reverse offers {
    invariant makes_up(short, offers, copies) and is_surplus(short, offers, copies, surplus)

    // The surplus only falls, so a copy that couldn't be spared then can't be later.
    invariant every done in index..offers.size {
      copies[done] == 0 or is_needed(short, offers, copies, offers[done])
    }

    var spared: Int = copies[index]
    for at, count in offer.gives {
      invariant 0 <= spared <= copies[index]
      invariant every piece in 0..at { spared * offer.gives[piece] <= surplus[piece] }
      invariant spared == copies[index] or any piece in 0..at {
        surplus[piece] - spared * offer.gives[piece] < offer.gives[piece]
      }

      if count > 0 { spared = min(spared, surplus[at] / count) }
    }

    spec copies_before = copies
    copies[index] -= spared
    for at, count in offer.gives {
      invariant surplus.size == short.size

      surplus[at] -= spared * count
    }

    proof fewer_give_less(offers, copies_before, copies, index)
  }

  copies
}
