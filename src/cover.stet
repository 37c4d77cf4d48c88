// Finds few sealed copies that together make up a shortage. This is the set cover problem, so it's
// solved exactly only for the sizes that come up. One copy of the player's own run is always
// enough.
part proofs/cover

// A run's sealed copies. `gives` says how many of each short piece one copy has.
pub data Offer { sealed: Size, gives: List<Size> }

pub spec fn Offer.gives_of(self, piece: Int) -> Int { @gives.get(piece) else 0 }

// How many of one short piece are in so many copies of each offer.
pub spec fn given(offers: [Offer], copies: [Size], piece: Int) -> Int {
  range_list(0, offers.size)
    .sum(index => (copies.get(index) else 0) * offers[index].gives_of(piece))
}

// There are that many sealed copies of each offer, and they make up the shortage.
pub spec fn makes_up(short: [Size], offers: [Offer], copies: [Size]) -> Bool {
  copies.size == offers.size
    and every index, offer in offers { copies[index] <= offer.sealed }
    and every piece, count in short { given(offers, copies, piece) >= count }
}

// With one copy less of this offer, some piece would still be short.
pub spec fn is_needed(short: [Size], offers: [Offer], copies: [Size], offer: Offer) -> Bool {
  any piece, count in short { given(offers, copies, piece) - offer.gives_of(piece) < count }
}

// Returns how many copies to open of each offer, or none if all of them together aren't enough.
// It's the fewest possible if `most_searched` will do. Otherwise it's the better of two guesses,
// and has no copy that could be left out. Earlier offers are preferred.
pub fn choose(short: [Size], offers: [Offer]) -> List<Size>? {
  require offers.all(offer => offer.gives.size == short.size)

  claim if result is some(copies) { makes_up(short, offers, copies) }
  claim if result is none {
    every other: [Size] { not makes_up(short, offers, other) }
  }

  claim if result is some(copies) {
    every index, offer in offers {
      copies[index] == 0 or is_needed(short, offers, copies, offer)
    }
  }

  claim if result is some(copies) {
    every other: [Size] {
      if makes_up(short, offers, other) and other.sum() <= if offers.size <= 5 { 12 } else { 3 } {
        copies.sum() <= other.sum()
      }
    }
  }

  everything = offers.map(offer => offer.sealed)
  surplus = List.filled_by(short.size, at => offers.sum(it => it.sealed * it.gives[at]) - short[at])
  proof all_copies_give_most(offers, everything)
  prove every at in 0..short.size { surplus[at] == given(offers, everything, at) - short[at] }

  if surplus.any(count => count < 0) { return none }

  for size in 0..=most_searched(offers) {
    // Every smaller number of copies has been tried.
    invariant takes_at_least(short, offers, size)

    if ways(short, offers, size, stops_early: true).first() is some(way) {
      copies = tally(offers, way)
      proof tallies_agree(short, offers, way, copies)
      proof fewest_are_needed(short, offers, copies)
      return copies
    }
  }

  preferred = without_surplus(short, offers, everything, surplus)
  greedy = most_useful_first(short, offers)
  if greedy.sum() < preferred.sum() { greedy } else { preferred }
}

// Five offers have 6,188 combinations of up to 12 copies, and a hundred have 176,851 of up to 3.
pub fn most_searched(offers: [Offer]) -> Size {
  if offers.size <= 5 { 12 } else { 3 }
}

// Some copies, each as its offer's position, in rising order.
pub type Way = List<Size>

// Every way to make up the shortage with so many copies. Those with more of the earlier offers come
// first. With `stops_early`, it returns soon after it has found one.
// allow(deep-input): `size` starts at `most_searched` or less, and falls with each call.
pub fn ways(short: [Size], offers: [Offer], size: Size, stops_early: Bool = false) -> List<Way> {
  require offers.all(offer => offer.gives.size >= short.size)
  claim terminates
  claim every way in result { way.size == size and is_way(short, offers, way) }
  claim every copies: [Size] {
    if makes_up(short, offers, copies) and copies.sum() == size {
      is_among(result, copies) or (stops_early and not result.is_empty())
    }
  }

  if size == 0 {
    return if short.all(count => count == 0) { [[]] } else { [] }
  }

  // A start is all of a way but its last copy, so it needn't be enough by itself. With nothing
  // short, every choice of copies that are in stock is a way.
  starts = ways([], offers, size - 1)
  proof each_extends_a_start(short, offers, starts, size)

  var found = List<Way>()
  for done, start in starts {
    invariant every each in starts[..done] { is_extended(short, offers, each, offers.size, found) }

    left = List.filled_by(short.size, at => short[at] - start.sum(each => offers[each].gives[at]))
    prove is_left(short, offers, start, left)
    for last in (start.last() else 0)..offers.size {
      invariant every way in found { way.size == size and is_way(short, offers, way) }
      invariant every each in starts[..done] {
        is_extended(short, offers, each, offers.size, found)
      }

      invariant is_extended(short, offers, start, last, found)

      proof one_more(short, offers, start, left, last)
      if start.count(each => each == last) < offers[last].sealed and offers[last].has_all(left) {
        found.push(start + [last])
      }
    }

    if stops_early and not found.is_empty() { return found }
  }

  found
}

fn Offer.has_all(self, counts: [Int]) -> Bool {
  require @gives.size >= counts.size
  claim result == every at, count in counts { @gives_of(at) >= count }

  for at, count in counts {
    if @gives[at] < count { return false }
  }

  true
}

// How many copies the way takes of each offer.
pub fn tally(offers: [Offer], way: Way) -> List<Size> {
  claim result.size == offers.size
  claim if are_in_stock(offers, way) { is_tally(way, result) }

  List.filled_by(offers.size, offer => way.count(each => each == offer))
}

// Keeps taking the copy that has most of what's still short, and then puts back any that the later
// ones made needless. All of the offers together have to be enough.
fn most_useful_first(short: [Size], offers: [Offer]) -> List<Size> {
  proved require offers.all(offer => offer.gives.size == short.size)
  claim makes_up(short, offers, result)
  claim every index, offer in offers {
    result[index] == 0 or is_needed(short, offers, result, offer)
  }

  var copies = List.filled(offers.size, Size(0))
  var surplus = short.map(count => -count)
  while surplus.any(count => count < 0) {
    invariant copies.size == offers.size
      and every index, offer in offers { copies[index] <= offer.sealed }

    invariant is_surplus(short, offers, copies, surplus)

    uses = List.filled_by(offers.size, index => {
      if copies[index] < offers[index].sealed { offers[index].useful_pieces(surplus) } else { 0 }
    })

    index = uses.find_max_by(count => count) else panic("there's an offer")
    if uses[index] == 0 { panic("all of the offers together are enough") }

    // Further copies are just as useful until one of its pieces runs out, so they're taken at once.
    offer = offers[index]
    var more = offer.sealed - copies[index]
    for at, count in offer.gives {
      if count > 0 and surplus[at] < 0 { more = min(more, max(-surplus[at] / count, 1)) }
    }

    spec copies_before = copies
    copies[index] += more
    for at, count in offer.gives { surplus[at] += more * count }
    proof fewer_give_less(offers, copies, copies_before, index)
  }

  without_surplus(short, offers, copies, surplus)
}

// How many of a copy's pieces are still short.
fn Offer.useful_pieces(self, surplus: [Int]) -> Int {
  var useful = 0
  for at, count in @gives { useful += min(count, max(-surplus[at], 0)) }
  useful
}

// Puts back every copy that the surplus can spare, starting with the last offer's.
fn without_surplus(
  short: [Size],
  offers: [Offer],
  take copies: List<Size>,
  take surplus: List<Int>,
) -> List<Size> {
  proved require offers.all(offer => offer.gives.size == short.size)
  proved require makes_up(short, offers, copies) and is_surplus(short, offers, copies, surplus)
  claim makes_up(short, offers, result)
  claim every index, offer in offers {
    result[index] == 0 or is_needed(short, offers, result, offer)
  }

  for index, offer in reverse offers {
    invariant makes_up(short, offers, copies) and is_surplus(short, offers, copies, surplus)

    // The surplus only falls, so a copy that couldn't be spared then can't be later.
    invariant every done in index..offers.size {
      copies[done] == 0 or is_needed(short, offers, copies, offers[done])
    }

    var spared: Int = copies[index]
    for at, count in offer.gives {
      invariant 0 <= spared <= copies[index]
      invariant every piece in 0..at { spared * offer.gives[piece] <= surplus[piece] }
      invariant spared == copies[index] or any piece in 0..at {
        surplus[piece] - spared * offer.gives[piece] < offer.gives[piece]
      }

      if count > 0 { spared = min(spared, surplus[at] / count) }
    }

    spec copies_before = copies
    copies[index] -= spared
    for at, count in offer.gives {
      invariant surplus.size == short.size

      surplus[at] -= spared * count
    }

    proof fewer_give_less(offers, copies_before, copies, index)
  }

  copies
}
