// Finds few sealed copies that together make up a shortage. This is the set cover problem, so it's
// solved exactly only for the sizes that come up. One copy of the player's own run is always
// enough.

// A run's sealed copies. `gives` says how many of each short piece one copy has.
pub data Offer { sealed: Size, gives: List<Size> }

const most_searched = 3

// Returns how many copies to open of each offer, or none if all of them together aren't enough.
// It's the fewest possible if `most_searched` will do, and otherwise has no copy that could be left
// out. Earlier offers are preferred.
pub fn choose(short: [Size], offers: [Offer]) -> List<Size>? {
  require offers.all(offer => offer.gives.size == short.size)

  everything = offers.map(offer => offer.sealed)
  surplus = List.filled_by(short.size, at => offers.sum(it => it.sealed * it.gives[at]) - short[at])
  if surplus.any(count => count < 0) { return none }

  for size in 0..=most_searched {
    var chosen = List<Size>()
    if search(short, offers, size, edit chosen) {
      return List.filled_by(offers.size, offer => chosen.count(each => each == offer))
    }
  }

  without_surplus(offers, everything, surplus)
}

// Adds `more` copies to `chosen`, as offers' positions in rising order, so as to cover the
// shortage. Returns false, with `chosen` as it was, if there's no way to.
// allow(deep-input): `more` starts at `most_searched` or less, and falls with each call.
fn search(short: [Size], offers: [Offer], more: Size, edit chosen: List<Size>) -> Bool {
  claim terminates

  if more == 0 {
    for at, count in short {
      if chosen.sum(offer => offers[offer].gives[at]) < count { return false }
    }

    return true
  }

  for offer in (chosen.last() else 0)..offers.size {
    if chosen.count(each => each == offer) >= offers[offer].sealed { continue }
    chosen.push(offer)
    if search(short, offers, more - 1, edit chosen) { return true }
    _ = chosen.pop()
  }

  false
}

// Puts back every copy that the surplus can spare, starting with the last offer's.
fn without_surplus(
  offers: [Offer],
  take copies: List<Size>,
  take surplus: List<Int>,
) -> List<Size> {
  for index, offer in reverse offers {
    var spared: Int = copies[index]
    for at, given in offer.gives {
      if given > 0 { spared = min(spared, surplus[at] / given) }
    }

    copies[index] -= spared
    for at, given in offer.gives { surplus[at] -= spared * given }
  }

  copies
}
