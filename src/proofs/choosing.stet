// Lemmas that carry the claims of cover.stet and remainder.stet, which are about plain numbers,
// over to runs and pieces.
part of choosing

// `shortages` has the wants that stock is short of, in any order.
spec fn are_shortages(wants: [Want], shortages: [Supply]) -> Bool {
  every supply in shortages {
    supply.short > 0 and any want in wants { is_shortage(want, supply) }
  }
    and every want in wants {
      fitting(want.lots, want.need.piece) >= want.need.count
        or any supply in shortages { is_shortage(want, supply) }
    }
}

spec fn is_shortage(want: Want, supply: Supply) -> Bool {
  supply.need == want.need and supply.short == want.need.count - fitting(want.lots, want.need.piece)
}

spec fn are_offers(
  shortages: [Supply],
  shelf: [SealedRun],
  short: [Size],
  offers: [cover.Offer],
) -> Bool {
  short.size == shortages.size
    and offers.size == shelf.size
    and every piece, supply in shortages { short[piece] == supply.short }
    and every at, run in shelf {
      offers[at].sealed == run.sealed and every piece, supply in shortages {
        offers[at].gives_of(piece) == run.fitting(supply.need.piece)
      }
    }
}

proof fn gives_the_same(
  shortages: [Supply],
  shelf: [SealedRun],
  short: [Size],
  offers: [cover.Offer],
  copies: [Size],
) {
  require are_offers(shortages, shelf, short, offers)
  claim every piece, supply in shortages {
    cover.given(offers, copies, piece) == in_copies(shelf, copies, supply.need.piece)
  }

  claim every piece: Piece { in_copies(shelf, copies, piece) >= 0 }
}

proof fn is_same_problem(
  wants: [Want],
  shelf: [SealedRun],
  shortages: [Supply],
  short: [Size],
  offers: [cover.Offer],
) {
  require are_shortages(wants, shortages) and are_offers(shortages, shelf, short, offers)
  claim every copies: [Size] {
    cover.makes_up(short, offers, copies) == would_fill(wants, shelf, copies)
  } by {
    gives_the_same(shortages, shelf, short, offers, copies)
  }
}

proof fn none_is_needless(wants: [Want], shelf: [SealedRun], copies: [Size]) {
  require would_fill(wants, shelf, copies)
  require every at, count in copies {
    if count > 0 {
      not would_fill(wants, shelf, copies.with_item_at(at, count - 1))
    }
  }

  claim every at, run in shelf {
    if copies[at] > 0 { is_needed(wants, shelf, copies, run) }
  } by {
    if copies[at] > 0 { one_less_holds_less(shelf, copies, at) }
  }
}

proof fn one_less_holds_less(shelf: [SealedRun], copies: [Size], index: Int) {
  require copies.size == shelf.size and 0 <= index < shelf.size and copies[index] > 0

  spec fewer = copies.with_item_at(index, copies[index] - 1)
  claim every piece: Piece {
    in_copies(shelf, fewer, piece) == in_copies(shelf, copies, piece) - shelf[index].fitting(piece)
  } by {
    sum_differs_at(
      range_list(0, shelf.size),
      index,
      at => (copies.get(at) else 0) * shelf[at].fitting(piece),
      at => (fewer.get(at) else 0) * shelf[at].fitting(piece),
    )
  }
}

pub proof fn needed_copies_help(
  wants: [Want],
  made_up: [Want],
  shelf: [SealedRun],
  copies: [Size],
) {
  require is_best(made_up, shelf, copies) and every want in made_up { wants.has(want) }
  claim every at, run in shelf {
    if copies[at] > 0 { run.sealed > 0 and run.helps(wants) }
  }
}

proof fn as_few_are_best(wants: [Want], shelf: [SealedRun], enough: [Size], copies: [Size]) {
  require is_best(wants, shelf, enough) and is_within_limit(shelf, enough)
  require would_fill(wants, shelf, copies) and copies.sum() == enough.sum()
  require copies.size <= 1 << 48
  claim is_best(wants, shelf, copies)

  none_is_needless(wants, shelf, copies)
}

spec fn is_holding(run: SealedRun, lacking: Totals, holding: Holding) -> Bool {
  every at, part in lacking.keys() { (holding.get(at) else 0) == run.holds(part) }
}

spec fn are_holdings(shelf: [SealedRun], lacking: Totals, holdings: [Holding]) -> Bool {
  holdings.size == shelf.size and every at, run in shelf { is_holding(run, lacking, holdings[at]) }
}

proof fn least_of_ways(
  shelf: [SealedRun],
  lacking: Totals,
  holdings: [Holding],
  ways: [cover.Way],
  best: Size,
  copies: [Size],
) {
  require are_holdings(shelf, lacking, holdings)
  require best < ways.size and copies.size == shelf.size and cover.is_tally(ways[best], copies)
  require every way in ways {
    remainder.left_by(lacking.values(), holdings, ways[best])
      <= remainder.left_by(lacking.values(), holdings, way)
  }

  claim every other: [Size] {
    if other.size == shelf.size and cover.is_among(ways, other) {
      left_lacking(shelf, lacking, copies) <= left_lacking(shelf, lacking, other)
    }
  } by {
    // Both choices are among the ways, and each leaves as much as its way does.
    leaves_the_same(shelf, lacking, holdings, ways[best], copies)
    if ways.first_where(way => cover.is_tally(way, other)) is some(way) {
      leaves_the_same(shelf, lacking, holdings, way, other)
    }
  }
}

proof fn leaves_the_same(
  shelf: [SealedRun],
  lacking: Totals,
  holdings: [Holding],
  way: [Size],
  copies: [Size],
) {
  require are_holdings(shelf, lacking, holdings)
  require copies.size == shelf.size and cover.is_tally(way, copies)
  claim remainder.left_by(lacking.values(), holdings, way) == left_lacking(shelf, lacking, copies)

  prove every at, part in lacking.keys() {
    remainder.left_of(lacking.values(), holdings, way, at)
      == max((lacking.get(part) else 0) - held_by(shelf, copies, part), 0)
  } by {
    holds_the_same(shelf, holdings, way, copies, at, part)
  }
}

proof fn holds_the_same(
  shelf: [SealedRun],
  holdings: [Holding],
  way: [Size],
  copies: [Size],
  number: Int,
  part: Part,
) {
  require every at, run in shelf { remainder.held(holdings, at, number) == run.holds(part) }
  require copies.size == shelf.size and cover.is_tally(way, copies)
  claim way.sum(run => remainder.held(holdings, run, number)) == held_by(shelf, copies, part)

  last = way.last() else return
  earlier = way[..way.size - 1]
  fewer = copies.with_item_at(last, copies[last] - 1)
  holds_the_same(shelf, holdings, earlier, fewer, number, part)
  sum_differs_at(
    range_list(0, shelf.size),
    last,
    at => (copies.get(at) else 0) * shelf[at].holds(part),
    at => (fewer.get(at) else 0) * shelf[at].holds(part),
  )
}
