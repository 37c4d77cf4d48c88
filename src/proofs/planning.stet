// Lemmas that carry cover.stet's claims, which are about plain numbers, over to runs and pieces.
part of planning

// `lacking` has the wants that stock is short of, in any order.
spec fn are_lacking(wants: [Want], lacking: [Supply]) -> Bool {
  every supply in lacking {
    supply.short > 0 and any want in wants { is_shortage(want, supply) }
  }
    and every want in wants {
      fitting(want.lots, want.need.piece) >= want.need.count
        or any supply in lacking { is_shortage(want, supply) }
    }
}

spec fn is_shortage(want: Want, supply: Supply) -> Bool {
  supply.need == want.need and supply.short == want.need.count - fitting(want.lots, want.need.piece)
}

spec fn are_offers(
  lacking: [Supply],
  shelf: [SealedRun],
  short: [Size],
  offers: [cover.Offer],
) -> Bool {
  short.size == lacking.size
    and offers.size == shelf.size
    and every piece, supply in lacking { short[piece] == supply.short }
    and every at, run in shelf {
      offers[at].sealed == run.sealed and every piece, supply in lacking {
        offers[at].gives_of(piece) == run.fitting(supply.need.piece)
      }
    }
}

proof fn gives_the_same(
  lacking: [Supply],
  shelf: [SealedRun],
  short: [Size],
  offers: [cover.Offer],
  copies: [Size],
) {
  require are_offers(lacking, shelf, short, offers)
  claim every piece, supply in lacking {
    cover.given(offers, copies, piece) == in_copies(shelf, copies, supply.need.piece)
  }

  claim every piece: Piece { in_copies(shelf, copies, piece) >= 0 }
}

proof fn is_same_problem(
  wants: [Want],
  shelf: [SealedRun],
  lacking: [Supply],
  short: [Size],
  offers: [cover.Offer],
) {
  require are_lacking(wants, lacking) and are_offers(lacking, shelf, short, offers)
  claim every copies: [Size] {
    cover.makes_up(short, offers, copies) == would_fill(wants, shelf, copies)
  } by {
    gives_the_same(lacking, shelf, short, offers, copies)
  }
}

proof fn none_is_needless(wants: [Want], shelf: [SealedRun], copies: [Size]) {
  require would_fill(wants, shelf, copies)
  require every at, count in copies {
    if count > 0 {
      not would_fill(wants, shelf, copies.with_item_at(at, count - 1))
    }
  }

  claim every at, run in shelf {
    if copies[at] > 0 { is_needed(wants, shelf, copies, run) }
  } by {
    if copies[at] > 0 { one_less_holds_less(shelf, copies, at) }
  }
}

proof fn one_less_holds_less(shelf: [SealedRun], copies: [Size], index: Int) {
  require copies.size == shelf.size and 0 <= index < shelf.size and copies[index] > 0

  spec fewer = copies.with_item_at(index, copies[index] - 1)
  claim every piece: Piece {
    in_copies(shelf, fewer, piece) == in_copies(shelf, copies, piece) - shelf[index].fitting(piece)
  } by {
    sum_differs_at(
      range_list(0, shelf.size),
      index,
      at => (copies.get(at) else 0) * shelf[at].fitting(piece),
      at => (fewer.get(at) else 0) * shelf[at].fitting(piece),
    )
  }
}

proof fn needed_copies_help(wants: [Want], shelf: [SealedRun], copies: [Size]) {
  require is_best(wants, shelf, copies)
  claim every at, run in shelf {
    if copies[at] > 0 { run.helps(wants) }
  } by {
    if copies[at] > 0 { one_less_holds_less(shelf, copies, at) }
  }
}

proof fn all_copies_give_most(shelf: [SealedRun], copies: [Size]) {
  claim if copies.size == shelf.size and every at, run in shelf { copies[at] <= run.sealed } {
    every piece: Piece {
      in_copies(shelf, copies, piece) <= in_copies(shelf, shelf.map(run => run.sealed), piece)
    }
  }
}
