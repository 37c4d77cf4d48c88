// Lemmas that carry cover.stet's claims, which are about plain numbers, over to runs and pieces.
part of planning

// `lacking` has the wants that stock is short of, in any order.
spec fn are_lacking(wants: [Want], lacking: [Supply]) -> Bool {
  every supply in lacking {
    supply.short > 0 and any want in wants { is_shortage(want, supply) }
  }
    and every want in wants {
      fitting(want.lots, want.need.piece) >= want.need.count
        or any supply in lacking { is_shortage(want, supply) }
    }
}

spec fn is_shortage(want: Want, supply: Supply) -> Bool {
  supply.need == want.need and supply.short == want.need.count - fitting(want.lots, want.need.piece)
}

spec fn are_offers(
  lacking: [Supply],
  shelf: [SealedRun],
  short: [Size],
  offers: [cover.Offer],
) -> Bool {
  short.size == lacking.size
    and offers.size == shelf.size
    and every piece, supply in lacking { short[piece] == supply.short }
    and every at, run in shelf {
      offers[at].sealed == run.sealed and every piece, supply in lacking {
        offers[at].gives_of(piece) == run.fitting(supply.need.piece)
      }
    }
}

proof fn gives_the_same(
  lacking: [Supply],
  shelf: [SealedRun],
  short: [Size],
  offers: [cover.Offer],
  copies: [Size],
) {
  require are_offers(lacking, shelf, short, offers)
  claim every piece, supply in lacking {
    cover.given(offers, copies, piece) == in_copies(shelf, copies, supply.need.piece)
  }

  claim every piece: Piece { in_copies(shelf, copies, piece) >= 0 }
}

proof fn is_same_problem(
  wants: [Want],
  shelf: [SealedRun],
  lacking: [Supply],
  short: [Size],
  offers: [cover.Offer],
) {
  require are_lacking(wants, lacking) and are_offers(lacking, shelf, short, offers)
  claim every copies: [Size] {
    cover.makes_up(short, offers, copies) == would_fill(wants, shelf, copies)
  } by {
    gives_the_same(lacking, shelf, short, offers, copies)
  }
}

proof fn needed_copies_help(
  wants: [Want],
  shelf: [SealedRun],
  lacking: [Supply],
  short: [Size],
  offers: [cover.Offer],
  copies: [Size],
) {
  require are_lacking(wants, lacking) and are_offers(lacking, shelf, short, offers)
  require cover.makes_up(short, offers, copies)
  claim every at, run in shelf {
    if cover.is_needed(short, offers, copies, offers[at]) { run.helps(wants) }
  }

  claim every at, run in shelf {
    if cover.is_needed(short, offers, copies, offers[at]) {
      any want in wants {
        fitting(want.lots, want.need.piece)
            + in_copies(shelf, copies, want.need.piece)
            - run.fitting(want.need.piece)
          < want.need.count
      }
    }
  }

  gives_the_same(lacking, shelf, short, offers, copies)
}

proof fn all_copies_give_most(shelf: [SealedRun], copies: [Size]) {
  claim if copies.size == shelf.size and every at, run in shelf { copies[at] <= run.sealed } {
    every piece: Piece {
      in_copies(shelf, copies, piece) <= in_copies(shelf, shelf.map(run => run.sealed), piece)
    }
  }
}
