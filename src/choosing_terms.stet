// The terms that claims use for a choice of copies. `copies` has a count for each run on the shelf.
// Some of these look like choosing.stet's code, and are kept apart so that one slip can't change
// both.
part of choosing

// How many pieces that fit are in one of the run's copies.
pub spec fn SealedRun.fitting(self, piece: Piece) -> Int {
  match @contents.get(piece.name) {
    some(content) if content.piece.replaces(piece) => content.per_copy
    else => 0
  }
}

// A copy of the run has a piece that's wanted, and that stock is short of.
pub spec fn SealedRun.helps(self, wants: [Want]) -> Bool {
  any want in wants {
    fitting(want.lots, want.need.piece) < want.need.count and @fitting(want.need.piece) > 0
  }
}

// The shelf has so many copies of each run, and with those opened, stock has all that's wanted.
pub spec fn would_fill(wants: [Want], shelf: [SealedRun], copies: [Size]) -> Bool {
  copies.size == shelf.size
    and every at, run in shelf { copies[at] <= run.sealed }
    and every want in wants {
      fitting(want.lots, want.need.piece) + in_copies(shelf, copies, want.need.piece)
        >= want.need.count
    }
}

pub spec fn in_copies(shelf: [SealedRun], copies: [Size], piece: Piece) -> Int {
  range_list(0, shelf.size).sum(at => (copies.get(at) else 0) * shelf[at].fitting(piece))
}

// With one copy less of this run, some piece would still be short.
pub spec fn is_needed(wants: [Want], shelf: [SealedRun], copies: [Size], run: SealedRun) -> Bool {
  any want in wants {
    fitting(want.lots, want.need.piece)
        + in_copies(shelf, copies, want.need.piece)
        - run.fitting(want.need.piece)
      < want.need.count
  }
}

// The copies would fill the wants, but not with one less. They're the fewest if three will do, or a
// dozen when there are no more than five runs to choose from.
pub spec fn is_best(wants: [Want], shelf: [SealedRun], copies: [Size]) -> Bool {
  would_fill(wants, shelf, copies)
    and every at, run in shelf { copies[at] == 0 or is_needed(wants, shelf, copies, run) }
    and takes_at_least(wants, shelf, copies.sum())
}

pub spec fn is_within_limit(shelf: [SealedRun], copies: [Size]) -> Bool {
  copies.sum() <= if shelf.size <= 5 { 12 } else { 3 }
}

pub spec fn takes_at_least(wants: [Want], shelf: [SealedRun], count: Int) -> Bool {
  every other: [Size] {
    if would_fill(wants, shelf, other) and is_within_limit(shelf, other) { count <= other.sum() }
  }
}

// How many of a part are in one of the run's copies.
pub spec fn SealedRun.holds(self, part: Part) -> Int { in_copy(@contents.values(), part) }

// How many pieces are still lacking with so many copies of each run opened.
pub spec fn left_lacking(shelf: [SealedRun], lacking: Totals, copies: [Size]) -> Int {
  lacking.keys().sum(part => max((lacking.get(part) else 0) - held_by(shelf, copies, part), 0))
}

pub spec fn held_by(shelf: [SealedRun], copies: [Size], part: Part) -> Int {
  range_list(0, shelf.size).sum(at => (copies.get(at) else 0) * shelf[at].holds(part))
}

// Within the limit, no equally few copies that would do leave fewer pieces lacking.
pub spec fn leaves_least(
  wants: [Want],
  shelf: [SealedRun],
  lacking: Totals,
  copies: [Size],
) -> Bool {
  every other: [Size] {
    if would_fill(wants, shelf, other)
        and other.sum() == copies.sum()
        and is_within_limit(shelf, other) {
      left_lacking(shelf, lacking, copies) <= left_lacking(shelf, lacking, other)
    }
  }
}
