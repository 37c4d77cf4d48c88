// Chooses the sealed copies to open for some wants. A plan does that in three steps:
// 1. `ranked` puts the shelf, which is the runs that have sealed copies, in order. It judges each
//    run by one copy alone.
// 2. `fewest` finds how few copies will do, and takes them from the front of the shelf.
// 3. `leaving_least` compares all choices of that many copies, judging each choice as a whole.
//
// So within the limit of `cover.most_searched`, step 3 decides which runs are opened, and the
// ranking only sets the order that they're listed in. Past the limit there are too many choices to
// compare, so step 3 changes nothing and the ranking decides.
part choosing_terms, proofs/choosing

import ./cover
import ./picking { Supply, Want, fitting }
import ./pieces { Content, Part, Piece, Totals, in_copy }
import ./remainder { Holding }

// A run that could be opened. `contents` has at least the pieces that are wanted or lacking, by
// name.
pub data SealedRun { run_id: Int, sealed: Size, contents: Map<Text, Content> }

// ## As few copies as will do

// How many copies of each run would fill the wants. Runs that are earlier in `shelf` are preferred.
pub fn fewest(wants: [Want], shelf: [SealedRun]) -> List<Size>? {
  claim if result is some(copies) { is_best(wants, shelf, copies) }
  claim if result is none {
    every copies: [Size] { not would_fill(wants, shelf, copies) }
  }

  (short, offers) = shortage(wants, shelf)
  copies = try cover.choose(short, offers)
  proof none_is_needless(wants, shelf, copies)
  copies
}

// What stock is short of, and what each run offers toward it.
fn shortage(wants: [Want], shelf: [SealedRun]) -> (List<Size>, List<cover.Offer>) {
  claim result.1.size == shelf.size
  claim every copies: [Size] {
    cover.makes_up(result.0, result.1, copies) == would_fill(wants, shelf, copies)
  }

  supplies = wants.map(want => picking.supply(want))
  shortages = scarcest_first(supplies.filter(supply => supply.short > 0), shelf)
  short = shortages.map(supply => Size(supply.short))
  offers = shelf.map(run => {
    cover.Offer { sealed: run.sealed, gives: shortages.map(supply => run.gives(supply.need.piece)) }
  })

  proof is_same_problem(wants, shelf, shortages, short, offers)
  (short, offers)
}

// With the scarcest piece first, the search rules out most combinations at a glance.
fn scarcest_first(shortages: [Supply], shelf: [SealedRun]) -> List<Supply> {
  claim every supply in result { shortages.has(supply) }
  claim every supply in shortages { result.has(supply) }

  sources =
    shortages.map(supply => shelf.count(run => run.gives(supply.need.piece) >= supply.short))
  order = List.filled_by(shortages.size, at => at).sorted_by(at => sources[at])
  order.map(at => shortages[at])
}

// How many pieces that can replace `piece` are in one copy.
fn SealedRun.gives(self, piece: Piece) -> Size {
  content = @contents.get(piece.name) else return 0
  if content.piece.replaces(piece) { content.per_copy } else { 0 }
}

// ## Which runs are preferred

// The runs that have sealed copies, best first. A copy that covers more of what's lacking saves
// opening another later, and among equals, the run with the most copies can best spare one.
pub fn ranked(shelf: [SealedRun], lacking: Totals) -> List<SealedRun> {
  // A run that was left out could make a player wait, or cost more copies.
  claim every run in shelf { run.sealed == 0 or result.has(run) }
  claim every run in result { run.sealed > 0 and shelf.has(run) }

  covered = shelf.map(run => if run.sealed > 0 { run.covers(lacking) } else { 0 })
  order = List.filled_by(shelf.size, at => at).sorted_by(at => (-covered[at], -shelf[at].sealed))
  order.filter(at => shelf[at].sealed > 0).map(at => shelf[at])
}

// Of the ways to fill the wants with as few copies as `enough`, the one that leaves the fewest
// pieces lacking. On a tie, the runs with the most sealed copies can best spare them, and then the
// older ones. Past the limit, it's `enough` itself.
pub fn leaving_least(
  wants: [Want],
  shelf: [SealedRun],
  lacking: Totals,
  enough: [Size],
) -> List<Size> {
  proved require is_best(wants, shelf, enough)
  claim result.sum() == enough.sum() and is_best(wants, shelf, result)
  claim leaves_least(wants, shelf, lacking, result)

  (short, offers) = shortage(wants, shelf)
  if enough.sum() > cover.most_searched(offers) { return enough }

  ways = cover.ways(short, offers, enough.sum())
  holdings = shelf.map(run => run.holding(lacking))
  left = remainder.totals(lacking.values(), holdings, ways)
  least = left.min()
  best = List
      .filled_by(ways.size, at => at)
      .filter(at => some(left[at]) == least)
      .min_by(at => ways[at].map(run => (-shelf[run].sealed, shelf[run].run_id)).sorted())
    else panic("`enough` is one of the ways")
  copies = cover.tally(offers, ways[best])
  proof cover.tallies_agree(short, offers, ways[best], copies)
  proof as_few_are_best(wants, shelf, enough, copies)
  proof least_of_ways(shelf, lacking, holdings, ways, best, copies)
  copies
}

// How many of the lacking pieces one copy would supply.
fn SealedRun.covers(self, lacking: Totals) -> Int {
  @holding(lacking).map((at, count) => min(count, lacking.value_at(at))).sum()
}

// How many of each lacking part are in one copy, by the part's position in `lacking`.
fn SealedRun.holding(self, lacking: Totals) -> Holding {
  claim is_holding(self, lacking, result)

  var held = Holding()
  for line in 0..@contents.size {
    invariant every number, part in lacking.keys() {
      (held.get(number) else 0) == in_copy(@contents.values()[..line], part)
    }

    content = @contents.value_at(line)
    if lacking.position(content.piece.part()) is some(at) {
      held.get_or_insert(at, 0) += content.per_copy
    }
  }

  held
}
