// Decides what to do about a request: fill it, wait for an order, open sealed copies first, or wait
// for more stock.
part proofs/planning

import json { Json }
import time { Date }
import ./cover
import ./picking { Supply, Want, fitting }
import ./pieces { Batch, Content, Part, Piece, Totals, count_of, in_copy }
import ./remainder { Holding }

// A run that could be opened. `contents` has at least the pieces that are wanted or lacking, by
// name.
pub data SealedRun { run_id: Int, sealed: Size, contents: Map<Text, Content> }

// What the orders and the rest of the queue mean for one request.
pub data Outlook {
  expected: Date? = none,  // The day that it's expected, if it's on order.
  coming: Set<Part> = Set(),  // Its pieces whose supply meets their demand.
  lacking: Totals = Map(),  // What stock and orders won't supply in time, for all waiting requests.
}

pub data Opening is Json { run_id: Int, copies: Size }

pub type Action = fill | on_order | open | wait

pub data Plan {
  action: Action,
  supplies: List<Supply>,
  to_open: List<Opening> = [],
  made_up: List<Want> = [],  // What the copies are opened for.
}

// Whether loose parts and opened copies have enough that fits, of every piece.
pub spec fn stock_can_fill(wants: [Want]) -> Bool {
  every want in wants { fitting(want.lots, want.need.piece) >= want.need.count }
}

// The wants that stock is short of.
pub spec fn short_of(wants: [Want]) -> [Want] {
  wants.filter(want => fitting(want.lots, want.need.piece) < want.need.count)
}

pub spec fn not_coming_of(wants: [Want], coming: Set<Part>) -> [Want] {
  short_of(wants).filter(want => not coming.has(want.need.piece.part()))
}

// How many pieces that fit are in one of the run's copies.
pub spec fn SealedRun.fitting(self, piece: Piece) -> Int {
  match @contents.get(piece.name) {
    some(content) if content.piece.replaces(piece) => content.per_copy
    else => 0
  }
}

// A copy of the run has a piece that's wanted, and that stock is short of.
pub spec fn SealedRun.helps(self, wants: [Want]) -> Bool {
  any want in wants {
    fitting(want.lots, want.need.piece) < want.need.count and @fitting(want.need.piece) > 0
  }
}

// The shelf has so many copies of each run, and with those opened, stock has all that's wanted.
pub spec fn would_fill(wants: [Want], shelf: [SealedRun], copies: [Size]) -> Bool {
  copies.size == shelf.size
    and every at, run in shelf { copies[at] <= run.sealed }
    and every want in wants {
      fitting(want.lots, want.need.piece) + in_copies(shelf, copies, want.need.piece)
        >= want.need.count
    }
}

pub spec fn in_copies(shelf: [SealedRun], copies: [Size], piece: Piece) -> Int {
  range_list(0, shelf.size).sum(at => (copies.get(at) else 0) * shelf[at].fitting(piece))
}

// Nothing is opened for a request that still couldn't be filled, since the spares that it waits
// for may make that needless. `shelf` should be `ranked`.
pub fn plan(wants: [Want], shelf: [SealedRun], outlook: Outlook) -> Plan {
  spec is_on_order = outlook.expected is not none
  claim (result.action == :fill) == stock_can_fill(wants)
  claim (result.action == :on_order) == (is_on_order and not stock_can_fill(wants))
  claim if stock_can_fill(wants) or is_on_order { result.to_open.is_empty() }

  // A request that's filled gets all of every piece.
  claim result.supplies.size == wants.size
  claim every at, supply in result.supplies { supply.need == wants[at].need }
  claim every at, supply in result.supplies { supply == picking.supply(wants[at]) }
  claim if result.action == :fill {
    every supply in result.supplies { supply.picks.sum(pick => pick.count) == supply.need.count }
  }

  // A player waits only if no copies would do, and otherwise those that are listed make up every
  // short piece that isn't coming.
  claim if result.action == :wait {
    every copies: [Size] { not would_fill(wants, shelf, copies) }
  }

  claim if result.action == :open {
    any copies: [Size] { would_fill(wants, shelf, copies) }
  }

  claim if result.action == :open {
    any copies: [Size] {
      would_fill(not_coming_of(wants, outlook.coming), shelf, copies)
        and is_right_to_make_up(wants, shelf, outlook.coming, result.made_up, copies.sum())
        and is_best(result.made_up, shelf, copies)
        and leaves_least(result.made_up, shelf, outlook.lacking, copies)
        and result.to_open == openings(shelf, copies)
    }
  }

  claim every want in result.made_up { wants.has(want) }
  claim every opening in result.to_open {
    any run in shelf {
      run.run_id == opening.run_id and run.sealed > 0 and run.helps(wants)
    }
  }

  supplies = wants.map(want => picking.supply(want))
  if supplies.all(supply => supply.short == 0) { return Plan { action: :fill, supplies } }

  if outlook.expected is not none { return Plan { action: :on_order, supplies } }

  (made_up, enough) = to_make_up(wants, shelf, outlook.coming)
    else return Plan { action: :wait, supplies }
  copies = leaving_least(made_up, shelf, outlook.lacking, enough)
  proof needed_copies_help(wants, made_up, shelf, copies)
  Plan { action: :open, supplies, to_open: openings(shelf, copies), made_up }
}

// The wants to open copies for, and how many copies of each run would do. It's all that are short,
// unless it takes fewer copies to make up only those that aren't coming.
fn to_make_up(wants: [Want], shelf: [SealedRun], coming: Set<Part>) -> (List<Want>, List<Size>)? {
  claim if result is none {
    every copies: [Size] { not would_fill(wants, shelf, copies) }
  }

  claim if result is some((made_up, enough)) {
    is_right_to_make_up(wants, shelf, coming, made_up, enough.sum())
      and is_best(made_up, shelf, enough)
      and any copies: [Size] { would_fill(wants, shelf, copies) }
  }

  short = wants.filter(want => picking.supply(want).short > 0)
  prove short == short_of(wants)
  proof only_the_short_matter(wants, shelf)
  for_all = try fewest(short, shelf)
  not_coming = short.filter(want => not coming.has(want.need.piece.part()))
  if 0 < not_coming.size < short.size
      and fewest(not_coming, shelf) is some(for_some)
      and for_some.sum() < for_all.sum() {
    return (not_coming, for_some)
  }

  (short, for_all)
}

// What stock is short of, and what each run offers toward it.
fn shortage(wants: [Want], shelf: [SealedRun]) -> (List<Size>, List<cover.Offer>) {
  claim result.1.size == shelf.size
  claim every copies: [Size] {
    cover.makes_up(result.0, result.1, copies) == would_fill(wants, shelf, copies)
  }

  supplies = wants.map(want => picking.supply(want))
  shortages = scarcest_first(supplies.filter(supply => supply.short > 0), shelf)
  short = shortages.map(supply => Size(supply.short))
  offers = shelf.map(run => {
    cover.Offer { sealed: run.sealed, gives: shortages.map(supply => run.gives(supply.need.piece)) }
  })

  proof is_same_problem(wants, shelf, shortages, short, offers)
  (short, offers)
}

// How many copies of each run would fill the wants. Runs that are earlier in `shelf` are preferred.
fn fewest(wants: [Want], shelf: [SealedRun]) -> List<Size>? {
  claim if result is some(copies) { is_best(wants, shelf, copies) }
  claim if result is none {
    every copies: [Size] { not would_fill(wants, shelf, copies) }
  }

  (short, offers) = shortage(wants, shelf)
  copies = try cover.choose(short, offers)
  proof none_is_needless(wants, shelf, copies)
  copies
}

// Of the ways to fill the wants with as few copies as `enough`, the one that leaves the fewest
// pieces lacking. On a tie, the runs with the most sealed copies can best spare them, and then the
// older ones. If there are too many ways to try, it's `enough` itself.
fn leaving_least(wants: [Want], shelf: [SealedRun], lacking: Totals, enough: [Size]) -> List<Size> {
  proved require is_best(wants, shelf, enough)
  claim result.sum() == enough.sum() and is_best(wants, shelf, result)
  claim leaves_least(wants, shelf, lacking, result)

  (short, offers) = shortage(wants, shelf)
  if enough.sum() > cover.most_searched(offers) { return enough }

  ways = cover.ways(short, offers, enough.sum())
  holdings = shelf.map(run => run.holding(lacking))
  left = remainder.totals(lacking.values(), holdings, ways)
  least = left.min()
  best = List
      .filled_by(ways.size, at => at)
      .filter(at => some(left[at]) == least)
      .min_by(at => ways[at].map(run => (-shelf[run].sealed, shelf[run].run_id)).sorted())
    else panic("`enough` is one of the ways")
  copies = cover.tally(offers, ways[best])
  proof cover.tallies_agree(short, offers, ways[best], copies)
  proof as_few_are_best(wants, shelf, enough, copies)
  proof least_of_ways(shelf, lacking, holdings, ways, best, copies)
  copies
}

// The plan's action, from the totals in stock and in sealed copies. It doesn't choose any copies,
// so it's quick enough for a list of requests.
pub fn action_for(needs: [Batch], stock: Totals, sealed: Totals, is_on_order: Bool) -> Action {
  if needs.all(need => need.count <= count_of(stock, need.piece.part())) { return :fill }
  if is_on_order { return :on_order }
  is_possible = needs.all(need => {
    need.count <= count_of(stock, need.piece.part()) + count_of(sealed, need.piece.part())
  })

  if is_possible { :open } else { :wait }
}

// The queue shows the action that the plan does, if the totals are of the same stock and shelf. A
// want may leave out further lots once it has enough.
pub proof fn is_the_plans_action(
  wants: [Want],
  shelf: [SealedRun],
  stock: Totals,
  sealed: Totals,
  outlook: Outlook,
) {
  spec all_copies = shelf.map(run => run.sealed)

  require every want in wants {
    min(stock.get(want.need.piece.part()) else 0, want.need.count)
        == min(fitting(want.lots, want.need.piece), want.need.count)
      and (sealed.get(want.need.piece.part()) else 0)
        == in_copies(shelf, all_copies, want.need.piece)
  }

  claim if plan(wants, shelf, outlook) returns planned {
    action_for(wants.map(want => want.need), stock, sealed, outlook.expected is not none)
      == planned.action
  }

  prove every copies: [Size] {
    if would_fill(wants, shelf, copies) { would_fill(wants, shelf, all_copies) }
  } by {
    all_copies_give_most(shelf, copies)
  }
}

// With one copy less of this run, some piece would still be short.
pub spec fn is_needed(wants: [Want], shelf: [SealedRun], copies: [Size], run: SealedRun) -> Bool {
  any want in wants {
    fitting(want.lots, want.need.piece)
        + in_copies(shelf, copies, want.need.piece)
        - run.fitting(want.need.piece)
      < want.need.count
  }
}

// The copies would fill the wants, but not with one less. They're the fewest if three will do, or a
// dozen when there are no more than five runs to choose from.
pub spec fn is_best(wants: [Want], shelf: [SealedRun], copies: [Size]) -> Bool {
  would_fill(wants, shelf, copies)
    and every at, run in shelf { copies[at] == 0 or is_needed(wants, shelf, copies, run) }
    and takes_at_least(wants, shelf, copies.sum())
}

pub spec fn is_within_limit(shelf: [SealedRun], copies: [Size]) -> Bool {
  copies.sum() <= if shelf.size <= 5 { 12 } else { 3 }
}

pub spec fn takes_at_least(wants: [Want], shelf: [SealedRun], count: Int) -> Bool {
  every other: [Size] {
    if would_fill(wants, shelf, other) and is_within_limit(shelf, other) { count <= other.sum() }
  }
}

// `count` copies are opened for `made_up`. That's all that's short, unless it takes fewer copies to
// make up only what isn't coming.
pub spec fn is_right_to_make_up(
  wants: [Want],
  shelf: [SealedRun],
  coming: Set<Part>,
  made_up: [Want],
  count: Int,
) -> Bool {
  not_coming = not_coming_of(wants, coming)
  (made_up == short_of(wants)
      and (not_coming.is_empty() or takes_at_least(not_coming, shelf, count)))
    or (made_up == not_coming
      and not not_coming.is_empty()
      and takes_at_least(wants, shelf, count + 1))
}

// How many of a part are in one of the run's copies.
pub spec fn SealedRun.holds(self, part: Part) -> Int { in_copy(@contents.values(), part) }

// How many pieces are still lacking with so many copies of each run opened.
pub spec fn left_lacking(shelf: [SealedRun], lacking: Totals, copies: [Size]) -> Int {
  lacking.keys().sum(part => max((lacking.get(part) else 0) - held_by(shelf, copies, part), 0))
}

pub spec fn held_by(shelf: [SealedRun], copies: [Size], part: Part) -> Int {
  range_list(0, shelf.size).sum(at => (copies.get(at) else 0) * shelf[at].holds(part))
}

// Within the limit, no equally few copies that would do leave fewer pieces lacking.
pub spec fn leaves_least(
  wants: [Want],
  shelf: [SealedRun],
  lacking: Totals,
  copies: [Size],
) -> Bool {
  every other: [Size] {
    if would_fill(wants, shelf, other)
        and other.sum() == copies.sum()
        and is_within_limit(shelf, other) {
      left_lacking(shelf, lacking, copies) <= left_lacking(shelf, lacking, other)
    }
  }
}

// Stock can't fill the wants, sealed copies can, and this run's have a piece that's short.
pub spec fn is_worth_opening(wants: [Want], shelf: [SealedRun], run_id: Int) -> Bool {
  not stock_can_fill(wants)
    and any copies: [Size] { would_fill(wants, shelf, copies) }
    and any run in shelf { run.run_id == run_id and run.sealed > 0 and run.helps(wants) }
}

pub type Refusal = not_needed | on_order | short | wrong_run

// Why a copy of this run may not be opened for the wants, or none if it may. The packer may name
// another run than the plan's, if preferring it makes up the same pieces with no more copies.
pub fn refusal_to_open(
  wants: [Want],
  shelf: [SealedRun],
  outlook: Outlook,
  run_id: Int,
) -> Refusal? {
  spec is_on_order = outlook.expected is not none
  claim if result is none { not is_on_order and is_worth_opening(wants, shelf, run_id) }
  claim (result == some(:not_needed)) == stock_can_fill(wants)
  claim (result == some(:on_order)) == (is_on_order and not stock_can_fill(wants))

  // What the plan says to open is never refused.
  claim every opening in plan(wants, shelf, outlook).to_open {
    opening.run_id != run_id or result is none
  }

  best = plan(wants, shelf, outlook)
  match best.action {
    :fill => return :not_needed
    :on_order => return :on_order
    :wait => return :short
    :open => if has_run(best.to_open, run_id) { return none }
  }

  theirs_first = shelf.sorted_by(run => run.run_id != run_id)
  copies = fewest(best.made_up, theirs_first) else panic("the plan's copies would do")
  proof needed_copies_help(wants, best.made_up, theirs_first, copies)
  other = openings(theirs_first, copies)
  if has_run(other, run_id) and copies_in(other) <= copies_in(best.to_open) {
    none
  } else {
    :wrong_run
  }
}

fn has_run(to_open: [Opening], run_id: Int) -> Bool { to_open.any(each => each.run_id == run_id) }

fn copies_in(to_open: [Opening]) -> Int { to_open.sum(opening => Int(opening.copies)) }

// With the scarcest piece first, the search rules out most combinations at a glance.
fn scarcest_first(shortages: [Supply], shelf: [SealedRun]) -> List<Supply> {
  claim every supply in result { shortages.has(supply) }
  claim every supply in shortages { result.has(supply) }

  sources =
    shortages.map(supply => shelf.count(run => run.gives(supply.need.piece) >= supply.short))
  order = List.filled_by(shortages.size, at => at).sorted_by(at => sources[at])
  order.map(at => shortages[at])
}

fn openings(shelf: [SealedRun], copies: [Size]) -> List<Opening> {
  require copies.size == shelf.size

  claim every opening in result {
    any at, run in shelf { run.run_id == opening.run_id and copies[at] > 0 }
  }

  claim every id: Int {
    result.sum(opening => if opening.run_id == id { opening.copies } else { 0 })
      == range_list(0, shelf.size).sum(at => if shelf[at].run_id == id { copies[at] } else { 0 })
  }

  List
    .filled_by(shelf.size, at => Opening { run_id: shelf[at].run_id, copies: copies[at] })
    .filter(opening => opening.copies > 0)
}

// How many pieces that can replace `piece` are in one copy.
fn SealedRun.gives(self, piece: Piece) -> Size {
  content = @contents.get(piece.name) else return 0
  if content.piece.replaces(piece) { content.per_copy } else { 0 }
}

// Puts the runs that have sealed copies in the order that a plan lists them, which is also the
// order that it prefers them in if it has too many ways to try. A copy that covers more of what's
// lacking saves opening another later, and among equals, the run with the most copies can best
// spare one.
pub fn ranked(shelf: [SealedRun], lacking: Totals) -> List<SealedRun> {
  // A run that was left out could make a player wait, or cost more copies.
  claim every run in shelf { run.sealed == 0 or result.has(run) }
  claim every run in result { run.sealed > 0 and shelf.has(run) }

  shelf.filter(run => run.sealed > 0).sorted_by(run => (-run.covers(lacking), -run.sealed))
}

fn SealedRun.holding(self, lacking: Totals) -> Holding {
  claim is_holding(self, lacking, result)

  var held = Holding()
  for line in 0..@contents.size {
    invariant every number, part in lacking.keys() {
      (held.get(number) else 0) == in_copy(@contents.values()[..line], part)
    }

    content = @contents.value_at(line)
    if lacking.position(content.piece.part()) is some(at) {
      held.get_or_insert(at, 0) += content.per_copy
    }
  }

  held
}

fn SealedRun.covers(self, lacking: Totals) -> Int {
  var covered = 0
  for _, content in @contents {
    if lacking.get(content.piece.part()) is some(count) { covered += min(count, content.per_copy) }
  }

  covered
}
