// Decides what to do about a request: fill it, wait for an order, open sealed copies first, or wait
// for more stock.
import json { Json }
import time { Date }
import ./choosing { SealedRun, in_copies, is_best, leaves_least, takes_at_least, would_fill }
import ./picking { Supply, Want, fitting }
import ./pieces { Part, Piece, Totals }

// What the orders and the rest of the queue mean for one request.
pub data Outlook {
  expected: Date? = none,  // The day that it's expected, if it's on order.
  coming: Set<Part> = Set(),  // Its pieces whose supply meets their demand.
  lacking: Totals = Map(),  // What stock and orders won't supply in time, for all waiting requests.
}

pub data Opening is Json { run_id: Int, copies: Size }

pub type Action = fill | on_order | open | wait

pub data Plan {
  action: Action,
  supplies: List<Supply>,
  to_open: List<Opening> = [],
  made_up: List<Want> = [],  // What the copies are opened for.
}

// ## Terms for the claims

// Whether loose parts and opened copies have enough that fits, of every piece.
pub spec fn stock_can_fill(wants: [Want]) -> Bool {
  every want in wants { fitting(want.lots, want.need.piece) >= want.need.count }
}

// The wants that stock is short of.
pub spec fn short_of(wants: [Want]) -> [Want] {
  wants.filter(want => fitting(want.lots, want.need.piece) < want.need.count)
}

pub spec fn not_coming_of(wants: [Want], coming: Set<Part>) -> [Want] {
  short_of(wants).filter(want => not coming.has(want.need.piece.part()))
}

// `count` copies are opened for `made_up`. That's all that's short, unless it takes fewer copies to
// make up only what isn't coming.
pub spec fn is_right_to_make_up(
  wants: [Want],
  shelf: [SealedRun],
  coming: Set<Part>,
  made_up: [Want],
  count: Int,
) -> Bool {
  not_coming = not_coming_of(wants, coming)
  (made_up == short_of(wants)
      and (not_coming.is_empty() or takes_at_least(not_coming, shelf, count)))
    or (made_up == not_coming
      and not not_coming.is_empty()
      and takes_at_least(wants, shelf, count + 1))
}

// ## Making a plan

// Nothing is opened for a request that still couldn't be filled, since the spares that it waits
// for may make that needless. `shelf` should be `choosing.ranked`.
pub fn plan(wants: [Want], shelf: [SealedRun], outlook: Outlook) -> Plan {
  spec is_on_order = outlook.expected is not none
  claim (result.action == :fill) == stock_can_fill(wants)
  claim (result.action == :on_order) == (is_on_order and not stock_can_fill(wants))
  claim if stock_can_fill(wants) or is_on_order { result.to_open.is_empty() }

  // A request that's filled gets all of every piece.
  claim result.supplies.size == wants.size
  claim every at, supply in result.supplies { supply.need == wants[at].need }
  claim every at, supply in result.supplies { supply == picking.supply(wants[at]) }
  claim if result.action == :fill {
    every supply in result.supplies { supply.picks.sum(pick => pick.count) == supply.need.count }
  }

  // A player waits only if no copies would do, and otherwise those that are listed make up every
  // short piece that isn't coming.
  claim if result.action == :wait {
    every copies: [Size] { not would_fill(wants, shelf, copies) }
  }

  claim if result.action == :open {
    any copies: [Size] { would_fill(wants, shelf, copies) }
  }

  claim if result.action == :open {
    any copies: [Size] {
      would_fill(not_coming_of(wants, outlook.coming), shelf, copies)
        and is_right_to_make_up(wants, shelf, outlook.coming, result.made_up, copies.sum())
        and is_best(result.made_up, shelf, copies)
        and leaves_least(result.made_up, shelf, outlook.lacking, copies)
        and result.to_open == openings(shelf, copies)
    }
  }

  claim every want in result.made_up { wants.has(want) }
  claim every opening in result.to_open {
    any run in shelf {
      run.run_id == opening.run_id and run.sealed > 0 and run.helps(wants)
    }
  }

  supplies = wants.map(want => picking.supply(want))
  if supplies.all(supply => supply.short == 0) { return Plan { action: :fill, supplies } }

  if outlook.expected is not none { return Plan { action: :on_order, supplies } }

  (made_up, enough) = to_make_up(wants, shelf, outlook.coming)
    else return Plan { action: :wait, supplies }
  copies = choosing.leaving_least(made_up, shelf, outlook.lacking, enough)
  proof choosing.needed_copies_help(wants, made_up, shelf, copies)
  Plan { action: :open, supplies, to_open: openings(shelf, copies), made_up }
}

// The wants to open copies for, and how many copies of each run would do. It's all that are short,
// unless it takes fewer copies to make up only those that aren't coming.
fn to_make_up(wants: [Want], shelf: [SealedRun], coming: Set<Part>) -> (List<Want>, List<Size>)? {
  claim if result is none {
    every copies: [Size] { not would_fill(wants, shelf, copies) }
  }

  claim if result is some((made_up, enough)) {
    is_right_to_make_up(wants, shelf, coming, made_up, enough.sum())
      and is_best(made_up, shelf, enough)
      and any copies: [Size] { would_fill(wants, shelf, copies) }
  }

  short = wants.filter(want => picking.supply(want).short > 0)
  prove short == short_of(wants)
  proof only_the_short_matter(wants, shelf)
  for_all = try choosing.fewest(short, shelf)
  not_coming = short.filter(want => not coming.has(want.need.piece.part()))
  if 0 < not_coming.size < short.size
      and choosing.fewest(not_coming, shelf) is some(for_some)
      and for_some.sum() < for_all.sum() {
    return (not_coming, for_some)
  }

  (short, for_all)
}

proof fn only_the_short_matter(wants: [Want], shelf: [SealedRun]) {
  claim every copies: [Size] {
    would_fill(short_of(wants), shelf, copies) == would_fill(wants, shelf, copies)
  } by {
    prove every piece: Piece { in_copies(shelf, copies, piece) >= 0 }
  }
}

// The runs that have copies to open, in the order of the shelf.
pub fn openings(shelf: [SealedRun], copies: [Size]) -> List<Opening> {
  require copies.size == shelf.size

  claim every opening in result {
    any at, run in shelf { run.run_id == opening.run_id and copies[at] > 0 }
  }

  claim every id: Int {
    result.sum(opening => if opening.run_id == id { opening.copies } else { 0 })
      == range_list(0, shelf.size).sum(at => if shelf[at].run_id == id { copies[at] } else { 0 })
  }

  List
    .filled_by(shelf.size, at => Opening { run_id: shelf[at].run_id, copies: copies[at] })
    .filter(opening => opening.copies > 0)
}
