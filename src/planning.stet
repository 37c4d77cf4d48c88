// Decides what to do about a request: fill it, open sealed copies first, or wait for more stock.
import json { Json }
import ./cover
import ./leftovers { Totals }
import ./picking { Supply, Want, fitting }
import ./pieces { Content, Piece }

// A run that could be opened. `contents` has at least the pieces that are wanted, by name.
pub data SealedRun { run_id: Int, sealed: Size, contents: Map<Text, Content> }

pub data Opening is Json { run_id: Int, copies: Size }

pub type Action = fill | open | wait

pub data Plan { action: Action, supplies: List<Supply>, to_open: List<Opening> }

// Whether loose parts and opened copies have enough that fits, of every piece.
pub spec fn stock_can_fill(wants: [Want]) -> Bool {
  every want in wants { fitting(want.lots, want.need.piece) >= want.need.count }
}

// Nothing is opened for a request that still couldn't be filled, since the spares that it waits
// for may make that needless. Runs that are earlier in `shelf` are preferred.
pub fn plan(wants: [Want], shelf: [SealedRun]) -> Plan {
  claim (result.action == :fill) == stock_can_fill(wants)
  claim if stock_can_fill(wants) { result.to_open.is_empty() }

  // A request that's filled gets all of every piece.
  claim result.supplies.size == wants.size
  claim every at, supply in result.supplies { supply.need == wants[at].need }
  claim every at, supply in result.supplies { supply == picking.supply(wants[at]) }
  claim if result.action == :fill {
    every supply in result.supplies { supply.picks.sum(pick => pick.count) == supply.need.count }
  }

  supplies = wants.map(want => picking.supply(want))
  if supplies.all(supply => supply.short == 0) {
    return Plan { action: :fill, supplies, to_open: [] }
  }

  match copies_to_open(supplies.filter(supply => supply.short > 0), shelf) {
    some(to_open) => Plan { action: :open, supplies, to_open }
    none => Plan { action: :wait, supplies, to_open: [] }
  }
}

pub type Refusal = not_needed | short | wrong_run

// Why a copy of this run may not be opened for the wants, or none if it may. The packer may name
// another run than the plan's, if the plan that prefers it opens no more copies.
pub fn refusal_to_open(wants: [Want], shelf: [SealedRun], run_id: Int) -> Refusal? {
  best = plan(wants, shelf)
  match best.action {
    :fill => return :not_needed
    :wait => return :short
    :open => if best.opens(run_id) { return none }
  }

  other = plan(wants, shelf.sorted_by(run => run.run_id != run_id))
  if other.opens(run_id) and other.copies() <= best.copies() { none } else { :wrong_run }
}

fn Plan.opens(self, run_id: Int) -> Bool { @to_open.any(opening => opening.run_id == run_id) }

fn Plan.copies(self) -> Int { @to_open.sum(opening => Int(opening.copies)) }

fn copies_to_open(lacking: [Supply], shelf: [SealedRun]) -> List<Opening>? {
  // With the scarcest piece first, the search rules out most combinations at a glance.
  sources = lacking.map(supply => shelf.count(run => run.gives(supply.need.piece) >= supply.short))
  scarcest_first =
    List.filled_by(lacking.size, at => at).sorted_by(at => sources[at]).map(at => lacking[at])
  offers = shelf.map(run => {
    cover.Offer {
      sealed: run.sealed,
      gives: scarcest_first.map(supply => run.gives(supply.need.piece)),
    }
  })

  copies = try cover.choose(scarcest_first.map(supply => Size(supply.short)), offers)
  List
    .filled_by(shelf.size, at => Opening { run_id: shelf[at].run_id, copies: copies[at] })
    .filter(opening => opening.copies > 0)
}

// How many pieces that can replace `piece` are in one copy.
fn SealedRun.gives(self, piece: Piece) -> Size {
  content = @contents.get(piece.name) else return 0
  if content.piece.replaces(piece) { content.per_copy } else { 0 }
}

// Puts the runs that have sealed copies in the order that it's best to open them. `unmet` is what
// stock lacks for all of the waiting requests. A copy that covers more of that saves opening
// another later, and among equals, the run with the most copies can best spare one.
pub fn ranked(shelf: [SealedRun], unmet: Totals) -> List<SealedRun> {
  shelf.filter(run => run.sealed > 0).sorted_by(run => (-run.covers(unmet), -run.sealed))
}

fn SealedRun.covers(self, unmet: Totals) -> Int {
  var covered = 0
  for _, content in @contents {
    if unmet.get(content.piece.part()) is some(count) { covered += min(count, content.per_copy) }
  }

  covered
}
