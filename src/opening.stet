// Decides whether a packer may open a copy of the run that they name.
import ./choosing { SealedRun, would_fill }
import ./picking { Want }
import ./planning { Opening, Outlook, openings, plan, stock_can_fill }

// Stock can't fill the wants, sealed copies can, and this run's have a piece that's short.
pub spec fn is_worth_opening(wants: [Want], shelf: [SealedRun], run_id: Int) -> Bool {
  not stock_can_fill(wants)
    and any copies: [Size] { would_fill(wants, shelf, copies) }
    and any run in shelf { run.run_id == run_id and run.sealed > 0 and run.helps(wants) }
}

pub type Refusal = not_needed | on_order | short | wrong_run

// Why a copy of this run may not be opened for the wants, or none if it may. The packer may name
// another run than the plan's, if preferring it makes up the same pieces with no more copies.
pub fn refusal_to_open(
  wants: [Want],
  shelf: [SealedRun],
  outlook: Outlook,
  run_id: Int,
) -> Refusal? {
  spec is_on_order = outlook.expected is not none
  claim if result is none { not is_on_order and is_worth_opening(wants, shelf, run_id) }
  claim (result == some(:not_needed)) == stock_can_fill(wants)
  claim (result == some(:on_order)) == (is_on_order and not stock_can_fill(wants))

  // What the plan says to open is never refused.
  claim every opening in plan(wants, shelf, outlook).to_open {
    opening.run_id != run_id or result is none
  }

  best = plan(wants, shelf, outlook)
  match best.action {
    :fill => return :not_needed
    :on_order => return :on_order
    :wait => return :short
    :open => if has_run(best.to_open, run_id) { return none }
  }

  theirs_first = shelf.sorted_by(run => run.run_id != run_id)
  copies = choosing.fewest(best.made_up, theirs_first) else panic("the plan's copies would do")
  proof choosing.needed_copies_help(wants, best.made_up, theirs_first, copies)
  other = openings(theirs_first, copies)
  if has_run(other, run_id) and copies_in(other) <= copies_in(best.to_open) {
    none
  } else {
    :wrong_run
  }
}

fn has_run(to_open: [Opening], run_id: Int) -> Bool { to_open.any(each => each.run_id == run_id) }

fn copies_in(to_open: [Opening]) -> Int { to_open.sum(opening => Int(opening.copies)) }
