// The action that the queue shows for a request, worked out without making its plan.
import ./choosing { SealedRun, in_copies, would_fill }
import ./picking { Want, fitting }
import ./pieces { Batch, Piece, Totals, count_of }
import ./planning { Action, Outlook, plan }

// The plan's action, from the totals in stock and in sealed copies. It doesn't choose any copies,
// so it's quick enough for a list of requests.
pub fn action_for(needs: [Batch], stock: Totals, sealed: Totals, is_on_order: Bool) -> Action {
  if needs.all(need => need.count <= count_of(stock, need.piece.part())) { return :fill }
  if is_on_order { return :on_order }
  is_possible = needs.all(need => {
    need.count <= count_of(stock, need.piece.part()) + count_of(sealed, need.piece.part())
  })

  if is_possible { :open } else { :wait }
}

// The queue shows the action that the plan does, if the totals are of the same stock and shelf. A
// want may leave out further lots once it has enough.
pub proof fn is_the_plans_action(
  wants: [Want],
  shelf: [SealedRun],
  stock: Totals,
  sealed: Totals,
  outlook: Outlook,
) {
  spec all_copies = shelf.map(run => run.sealed)

  require every want in wants {
    min(stock.get(want.need.piece.part()) else 0, want.need.count)
        == min(fitting(want.lots, want.need.piece), want.need.count)
      and (sealed.get(want.need.piece.part()) else 0)
        == in_copies(shelf, all_copies, want.need.piece)
  }

  claim if plan(wants, shelf, outlook) returns planned {
    action_for(wants.map(want => want.need), stock, sealed, outlook.expected is not none)
      == planned.action
  }

  prove every copies: [Size] {
    if would_fill(wants, shelf, copies) { would_fill(wants, shelf, all_copies) }
  } by {
    all_copies_give_most(shelf, copies)
  }
}

proof fn all_copies_give_most(shelf: [SealedRun], copies: [Size]) {
  claim if copies.size == shelf.size and every at, run in shelf { copies[at] <= run.sealed } {
    every piece: Piece {
      in_copies(shelf, copies, piece) <= in_copies(shelf, shelf.map(run => run.sealed), piece)
    }
  }
}
