// The sealed copies that can be sold. A run keeps a tally of each thing that can happen to a copy,
// and the database works out from those how many are left.
import error
import json { Json }
import sql { Row }
import server/db { Tx }
import server/http
import server/row
import server/verbs { Verbs }
import ./access { Packer }
import ./runs

pub fn add_routes(edit router: http.Router<Text>) {
  router.change("POST /runs/:id/copies", record_copies)
}

pub type Copies = Int where 1 <= it <= 1_000_000

// `unsold` takes back a sale, as when a copy comes back still sealed.
type Event = received | sold | unsold | lost

data Movement is Json { event: Event, count: Copies }
data Tally is Json, Row { sealed: Int, sold: Int }

fn record_copies(packer: Packer, edit tx: Tx, id: Int, movement: Movement) -> Tally {
  run = runs.find(edit tx, id)
  count = movement.count
  if movement.event is :sold | :lost and count > run.sealed {
    fail error.conflict("only {run.sealed} sealed copies are left", code: "not_enough")
  }

  if movement.event == :unsold and count > run.sold {
    fail error.conflict("only {run.sold} copies have been sold", code: "not_enough")
  }

  change: sql.Assign<access.Runs, sql.Everyone> = match movement.event {
    :received => "received = received + {count}"
    :sold => "sold = sold + {count}"
    :unsold => "sold = sold - {count}"
    :lost => "lost = lost + {count}"
  }

  row.required(
    tx.execute_one<Tally>(
      "update {access.runs_to_tally(packer)} set {change} where id = {id} returning sealed, sold"
    )
  )
}
