// How packers fill a request.
import error
import json { Json }
import sql { Row }
import server/db { Tx }
import server/http
import server/verbs { Verbs }
import ./access { Colleague, Packer }
import ./items { Item }
import ./picking
import ./requests
import ./stock { PickList, Source }

pub fn add_routes(edit router: http.Router<Text>) {
  router.query("GET /requests/:id/plan", show_plan)
  router.change("POST /requests/:id/fill", fill)
}

type Action = fill | wait

// `short` is what loose parts and opened copies can't supply.
data PlanView is Json { action: Action, picks: List<Source>, short: List<Item> }

fn supplies_for(edit tx: Tx, id: Int) -> List<picking.Supply> {
  stock.wants(edit tx, requests.waiting_needs(edit tx, id)).map(want => picking.supply(want))
}

fn show_plan(_: Colleague, edit tx: Tx, id: Int) -> PlanView {
  supplies = supplies_for(edit tx, id)
  short = supplies
    .filter(supply => supply.short > 0)
    .map(supply => Item { piece: supply.need.piece.name, count: supply.short })
  PlanView {
    action: if short.is_empty() { :fill } else { :wait },
    picks: stock.sources(supplies),
    short,
  }
}

data SentRow is Row { request_id: Int, name: Text, box_id: Int?, run_id: Int, count: Int }

// Stock may have changed since the plan was shown, so it's this reply that a packer goes by.
fn fill(packer: Packer, edit tx: Tx, id: Int) -> PickList {
  supplies = supplies_for(edit tx, id)
  if supplies.any(supply => supply.short > 0) {
    fail error.conflict("loose parts and opened copies can't fill that request", code: "short")
  }

  stock.take_out(packer, edit tx, supplies)
  picks = stock.sources(supplies)
  rows = picks.map(pick => {
    SentRow {
      request_id: id,
      name: pick.piece,
      box_id: pick.box_id,
      run_id: pick.run_id,
      count: pick.count,
    }
  })

  _ = tx.insert_all(access.sent_to_add(packer), rows)
  tx.must_change("""
    update {access.requests_to_fill(packer)} set status = 'filled', closed_at = now()
    where id = {id}
    """)

  PickList { picks }
}
