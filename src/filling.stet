// How packers fill a request: they read its plan, open any copies that it calls for, and fill it.
import error
import json { Json }
import sql { Row }
import time { Date }
import server/db { Tx }
import server/http { Created }
import server/verbs { Verbs }
import ./access { Colleague, Packer }
import ./boxes
import ./choosing { SealedRun }
import ./items { Item }
import ./opening
import ./picking { Want }
import ./pieces { Batch, Totals }
import ./planning { Action, Opening, Outlook }
import ./queue
import ./requests
import ./runs
import ./stock { PickList, Source }

pub fn add_routes(edit router: http.Router<Text>) {
  // The hardest plans compute for about a second, which is too near the usual limit on a slow or
  // busy machine (test/hardest_plans.py).
  router.with(http.Options { cpu: 10s }, group => {
    group.query("GET /requests/:id/plan", show_plan)
    group.change("POST /requests/:id/open", open_copy)
  })

  router.change("POST /requests/:id/fill", fill)
}

// What a plan goes by.
data Facts { wants: List<Want>, shelf: List<SealedRun>, outlook: Outlook }

// `needs` is what the waiting request `id` asks for.
fn facts_for(edit tx: Tx, id: Int, needs: [Batch]) -> Facts {
  wants = stock.wants(edit tx, needs)
  outlook = queue.outlook_for(edit tx, id)
  shelf = sealed_runs(edit tx, wants, outlook.lacking)
  Facts { wants, shelf, outlook }
}

// The runs that have sealed copies, ranked for a plan.
fn sealed_runs(edit tx: Tx, wants: [Want], lacking: Totals) -> List<SealedRun> {
  names = wants.map(want => want.need.piece.name) + lacking.map((part, _) => part.name)
  shelf = runs.all_with_pieces(edit tx, names).map(each => {
    SealedRun { run_id: each.run.id, sealed: each.run.sealed, contents: each.contents }
  })

  choosing.ranked(shelf, lacking)
}

// `short` is what loose parts and opened copies can't supply.
data PlanView is Json {
  action: Action,
  expected: Date?,
  picks: List<Source>,
  short: List<Item>,
  open: List<Opening>,
}

fn show_plan(_: Colleague, edit tx: Tx, id: Int) -> PlanView {
  Facts { wants, shelf, outlook } = facts_for(edit tx, id, requests.waiting_needs(edit tx, id))
  plan = planning.plan(wants, shelf, outlook)
  PlanView {
    action: plan.action,
    expected: outlook.expected,
    picks: stock.sources(plan.supplies),
    short: plan.supplies
      .filter(supply => supply.short > 0)
      .map(supply => Item { piece: supply.need.piece.name, count: supply.short }),
    open: plan.to_open,
  }
}

data CopyToOpen is Json { run_id: Int }

fn open_copy(packer: Packer, edit tx: Tx, id: Int, chosen: CopyToOpen) -> Created<boxes.Added> {
  // The lots that main.stet's claim goes by aren't stale, so one plan can't open two copies.
  claim before boxes.open_sealed(_, _, _, _) { not access.lots_to_change called }

  needs = requests.waiting_needs(edit tx, id)
  run = runs.find(edit tx, chosen.run_id)
  Facts { wants, shelf, outlook } = facts_for(edit tx, id, needs)
  match opening.refusal_to_open(wants, shelf, outlook, run.id) {
    none => Created(boxes.open_sealed(packer, edit tx, run.id, id))
    some(:not_needed) =>
      fail error.conflict("loose parts and opened copies can fill that request", code: "not_needed")
    some(:on_order) =>
      fail error.conflict("spares on order will fill that request in time", code: "on_order")
    some(:short) => fail error.conflict("even sealed copies can't fill that request", code: "short")
    some(:wrong_run) => fail error.conflict("see the plan for which run to open", code: "wrong_run")
  }
}

data SentRow is Row { request_id: Int, name: Text, box_id: Int?, run_id: Int, count: Int }

// Stock may have changed since the plan was shown, so it's this reply that a packer goes by.
fn fill(packer: Packer, edit tx: Tx, id: Int) -> PickList {
  wants = stock.wants(edit tx, requests.waiting_needs(edit tx, id))

  // Whether a plan is `fill`, and what it picks, depend on stock alone. So the sealed runs and the
  // queue, which are slow to load, are left out.
  plan = planning.plan(wants, [], Outlook {})
  if plan.action != :fill {
    fail error.conflict("loose parts and opened copies can't fill that request", code: "short")
  }

  stock.take_out(packer, edit tx, plan.supplies)
  picks = stock.sources(plan.supplies)
  rows = picks.map(pick => {
    SentRow {
      request_id: id,
      name: pick.piece,
      box_id: pick.box_id,
      run_id: pick.run_id,
      count: pick.count,
    }
  })

  _ = tx.insert_all(access.sent_to_add(packer), rows)
  tx.must_change("""
    update {access.requests_to_fill(packer)} set status = 'filled', closed_at = now()
    where id = {id}
    """)

  PickList { picks }
}
