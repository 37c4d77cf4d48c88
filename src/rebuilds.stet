// Putting leftovers back together as sellable games.
import error
import json { Json }
import sql { Row }
import server/db { Tx }
import server/http { Created }
import server/row
import server/row_ids
import server/verbs { Verbs }
import ./access { Colleague, Packer }
import ./boxes
import ./leftovers
import ./pieces { Batch, Content }
import ./runs
import ./stock { Source }
import ./totals

pub fn add_routes(edit router: http.Router<Text>) {
  router.query("GET /rebuildable", list_rebuildable)
  router.query("GET /rebuilds/:id", show_rebuild)
  router.change("POST /rebuilds", rebuild)
}

// The runs that copies have been received of, or a damaged one returned. Spares don't count, since
// they can come ahead of a printing.
fn printed_runs(edit tx: Tx) -> List<Int> {
  tx.all<Int>("""
    select r.id from {access.runs()} r
    where r.received > 0
      or exists (select 1 from {access.boxes()} b where b.run_id = r.id and b.origin = 'returned')
    """)
}

data Rebuildable { run_id: Int, games: Int }
data RebuildableList is Json { items: List<Rebuildable> }

// Each run is counted by itself, so two runs' games may need the same pieces.
fn list_rebuildable(_: Colleague, edit tx: Tx) -> RebuildableList {
  (in_stock, waiting) = (totals.in_stock(edit tx), totals.waiting(edit tx))
  printed = printed_runs(edit tx)
  by_run = tx.all<Content>("""
    select * from {runs.contents()} c where c.run_id = any({printed}) order by c.run_id
    """)
    .group_by(content => content.piece.run_id)
  counted = by_run.map((run_id, contents) => {
    Rebuildable { run_id, games: leftovers.complete_games(contents, in_stock, waiting) }
  })

  RebuildableList { items: counted.filter(each => each.games > 0) }
}

// `box_id` is the box to complete, if the run had one, and `picks` is what to add to it.
data Rebuild { id: Int, run_id: Int, box_id: Int?, picks: List<Source> }
Rebuild is Json { writes_null = true }
Rebuild is row_ids.Searchable { skip picks }

fn show_rebuild(_: Colleague, edit tx: Tx, id: Int) -> Rebuild { find(edit tx, id) }

data Heading is Row { id: Int, run_id: Int, box_id: Int? }

fn find(edit tx: Tx, id: Int) -> Rebuild {
  Heading { run_id, box_id, .. } = error.found(tx.find<Heading>(access.rebuilds(), id))
  used = tx.all<Source>("""
    select name as piece, count, run_id, box_id from {access.reused()}
    where rebuild_id = {id} order by id
    """)

  Rebuild {
    id,
    run_id,
    box_id,
    picks: used.filter(pick => box_id is none or pick.box_id != box_id),
  }
}

data NewRebuild is Json { run_id: Int }
data ReusedRow is Row { rebuild_id: Int, name: Text, box_id: Int?, run_id: Int, count: Int }

fn rebuild(packer: Packer, edit tx: Tx, new: NewRebuild) -> Created<Rebuild> {
  // What's taken out of stock is one game of this run, and nothing that a waiting player needs.
  claim stock.take_out.calls.size <= 1
  claim before stock.take_out(_, _, supplies) {
    any runs.contents_of(_, run_id) returned contents {
      run_id == new.run_id and leftovers.is_one_game(supplies, contents)
    }
  }

  claim before stock.take_out(_, _, supplies) {
    last totals.in_stock returned in_stock
      and last totals.waiting returned waiting
      and leftovers.leaves_enough(supplies, in_stock, waiting)
  }

  run_id = new.run_id
  contents = runs.contents_of(edit tx, run_id)
  if not printed_runs(edit tx).has(run_id) {
    fail error.conflict("that print run hasn't been printed yet", code: "not_printed")
  }

  (in_stock, waiting) = (totals.in_stock(edit tx), totals.waiting(edit tx))
  box_id = boxes.fullest(edit tx, run_id)
  whole_game = contents.map(content => Batch { piece: content.piece, count: content.per_copy })
  wants = stock.wants(edit tx, whole_game, first_box: box_id)
  supplies = leftovers.pick_game(contents, wants, in_stock, waiting)
    else fail error.conflict("the leftovers that no player needs don't make a game", code: "short")
  stock.take_out(packer, edit tx, supplies)

  id = row.required(tx.execute_one<Int>("""
    insert into {access.rebuilds_to_add(packer)} (run_id, box_id) values ({run_id}, {box_id})
    returning id
    """))

  rows = stock.sources(supplies).map(pick => {
    ReusedRow {
      rebuild_id: id,
      name: pick.piece,
      box_id: pick.box_id,
      run_id: pick.run_id,
      count: pick.count,
    }
  })

  _ = tx.insert_all(access.reused_to_add(packer), rows)
  tx.must_change(
    "update {access.runs_to_tally(packer)} set rebuilt = rebuilt + 1 where id = {run_id}"
  )
  Created(find(edit tx, id))
}
