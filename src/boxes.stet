// Opened boxes. Pieces only ever leave one, so all that it holds is of its own print run.
import error
import json { Json }
import sql { Row }
import server/db { Page, Tx }
import server/http { Created }
import server/owned
import server/row
import server/verbs { Verbs }
import ./access { Colleague, Packer }
import ./items { Item }
import ./pieces { Batch, Content }
import ./runs
import ./stock

pub fn add_routes(edit router: http.Router<Text>) {
  router.read("GET /boxes", list_boxes)
  router.query("GET /boxes/:id", show_box)
  router.change("POST /returns", record_return)
}

type Origin = returned | opened

data Summary is Json, Row {
  id: Int,
  run_id: Int,
  origin: Origin,
  request_id: Int?,  // The request that it was opened for.
  added_at: Moment,
  pieces_left: Int,
}

fn summaries() -> sql.Rows<Summary> {
  """
    select b.id, b.run_id, b.origin, b.request_id, b.added_at,
      (select coalesce(sum(l.count), 0)::bigint from {access.lots()} l where l.box_id = b.id)
        as pieces_left
    from {access.boxes()} b
    """
}

// The run's box that has the most left in it, unless all are empty.
pub fn fullest(edit tx: Tx, run_id: Int) -> Int? {
  tx.one<Int>("""
    select id from {summaries()} s where run_id = {run_id} and pieces_left > 0
    order by pieces_left desc, id limit 1
    """)
}

// An empty box is left out.
fn list_boxes(_: Colleague, paging: owned.Wanted<100>) -> Page<Summary> {
  db.page<Summary>(summaries().where("pieces_left > 0"), "id", paging.page())
}

data PieceInBox is Json, Row { piece: Text, count: Int, missing: Int }
data BoxView is Json { box: Summary, contents: List<PieceInBox> }

fn show_box(_: Colleague, edit tx: Tx, id: Int) -> BoxView {
  box = error.found(tx.find<Summary>(summaries(), id))
  contents = tx.all<PieceInBox>("""
    select c.name as piece, coalesce(l.count, 0) as count,
      c.per_copy - coalesce(l.count, 0) as missing
    from {access.contents()} c left join {access.lots()} l on l.box_id = {id} and l.name = c.name
    where c.run_id = {box.run_id} order by c.name
    """)

  BoxView { box, contents }
}

pub data Added is Json, Row { id: Int }

// `unusable` lists what's missing from the copy or damaged. It may be empty, but has to be sent.
data Return is Json { run_id: Int, unusable: List<Item> }

fn record_return(packer: Packer, edit tx: Tx, returned: Return) -> Created<Added> {
  contents = runs.contents_of(edit tx, returned.run_id)
  unusable = items.of_one_copy(returned.unusable, contents)
  box = row.required(tx.execute_one<Added>("""
    insert into {access.boxes_to_add(packer)} (run_id, origin)
    values ({returned.run_id}, 'returned') returning id
    """))

  add_lots(packer, edit tx, box, contents, less: unusable)
  stock.record_written_off(packer, edit tx, box.id, unusable)
  Created(box)
}

// Turns one of a run's sealed copies into an opened box. main.stet claims when this may be called.
pub fn open_sealed(packer: Packer, edit tx: Tx, run_id: Int, request_id: Int) -> Added {
  tx.must_change(
    "update {access.runs_to_tally(packer)} set opened = opened + 1 where id = {run_id}"
  )
  box = row.required(tx.execute_one<Added>("""
    insert into {access.boxes_to_add(packer)} (run_id, origin, request_id)
    values ({run_id}, 'opened', {request_id}) returning id
    """))

  add_lots(packer, edit tx, box, runs.contents_of(edit tx, run_id), less: [])
  box
}

data NewLot is Row { box_id: Int, run_id: Int, name: Text, count: Int }

fn add_lots(packer: Packer, edit tx: Tx, box: Added, contents: [Content], less: [Batch]) {
  missing = Map.of(less, batch => (batch.piece.name, batch.count))
  lots = contents.map(content => {
    piece = content.piece
    count = content.per_copy - (missing.get(piece.name) else 0)
    NewLot { box_id: box.id, run_id: piece.run_id, name: piece.name, count }
  })

  _ = tx.insert_all(access.lots_to_change(packer), lots.filter(lot => lot.count > 0))
}
