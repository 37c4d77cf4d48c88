// The pieces that aren't in a sealed copy: loose spares, and what's left in each opened box.
import json { Json }
import sql { Row }
import server/db { Page, Tx }
import server/http
import server/owned
import server/verbs { Verbs }
import ./access { Colleague, Packer }
import ./items { Items }
import ./runs

pub fn add_routes(edit router: http.Router<Text>) {
  router.read("GET /spares", list_spares)
  router.change("POST /spares", receive_spares)
}

data Spare is Json, Row { run_id: Int, piece: Text, count: Int }

fn list_spares(_: Colleague, paging: owned.Wanted<1_000>) -> Page<Spare> {
  spares: sql.Rows<Spare> =
    "select run_id, name as piece, count from {access.lots()} where box_id is null"
  db.page<Spare>(spares, "run_id, piece", paging.page())
}

data Delivery is Json { run_id: Int, pieces: Items }

fn receive_spares(packer: Packer, edit tx: Tx, delivery: Delivery) {
  for batch in items.of_run(delivery.pieces, runs.contents_of(edit tx, delivery.run_id)) {
    tx.execute("""
      insert into {access.lots_to_change(packer)} (run_id, name, count)
      values ({batch.piece.run_id}, {batch.piece.name}, {batch.count})
      on conflict (run_id, name) where box_id is null
      do update set count = lot.count + excluded.count
      """)
  }
}
