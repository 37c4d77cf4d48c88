// The pieces that aren't in a sealed copy: loose spares, and what's left in each opened box.
import error
import json { Json }
import sql { Row }
import server/db { Page, Tx }
import server/http
import server/owned
import server/row_ids
import server/verbs { Verbs }
import ./access { Colleague, Packer }
import ./items { Items }
import ./orders
import ./picking { Lot, Supply, Want }
import ./pieces { Batch }
import ./runs

pub fn add_routes(edit router: http.Router<Text>) {
  router.read("GET /spares", list_spares)
  router.change("POST /spares", receive_spares)
  router.change("POST /write-offs", write_off)
}

fn lots_with_pieces() -> sql.Rows<Lot> { runs.with_labels(access.lots()) }

// Finds the lots for each need. After `first_box` come the loose spares, and then the emptiest
// box, so that the boxes which are nearest to a whole game stay that way.
pub fn wants(edit tx: Tx, needs: [Batch], first_box: Int? = none) -> List<Want> {
  claim if succeeds {
    result.size == needs.size and every at, want in result { want.need == needs[at] }
  }

  (names, counts) = (needs.map(need => need.piece.name), needs.map(need => Int(need.count)))

  // A run's lots of one piece either all fit or all don't. So once they add up to the need, the
  // rest of that run's can't matter, and aren't loaded.
  lots = tx.all<Lot>("""
    select l.* from {lots_with_pieces()} l join (
      select o.id as lot_id, o.is_later, o.pieces, o.needed,
        sum(o.count) over (partition by o.run_id, o.name order by o.is_later, o.pieces, o.box_id)
          - o.count as ahead
      from (
        select l.*, n.needed, (l.box_id = {first_box}) is not true as is_later,
          coalesce(b.pieces, 0) as pieces
        from {access.lots()} l
        join unnest({names}::text[], {counts}::bigint[]) n (name, needed) on n.name = l.name
        left join (select box_id, sum(count) as pieces from {access.lots()} group by box_id) b
          on b.box_id = l.box_id
      ) o
    ) queued on queued.lot_id = l.id
    where queued.ahead < queued.needed
    order by queued.is_later, queued.pieces, l.box_id, l.run_id
    """)

  pair_up(needs, lots)
}

fn pair_up(needs: [Batch], lots: [Lot]) -> List<Want> {
  // No lot is left out, provided that no piece is listed twice.
  claim result.size == needs.size
  claim every at, want in result {
    want.need == needs[at]
      and (needs[..at].any(earlier => earlier.piece.name == want.need.piece.name)
        or want.lots == lots.filter(lot => lot.piece.name == want.need.piece.name))
  }

  var by_name = lots.group_by(lot => lot.piece.name)
  var paired = List<Want>()
  for done, need in needs {
    invariant paired.size == done
    invariant every name: Text {
      needs[..done].any(earlier => earlier.piece.name == name)
        or (by_name.get(name) else []) == lots.filter(lot => lot.piece.name == name)
    }

    paired.push(Want { need, lots: by_name.swap_remove(need.piece.name) else [] })
  }

  paired
}

pub fn take_out(packer: Packer, edit tx: Tx, supplies: [Supply]) {
  lots = access.lots_to_change(packer)
  for supply in supplies {
    for pick in supply.picks {
      if pick.count == pick.lot.count {
        tx.must_change("delete from {lots} where id = {pick.lot.id} and count = {pick.count}")
      } else {
        tx.must_change("update {lots} set count = count - {pick.count} where id = {pick.lot.id}")
      }
    }
  }
}

// Where a packer finds some pieces. With no box, that's among the run's loose spares.
pub data Source is Row { piece: Text, count: Int, run_id: Int, box_id: Int? }
pub Source is Json { writes_null = true }

pub data PickList is Json { picks: List<Source> }

// A piece's name is no secret from anyone who can sign in, so a repeated reply may show it.
pub PickList is row_ids.Searchable { skip picks }

pub fn sources(supplies: [Supply]) -> List<Source> {
  supplies.flat_map(supply => supply.picks.map(pick => {
    lot = pick.lot
    Source {
      piece: lot.piece.name,
      count: pick.count,
      run_id: lot.piece.run_id,
      box_id: lot.box_id,
    }
  }))
}

data Spare is Json, Row { run_id: Int, piece: Text, count: Int }

fn list_spares(_: Colleague, paging: owned.Wanted<1_000>) -> Page<Spare> {
  spares: sql.Rows<Spare> =
    "select run_id, name as piece, count from {access.lots()} where box_id is null"
  db.page<Spare>(spares, "run_id, piece", paging.page())
}

data Delivery is Json { run_id: Int, order_id: Int? = none, pieces: Items }
data DeliveredRow is Row { name: Text, run_id: Int, order_id: Int?, count: Int }

fn receive_spares(packer: Packer, edit tx: Tx, delivery: Delivery) {
  batches = items.of_run(delivery.pieces, runs.contents_of(edit tx, delivery.run_id))
  order_id = delivery.order_id
  if order_id is some(id) { orders.check_delivery(edit tx, id, delivery.run_id) }
  rows = batches.map(batch => {
    DeliveredRow {
      name: batch.piece.name,
      run_id: batch.piece.run_id,
      order_id,
      count: batch.count,
    }
  })

  _ = tx.insert_all(access.delivered_to_add(packer), rows)
  for batch in batches {
    tx.execute("""
      insert into {access.lots_to_change(packer)} (run_id, name, count)
      values ({batch.piece.run_id}, {batch.piece.name}, {batch.count})
      on conflict (run_id, name) where box_id is null
      do update set count = lot.count + excluded.count
      """)
  }

  if order_id is some(id) { orders.close_if_received(packer, edit tx, id) }
}

// Pieces that turned out to be lost or damaged. With no box, they're among the run's loose spares.
data WriteOff is Json { run_id: Int, box_id: Int? = none, pieces: Items }

fn write_off(packer: Packer, edit tx: Tx, gone: WriteOff) {
  batches = items.of_run(gone.pieces, runs.contents_of(edit tx, gone.run_id))
  lots = tx.all<Lot>("""
    select * from {lots_with_pieces()} l
    where l.run_id = {gone.run_id} and l.box_id is not distinct from {gone.box_id}::bigint
    """)

  supplies = pair_up(batches, lots).map(want => picking.supply(want))
  if supplies.find_where(supply => supply.short > 0) is some(at) {
    fail error.conflict("there isn't that much of item {at} there", code: "not_enough")
  }

  take_out(packer, edit tx, supplies)
  record_written_off(packer, edit tx, gone.box_id, batches)
}

data WrittenOffRow is Row { name: Text, run_id: Int, box_id: Int?, count: Int }

// The database refuses to let pieces leave a place unless it's told where they went.
pub fn record_written_off(packer: Packer, edit tx: Tx, box_id: Int?, batches: [Batch]) {
  rows = batches.map(batch => {
    WrittenOffRow { name: batch.piece.name, run_id: batch.piece.run_id, box_id, count: batch.count }
  })

  _ = tx.insert_all(access.written_off_to_add(packer), rows)
}
