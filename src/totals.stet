// Stock and demand, added up across the runs whose pieces are interchangeable.
import sql { Row }
import server/db { Tx }
import ./access
import ./orders
import ./pieces { Piece, Totals, count_of }
import ./runs

data Subtotal is Row { run_id: Int, name: Text, count: Int }
data PieceTotal is Row { piece: Piece, count: Size }

fn by_part(edit tx: Tx, subtotals: sql.Rows<Subtotal>) -> Totals {
  labeled: sql.Rows<PieceTotal> = runs.with_labels(subtotals)
  rows = tx.all<PieceTotal>("select * from {labeled} s")
  var totals = Totals()
  for row in rows { totals.get_or_insert(row.piece.part(), 0) += row.count }
  totals
}

// Loose spares and opened boxes together.
pub fn in_stock(edit tx: Tx) -> Totals {
  by_part(
    edit tx,
    "select run_id, name, sum(count)::bigint as count from {access.lots()} group by run_id, name",
  )
}

// What opening every sealed copy would add.
pub fn in_sealed_copies(edit tx: Tx) -> Totals {
  by_part(edit tx, """
    select c.run_id, c.name, c.per_copy * r.sealed as count
    from {access.contents()} c join {access.runs()} r on r.id = c.run_id where r.sealed > 0
    """)
}

// What the waiting requests ask for.
pub fn waiting(edit tx: Tx) -> Totals {
  by_part(edit tx, """
    select n.run_id, n.name, sum(n.count)::bigint as count
    from {access.needs()} n join {access.requests()} r on r.id = n.request_id
    where r.status = 'waiting' group by n.run_id, n.name
    """)
}

// What's outstanding on orders, late or not.
pub fn on_order(edit tx: Tx) -> Totals {
  by_part(edit tx, """
    select run_id, name, sum(count)::bigint as count from {orders.outstanding()} o
    group by run_id, name
    """)
}

data BoxOfRun is Row { id: Int, run_id: Int }

// The boxes that have at least three quarters of their pieces.
fn nearly_whole_boxes() -> sql.Rows<BoxOfRun> {
  """
    select held.id, held.run_id
    from (select box_id as id, run_id, sum(count) as pieces from {access.lots()}
      where box_id is not null group by box_id, run_id) held
    join (select run_id, sum(per_copy) as pieces from {access.contents()} group by run_id) whole
      on whole.run_id = held.run_id
    where 4 * held.pieces >= 3 * whole.pieces
    """
}

pub fn missing_from_nearly_whole_boxes(edit tx: Tx) -> Totals {
  by_part(edit tx, """
    select c.run_id, c.name, sum(c.per_copy - coalesce(l.count, 0))::bigint as count
    from {nearly_whole_boxes()} b
    join {access.contents()} c on c.run_id = b.run_id
    left join {access.lots()} l on l.box_id = b.id and l.name = c.name
    group by c.run_id, c.name
    """)
}

pub fn outside_nearly_whole_boxes(edit tx: Tx) -> Totals {
  by_part(edit tx, """
    select l.run_id, l.name, sum(l.count)::bigint as count
    from {access.lots()} l left join {nearly_whole_boxes()} b on b.id = l.box_id
    where b.id is null group by l.run_id, l.name
    """)
}

// How far `more` exceeds `less`, for the parts where it does.
pub fn excess(more: Totals, less: Totals) -> Totals {
  var left = Totals()
  for part, count in more {
    difference = count - count_of(less, part)
    if difference > 0 { left[part] = difference }
  }

  left
}
