// Spares that have been ordered. They aren't stock until they're delivered.
import error
import json { Json }
import sql { Row }
import time { Date }
import server/db { Page, Tx }
import server/http { Created }
import server/owned
import server/row
import server/verbs { Verbs }
import ./access { Colleague, Manager, Packer }
import ./dates { Day }
import ./items { Items }
import ./runs

pub fn add_routes(edit router: http.Router<Text>) {
  router.query("GET /orders", list_orders)
  router.query("GET /orders/:id", show_order)
  router.change("POST /orders", add_order)
  router.change("POST /orders/:id/reschedule", reschedule)
  router.change("POST /orders/:id/cancel", cancel_order)
}

type Status = open | received | canceled
Status is Row

data Order is Json, Row { id: Int, run_id: Int, due: Date, status: Status, late: Bool }

fn as_of(today: Date) -> sql.Rows<Order> {
  "select id, run_id, due, status, status = 'open' and due < {today} as late from {access.orders()}"
}

fn find(edit tx: Tx, id: Int) -> Order {
  today = dates.today(edit tx)
  tx.find<Order>(as_of(today), id) else fail error.not_found("there's no order {id}")
}

fn Order.check_open(self) {
  if @status != :open {
    fail error.conflict("that order is already {@status}", code: "not_open")
  }
}

data Filter is http.Query { status: Status? = none }

fn list_orders(
  _: Colleague,
  edit tx: Tx,
  filter: Filter,
  paging: owned.Wanted<100>,
) -> Page<Order> {
  var rows = as_of(dates.today(edit tx))
  if filter.status is some(status) { rows = rows.where("status = {status}") }
  tx.page<Order>(rows, "id", paging.page())
}

data Line is Row {
  order_id: Int,
  run_id: Int,
  name: Text,
  due: Date,
  status: Status,
  ordered: Int,
  received: Int,
  outstanding: Int,
}

// Each piece of every order. What's received is read from the deliveries, so it did go into stock.
fn lines() -> sql.Rows<Line> {
  """
    select l.order_id, l.run_id, l.name, o.due, o.status, l.count as ordered, d.received,
      case when o.status = 'open' then greatest(l.count - d.received, 0) else 0 end as outstanding
    from {access.ordered()} l join {access.orders()} o on o.id = l.order_id
    cross join lateral (
      select coalesce(sum(count), 0)::bigint as received from {access.delivered()}
      where order_id = l.order_id and name = l.name) d
    """
}

pub data Outstanding is Row { run_id: Int, name: Text, due: Date, count: Int }

// What's still to come of each piece of each order, late or not.
pub fn outstanding() -> sql.Rows<Outstanding> {
  """
    select run_id, name, due, outstanding as count from {lines()} l
    where status = 'open' and outstanding > 0
    """
}

data LineView is Json, Row { piece: Text, ordered: Int, received: Int, outstanding: Int }
data OrderView is Json { order: Order, pieces: List<LineView> }

fn show_order(_: Colleague, edit tx: Tx, id: Int) -> OrderView {
  OrderView {
    order: find(edit tx, id),
    pieces: tx.all<LineView>("""
      select name as piece, ordered, received, outstanding from {lines()} l
      where order_id = {id} order by name
      """),
  }
}

data NewOrder is Json { run_id: Int, due: Day, pieces: Items }
data OrderedRow is Row { order_id: Int, run_id: Int, name: Text, count: Int }
data Added is Json, Row { id: Int }

fn add_order(manager: Manager, edit tx: Tx, new: NewOrder) -> Created<Added> {
  batches = items.of_run(new.pieces, runs.contents_of(edit tx, new.run_id))
  added = row.required(tx.execute_one<Added>("""
    insert into {access.orders_to_manage(manager)} (run_id, due) values ({new.run_id}, {new.due})
    returning id
    """))

  rows = batches.map(batch => {
    OrderedRow {
      order_id: added.id,
      run_id: new.run_id,
      name: batch.piece.name,
      count: batch.count,
    }
  })

  _ = tx.insert_all(access.ordered_to_add(manager), rows)
  Created(added)
}

data Schedule is Json { due: Day }

fn reschedule(manager: Manager, edit tx: Tx, id: Int, schedule: Schedule) {
  find(edit tx, id).check_open()
  tx.must_change(
    "update {access.orders_to_manage(manager)} set due = {schedule.due} where id = {id}"
  )
}

fn cancel_order(manager: Manager, edit tx: Tx, id: Int) {
  find(edit tx, id).check_open()
  tx.must_change(
    "update {access.orders_to_manage(manager)} set status = 'canceled' where id = {id}"
  )
}

// Fails unless spares of this run may be delivered to the order.
pub fn check_delivery(edit tx: Tx, id: Int, run_id: Int) {
  order = find(edit tx, id)
  if order.run_id != run_id {
    fail error.conflict("that order is for print run {order.run_id}", code: "wrong_run")
  }

  order.check_open()
}

pub fn close_if_received(packer: Packer, edit tx: Tx, id: Int) {
  tx.execute("""
    update {access.orders_to_receive(packer)} set status = 'received'
    where id = {id}
      and not exists (select 1 from {lines()} l where l.order_id = {id} and l.outstanding > 0)
    """)
}
