// The waiting requests, by earliest deadline and then oldest, and which of them are on order.
import json { Json }
import sql { Row }
import time { Date }
import server/db { Page, Tx }
import server/http
import server/owned
import server/verbs { Verbs }
import ./access { Colleague }
import ./dates
import ./items { Item }
import ./orders
import ./pieces { Part, Piece, Totals }
import ./planning { Action, Outlook }
import ./promises { Arrival, Situation, Waiting }
import ./queue_actions
import ./requests { Need, Request }
import ./runs
import ./totals

pub fn add_routes(edit router: http.Router<Text>) { router.query("GET /queue", list_queue) }

data Entry is Json {
  id: Int,
  run_id: Int,
  player: Text,
  pieces: List<Item>,
  send_by: Date,
  overdue: Bool,
  action: Action,
  expected: Date?,
}

fn list_queue(_: Colleague, edit tx: Tx, paging: owned.Wanted<100>) -> Page<Entry> {
  page =
    tx.page<Request>(access.requests().where("status = 'waiting'"), "send_by, id", paging.page())
  ids = page.items.map(request => request.id)
  needs = tx.all<Need>("""
    select * from {requests.all_needs()} n where n.request_id = any({ids}) order by n.name
    """)
    .group_by(need => need.request_id)

  (today, days) = (dates.today(edit tx), expected_days(edit tx))
  (stock, sealed) = (totals.in_stock(edit tx), totals.in_sealed_copies(edit tx))
  entries = page.items.map(request => {
    batches = needs[request.id].map(need => need.batch)
    expected = days.get(request.id)
    Entry {
      id: request.id,
      run_id: request.run_id,
      player: request.player,
      pieces: batches.map(batch => Item { piece: batch.piece.name, count: batch.count }),
      send_by: request.send_by,
      overdue: request.send_by < today,
      action: queue_actions.action_for(batches, stock, sealed, is_on_order: expected is not none),
      expected,
    }
  })

  Page { items: entries, next: page.next }
}

// The request has to be waiting.
pub fn outlook_for(edit tx: Tx, id: Int) -> Outlook {
  Numbered { situation, ids, parts } = load(edit tx) else {
    // With nothing on order, deadlines make no difference to what's lacking.
    return Outlook { lacking: totals.excess(totals.waiting(edit tx), totals.in_stock(edit tx)) }
  }

  at = ids.find(id) else panic("the request is waiting")
  var lacking = Totals()
  for part, count in situation.lacking() { lacking[parts[part]] = count }

  days = situation.expected_days()
  Outlook {
    expected: days[at].map(day => Date.from_day_number(day)),
    coming: Set.of(situation.coming(situation.queue[at], days[..at]).map(part => parts[part])),
    lacking,
  }
}

// The day that each request is expected, by id, if it's on order.
fn expected_days(edit tx: Tx) -> Map<Int, Date> {
  Numbered { situation, ids, .. } = load(edit tx) else return Map()
  var days = Map<Int, Date>()
  for at, day in situation.expected_days() {
    if day is some(number) { days[ids[at]] = Date.from_day_number(number) }
  }

  days
}

// `ids` has the situation's requests in their order, and `parts` has its parts by their numbers.
data Numbered { situation: Situation, ids: List<Int>, parts: List<Part> }

// The whole queue is slow to load, so this is none if nothing is on order.
fn load(edit tx: Tx) -> Numbered? {
  var numbers = Map<Part, Int>()
  arrivals = arrivals_of(edit tx, edit numbers)
  if arrivals.is_empty() { return none }

  queue = waiting(edit tx, edit numbers)
  var stock = Map<Int, Size>()
  for part, count in totals.in_stock(edit tx) {
    if numbers.get(part) is some(number) { stock[number] = count }
  }

  today = dates.today(edit tx).day_number()
  Numbered {
    situation: Situation { today, queue: queue.values(), stock, arrivals },
    ids: queue.keys(),
    parts: numbers.keys(),
  }
}

// Numbers the parts in the order that they're met.
fn number_of(piece: Piece, edit numbers: Map<Part, Int>) -> Int {
  numbers.get_or_insert(piece.part(), numbers.size)
}

// These have a row for each piece of a run, so that its labels are loaded just once.
data OrderedByName is Row { run_id: Int, name: Text, dues: List<Date>, counts: List<Size> }
data Ordered is Row { piece: Piece, dues: List<Date>, counts: List<Size> }

fn ordered_pieces() -> sql.Rows<Ordered> {
  by_name: sql.Rows<OrderedByName> = """
    select run_id, name, array_agg(due) as dues, array_agg(count) as counts
    from {orders.outstanding()} o group by run_id, name
    """
  runs.with_labels(by_name)
}

fn arrivals_of(edit tx: Tx, edit numbers: Map<Part, Int>) -> List<Arrival> {
  var arrivals = List<Arrival>()
  for row in tx.all<Ordered>("select * from {ordered_pieces()} o") {
    part = number_of(row.piece, edit numbers)
    for at, due in row.dues {
      arrivals.push(Arrival { part, day: due.day_number(), count: row.counts[at] })
    }
  }

  arrivals
}

// These too have a row for each piece of a run.
data AskedByName is Row { run_id: Int, name: Text, request_ids: List<Int>, counts: List<Size> }
data Asked is Row { piece: Piece, request_ids: List<Int>, counts: List<Size> }

fn asked_pieces() -> sql.Rows<Asked> {
  by_name: sql.Rows<AskedByName> = """
    select n.run_id, n.name, array_agg(r.id) as request_ids, array_agg(n.count) as counts
    from {access.needs()} n join {access.requests()} r on r.id = n.request_id
    where r.status = 'waiting' group by n.run_id, n.name
    """
  runs.with_labels(by_name)
}

data WaitingRow is Row { id: Int, send_by: Date }

// The queue, by id and in its order.
fn waiting(edit tx: Tx, edit numbers: Map<Part, Int>) -> Map<Int, Waiting> {
  in_order = tx.all<WaitingRow>(
    "select id, send_by from {access.requests()} where status = 'waiting' order by send_by, id"
  )

  var queue = Map.of(in_order, request => {
    (request.id, Waiting { send_by: request.send_by.day_number(), needs: Map() })
  })

  for row in tx.all<Asked>("select * from {asked_pieces()} n") {
    part = number_of(row.piece, edit numbers)
    for at, id in row.request_ids { queue[id].needs[part] = row.counts[at] }
  }

  queue
}
