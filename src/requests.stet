// Players' requests for pieces, as support staff enter them.
import error
import json { Json }
import sql { Row }
import time { Date }
import server/db { Page, Tx }
import server/http { Created }
import server/owned
import server/row
import server/verbs { Verbs }
import ./access { Colleague, Support }
import ./assuming { Printing }
import ./dates { Day }
import ./items { Item, Items }
import ./pieces { Batch, Label, Piece }
import ./refusals
import ./runs
import ./stock { Source }

pub fn add_routes(edit router: http.Router<Text>) {
  router.read("GET /requests", list_requests)
  router.query("GET /requests/:id", show_request)
  router.change("POST /requests", add_request)
  router.change("POST /requests/:id/cancel", cancel_request)
  router.change("POST /requests/:id/send-by", change_deadline)
}

pub type Status = waiting | filled | canceled
pub Status is Row

pub data Request is Json, Row {
  id: Int,
  run_id: Int,        // The run of the player's copy.
  run_assumed: Bool,  // Whether the service chose that run, because support named none.
  player: Text,
  address: Text,
  note: Text,
  status: Status,
  send_by: Date,
  added_at: Moment,
  closed_at: Moment?,
}

pub data Need is Row { request_id: Int, batch: Batch }

// Each piece that any request asks for.
pub fn all_needs() -> sql.Rows<Need> { runs.with_labels(access.needs()) }

// What a request asks for. Fails with 409 if it has been filled or canceled.
pub fn waiting_needs(edit tx: Tx, id: Int) -> List<Batch> {
  _ = find_waiting(edit tx, id)
  tx.all<Batch>("select * from {all_needs()} n where n.request_id = {id} order by n.name")
}

fn find_waiting(edit tx: Tx, id: Int) -> Request {
  request = find(edit tx, id)
  if request.status != :waiting {
    fail error.conflict("that request is already {request.status}", code: "not_waiting")
  }

  request
}

fn find(edit tx: Tx, id: Int) -> Request {
  tx.find<Request>(access.requests(), id) else fail error.not_found("there's no request {id}")
}

data Filter is http.Query { status: Status? = none }

fn list_requests(_: Colleague, filter: Filter, paging: owned.Wanted<100>) -> Page<Request> {
  var rows = access.requests()
  if filter.status is some(status) { rows = rows.where("status = {status}") }
  db.page<Request>(rows, "id", paging.page())
}

data RequestView is Json { request: Request, pieces: List<Item>, sent: List<Source> }

fn show_request(_: Colleague, edit tx: Tx, id: Int) -> RequestView {
  RequestView {
    request: find(edit tx, id),
    pieces: tx.all<Item>(
      "select name as piece, count from {access.needs()} where request_id = {id} order by name"
    ),
    sent: tx.all<Source>("""
      select name as piece, count, run_id, box_id from {access.sent()}
      where request_id = {id} order by id
      """),
  }
}

type Address = Text
  where not it.is_blank() and it.char_count() <= 1_000, "must have 1 to 1000 characters"

type Note = Text where it.char_count() <= 5_000, "must have at most 5000 characters"

data NewRequest is Json {
  run_id: Int? = none,
  player: Label,
  address: Address,
  note: Note = "",
  pieces: Items,
  send_by: Day? = none,  // The table has the default.
}

data NeedRow is Row { request_id: Int, run_id: Int, name: Text, count: Int }
data Added is Json, Row { id: Int, run_id: Int }

fn add_request(support: Support, edit tx: Tx, new: NewRequest) -> Created<Added> {
  run_id = new.run_id else {
    printings = printings_for(edit tx, new.pieces)
    check_without_run(new, printings)
    assume_run(new, printings)
  }

  needs = items.of_one_copy(new.pieces, runs.contents_of(edit tx, run_id))
  send_by: sql.Fragment<Day> = if new.send_by is some(day) { "{day}" } else { "default" }
  added = row.required(tx.execute_one<Added>("""
    insert into {access.requests_to_enter(support)}
      (run_id, run_assumed, player, address, note, send_by)
    values ({run_id}, {new.run_id is none}, {new.player}, {new.address}, {new.note}, {send_by})
    returning id, run_id
    """))

  rows = needs.map(need => {
    NeedRow { request_id: added.id, run_id, name: need.piece.name, count: need.count }
  })

  _ = tx.insert_all(access.needs_to_enter(support), rows)
  Created(added)
}

// Every run, with the pieces that it has of those asked for.
fn printings_for(edit tx: Tx, asked: [Item]) -> List<Printing> {
  names = asked.map(item => item.piece).filter(name => can_be_stored(name))
  runs.all_with_pieces(edit tx, names).map(each => {
    Printing { run_id: each.run.id, sold: each.run.sold, contents: each.contents }
  })
}

// Postgres refuses a statement that's given a text with a NUL.
fn can_be_stored(text: Str) -> Bool { not text.has('\0') }

// Every 400 has to come before `run_needed`, so this fails now where saving the request would.
fn check_without_run(new: NewRequest, printings: [Printing]) {
  items.check_names(new.pieces, "any print run", name => {
    printings.any(run => run.contents.has(name))
  })

  texts = [new.player, new.address, new.note]
  error.check(texts.all(text => can_be_stored(text)), "a value is invalid")
}

// The run for a request that names none. Fails with 409 if support has to ask the player.
fn assume_run(new: NewRequest, printings: [Printing]) -> Int {
  claim if succeeds {
    last assuming.choose(asked, _) returned :assume(run_id)
      and asked == new.pieces
      and result == run_id
  }

  match assuming.choose(new.pieces, printings) {
    :assume(run_id) => run_id
    :no_run => fail run_needed("no run that has sold copies holds all of that in one copy")
    :ambiguous(one, other) => fail run_needed(difference(one, other))
  }
}

fn run_needed(why: Str) -> error.Error {
  refusal = error.conflict("the player's run can't be assumed", code: "run_needed")
  refusals.quoting(refusal, "ask the player which print run they have, since {why}")
}

// Says what to look for, since the player may know that and not their run.
fn difference(one: Piece, other: Piece) -> Text {
  (what, first, second) = if one.design != other.design {
    ("design", one.design, other.design)
  } else {
    ("backs", one.card_backs, other.card_backs)
  }

  "\"{one.name}\" has the {what} \"{first}\" in run {one.run_id}, "
    + "but \"{second}\" in run {other.run_id}"
}

data Deadline is Json { send_by: Day }

fn change_deadline(support: Support, edit tx: Tx, id: Int, deadline: Deadline) {
  _ = find_waiting(edit tx, id)
  tx.must_change(
    "update {access.requests_to_enter(support)} set send_by = {deadline.send_by} where id = {id}"
  )
}

fn cancel_request(support: Support, edit tx: Tx, id: Int) {
  _ = find_waiting(edit tx, id)
  tx.must_change("""
    update {access.requests_to_enter(support)} set status = 'canceled', closed_at = now()
    where id = {id}
    """)
}
