// Helpers for the tests that run the real server beside an empty database.
import json
import keys { FakeKeys }
import sql
import time
import server/db { Schema }
import server/scenarios { Reply, TestClient, as_user }
import server/test_db
import ./database
import ./main
import ./pieces { Kind }

const admin_token: Str = "the admin's token for tests"

// The test database accepts any client, so its password is empty.
pub fn test_keys() -> FakeKeys {
  FakeKeys.with_keys([("DATABASE_URL", "".bytes), ("ADMIN_TOKEN", admin_token.bytes)])
}

pub fn with_server(scene: fn()) { test_db.run(main.main, database.Migrations.steps, scene) }

// Builds that a database may be upgraded from, and how many of the migrations each had.
pub table OlderBuild                   | migrations: Size {
  without_deliveries_or_write_offs     | 17
  without_check_for_admin_token        | 28
  without_check_for_no_break_spaces    | 28
  without_deadlines                    | 39
  without_assumed_runs                 | 47
  without_check_for_printed_runs       | 48
  without_check_for_control_characters | 48
}

// Like `with_server`, on a database where that build has saved the rows.
pub fn with_upgrade_from(build: OlderBuild, rows: Sql, scene: fn()) {
  test_db.run(main.main, database.Migrations.steps[..build.migrations], inserts: [rows], scene)
}

// The first column of each row that the query finds.
pub fn stored(query: Sql) -> List<Text> { test_db.rows(query).map(row => row[0] else "null") }

pub fn with_token(name: Str, token: Str) -> TestClient {
  as_user(name).with_header("authorization", "Bearer {token}")
}

pub fn manager() -> TestClient { with_token("admin", admin_token) }

pub fn is_refused(reply: Reply, status: Int, code: Str) -> Bool {
  reply.status() == status and reply.text_at("code") == code
}

pub fn hire(name: Str, role: Str) -> TestClient {
  body = json.object().text("name", name).text("role", role).finish()
  id = manager().post("/accounts", body).int_at("id")
  with_token(name, manager().post("/accounts/{id}/token", "").text_at("token"))
}

// A line of a run's contents.
pub fn content_json(piece: Str, kind: Kind = :card, design: Str? = none, count: Int = 1) -> Text {
  line = json.object().text("piece", piece).put("kind", kind).int("count", count)
  if design is some(given) { line.text("design", given).finish() } else { line.finish() }
}

// Each of `contents` is JSON.
pub fn enter_run(name: Str, backs: Str, contents: [Text], by: TestClient = manager()) -> Reply {
  body = json.object().text("name", name).text("card_backs", backs)
  by.post("/runs", body.raw("contents", "[{contents.join(",")}]").finish())
}

// Adds a run of the tests' game, which has 2 dragon cards, 1 die and 5 coins. Returns its id.
pub fn print_run(name: Str, sealed: Int = 0, backs: Str = "blue", coins: Str = "original") -> Int {
  run_of([("dragon", 2), ("die", 1), ("coin", 5)], name, sealed, backs, coins)
}

// Like `print_run`, with other numbers of those pieces in a copy.
pub fn run_of(
  pieces: Pieces,
  name: Str,
  sealed: Int = 0,
  backs: Str = "blue",
  coins: Str = "original",
) -> Int {
  contents = pieces.map(((piece, count)) => {
    kind: Kind = if piece is "dragon" | "elf" { :card } else { :component }
    content_json(
      piece,
      kind,
      design: if piece == "coin" { coins } else { "original" },
      count: count,
    )
  })

  id = enter_run(name, backs, contents).int_at("id")
  if sealed > 0 { expect move_copies(id, "received", sealed).status() == 200 }
  id
}

// Like `print_run`, for a run that was printed but has no copies left.
pub fn sold_out_run(name: Str, backs: Str = "blue") -> Int {
  id = print_run(name, sealed: 1, backs: backs)
  expect move_copies(id, "sold", 1).status() == 200
  id
}

pub fn move_copies(run: Int, event: Str, count: Int, by: TestClient = manager()) -> Reply {
  by.post("/runs/{run}/copies", json.object().text("event", event).int("count", count).finish())
}

pub fn sealed_copies(run: Int) -> Int { manager().get("/runs/{run}").int_at("run.sealed") }

// Pieces and their counts, as in [("die", 1)].
pub type Pieces = [(Str, Int)]

pub fn pieces_json(pieces: Pieces) -> Text {
  objects =
    pieces.map(((piece, count)) => json.object().text("piece", piece).int("count", count).finish())
  "[{objects.join(",")}]"
}

pub fn deliver(run: Int, pieces: Pieces, by: TestClient = manager()) -> Reply {
  by.post("/spares", "\{\"run_id\":{run},\"pieces\":{pieces_json(pieces)}}")
}

pub fn take_back(run: Int, unusable: Pieces, by: TestClient = manager()) -> Reply {
  by.post("/returns", "\{\"run_id\":{run},\"unusable\":{pieces_json(unusable)}}")
}

// What's left in a box of each of its run's pieces, as in "4 coin, 0 die, 2 dragon".
pub fn held_in(box: Int) -> Text {
  reply = manager().get("/boxes/{box}")
  lines = List.filled_by(Size(reply.int_at("contents.size")), at => {
    "{reply.int_at("contents.{at}.count")} {reply.text_at("contents.{at}.piece")}"
  })

  lines.join(", ")
}

// With no `run`, the body names none. `fields` are added to it, or take the place of the usual
// ones, and their values are JSON.
pub fn try_to_ask(
  run: Int?,
  pieces: Pieces,
  fields: [(Str, Str)] = [],
  by: TestClient = manager(),
) -> Reply {
  var body = json.object().raw("pieces", pieces_json(pieces))
  if run is some(id) { body = body.int("run_id", id) }
  for (name, value) in fields { body = body.raw(name, value) }
  for (name, usual) in [("player", "Robin"), ("address", "1 Elm Row")] {
    if not fields.any(((given, _)) => given == name) { body = body.text(name, usual) }
  }

  by.post("/requests", body.finish())
}

// Enters a request, and returns its id.
pub fn ask(run: Int, pieces: Pieces) -> Int { try_to_ask(run, pieces).int_at("id") }

pub fn plan_for(request: Int) -> Reply { manager().get("/requests/{request}/plan") }

// What a request's plan says to open, each as in "2 of run 3".
pub fn to_open(request: Int) -> List<Text> {
  plan = plan_for(request)
  List.filled_by(Size(plan.int_at("open.size")), at => {
    "{plan.int_at("open.{at}.copies")} of run {plan.int_at("open.{at}.run_id")}"
  })
}

pub fn send_out(request: Int, by: TestClient = manager()) -> Reply {
  by.post("/requests/{request}/fill", "")
}

// A reply's picks, each as in "2 coin of run 1, box 3" or "1 die of run 1, loose".
pub fn picks_in(reply: Reply, field: Str = "picks") -> List<Text> {
  List.filled_by(Size(reply.int_at("{field}.size")), at => {
    pick = "{field}.{at}"
    box = reply.json_at("{pick}.box_id")
    place = if box == "null" { "loose" } else { "box {box}" }
    what = "{reply.int_at("{pick}.count")} {reply.text_at("{pick}.piece")}"
    "{what} of run {reply.int_at("{pick}.run_id")}, {place}"
  })
}

pub fn unseal(request: Int, run: Int, by: TestClient = manager()) -> Reply {
  by.post("/requests/{request}/open", json.object().int("run_id", run).finish())
}

pub fn discard(run: Int, box: Int?, pieces: Pieces) -> Reply {
  manager().post(
    "/write-offs",
    """
      \{"run_id": {run}, "box_id": {json.encode(box)}, "pieces": {pieces_json(pieces)}}
      """,
  )
}

pub fn reassemble(run: Int, by: TestClient = manager()) -> Reply {
  by.post("/rebuilds", json.object().int("run_id", run).finish())
}

// A scene begins on day 0.
pub fn day(number: Int) -> Text {
  "{time.Date { year: 2027, month: 3, day: 1 }.plus_days(number) else panic("it's a near day")}"
}

// JSON values that no route may take for a date.
pub const not_dates: List<Text> = [
  `"2027-02-30"`,
  `"2027-3-1"`,
  `"20270301"`,
  `"2027-03-01T00:00:00Z"`,
  `" 2027-03-01"`,
  `"today"`,
  `"infinity"`,
  `"0000-01-01"`,
  `"10000-01-01"`,
  `""`,
  `20270301`,
]

pub fn set_deadline(request: Int, send_by: Str, by: TestClient = manager()) -> Reply {
  by.post("/requests/{request}/send-by", json.object().text("send_by", send_by).finish())
}

pub fn deadline_of(request: Int) -> Text {
  manager().get("/requests/{request}").text_at("request.send_by")
}

pub fn try_to_order(run: Int, due: Str, pieces: Pieces, by: TestClient = manager()) -> Reply {
  by.post("/orders", "\{\"run_id\":{run},\"due\":\"{due}\",\"pieces\":{pieces_json(pieces)}}")
}

// Enters an order, and returns its id.
pub fn order(run: Int, due: Str, pieces: Pieces) -> Int {
  try_to_order(run, due, pieces).int_at("id")
}

pub fn move_order(id: Int, due: Str, by: TestClient = manager()) -> Reply {
  by.post("/orders/{id}/reschedule", json.object().text("due", due).finish())
}

pub fn call_off(id: Int, by: TestClient = manager()) -> Reply { by.post("/orders/{id}/cancel", "") }

pub fn deliver_to(id: Int, run: Int, pieces: Pieces, by: TestClient = manager()) -> Reply {
  by.post("/spares", "\{\"run_id\":{run},\"order_id\":{id},\"pieces\":{pieces_json(pieces)}}")
}
