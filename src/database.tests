// No route should send these statements. They show that the database refuses them if one does. Each
// names the rule that it breaks, so that one rule can't hide the loss of another.
import error
import keys
import sql
import server/scenarios
import server/test_db
import ./studio { ask, deliver, manager, print_run, take_back, test_keys, with_server }

with scenarios, Keys, keys.KeyChecks = test_keys()

// Runs the statements in one transaction, and returns the rule or constraint that refused it.
fn refusal(statements: [Sql]) -> Text? {
  with db.Pool = db.new_pool(), db.Db = test_db.of_scene() {
    db.transaction(
      tx => for statement in statements { tx.execute(db.unchecked(statement)) }
    ) catch error.Error(e) {
      detail = "{e.detail()}"
      return (detail.words().last() else "").trim_suffix(")")
    }

    none
  }
}

test "the database refuses a card with other backs, and too few or too many" {
  with_server(() => {
    _ = [print_run("first"), print_run("teal backs", backs: "teal"), print_run("reprint")]
    _ = ask(1, [("dragon", 2)])
    close: Sql = "update request set status = 'filled', closed_at = now()"
    teal: Sql = "insert into sent (request_id, name, run_id, count) values (1, 'dragon', 2, 1)"
    blue: Sql = "insert into sent (request_id, name, run_id, count) values (1, 'dragon', 3, 1)"
    expect refusal([close, blue, teal]) == "sent_piece_fits"
    expect refusal([close, blue]) == "sent_what_was_asked"
    expect refusal([close, blue, blue, blue]) == "sent_what_was_asked"
    expect refusal([blue, blue]) == "sent_what_was_asked"
    expect refusal([close, blue, blue]) is none
    expect refusal(["delete from sent", "update request set status = 'waiting', closed_at = null"])
      == "closed_request_stays_closed"
  })
}

// These open box 7, of the first run, for the first request.
const tally_opened: Sql = "update print_run set opened = opened + 1 where id = 1"
const add_box: Sql = "insert into box (id, run_id, origin, request_id) values (7, 1, 'opened', 1)"
const add_lots: Sql = """
  insert into lot (box_id, run_id, name, count)
  select 7, 1, name, per_copy from content where run_id = 1
  """

test "the database refuses an opened box that isn't whole, or doesn't cost one copy" {
  with_server(() => {
    _ = ask(print_run("first", sealed: 1), [("die", 1)])
    expect refusal([add_box, add_lots]) == "opened_box_costs_one_copy"
    expect refusal([tally_opened]) == "opened_box_costs_one_copy"
    expect refusal([tally_opened, add_box, add_lots, "delete from lot where name = 'die'"])
      == "opened_box_is_whole"
    expect refusal([tally_opened, add_box, add_lots, "update lot set count = 2 where name = 'die'"])
      == "opened_box_is_whole"
    expect refusal([tally_opened, add_box, add_lots]) is none
    expect refusal(["update print_run set sold = 1"]) == "print_run_sealed_check"
    expect refusal(["update lot set count = count - 9"]) == "lot_count_check"
  })
}

test "the database refuses to open a copy if all the stock that fits is enough" {
  with_server(() => {
    first = print_run("first", sealed: 1)
    (teal, metal) = (print_run("teal backs", backs: "teal"), print_run("metal", coins: "metal"))
    _ = ask(first, [("dragon", 2), ("coin", 2)])
    _ = take_back(teal, [("coin", 4)])
    _ = take_back(metal, [("dragon", 1)])

    // Each box has just one of each that fits, so it takes a spare of both to fill the request.
    (has_dragon, has_coin) = (each(true, false), each(true, false))
    if has_dragon { _ = deliver(first, [("dragon", 1)]) }
    if has_coin { _ = deliver(first, [("coin", 1)]) }
    expect refusal([tally_opened, add_box, add_lots])
      == if has_dragon and has_coin { "opened_box_is_needed" } else { none }
  })
}

test "the database refuses to open a copy that has nothing that the player lacks" {
  with_server(() => {
    _ = print_run("teal backs, metal coins", sealed: 1, backs: "teal", coins: "metal")
    theirs = print_run("theirs")
    _ = ask(theirs, [("dragon", 1), ("coin", 1), ("die", 1)])
    _ = ask(theirs, [("die", 1)])
    _ = deliver(theirs, [("die", 1)])
    expect refusal([tally_opened, add_box, add_lots]) == "opened_box_is_needed"
  })
}

test "the database refuses to open a copy for a request that isn't waiting" {
  with_server(() => {
    request = ask(print_run("first", sealed: 1), [("die", 1)])
    _ = manager().post("/requests/{request}/cancel", "")
    expect refusal([tally_opened, add_box, add_lots]) == "opened_box_is_needed"
  })
}

test "the database refuses a rebuilt game that isn't whole, or has other backs" {
  with_server(() => {
    _ = [print_run("first"), print_run("teal backs", backs: "teal")]
    tally: Sql = "update print_run set rebuilt = rebuilt + 1 where id = 1"
    game: Sql = "insert into rebuild (id, run_id) values (7, 1)"
    parts: Sql = """
      insert into reused (rebuild_id, run_id, name, count)
      select 7, 1, name, per_copy from content where run_id = 1
      """
    expect refusal([tally]) == "rebuild_adds_one_copy"
    expect refusal([game, parts]) == "rebuild_adds_one_copy"
    expect refusal([tally, game, parts, "delete from reused where name = 'die'"])
      == "rebuilt_game_is_whole"
    expect refusal([tally, game, parts, "update reused set run_id = 2 where name = 'dragon'"])
      == "rebuilt_game_is_whole"
    expect refusal([tally, game, parts, "update reused set run_id = 2 where name = 'die'"]) is none
  })
}
