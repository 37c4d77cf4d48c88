// No route should send these statements. They show that the database refuses them if one does.
import error
import keys
import sql
import server/scenarios
import server/test_db
import ./studio { ask, print_run, test_keys, with_server }

with scenarios, Keys, keys.KeyChecks = test_keys()

// Runs the statements in one transaction, and says whether it committed.
fn commits(statements: [Sql]) -> Bool {
  with db.Pool = db.new_pool(), db.Db = test_db.of_scene() {
    db.transaction(
      tx => for statement in statements { tx.execute(db.unchecked(statement)) }
    ) catch error.Error(_) {
      return false
    }

    true
  }
}

test "the database refuses a card with other backs, and too few or too many" {
  with_server(() => {
    _ = [print_run("first"), print_run("teal backs", backs: "teal"), print_run("reprint")]
    _ = ask(1, [("dragon", 2)])
    close: Sql = "update request set status = 'filled', closed_at = now()"
    teal: Sql = "insert into sent (request_id, name, run_id, count) values (1, 'dragon', 2, 1)"
    blue: Sql = "insert into sent (request_id, name, run_id, count) values (1, 'dragon', 3, 1)"
    expect not commits([close, blue, teal])
    expect not commits([close, blue]) and not commits([close, blue, blue, blue])
    expect not commits([blue, blue])
    expect commits([close, blue, blue])
    expect not commits([
      "delete from sent",
      "update request set status = 'waiting', closed_at = null",
    ])
  })
}

test "the database refuses an opened box that isn't whole, or doesn't cost one copy" {
  with_server(() => {
    _ = ask(print_run("first", sealed: 1), [("die", 1)])
    tally: Sql = "update print_run set opened = opened + 1"
    box: Sql = "insert into box (id, run_id, origin, request_id) values (7, 1, 'opened', 1)"
    lots: Sql =
      "insert into lot (box_id, run_id, name, count) select 7, 1, name, per_copy from content"
    expect not commits([box, lots]) and not commits([tally])
    expect not commits([tally, box, lots, "delete from lot where name = 'die'"])
    expect not commits([tally, box, lots, "update lot set count = 2 where name = 'die'"])
    expect commits([tally, box, lots])
    expect not commits(["update print_run set sold = 1"])
    expect not commits(["update lot set count = count - 9"])
  })
}

test "the database refuses a rebuilt game that isn't whole, or has other backs" {
  with_server(() => {
    _ = [print_run("first"), print_run("teal backs", backs: "teal")]
    tally: Sql = "update print_run set rebuilt = rebuilt + 1 where id = 1"
    game: Sql = "insert into rebuild (id, run_id) values (7, 1)"
    parts: Sql = """
      insert into reused (rebuild_id, run_id, name, count)
      select 7, 1, name, per_copy from content where run_id = 1
      """
    expect not commits([tally]) and not commits([game, parts])
    expect not commits([tally, game, parts, "delete from reused where name = 'die'"])
    expect not commits([tally, game, parts, "update reused set run_id = 2 where name = 'dragon'"])
    expect commits([tally, game, parts, "update reused set run_id = 2 where name = 'die'"])
  })
}
