// No route should send these statements. They show that the database refuses them if one does. Each
// names the rule that it breaks, so that one rule can't hide the loss of another.
import error
import keys
import sql
import server/scenarios
import server/test_db
import ./studio {
  ask, call_off, day, deadline_of, deliver, held_in, is_refused, manager, move_copies, order,
  pieces_json, plan_for, print_run, reassemble, sealed_copies, send_out, sold_out_run, stored,
  take_back, test_keys, try_to_ask, unseal, with_server, with_upgrade_from,
}

with scenarios, Keys, keys.KeyChecks = test_keys()

// Runs the statements in one transaction, and returns the rule or constraint that refused it.
fn refusal(statements: [Sql]) -> Text? {
  with db.Pool = db.new_pool(), db.Db = test_db.of_scene() {
    db.transaction(
      tx => for statement in statements { tx.execute(db.unchecked(statement)) }
    ) catch error.Error(e) {
      detail = "{e.detail()}"
      return (detail.words().last() else "").trim_suffix(")")
    }

    none
  }
}

const close: Sql = "update request set status = 'filled', closed_at = now()"
const tally_rebuilt: Sql = "update print_run set rebuilt = rebuilt + 1 where id = 1"
const add_game: Sql = "insert into rebuild (id, run_id) values (7, 1)"

// Sends one of a run's loose dragons for the first request.
const send_teal: Sql = """
  with taken as (update lot set count = count - 1 where run_id = 2)
  insert into sent (request_id, name, run_id, count) values (1, 'dragon', 2, 1)
  """
const send_blue: Sql = """
  with taken as (update lot set count = count - 1 where run_id = 3)
  insert into sent (request_id, name, run_id, count) values (1, 'dragon', 3, 1)
  """

test "the database refuses a card with other backs, and too few or too many" {
  with_server(() => {
    for run in [print_run("first"), print_run("teal backs", backs: "teal"), print_run("reprint")] {
      _ = deliver(run, [("dragon", 9)])
    }

    _ = ask(1, [("dragon", 2)])
    expect refusal([close, send_blue, send_teal]) == "sent_piece_fits"
    expect refusal([close, send_blue]) == "sent_what_was_asked"
    expect refusal([close, send_blue, send_blue, send_blue]) == "sent_what_was_asked"
    expect refusal([send_blue, send_blue]) == "sent_what_was_asked"
    expect refusal([close, send_blue, send_blue]) is none
    expect refusal(["delete from sent", "update request set status = 'waiting', closed_at = null"])
      is not none
  })
}

test "the database refuses to reopen a request" {
  with_server(() => {
    request = ask(print_run("first"), [("die", 1)])
    _ = manager().post("/requests/{request}/cancel", "")
    expect refusal(["update request set status = 'waiting', closed_at = null"])
      == "closed_request_stays_closed"
  })
}

test "the database refuses to change a closed order" {
  with_server(() => {
    _ = call_off(order(print_run("first"), day(1), [("die", 1)]))
    expect refusal(["update spare_order set status = 'open'"]) == "closed_order_is_final"
    expect refusal(["update spare_order set due = due + 1"]) == "closed_order_is_final"
  })
}

test "the database refuses an order whose status doesn't agree with its deliveries" {
  with_server(() => {
    _ = order(print_run("first"), day(1), [("die", 1)])
    receive: Sql = "update spare_order set status = 'received'"
    arrive: Sql = """
      with stocked as (insert into lot (run_id, name, count) values (1, 'die', 1))
      insert into delivered (name, run_id, order_id, count) values ('die', 1, 1, 1)
      """
    for half in [receive, arrive] { expect refusal([half]) == "order_is_open_until_received" }
    expect refusal([arrive, receive]) is none
    expect refusal(["update delivered set order_id = null"]) == "order_is_open_until_received"
  })
}

// These open box 7, of the first run, for the first request.
const tally_opened: Sql = "update print_run set opened = opened + 1 where id = 1"
const add_box: Sql = "insert into box (id, run_id, origin, request_id) values (7, 1, 'opened', 1)"
const add_lots: Sql = """
  insert into lot (box_id, run_id, name, count)
  select 7, 1, name, per_copy from content where run_id = 1
  """

test "the database refuses an opened box that isn't whole, or doesn't cost one copy" {
  with_server(() => {
    _ = ask(print_run("first", sealed: 1), [("die", 1)])
    expect refusal([add_box, add_lots]) == "opened_box_costs_one_copy"
    expect refusal([tally_opened]) == "opened_box_costs_one_copy"
    lose_die: Sql = "delete from lot where name = 'die'"
    write_off: Sql = "insert into written_off (name, run_id, box_id, count) values ('die', 1, 7, 1)"
    expect refusal([tally_opened, add_box, add_lots, lose_die, write_off]) == "opened_box_is_whole"
    expect refusal([tally_opened, add_box, add_lots, lose_die]) == "opened_box_is_whole"
    expect refusal([tally_opened, add_box, add_lots, "update lot set count = 2 where name = 'die'"])
      == "opened_box_is_whole"
    expect refusal([tally_opened, add_box, add_lots]) is none
    expect refusal(["update print_run set sold = 1"]) == "print_run_sealed_check"
    expect refusal(["update lot set count = count - 9"]) == "lot_count_check"
  })
}

test "the database refuses to open a copy if all the stock that fits is enough" {
  with_server(() => {
    first = print_run("first", sealed: 1)
    (teal, metal) = (print_run("teal backs", backs: "teal"), print_run("metal", coins: "metal"))
    _ = ask(first, [("dragon", 2), ("coin", 2)])
    _ = take_back(teal, [("coin", 4)])
    _ = take_back(metal, [("dragon", 1)])

    // Each box has just one of each that fits, so it takes a spare of both to fill the request.
    (has_dragon, has_coin) = (each(true, false), each(true, false))
    if has_dragon { _ = deliver(first, [("dragon", 1)]) }
    if has_coin { _ = deliver(first, [("coin", 1)]) }
    expect refusal([tally_opened, add_box, add_lots])
      == if has_dragon and has_coin { "opened_box_is_needed" } else { none }
  })
}

test "the database refuses to open a copy that has nothing that stock is short of" {
  with_server(() => {
    _ = print_run("teal backs, metal coins", sealed: 1, backs: "teal", coins: "metal")
    theirs = print_run("theirs")
    _ = ask(theirs, [("dragon", 1), ("coin", 1), ("die", 1)])
    _ = ask(theirs, [("die", 1)])
    _ = deliver(theirs, [("die", 1)])
    expect refusal([tally_opened, add_box, add_lots]) == "opened_box_is_needed"
  })
}

test "the database refuses to open a copy for a request that isn't waiting" {
  with_server(() => {
    request = ask(print_run("first", sealed: 1), [("die", 1)])
    _ = manager().post("/requests/{request}/cancel", "")
    expect refusal([tally_opened, add_box, add_lots]) == "opened_box_is_needed"
  })
}

test "the database refuses to let a box gain pieces, or lose them unrecorded" {
  with_server(() => {
    run = print_run("first")
    _ = [take_back(run, [("die", 1), ("coin", 1)]), take_back(run, [])]
    changes: List<Sql> = [
      "update lot set count = count + 1 where box_id = 1 and name = 'coin'",
      "update lot set count = count + 1 where box_id = 2 and name = 'coin'",
      "update lot set count = count - 1 where box_id = 2 and name = 'coin'",
      "update lot set box_id = 1 where box_id = 2 and name = 'die'",
      "insert into lot (box_id, run_id, name, count) values (1, 1, 'die', 1)",
      "insert into box (id, run_id, origin) values (7, 1, 'returned')",
      "insert into content values (1, 'pawn', 'component', 'original', 1)",
    ]

    for change in changes { expect refusal([change]) == "box_adds_up" }
  })
}

test "the database refuses to send or reuse a piece that didn't leave its box" {
  with_server(() => {
    run = print_run("first")
    _ = [take_back(run, []), take_back(run, []), take_back(run, [])]
    _ = ask(run, [("die", 1)])
    send: Sql = """
      insert into sent (request_id, name, run_id, box_id, count) values (1, 'die', 1, 1, 1)
      """
    expect refusal([close, send]) == "box_adds_up"
    expect refusal([close, send, "delete from lot where box_id = 2 and name = 'die'"])
      == "box_adds_up"
    expect refusal([close, send, "delete from lot where box_id = 1 and name = 'die'"]) is none

    reuse: Sql = """
      insert into reused (rebuild_id, run_id, box_id, name, count)
      select 7, 1, 2, name, per_copy from content
      """
    expect refusal([tally_rebuilt, add_game, reuse]) == "box_adds_up"
    expect refusal([tally_rebuilt, add_game, reuse, "delete from lot where box_id = 2"]) is none
  })
}

// Puts the first run's contents in the rebuilt game, and says that they're its loose spares.
const reuse_spares: Sql = """
  insert into reused (rebuild_id, run_id, name, count)
  select 7, 1, name, per_copy from content where run_id = 1
  """

test "the database refuses spares that come from nowhere, vanish or are handed out twice" {
  with_server(() => {
    (run, twin) = (sold_out_run("first"), print_run("second"))
    for each_run in [run, twin] {
      _ = deliver(each_run, [("coin", 5), ("die", 1), ("dragon", 2)])
    }

    _ = ask(run, [("die", 1)])
    send: Sql = "insert into sent (request_id, name, run_id, count) values (1, 'die', 1, 1)"
    attempts: List<List<Sql>> = [
      ["update lot set count = count + 1 where run_id = 1 and name = 'coin'"],
      ["delete from lot where run_id = 1 and name = 'coin'"],
      ["insert into delivered (name, run_id, count) values ('die', 1, 1)"],
      ["insert into written_off (name, run_id, count) values ('die', 1, 1)"],
      [close, send],
      [close, send, "delete from lot where run_id = 2 and name = 'die'"],
      [tally_rebuilt, add_game, reuse_spares],
      [close, send, tally_rebuilt, add_game, reuse_spares, "delete from lot where run_id = 1"],
    ]

    for attempt in attempts { expect refusal(attempt) == "spares_add_up" }
    expect refusal([close, send, "delete from lot where run_id = 1 and name = 'die'"]) is none
  })
}

// Rebuilds a game of the first run from all of the loose spares, whatever they are.
fn rebuild_from_spares() -> Text? {
  reuse: Sql =
    "insert into reused (rebuild_id, run_id, name, count) select 7, run_id, name, count from lot"
  refusal([tally_rebuilt, add_game, reuse, "delete from lot"])
}

test "the database refuses a rebuilt game that doesn't add one copy" {
  with_server(() => {
    _ = deliver(sold_out_run("first"), [("coin", 5), ("die", 1), ("dragon", 2)])
    expect refusal([tally_rebuilt]) == "rebuild_adds_one_copy"
    expect refusal([add_game, reuse_spares, "delete from lot"]) == "rebuild_adds_one_copy"
  })
}

test "the database refuses a rebuilt game of a run that isn't printed" {
  with_server(() => {
    (next, current) = (print_run("next"), print_run("current", sealed: 1))
    whole: List<(Str, Int)> = [("coin", 5), ("die", 1), ("dragon", 2)]
    _ = [deliver(next, whole), take_back(current, whole)]
    expect rebuild_from_spares() == "rebuilt_run_is_printed"

    _ = if each(true, false) { move_copies(next, "received", 1) } else { take_back(next, whole) }
    expect rebuild_from_spares() is none
  })
}

test "the database refuses a rebuilt game that isn't whole, or has other backs" {
  with_server(() => {
    (blue, teal) = (sold_out_run("first"), print_run("teal backs", backs: "teal"))
    _ = deliver(blue, [("coin", 5), ("dragon", 1)])
    (has_die, backs) = (each(true, false), each(blue, teal))
    if has_die { _ = deliver(teal, [("die", 1)]) }
    _ = deliver(backs, [("dragon", 1)])
    expect rebuild_from_spares()
      == if has_die and backs == blue { none } else { "rebuilt_game_is_whole" }
  })
}

test "the database refuses a rebuilt game with a piece too many, then or later" {
  with_server(() => {
    (blue, teal) = (sold_out_run("first"), print_run("teal backs", backs: "teal"))
    _ = deliver(blue, [("coin", 5), ("die", 1), ("dragon", 2)])
    _ = deliver(teal, [("dragon", 1)])
    expect rebuild_from_spares() == "rebuilt_game_has_nothing_else"

    expect reassemble(blue).status() == 201
    slip_in: Sql = "insert into reused (rebuild_id, run_id, name, count) values (1, 2, 'dragon', 1)"
    expect refusal([slip_in, "delete from lot"]) == "rebuilt_game_has_nothing_else"
  })
}

test "the database refuses a rebuilt game that takes what a waiting player needs" {
  with_server(() => {
    (first, twin) = (sold_out_run("first"), print_run("twin"))
    other = print_run("teal backs, metal coins", backs: "teal", coins: "metal")
    _ = deliver(first, [("coin", 5), ("die", 1), ("dragon", 2)])
    rebuild: List<Sql> = [tally_rebuilt, add_game, reuse_spares, "delete from lot where run_id = 1"]

    // These need nothing that the game takes.
    _ = ask(other, [("dragon", 2), ("coin", 2)])
    _ = manager().post("/requests/{ask(first, [("die", 1)])}/cancel", "")

    piece = each("dragon", "coin")
    _ = [ask(first, [(piece, 1)]), ask(twin, [(piece, 1)])]
    _ = [deliver(twin, [(piece, 1)]), deliver(other, [("dragon", 1), ("coin", 1)])]
    expect refusal(rebuild) == "rebuild_spares_the_waiting"

    _ = take_back(twin, [("die", 1), (piece, 1)])
    expect refusal(rebuild) is none
  })
}

test "the database refuses to take back a piece that has left, even if the counts add up" {
  with_server(() => {
    run = sold_out_run("first")
    _ = deliver(run, [("coin", 6), ("die", 1), ("dragon", 2)])
    expect send_out(ask(run, [("coin", 1)])).status() == 200 and reassemble(run).status() == 201
    _ = take_back(run, [])

    // Each of these says that a coin came from the box instead, and puts the loose one back.
    swap: List<Sql> = [
      "insert into lot (run_id, name, count) values (1, 'coin', 1)",
      "update lot set count = 4 where box_id = 1 and name = 'coin'",
    ]
    resend: Sql =
      "insert into sent (request_id, name, run_id, box_id, count) values (1, 'coin', 1, 1, 1)"
    expect refusal(swap + ["update sent set box_id = 1"]) == "sent_is_final"
    expect refusal(swap + ["delete from sent", resend]) == "sent_is_kept"

    from_box: Sql = """
      insert into reused (rebuild_id, name, run_id, box_id, count) values (1, 'coin', 1, 1, 1)
      """
    fewer: Sql = "update reused set count = 4 where name = 'coin'"
    remove: Sql = "delete from reused where name = 'coin'"
    rest: Sql = "insert into reused (rebuild_id, name, run_id, count) values (1, 'coin', 1, 4)"
    expect refusal(swap + [fewer, from_box]) == "reused_is_final"
    expect refusal(swap + [remove, rest, from_box]) == "reused_is_kept"
  })
}

test "the database refuses to change a run's backs or contents" {
  with_server(() => {
    _ = print_run("first", sealed: 1)
    attempts: List<(Sql, Str)> = [
      ("update print_run set card_backs = 'teal'", "backs_are_final"),
      ("update content set design = 'metal' where name = 'coin'", "content_is_final"),
      ("update content set kind = 'component' where name = 'dragon'", "content_is_final"),
      ("update content set per_copy = 9 where name = 'die'", "content_is_final"),
      ("delete from content where name = 'die'", "content_goes_with_its_run"),
      ("insert into content values (1, 'pawn', 'card', 'original', 1)", "content_precedes_copies"),
    ]

    for (change, rule) in attempts { expect refusal([change]) == rule }
    expect refusal(["update print_run set name = 'renamed'"]) is none
  })
}

test "the database refuses to call a box opened, or a game another run's, after the fact" {
  with_server(() => {
    (run, _) = (print_run("first", sealed: 1), print_run("teal backs", backs: "teal"))
    _ = deliver(run, [("coin", 5), ("die", 1), ("dragon", 2)])
    expect reassemble(run).status() == 201
    expect refusal(["update rebuild set run_id = 2", "update print_run set rebuilt = id - 1"])
      == "rebuild_is_final"

    _ = [take_back(run, []), try_to_ask(run, [("die", 1)])]
    expect refusal([tally_opened, "update box set origin = 'opened', request_id = 1"])
      == "box_is_final"
  })
}

test "the database refuses to send more for a filled request, or to change whose copy it was for" {
  with_server(() => {
    (run, _) = (print_run("first"), print_run("teal backs", backs: "teal"))
    _ = deliver(run, [("dragon", 2), ("die", 1)])
    expect send_out(ask(run, [("dragon", 1)])).status() == 200

    send: Sql = """
      with taken as (delete from lot where name = 'die')
      insert into sent (request_id, name, run_id, count) values (1, 'die', 1, 1)
      """
    expect refusal(["insert into need values (1, 1, 'die', 1)", send])
      == "need_is_of_waiting_request"

    send_again: Sql = """
      with taken as (delete from lot where name = 'dragon')
      insert into sent (request_id, name, run_id, count) values (1, 'dragon', 1, 1)
      """
    expect refusal(["update need set count = 2", send_again]) == "need_is_final"
    expect refusal(["with moved as (update need set run_id = 2) update request set run_id = 2"])
      == "need_is_final"
  })
}

// A rule on inserts says nothing about a row that's edited afterward. So only call a table editable
// if the rules that read it also cover its updates.
test "every table is either known to be editable, or refuses all updates" {
  with_server(() => {
    editable: List<Text> = [
      "account", "delivered", "lot", "print_run", "request", "spare_order", "written_off",
    ]
    final: List<Literal> = ["box", "content", "need", "ordered", "rebuild", "reused", "sent"]

    // This leaves out the server library's own.
    tables = stored("""
      select tablename::text from pg_tables
      where schemaname = 'public' and tablename !~ '^st_' and tablename <> 'acted_once'
      """)
    expect tables.sorted() == (editable + final.map(name => "{name}")).sorted()

    run = print_run("first")
    _ = [take_back(run, []), take_back(run, []), send_out(ask(run, [("die", 1)])), reassemble(run)]
    _ = order(run, day(1), [("die", 1)])
    for name in final {
      expect refusal(["update {Sql.name(name)} set run_id = run_id"]) == some("{name}_is_final")
    }
  })
}

// What a build that recorded no deliveries or write-offs left. A box came back without its dragons,
// lost a coin, and gave one each to a player and a rebuilt game. The rest of theirs were spares.
const older_rows: Sql = """
  insert into print_run (name, card_backs) values ('first', 'blue');
  insert into content values (1, 'coin', 'component', 'original', 5),
    (1, 'die', 'component', 'original', 1), (1, 'dragon', 'card', 'original', 2);
  insert into box (run_id, origin) values (1, 'returned');
  insert into lot (box_id, run_id, name, count) values (1, 1, 'coin', 2), (1, 1, 'die', 1),
    (null, 1, 'coin', 1);
  insert into request (run_id, player, address, note) values (1, 'Robin', '1 Elm Row', '');
  insert into need values (1, 1, 'coin', 2);
  with closed as (update request set status = 'filled', closed_at = now())
    insert into sent (request_id, name, run_id, box_id, count)
    values (1, 'coin', 1, 1, 1), (1, 'coin', 1, null, 1);
  with tallied as (update print_run set rebuilt = 1),
    added as (insert into rebuild (run_id) values (1))
    insert into reused (rebuild_id, name, run_id, box_id, count) values (1, 'coin', 1, 1, 1),
      (1, 'coin', 1, null, 4), (1, 'die', 1, null, 1), (1, 'dragon', 1, null, 2)
  """

test "stock from before the books were kept is brought into them" {
  with_upgrade_from(:without_deliveries_or_write_offs, older_rows, () => {
    expect stored("select concat_ws(' ', count, name, box_id) from written_off order by name")
      == ["1 coin 1", "2 dragon 1"]
    expect stored("select concat_ws(' ', count, name) from delivered order by name")
      == ["6 coin", "1 die", "2 dragon"]
    expect send_out(ask(1, [("coin", 3)])).status() == 200
    expect held_in(1) == "0 coin, 1 die, 0 dragon"
  })
}

test "a token that an older build issued to the admin is revoked, and no other" {
  issued: Sql = """
    update account set token_hash = 'first';
    insert into account (name, role, token_hash) values ('ann', 'packer', 'second')
    """
  with_upgrade_from(:without_check_for_admin_token, issued, () => {
    expect stored("select name from account where token_hash is not null") == ["ann"]
    expect refusal(["update account set token_hash = 'first' where id = 1"])
      == "admin_has_no_stored_token"
  })
}

test "a piece that was entered with a no-break space can still be asked for and sent" {
  entered: Sql = """
    insert into print_run (name, card_backs) values ('first', 'blue');
    insert into content values (1, 'die' || chr(160), 'component', 'original', 1)
    """
  with_upgrade_from(:without_check_for_no_break_spaces, entered, () => {
    die: List<(Str, Int)> = [("die\u{a0}", 1)]
    request = ask(1, die)
    expect plan_for(request).json_at("short") == pieces_json(die)
    expect deliver(1, die).status() == 204 and send_out(request).status() == 200
    expect manager().get("/requests/{request}").json_at("pieces") == pieces_json(die)
  })
}

test "a request from before there were deadlines gets one, by its day in UTC" {
  entered: Sql = """
    insert into print_run (name, card_backs) values ('first', 'blue');
    insert into content values (1, 'die', 'component', 'original', 1);
    insert into request (run_id, player, address, note, added_at, status, closed_at) values
      (1, 'Robin', '1 Elm Row', '', '2027-01-31 23:59:59+00', 'waiting', null),
      (1, 'Robin', '1 Elm Row', '', '2027-01-31 19:00:00-05', 'canceled', now());
    insert into need values (1, 1, 'die', 1)
    """
  with_upgrade_from(:without_deadlines, entered, () => {
    expect deadline_of(1) == "2027-02-21" and deadline_of(2) == "2027-02-22"
  })
}

test "a request from before a run could be assumed shows that its run was named" {
  entered: Sql = """
    insert into print_run (name, card_backs) values ('first', 'blue');
    insert into content values (1, 'die', 'component', 'original', 1);
    insert into request (run_id, player, address, note) values (1, 'Robin', '1 Elm Row', '');
    insert into need values (1, 1, 'die', 1)
    """
  with_upgrade_from(:without_assumed_runs, entered, () => {
    expect manager().get("/requests/1").json_at("request.run_assumed") == "false"
  })
}

test "a game that an older build rebuilt for an unprinted run stays, and doesn't make it printed" {
  rebuilt: Sql = """
    insert into print_run (name, card_backs) values ('next', 'blue');
    insert into content values (1, 'die', 'component', 'original', 1);
    with tallied as (update print_run set rebuilt = 1),
      arrived as (insert into delivered (name, run_id, count) values ('die', 1, 1)),
      added as (insert into rebuild (run_id) values (1))
      insert into reused (rebuild_id, name, run_id, count) values (1, 'die', 1, 1)
    """
  with_upgrade_from(:without_check_for_printed_runs, rebuilt, () => {
    expect manager().get("/rebuilds/1").status() == 200 and sealed_copies(1) == 1
    expect unseal(ask(1, [("die", 1)]), 1).status() == 201
    _ = deliver(1, [("die", 1)])
    expect is_refused(reassemble(1), 409, "not_printed")
  })
}
