import json
import keys
import tasks
import server/scenarios { Reply, checkpoint, move_clock }
import ./studio {
  ask, day, deadline_of, deliver, hire, is_refused, manager, move_copies, not_dates, order,
  picks_in, plan_for, print_run, run_of, send_out, set_deadline, test_keys, try_to_ask, with_server,
}

with scenarios, Keys, keys.KeyChecks = test_keys()

test "support staff enter and cancel requests, and packers read them" {
  with_server(() => {
    (run, sam, pat) = (print_run("first"), hire("sam", "support"), hire("pat", "packer"))
    expect try_to_ask(run, [("die", 1)], by: pat).status() == 403
    id = try_to_ask(run, [("die", 1)], by: sam).int_at("id")
    other = ask(run, [("coin", 2)])

    shown = pat.get("/requests/{id}")
    expect shown.text_at("request.address") == "1 Elm Row"
    expect shown.json_at("pieces") == `[{"piece":"die","count":1}]`

    expect pat.post("/requests/{id}/cancel", "").status() == 403
    expect sam.post("/requests/{id}/cancel", "").status() == 204
    expect is_refused(sam.post("/requests/{id}/cancel", ""), 409, "not_waiting")

    waiting = pat.get("/requests?status=waiting")
    expect waiting.int_at("items.size") == 1 and waiting.int_at("items.0.id") == other
    expect pat.get("/requests").int_at("items.size") == 2
  })
}

test "a request is for pieces that the player's copy should have had" {
  with_server(() => {
    run = print_run("first")
    expect is_refused(try_to_ask(run, [("pawn", 1)]), 400, "unknown_piece")
    expect is_refused(try_to_ask(run, [("dragon", 3)]), 400, "more_than_a_copy")
    expect is_refused(try_to_ask(run, [("dragon", 2), ("dragon", 2)]), 400, "listed_twice")
    expect try_to_ask(run, []).status() == 400
    expect try_to_ask(run + 1, [("die", 1)]).status() == 404
    expect manager().get("/requests").int_at("items.size") == 0
  })
}

test "a request that names its run is for that run, and shows that it wasn't assumed" {
  with_server(() => {
    (_, run) = (print_run("first"), print_run("second"))
    expect try_to_ask(run, [("die", 1)]).body == `{"id":1,"run_id":2}`
    expect manager().get("/requests/1").json_at("request.run_assumed") == "false"
    expect manager().get("/requests").json_at("items.0.run_assumed") == "false"
  })
}

test "a retry enters one request, even if a reply is lost" {
  with_server(() => {
    (run, sam) = (print_run("first"), manager().with_header("idempotency-key", "k"))
    _ = simulate(only: [:lost_reply], () => try_to_ask(run, [("die", 1)], by: sam))
    expect try_to_ask(run, [("die", 1)], by: sam).status() == 201
    expect manager().get("/requests").int_at("items.size") == 1
  })
}

test "a request is to be sent 21 days after the day it was entered, unless it's given a day" {
  with_server(() => {
    run = print_run("first")
    move_clock(14h + 50m)  // It's ten to midnight.
    first = ask(run, [("die", 1)])
    move_clock(20m)
    expect deadline_of(ask(run, [("die", 1)])) == day(22) and deadline_of(first) == day(21)
    expect manager().get("/requests").text_at("items.0.send_by") == day(21)

    for given in [day(3), day(-1), "0001-01-01", "9999-12-31"] {
      reply = try_to_ask(run, [("die", 1)], [("send_by", json.quote(given))])
      expect deadline_of(reply.int_at("id")) == given
    }
  })
}

test "support staff change a deadline while the request waits" {
  with_server(() => {
    (request, sam) = (ask(print_run("first"), [("die", 1)]), hire("sam", "support"))
    expect set_deadline(request, day(-1), by: sam).status() == 204
    expect set_deadline(request, day(7), by: hire("pat", "packer")).status() == 403
    expect set_deadline(request + 1, day(7)).status() == 404

    _ = sam.post("/requests/{request}/cancel", "")
    expect is_refused(set_deadline(request, day(7)), 409, "not_waiting")
    expect deadline_of(request) == day(-1)
  })
}

test "a deadline has to be a date" {
  with_server(() => {
    request = ask(print_run("first"), [("die", 1)])
    for value in not_dates {
      expect try_to_ask(1, [("die", 1)], [("send_by", value)]).status() == 400
      expect manager().post("/requests/{request}/send-by", "\{\"send_by\": {value}}").status()
        == 400
    }

    expect manager().post("/requests/{request}/send-by", `{"send_by": null}`).status() == 400
    expect manager().get("/requests").int_at("items.size") == 1 and deadline_of(request) == day(21)
  })
}

// ## Requests that name no run

fn with_three_runs(scene: fn()) {
  with_server(() => {
    _ = run_of([("dragon", 2), ("coin", 20)], "first", sealed: 100)
    _ = run_of([("dragon", 2), ("coin", 24), ("die", 1)], "second", sealed: 100)
    _ = run_of([("dragon", 2), ("coin", 24), ("die", 1), ("crown", 1)], "third", sealed: 100)
    sell(1, 60)
    sell(2, 30)
    scene()
  })
}

fn sell(run: Int, copies: Int) { expect move_copies(run, "sold", copies).status() == 200 }

fn is_assumed(request: Int, run: Int) -> Bool {
  shown = manager().get("/requests/{request}")
  shown.int_at("request.run_id") == run and shown.json_at("request.run_assumed") == "true"
}

fn is_entered_for(reply: Reply, run: Int) -> Bool {
  reply.status() == 201 and reply.int_at("run_id") == run and is_assumed(reply.int_at("id"), run)
}

fn request_count() -> Int { manager().get("/requests").int_at("items.size") }

test "a request that names no run is for the best seller, and is filled like any other" {
  with_three_runs(() => {
    expect is_entered_for(try_to_ask(none, [("dragon", 1)], by: hire("sam", "support")), 1)
    expect manager().get("/requests").json_at("items.0.run_assumed") == "true"
    expect plan_for(1).text_at("action") == "open"

    _ = deliver(2, [("dragon", 1)])
    expect plan_for(1).text_at("action") == "fill"
    expect picks_in(send_out(1)) == ["1 dragon of run 2, loose"] and is_assumed(1, run: 1)
    expect is_entered_for(try_to_ask(none, [("dragon", 1)], [("run_id", "null")]), 1)
  })
}

test "no other run is assumed in place of the one that's named" {
  with_three_runs(() => {
    expect try_to_ask(3, [("dragon", 1)]).int_at("run_id") == 3
    expect manager().get("/requests/1").json_at("request.run_assumed") == "false"
    expect try_to_ask(99, [("dragon", 1)]).status() == 404
    expect is_refused(try_to_ask(1, [("die", 1)]), 400, "unknown_piece")
    expect is_refused(try_to_ask(1, [("coin", 21)]), 400, "more_than_a_copy")
  })
}

test "one copy of the run that's assumed holds all that's asked for" {
  with_three_runs(() => {
    expect is_entered_for(try_to_ask(none, [("coin", 20)]), 1)
    expect is_entered_for(try_to_ask(none, [("coin", 21)]), 2)
    expect is_entered_for(try_to_ask(none, [("dragon", 1), ("die", 1)]), 2)
  })
}

test "a tie goes to the newer run, and later sales move no request" {
  with_three_runs(() => {
    expect is_entered_for(try_to_ask(none, [("coin", 1)]), 1)
    sell(2, 30)
    expect is_entered_for(try_to_ask(none, [("coin", 1)]), 2) and is_assumed(1, run: 1)
    _ = move_copies(2, "unsold", 1)
    expect is_entered_for(try_to_ask(none, [("coin", 1)]), 1) and is_assumed(2, run: 2)
  })
}

test "support has to ask if no run that has sold holds it all" {
  with_three_runs(() => {
    expect is_refused(try_to_ask(none, [("crown", 1)]), 409, "run_needed")
    expect is_refused(try_to_ask(none, [("coin", 25)]), 409, "run_needed")
    expect try_to_ask(none, [("coin", 25)]).text_at("error").contains("no run that has sold copies")
    expect is_refused(try_to_ask(none, [("crown", 1), ("wizard", 1)]), 400, "unknown_piece")
    expect is_refused(try_to_ask(none, [("crown", 1), ("crown", 1)]), 400, "listed_twice")
    expect request_count() == 0

    sell(3, 1)
    expect is_entered_for(try_to_ask(none, [("crown", 1)]), 3)
  })
}

test "a request whose run is assumed takes a deadline, and waits for an order" {
  with_three_runs(() => {
    _ = order(2, day(10), [("coin", 5)])
    send_by = json.quote(day(12))
    expect is_entered_for(try_to_ask(none, [("coin", 1)], [("send_by", send_by)]), 1)

    queue = manager().get("/queue")
    expect queue.int_at("items.0.run_id") == 1 and queue.text_at("items.0.send_by") == day(12)
    expect queue.text_at("items.0.action") == "on_order"
    expect queue.text_at("items.0.expected") == day(10)

    pat = hire("pat", "packer")
    expect try_to_ask(none, [("coin", 1)], [("send_by", send_by)], by: pat).status() == 403
  })
}

const with_nul: Str = `"a\u0000b"`

test "every 400 comes before run_needed" {
  with_three_runs(() => {
    mistakes: List<(Str, Str)> = [
      ("player", with_nul),
      ("address", with_nul),
      ("note", with_nul),
      ("player", `""`),
      ("send_by", `"today"`),
      ("run_id", `"1"`),
    ]

    for mistake in mistakes {
      expect try_to_ask(none, [("crown", 1)], [mistake]).status() == 400
    }

    expect try_to_ask(none, []).status() == 400 and try_to_ask(none, [("crown", 0)]).status() == 400
    expect is_refused(try_to_ask(none, [("crown", 1), ("coin\u{0}", 1)]), 400, "unknown_piece")
    expect is_refused(try_to_ask(none, [("coin", 25), ("coin", 1)]), 400, "listed_twice")
    expect request_count() == 0
  })
}

test "a NUL is refused after a named run's pieces are checked, and before a run is assumed" {
  with_server(() => {
    run = run_of([("coin", 20)], "first", sealed: 1)
    sell(run, 1)
    note = [("note", with_nul)]
    expect is_refused(try_to_ask(run, [("coin", 21)], note), 400, "more_than_a_copy")
    for (named, coins) in [(some(run), 1), (none, 1), (none, 21)] {
      reply = try_to_ask(named, [("coin", coins)], note)
      expect reply.status() == 400 and reply.body == `{"error":"a value is invalid"}`
    }

    expect request_count() == 0
    expect deadline_of(try_to_ask(run, [("coin", 1)], [("send_by", "null")]).int_at("id"))
      == day(21)
  })
}

test "support has to ask if the player's card could have other backs, or their piece another design" {
  with_three_runs(() => {
    (teal, metal) = (print_run("teal", 1, backs: "teal"), print_run("metal", 1, coins: "metal"))
    expect is_entered_for(try_to_ask(none, [("dragon", 1), ("coin", 1)]), 1)

    sell(teal, 1)
    since = checkpoint()
    card = try_to_ask(none, [("coin", 1), ("dragon", 1)])
    expect is_refused(card, 409, "run_needed") and not since.was_logged("teal")
    expect card.text_at("error")
      .ends_with(`"dragon" has the backs "blue" in run 1, but "teal" in run 4`)
    expect is_entered_for(try_to_ask(none, [("coin", 1)]), 1)

    sell(metal, 1)
    coin = try_to_ask(none, [("coin", 5)])
    expect is_refused(coin, 409, "run_needed")
    expect coin.text_at("error")
      .ends_with(`"coin" has the design "original" in run 1, but "metal" in run 5`)

    // Neither of those runs has six coins.
    expect is_entered_for(try_to_ask(none, [("dragon", 1), ("coin", 6)]), 1)
    expect try_to_ask(teal, [("dragon", 1)]).status() == 201 and request_count() == 4
  })
}

test "a run is assumed by the sales before or after one that's recorded at the same time" {
  with_three_runs(() => {
    teal = print_run("teal", sealed: 99, backs: "teal")
    replies = tasks.map_index(3, at => match at {
      0 => move_copies(teal, "sold", 99)
      1 => try_to_ask(none, [("dragon", 1)])
      else => try_to_ask(none, [("coin", 1)])
    })

    expect replies[0].status() == 200
    expect is_entered_for(replies[1], 1) or is_refused(replies[1], 409, "run_needed")
    expect is_entered_for(replies[2], 1) or is_entered_for(replies[2], teal)
    expect request_count() == replies.count(reply => reply.status() == 201)
  })
}

test "a repeat gets the run that was first assumed, whatever has been sold since" {
  with_three_runs(() => {
    sam = manager().with_header("idempotency-key", "k")
    first = try_to_ask(none, [("coin", 1)], by: sam)
    sell(2, 70)
    expect try_to_ask(none, [("coin", 1)], by: sam).body == first.body and request_count() == 1
  })
}
