import keys
import server/scenarios { Reply, move_clock }
import ./studio {
  ask, day, deadline_of, hire, manager, not_dates, print_run, set_deadline, test_keys, try_to_ask,
  with_server,
}

with scenarios, Keys, keys.KeyChecks = test_keys()

test "support staff enter and cancel requests, and packers read them" {
  with_server(() => {
    (run, sam, pat) = (print_run("first"), hire("sam", "support"), hire("pat", "packer"))
    expect try_to_ask(run, [("die", 1)], by: pat).status() == 403
    id = try_to_ask(run, [("die", 1)], by: sam).int_at("id")
    other = ask(run, [("coin", 2)])

    shown = pat.get("/requests/{id}")
    expect shown.text_at("request.address") == "1 Elm Row"
    expect shown.json_at("pieces") == `[{"piece":"die","count":1}]`

    expect pat.post("/requests/{id}/cancel", "").status() == 403
    expect sam.post("/requests/{id}/cancel", "").status() == 204
    expect sam.post("/requests/{id}/cancel", "").text_at("code") == "not_waiting"

    waiting = pat.get("/requests?status=waiting")
    expect waiting.int_at("items.size") == 1 and waiting.int_at("items.0.id") == other
    expect pat.get("/requests").int_at("items.size") == 2
  })
}

test "a request is for pieces that the player's copy should have had" {
  with_server(() => {
    run = print_run("first")
    expect try_to_ask(run, [("pawn", 1)]).text_at("code") == "unknown_piece"
    expect try_to_ask(run, [("dragon", 3)]).text_at("code") == "more_than_a_copy"
    expect try_to_ask(run, [("dragon", 2), ("dragon", 2)]).text_at("code") == "listed_twice"
    expect try_to_ask(run, []).status() == 400
    expect try_to_ask(run + 1, [("die", 1)]).status() == 404
    expect manager().get("/requests").int_at("items.size") == 0
  })
}

test "a request that names its run is for that run, and shows that it wasn't assumed" {
  with_server(() => {
    (_, run) = (print_run("first"), print_run("second"))
    expect try_to_ask(run, [("die", 1)]).body == `{"id":1,"run_id":2}`
    expect manager().get("/requests/1").json_at("request.run_assumed") == "false"
    expect manager().get("/requests").json_at("items.0.run_assumed") == "false"
  })
}

test "a retry enters one request, even if a reply is lost" {
  with_server(() => {
    (run, sam) = (print_run("first"), manager().with_header("idempotency-key", "k"))
    _ = simulate(only: [:lost_reply], () => try_to_ask(run, [("die", 1)], by: sam))
    expect try_to_ask(run, [("die", 1)], by: sam).status() == 201
    expect manager().get("/requests").int_at("items.size") == 1
  })
}

// `send_by` is JSON.
fn ask_by(send_by: Str) -> Reply {
  manager().post(
    "/requests",
    """
      \{"run_id": 1, "player": "Robin", "address": "1 Elm Row", "send_by": {send_by},
        "pieces": [\{"piece": "die", "count": 1}]}
      """,
  )
}

test "a request is to be sent 21 days after the day it was entered, unless it's given a day" {
  with_server(() => {
    run = print_run("first")
    move_clock(14h + 50m)  // It's ten to midnight.
    first = ask(run, [("die", 1)])
    move_clock(20m)
    expect deadline_of(ask(run, [("die", 1)])) == day(22) and deadline_of(first) == day(21)
    expect manager().get("/requests").text_at("items.0.send_by") == day(21)

    for given in [day(3), day(-1), "0001-01-01", "9999-12-31"] {
      expect deadline_of(ask_by("\"{given}\"").int_at("id")) == given
    }
  })
}

test "support staff change a deadline while the request waits" {
  with_server(() => {
    (request, sam) = (ask(print_run("first"), [("die", 1)]), hire("sam", "support"))
    expect set_deadline(request, day(-1), by: sam).status() == 204
    expect set_deadline(request, day(7), by: hire("pat", "packer")).status() == 403
    expect set_deadline(request + 1, day(7)).status() == 404

    _ = sam.post("/requests/{request}/cancel", "")
    expect set_deadline(request, day(7)).text_at("code") == "not_waiting"
    expect deadline_of(request) == day(-1)
  })
}

test "a deadline has to be a date" {
  with_server(() => {
    request = ask(print_run("first"), [("die", 1)])
    for value in not_dates {
      expect ask_by(value).status() == 400
      expect manager().post("/requests/{request}/send-by", "\{\"send_by\": {value}}").status()
        == 400
    }

    expect manager().post("/requests/{request}/send-by", `{"send_by": null}`).status() == 400
    expect manager().get("/requests").int_at("items.size") == 1 and deadline_of(request) == day(21)
  })
}
