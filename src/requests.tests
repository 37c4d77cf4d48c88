import keys
import server/scenarios
import ./studio { ask, hire, manager, print_run, test_keys, try_to_ask, with_server }

with scenarios, Keys, keys.KeyChecks = test_keys()

test "support staff enter and cancel requests, and packers read them" {
  with_server(() => {
    (run, sam, pat) = (print_run("first"), hire("sam", "support"), hire("pat", "packer"))
    expect try_to_ask(run, [("die", 1)], by: pat).status() == 403
    id = try_to_ask(run, [("die", 1)], by: sam).int_at("id")
    other = ask(run, [("coin", 2)])

    shown = pat.get("/requests/{id}")
    expect shown.text_at("request.address") == "1 Elm Row"
    expect shown.json_at("pieces") == `[{"piece":"die","count":1}]`

    expect pat.post("/requests/{id}/cancel", "").status() == 403
    expect sam.post("/requests/{id}/cancel", "").status() == 204
    expect sam.post("/requests/{id}/cancel", "").text_at("code") == "not_waiting"

    waiting = pat.get("/requests?status=waiting")
    expect waiting.int_at("items.size") == 1 and waiting.int_at("items.0.id") == other
    expect pat.get("/requests").int_at("items.size") == 2
  })
}

test "a request is for pieces that the player's copy should have had" {
  with_server(() => {
    run = print_run("first")
    expect try_to_ask(run, [("pawn", 1)]).text_at("code") == "unknown_piece"
    expect try_to_ask(run, [("dragon", 3)]).text_at("code") == "more_than_a_copy"
    expect try_to_ask(run, [("dragon", 2), ("dragon", 2)]).text_at("code") == "listed_twice"
    expect try_to_ask(run, []).status() == 400
    expect try_to_ask(run + 1, [("die", 1)]).status() == 404
    expect manager().get("/requests").int_at("items.size") == 0
  })
}

test "a retry enters one request, even if a reply is lost" {
  with_server(() => {
    (run, sam) = (print_run("first"), manager().with_header("idempotency-key", "k"))
    _ = simulate(only: [:lost_reply], () => try_to_ask(run, [("die", 1)], by: sam))
    expect try_to_ask(run, [("die", 1)], by: sam).status() == 201
    expect manager().get("/requests").int_at("items.size") == 1
  })
}
