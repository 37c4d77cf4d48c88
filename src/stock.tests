import keys
import server/scenarios
import ./studio { deliver, hire, manager, print_run, test_keys, with_server }

with scenarios, Keys, keys.KeyChecks = test_keys()

test "deliveries of spares add up" {
  with_server(() => {
    run = print_run("first")
    expect deliver(run, [("die", 20), ("coin", 3)]).status() == 204
    expect deliver(run, [("die", 1)]).status() == 204
    expect manager().get("/spares").json_at("items")
      == `[{"run_id":1,"piece":"coin","count":3},{"run_id":1,"piece":"die","count":21}]`
    expect manager().delete("/runs/{run}").status() == 409
  })
}

test "a delivery with a mistake adds nothing" {
  with_server(() => {
    run = print_run("first")
    expect deliver(run, [("die", 1), ("pawn", 1)]).text_at("code") == "unknown_piece"
    expect deliver(run, [("die", 1), ("die", 1)]).text_at("code") == "listed_twice"
    expect deliver(run, [("die", 0)]).status() == 400
    expect deliver(run + 1, [("die", 1)]).status() == 404
    expect deliver(run, [("die", 1)], by: hire("sam", "support")).status() == 403
    expect manager().get("/spares").int_at("items.size") == 0
  })
}
