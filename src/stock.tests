import keys
import server/scenarios
import ./studio {
  deliver, discard, held_in, hire, is_refused, manager, print_run, take_back, test_keys,
  with_server,
}

with scenarios, Keys, keys.KeyChecks = test_keys()

test "deliveries of spares add up" {
  with_server(() => {
    run = print_run("first")
    expect deliver(run, [("die", 20), ("coin", 3)]).status() == 204
    expect deliver(run, [("die", 1)]).status() == 204
    expect manager().get("/spares").json_at("items")
      == `[{"run_id":1,"piece":"coin","count":3},{"run_id":1,"piece":"die","count":21}]`
    expect manager().delete("/runs/{run}").status() == 409

    // A run that was entered wrongly can still be deleted, once its spares are written off.
    _ = discard(run, none, [("die", 21), ("coin", 3)])
    expect manager().delete("/runs/{run}").status() == 204
  })
}

test "a delivery with a mistake adds nothing" {
  with_server(() => {
    run = print_run("first")
    expect is_refused(deliver(run, [("die", 1), ("pawn", 1)]), 400, "unknown_piece")
    expect is_refused(deliver(run, [("die", 1), ("die", 1)]), 400, "listed_twice")
    expect deliver(run, [("die", 0)]).status() == 400
    expect deliver(run + 1, [("die", 1)]).status() == 404
    expect deliver(run, [("die", 1)], by: hire("sam", "support")).status() == 403
    expect manager().get("/spares").int_at("items.size") == 0
  })
}

test "a write-off takes pieces from just the place that it names" {
  with_server(() => {
    (run, twin) = (print_run("first"), print_run("second"))
    box = take_back(run, []).int_at("id")
    _ = deliver(run, [("coin", 2)])

    expect is_refused(discard(run, box, [("coin", 1), ("die", 2)]), 409, "not_enough")
    expect is_refused(discard(run, none, [("coin", 3)]), 409, "not_enough")
    expect is_refused(discard(twin, none, [("coin", 1)]), 409, "not_enough")
    expect is_refused(discard(twin, box, [("coin", 1)]), 409, "not_enough")

    expect discard(run, box, [("coin", 1), ("die", 1)]).status() == 204
    expect discard(run, none, [("coin", 1)]).status() == 204
    expect held_in(box) == "4 coin, 0 die, 2 dragon"
    expect manager().get("/spares").int_at("items.0.count") == 1
  })
}
