import keys
import server/scenarios
import ./studio {
  ask, day, deliver, is_refused, manager, move_copies, move_order, order, print_run, reassemble,
  run_of, send_out, take_back, test_keys, with_server,
}

with scenarios, Keys, keys.KeyChecks = test_keys()

// Each suggestion for a printing of 250, as in "3 die".
fn suggested(run: Int) -> List<Text> {
  reply = manager().get("/runs/{run}/extras?copies=250")
  List.filled_by(Size(reply.int_at("items.size")), at => {
    "{reply.int_at("items.{at}.order")} {reply.text_at("items.{at}.piece")}"
  })
}

test "extras follow the rate of requests, less the spares on hand" {
  with_server(() => {
    first = print_run("first", sealed: 100)
    _ = move_copies(first, "sold", 100)
    expect suggested(first).is_empty()

    _ = deliver(first, [("coin", 4), ("dragon", 3)])
    expect send_out(ask(first, [("coin", 3), ("dragon", 1)])).status() == 200
    _ = manager().post("/requests/{ask(first, [("die", 1)])}/cancel", "")
    expect suggested(first) == ["7 coin", "1 dragon"]

    // Cards with new backs go missing as often, but the old spares won't do for them.
    expect suggested(print_run("second", backs: "teal")) == ["7 coin", "3 dragon"]
    expect manager().get("/runs/{first}/extras").status() == 400
  })
}

test "extras cover the waiting players whom they'd fit" {
  with_server(() => {
    first = print_run("first")
    _ = ask(first, [("dragon", 2), ("die", 1)])
    expect suggested(first) == ["2 dragon", "1 die"]
    expect suggested(print_run("second", backs: "teal")) == ["1 die"]
  })
}

test "extras complete nearly whole boxes, and emptier ones count as spares" {
  with_server(() => {
    run = print_run("first")
    for _ in 0..2 { _ = take_back(run, [("die", 1), ("coin", 1)]) }
    expect suggested(run) == ["2 coin", "2 die"]

    _ = take_back(run, [("coin", 1), ("dragon", 2)])
    expect manager().get("/runs/{run}/extras?copies=250").json_at("items")
      == `[{"piece":"die","order":1,"because":{"expected":0,"waiting":0,"to_complete_boxes":2,"on_hand":1,"on_order":0}}]`
  })
}

test "what's on order is taken off the extras, late or not, and makes no game" {
  with_server(() => {
    run = run_of([("dragon", 2), ("coin", 20)], "first", sealed: 110)
    _ = move_copies(run, "sold", 100)
    for _ in 0..4 { _ = ask(run, [("dragon", 1)]) }
    expect manager().get("/runs/{run}/extras?copies=1000").int_at("items.0.order") == 44

    id = order(run, day(-1), [("dragon", 30)])
    extras = manager().get("/runs/{run}/extras?copies=1000")
    expect extras.int_at("items.0.order") == 14 and extras.int_at("items.0.because.on_order") == 30

    expect move_order(id, day(10)).status() == 204
      and take_back(run, [("dragon", 2)]).status() == 201
    expect manager().get("/rebuildable").json_at("items") == "[]"
    expect is_refused(reassemble(run), 409, "short")
  })
}
