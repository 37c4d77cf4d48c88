import keys
import tasks
import server/scenarios
import ./studio {
  ask, deliver, held_in, hire, manager, picks_in, plan_for, print_run, send_out, take_back,
  test_keys, with_server,
}

with scenarios, Keys, keys.KeyChecks = test_keys()

test "spares are used first, and then the emptiest box" {
  with_server(() => {
    run = print_run("first")
    (fuller, emptier) =
      (take_back(run, []).int_at("id"), take_back(run, [("coin", 3)]).int_at("id"))
    _ = deliver(run, [("coin", 1)])
    request = ask(run, [("coin", 4)])
    picks: List<Text> = [
      "1 coin of run 1, loose",
      "2 coin of run 1, box 2",
      "1 coin of run 1, box 1",
    ]

    expect plan_for(request).text_at("action") == "fill" and picks_in(plan_for(request)) == picks
    expect send_out(request, by: hire("sam", "support")).status() == 403
    expect picks_in(send_out(request, by: hire("pat", "packer"))) == picks
    expect picks_in(manager().get("/requests/{request}"), "sent") == picks
    expect held_in(fuller) == [4, 1, 2] and held_in(emptier) == [0, 1, 2]
    expect manager().get("/spares").int_at("items.size") == 0
  })
}

test "a card comes only from a run whose backs match, and a coin from one with its design" {
  with_server(() => {
    theirs = print_run("first")
    _ = take_back(print_run("teal backs", backs: "teal"), [])
    request = ask(theirs, [("dragon", 1), ("coin", 1)])
    expect plan_for(request).text_at("action") == "wait"
    expect plan_for(request).json_at("short") == `[{"piece":"dragon","count":1}]`
    expect send_out(request).text_at("code") == "short"
    expect held_in(1) == [5, 1, 2]

    _ = deliver(print_run("metal coins", coins: "metal"), [("dragon", 9), ("coin", 9)])
    expect picks_in(send_out(request)) == ["1 coin of run 2, box 1", "1 dragon of run 3, loose"]
  })
}

test "a request is filled or canceled once, however many try at the same time" {
  with_server(() => {
    run = print_run("first")
    _ = deliver(run, [("die", 5)])
    request = ask(run, [("die", 1)])
    statuses = tasks.map_index(3, at => {
      manager().post("/requests/{request}/{if at == 2 { "cancel" } else { "fill" }}", "").status()
    })

    expect statuses.count(status => status == 409) == 2
    expect manager().get("/spares").int_at("items.0.count")
      == if statuses[2] == 204 { 5 } else { 4 }
  })
}

test "the last spare goes to one of two players" {
  with_server(() => {
    run = print_run("first")
    _ = deliver(run, [("die", 1)])
    waiting = [ask(run, [("die", 1)]), ask(run, [("die", 1)])]
    expect tasks.map_index(2, at => send_out(waiting[at]).status()).sorted() == [200, 409]
  })
}
