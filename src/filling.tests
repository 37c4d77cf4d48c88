import keys
import tasks
import server/scenarios { kill, start }
import ./studio {
  ask, deliver, held_in, hire, is_refused, manager, move_copies, picks_in, plan_for, print_run,
  run_of, sealed_copies, send_out, take_back, test_keys, to_open, unseal, with_server,
}

with scenarios, Keys, keys.KeyChecks = test_keys()

test "spares are used first, and then the emptiest box" {
  with_server(() => {
    run = print_run("first")
    (fuller, emptier) =
      (take_back(run, []).int_at("id"), take_back(run, [("coin", 3)]).int_at("id"))
    _ = deliver(run, [("coin", 1)])
    request = ask(run, [("coin", 4)])
    picks: List<Text> = [
      "1 coin of run 1, loose",
      "2 coin of run 1, box 2",
      "1 coin of run 1, box 1",
    ]

    expect plan_for(request).text_at("action") == "fill" and picks_in(plan_for(request)) == picks
    expect send_out(request, by: hire("sam", "support")).status() == 403
    expect picks_in(send_out(request, by: hire("pat", "packer"))) == picks
    expect picks_in(manager().get("/requests/{request}"), "sent") == picks
    expect held_in(fuller) == "4 coin, 1 die, 2 dragon"
    expect held_in(emptier) == "0 coin, 1 die, 2 dragon"
    expect manager().get("/spares").int_at("items.size") == 0
  })
}

test "a card comes only from a run whose backs match, and a coin from one with its design" {
  with_server(() => {
    theirs = print_run("first")
    _ = take_back(print_run("teal backs", backs: "teal"), [])
    request = ask(theirs, [("dragon", 1), ("coin", 1)])
    expect plan_for(request).text_at("action") == "wait"
    expect plan_for(request).json_at("short") == `[{"piece":"dragon","count":1}]`
    expect is_refused(send_out(request), 409, "short")
    expect held_in(1) == "5 coin, 1 die, 2 dragon"

    _ = deliver(print_run("metal coins", coins: "metal"), [("dragon", 9), ("coin", 9)])
    expect picks_in(send_out(request)) == ["1 coin of run 2, box 1", "1 dragon of run 3, loose"]
  })
}

test "a request is filled or canceled once, however many try at the same time" {
  with_server(() => {
    run = print_run("first")
    _ = deliver(run, [("die", 5)])
    request = ask(run, [("die", 1)])
    statuses = tasks.map_index(3, at => {
      manager().post("/requests/{request}/{if at == 2 { "cancel" } else { "fill" }}", "").status()
    })

    expect statuses.count(status => status == 409) == 2
    expect manager().get("/spares").int_at("items.0.count")
      == if statuses[2] == 204 { 5 } else { 4 }
  })
}

test "the last spare goes to one of two players" {
  with_server(() => {
    run = print_run("first")
    _ = deliver(run, [("die", 1)])
    waiting = [ask(run, [("die", 1)]), ask(run, [("die", 1)])]
    expect tasks.map_index(2, at => send_out(waiting[at]).status()).sorted() == [200, 409]
  })
}

test "opening a copy adds its contents, costs one sellable game, and serves the next player too" {
  with_server(() => {
    run = print_run("first", sealed: 3)
    request = ask(run, [("dragon", 1)])
    expect plan_for(request).text_at("action") == "open"
    expect plan_for(request).json_at("open") == `[{"run_id":1,"copies":1}]`
    expect is_refused(send_out(request), 409, "short")
    expect unseal(request, run, by: hire("sam", "support")).status() == 403

    box = unseal(request, run).int_at("id")
    expect held_in(box) == "5 coin, 1 die, 2 dragon" and sealed_copies(run) == 2
    expect picks_in(send_out(request)) == ["1 dragon of run 1, box 1"]
    expect is_refused(unseal(request, run), 409, "not_waiting")

    next = ask(run, [("dragon", 1), ("die", 1)])
    expect is_refused(unseal(next, run), 409, "not_needed")
    expect send_out(next).status() == 200
    expect held_in(box) == "5 coin, 0 die, 0 dragon" and sealed_copies(run) == 2
  })
}

test "nothing is opened if spares and boxes of several runs add up to enough" {
  with_server(() => {
    (first, second) = (print_run("first", sealed: 3), print_run("second"))
    _ = deliver(second, [("dragon", 1)])
    _ = take_back(first, [("dragon", 1)])
    expect is_refused(unseal(ask(first, [("dragon", 2)]), first), 409, "not_needed")
    expect sealed_copies(first) == 3
  })
}

test "a sold-out run is served by as few other copies as will do" {
  with_server(() => {
    theirs = print_run("first")
    teal = print_run("teal backs", sealed: 9, backs: "teal")
    request = ask(theirs, [("dragon", 1), ("coin", 1)])
    expect is_refused(unseal(request, teal), 409, "short")

    metal = print_run("metal coins", sealed: 5, coins: "metal")
    expect plan_for(request).json_at("open") == `[{"run_id":2,"copies":1},{"run_id":3,"copies":1}]`

    reprint = print_run("reprint", sealed: 1)
    expect plan_for(request).json_at("open") == `[{"run_id":4,"copies":1}]`
    for run in [theirs, teal, metal] { expect is_refused(unseal(request, run), 409, "wrong_run") }
    expect unseal(request, reprint).status() == 201
  })
}

test "the plan names the run with most copies, and a packer may open one that does as well" {
  with_server(() => {
    (scarce, plenty) = (print_run("first", sealed: 1), print_run("second", sealed: 50))
    request = ask(scarce, [("die", 1)])
    expect plan_for(request).int_at("open.0.run_id") == plenty
    expect unseal(request, scarce).status() == 201
  })
}

test "a packer may not open a run that takes more copies than the plan, however many that is" {
  with_server(() => {
    coins = each(6, 8)
    theirs = run_of([("coin", coins)], "sold out")
    (pairs, singles, other_pairs) = (
      run_of([("coin", 2)], "pairs", sealed: 50),
      run_of([("coin", 1)], "singles", sealed: 20),
      run_of([("coin", 2)], "other pairs", sealed: 10),
    )

    request = ask(theirs, [("coin", coins)])
    expect plan_for(request).int_at("open.0.run_id") == pairs
    expect plan_for(request).int_at("open.0.copies") == coins / 2
    expect is_refused(unseal(request, singles), 409, "wrong_run")
    expect unseal(request, other_pairs).status() == 201
  })
}

test "a run that's preferred isn't opened if another takes fewer copies, however many that is" {
  with_server(() => {
    coins = each(12, 1_200)
    theirs = run_of([("coin", coins)], "sold out")
    singles = run_of([("coin", 1), ("die", 4)], "singles", sealed: 5_000)
    triples = run_of([("coin", 3)], "triples", sealed: 500)
    _ = ask(singles, [("die", 4)])  // Another player waits for what only the singles have.

    request = ask(theirs, [("coin", coins)])
    expect plan_for(request).json_at("open") == "[\{\"run_id\":{triples},\"copies\":{coins / 3}}]"
    expect is_refused(unseal(request, singles), 409, "wrong_run")
  })
}

test "the plan prefers a copy whose leftovers also serve other waiting players" {
  with_server(() => {
    (blue, teal) =
      (print_run("blue backs", sealed: 50), print_run("teal backs", sealed: 2, backs: "teal"))
    (for_die, for_card) = (ask(blue, [("die", 1)]), ask(teal, [("dragon", 1)]))
    expect plan_for(for_die).int_at("open.0.run_id") == teal
    expect unseal(for_die, teal).status() == 201
    expect send_out(for_die).status() == 200 and send_out(for_card).status() == 200
  })
}

test "a plan's copies are those that together leave the fewest pieces lacking" {
  with_server(() => {
    theirs = run_of([("coin", 24)], "sold out")
    _ = run_of([("coin", 20)], "most coins", sealed: 100)
    with_die = run_of([("coin", 12), ("die", 1)], "with a die", sealed: 50)
    (request, _) = (ask(theirs, [("coin", 24)]), ask(with_die, [("die", 1)]))
    expect to_open(request) == ["1 of run 2", "1 of run 3"]

    _ = ask(run_of([("coin", 12), ("crown", 1)], "with a crown", sealed: 50), [("crown", 1)])
    expect to_open(request) == ["1 of run 3", "1 of run 4"]
    follows_plan = each(true, false)
    if follows_plan {
      for run in [3, 4] { expect unseal(request, run).status() == 201 }
      for waiting in 1..=3 { expect send_out(waiting).status() == 200 }
    } else {
      expect unseal(request, 2).status() == 201
    }
  })
}

test "a run's last copies are opened only if that leaves fewer pieces lacking" {
  with_server(() => {
    theirs = run_of([("coin", 24)], "sold out")
    _ = [run_of([("coin", 20)], "scarce", sealed: 2), run_of([("coin", 12)], "plenty", sealed: 500)]
    request = ask(theirs, [("coin", 24)])
    expect to_open(request) == ["2 of run 3"]

    _ = ask(theirs, [("coin", 10)])
    expect to_open(request) == ["2 of run 2"]
  })
}

test "past the limit runs are preferred one at a time, and within it copies are judged together" {
  with_server(() => {
    theirs = run_of([("coin", 4)], "sold out")
    _ = run_of([("coin", 1)], "plenty", sealed: 100)
    with_die = run_of([("coin", 1), ("die", 1)], "with a die", sealed: 3)
    for id in 4..=7 { _ = run_of([("coin", 1)], "run {id}", sealed: 10) }
    (request, _) = (ask(theirs, [("coin", 4)]), ask(with_die, [("die", 1)]))
    expect to_open(request) == ["3 of run 3", "1 of run 2"]

    // That leaves five runs with sealed copies.
    expect move_copies(7, "lost", 10).status() == 200
    expect to_open(request) == ["1 of run 3", "3 of run 2"]
  })
}

test "a tie goes to the run with most copies and then the older, but a packer may open another" {
  with_server(() => {
    theirs = run_of([("coin", 5)], "sold out")
    for at, sealed in [2, 3, 3] { _ = run_of([("coin", 1)], "run {at + 2}", sealed) }
    request = ask(theirs, [("coin", 5)])
    expect to_open(request) == ["3 of run 3", "2 of run 4"]

    expect unseal(request, 2).status() == 201
    expect to_open(request) == ["3 of run 3", "1 of run 4"]
  })
}

test "a closed request is refused before an unknown run, and that before a needless copy" {
  with_server(() => {
    run = run_of([("coin", 1)], "first", sealed: 10)
    _ = deliver(run, [("coin", 1)])
    request = ask(run, [("coin", 1)])
    expect is_refused(unseal(request, run), 409, "not_needed")
    expect unseal(request, 99).status() == 404

    _ = manager().post("/requests/{request}/cancel", "")
    for reply in [unseal(request, 99), plan_for(request)] {
      expect is_refused(reply, 409, "not_waiting")
    }
  })
}

test "packers who act at once open one copy between them" {
  with_server(() => {
    twins = [print_run("first", sealed: 5), print_run("second", sealed: 5)]
    waiting = [
      ask(twins[0], [("die", 1)]),
      ask(twins[1], [("coin", 1)]),
      ask(twins[0], [("dragon", 1)]),
    ]
    statuses = tasks.map_index(3, at => unseal(waiting[at], twins[at % 2]).status())
    expect statuses.sorted() == [201, 409, 409]
    expect sealed_copies(twins[0]) + sealed_copies(twins[1]) == 9
  })
}

test "whatever fails while a copy is opened, a retry leaves just one whole box" {
  set_time_limit(5m)
  with_server(() => {
    run = print_run("first", sealed: 3)
    request = ask(run, [("die", 1)])
    _ = simulate(() => unseal(request, run))
    kill()
    start([])

    _ = unseal(request, run)
    boxes = manager().get("/boxes")
    expect boxes.int_at("items.size") == 1
    expect held_in(boxes.int_at("items.0.id")) == "5 coin, 1 die, 2 dragon"
    expect sealed_copies(run) == 2
  })
}
