import keys
import tasks
import server/scenarios { Reply, move_clock }
import ./studio {
  ask, call_off, day, deadline_of, deliver, deliver_to, hire, is_refused, manager, move_copies,
  move_order, order, picks_in, plan_for, run_of, sealed_copies, send_out, set_deadline, test_keys,
  to_open, try_to_order, unseal, with_server,
}

with scenarios, Keys, keys.KeyChecks = test_keys()

fn first_run() -> Int { run_of([("dragon", 2), ("coin", 20)], "first", sealed: 10) }

// What a request's plan says, as in "fill" or "on_order 2027-03-11".
fn outlook(request: Int) -> Text {
  plan = plan_for(request)
  action = plan.text_at("action")
  if plan.body.contains("expected") { "{action} {plan.text_at("expected")}" } else { action }
}

fn on_order(expected: Int) -> Text { "on_order {day(expected)}" }

// A page of the queue, with each entry as in "3 open overdue" or "1 on_order 2027-03-11".
fn entries(page: Reply) -> List<Text> {
  List.filled_by(Size(page.int_at("items.size")), at => {
    entry = "items.{at}"
    var words: List<Text> = ["{page.int_at("{entry}.id")}", page.text_at("{entry}.action")]
    if page.json_at(entry).contains("expected") { words.push(page.text_at("{entry}.expected")) }
    if page.json_at("{entry}.overdue") == "true" { words.push("overdue") }
    words.join(" ")
  })
}

test "a request waits for an order, and no copy is opened" {
  with_server(() => {
    run = first_run()
    id = order(run, day(10), [("dragon", 50)])
    request = ask(run, [("dragon", 1)])
    expect deadline_of(request) == day(21) and outlook(request) == on_order(10)

    plan = plan_for(request)
    expect plan.json_at("short") == `[{"piece":"dragon","count":1}]`
    expect plan.json_at("open") == "[]" and plan.json_at("picks") == "[]"

    expect is_refused(unseal(request, run), 409, "on_order")
    expect is_refused(send_out(request), 409, "short")

    expect deliver_to(id, run, [("dragon", 50)]).status() == 204
    expect manager().get("/orders/{id}").text_at("order.status") == "received"
    expect outlook(request) == "fill" and sealed_copies(run) == 10
  })
}

test "a request waits only for an order that's due from today through its deadline" {
  with_server(() => {
    run = first_run()
    id = order(run, day(10), [("dragon", 50)])
    request = ask(run, [("dragon", 1)])
    for due in [0, 21] {
      expect move_order(id, day(due)).status() == 204 and outlook(request) == on_order(due)
    }

    for due in [22, -1] {
      expect move_order(id, day(due)).status() == 204 and outlook(request) == "open"
    }

    expect manager().get("/orders/{id}").json_at("order.late") == "true"
    expect move_order(id, "2027-02-30").status() == 400
    expect move_order(id, day(5), by: hire("pat", "packer")).status() == 403
    expect move_order(id, day(5)).status() == 204 and outlook(request) == on_order(5)
    expect call_off(id).status() == 204 and outlook(request) == "open"
  })
}

test "the earliest deadline gets the earliest order, unless it's past" {
  with_server(() => {
    run = first_run()
    for due in [5, 15] { _ = order(run, day(due), [("dragon", 1)]) }
    (a, b, c) = (ask(run, [("dragon", 1)]), ask(run, [("dragon", 1)]), ask(run, [("dragon", 1)]))
    expect entries(manager().get("/queue"))
      == ["{a} {on_order(5)}", "{b} {on_order(15)}", "{c} open"]
    _ = set_deadline(c, day(7))
    expect entries(manager().get("/queue"))
      == ["{c} {on_order(5)}", "{a} {on_order(15)}", "{b} open"]
    _ = set_deadline(c, day(-1))
    expect entries(manager().get("/queue"))
      == ["{c} open overdue", "{a} {on_order(5)}", "{b} {on_order(15)}"]
  })
}

test "a request that stock can fill takes its pieces from one that would wait" {
  with_server(() => {
    run = first_run()
    _ = deliver(run, [("dragon", 1)])
    _ = order(run, day(10), [("dragon", 1)])
    a = ask(run, [("dragon", 2)])
    expect outlook(a) == on_order(10) and picks_in(plan_for(a)) == ["1 dragon of run 1, loose"]

    b = ask(run, [("dragon", 1)])
    expect outlook(b) == "fill" and outlook(a) == "open"
    expect manager().post("/requests/{b}/cancel", "").status() == 204
    expect outlook(a) == on_order(10)
  })
}

test "a request that an order doesn't wholly cover leaves it to a later one" {
  with_server(() => {
    run = first_run()
    _ = order(run, day(10), [("dragon", 1)])
    (a, b) = (ask(run, [("dragon", 1), ("coin", 1)]), ask(run, [("dragon", 1)]))
    expect outlook(a) == "open" and outlook(b) == on_order(10)
    expect plan_for(a).json_at("short")
      == `[{"piece":"coin","count":1},{"piece":"dragon","count":1}]`

    expect unseal(a, run).status() == 201
    expect outlook(a) == "fill" and outlook(b) == "fill"
  })
}

test "ordered pieces fit as their run's spares would" {
  with_server(() => {
    run = first_run()
    teal = run_of([("dragon", 2), ("coin", 20)], "second", backs: "teal")
    id = order(teal, day(10), [("dragon", 5), ("coin", 5)])
    expect is_refused(manager().delete("/runs/{teal}"), 409, "in_use")

    expect outlook(ask(run, [("dragon", 1)])) == "open"
    (coin, teal_dragon) = (ask(run, [("coin", 1)]), ask(teal, [("dragon", 1)]))
    expect outlook(coin) == on_order(10) and outlook(teal_dragon) == on_order(10)
    expect is_refused(unseal(teal_dragon, run), 409, "on_order")

    expect call_off(id).status() == 204
    expect outlook(coin) == "open" and outlook(teal_dragon) == "wait"
  })
}

test "pieces that orders will bring in time don't sway which run is opened" {
  with_server(() => {
    first = run_of([("dragon", 1), ("coin", 3)], "first", sealed: 10)
    second = run_of([("dragon", 1), ("die", 1)], "second", sealed: 10)
    _ = order(first, day(5), [("coin", 3)])
    (a, b) = (ask(first, [("dragon", 1)]), ask(first, [("coin", 3)]))
    _ = ask(second, [("die", 1)])
    expect outlook(b) == on_order(5) and to_open(a) == ["1 of run 2"]

    expect set_deadline(a, day(2)).status() == 204 and to_open(a) == ["1 of run 2"]
    expect set_deadline(b, day(4)).status() == 204 and to_open(a) == ["1 of run 1"]
  })
}

test "pieces that orders won't bring in time still sway which run is opened" {
  with_server(() => {
    first = run_of([("dragon", 1), ("coin", 3)], "first", sealed: 10)
    second = run_of([("dragon", 1), ("die", 1)], "second", sealed: 10)
    (a, b) = (ask(first, [("dragon", 1)]), ask(first, [("coin", 3)]))
    _ = ask(second, [("die", 1)])
    expect to_open(a) == ["1 of run 1"]

    id = order(first, day(-1), [("coin", 3)])
    expect to_open(a) == ["1 of run 1"]
    expect move_order(id, day(22)).status() == 204 and to_open(a) == ["1 of run 1"]
    expect move_order(id, day(0)).status() == 204 and to_open(a) == ["1 of run 2"]
    expect set_deadline(b, day(-1)).status() == 204 and to_open(a) == ["1 of run 1"]
  })
}

// Run 1 is sold out, run 2 has only its elf, and run 3 only its coin. Order 1 is for elves. Returns
// a request for both pieces.
fn ask_for_elf_and_coin(sealed_elves: Int, due: Int) -> Int {
  theirs = run_of([("elf", 1), ("coin", 1)], "sold out")
  _ = order(run_of([("elf", 1)], "elves", sealed_elves), day(due), [("elf", 5)])
  _ = run_of([("coin", 1)], "coins", sealed: 10)
  ask(theirs, [("elf", 1), ("coin", 1)])
}

test "no copy is opened just for a piece that's coming in time" {
  with_server(() => {
    request = ask_for_elf_and_coin(sealed_elves: 10, due: 22)
    expect to_open(request) == ["1 of run 2", "1 of run 3"]

    expect move_order(1, day(3)).status() == 204
    expect outlook(request) == "open" and to_open(request) == ["1 of run 3"]
    expect plan_for(request).json_at("short")
      == `[{"piece":"coin","count":1},{"piece":"elf","count":1}]`

    expect is_refused(unseal(request, 2), 409, "wrong_run")
    expect unseal(request, 3).status() == 201 and outlook(request) == on_order(3)
  })
}

test "a piece that's coming changes no action, and is made up too if that takes no more copies" {
  with_server(() => {
    request = ask_for_elf_and_coin(sealed_elves: 0, due: 3)
    expect outlook(request) == "wait" and is_refused(unseal(request, 3), 409, "short")

    _ = move_copies(1, "received", 1)
    expect to_open(request) == ["1 of run 1"] and is_refused(unseal(request, 3), 409, "wrong_run")
  })
}

test "a piece isn't coming if the order is promised to others" {
  with_server(() => {
    request = ask_for_elf_and_coin(sealed_elves: 10, due: 3)
    for other in List.filled_by(5, _ => ask(2, [("elf", 1)])) {
      expect to_open(request) == ["1 of run 3"]
      _ = set_deadline(other, day(10))
    }

    expect to_open(request) == ["1 of run 2", "1 of run 3"]
  })
}

// It isn't on order, since another player may take the coin.
test "a request whose short pieces are all coming, but that isn't on order, has them made up" {
  with_server(() => {
    request = ask_for_elf_and_coin(sealed_elves: 10, due: 3)
    _ = deliver(3, [("coin", 1)])
    _ = ask(3, [("coin", 1)])
    expect outlook(request) == "open" and to_open(request) == ["1 of run 2"]
  })
}

test "anyone may read the queue, which has the waiting requests and what each asks for" {
  with_server(() => {
    run = first_run()
    expect manager().get("/queue").json_at("items") == "[]"

    _ = deliver(run, [("coin", 4)])
    _ = order(run, day(0), [("dragon", 2)])
    _ = send_out(ask(run, [("coin", 1)]))
    _ = manager().post("/requests/{ask(run, [("dragon", 2)])}/cancel", "")
    _ = set_deadline(ask(run, [("dragon", 2), ("coin", 3)]), day(0))
    expect hire("sam", "support").get("/queue").json_at("items")
      == `[{"id":3,"run_id":1,"player":"Robin","pieces":[{"piece":"coin","count":3},{"piece":"dragon","count":2}],"send_by":"2027-03-01","overdue":false,"action":"on_order","expected":"2027-03-01"}]`
  })
}

test "a later page of the queue allows for the requests on earlier ones" {
  with_server(() => {
    run = first_run()
    _ = order(run, day(2), [("dragon", 3)])
    for send_by in [9, 3, 9, 3, 9] { _ = set_deadline(ask(run, [("dragon", 1)]), day(send_by)) }

    first = manager().get("/queue?limit=2")
    second = manager().get("/queue?limit=2&after={first.text_at("next")}")
    expect entries(first) == ["2 {on_order(2)}", "4 {on_order(2)}"]
    expect entries(second) == ["1 {on_order(2)}", "3 open"]
    expect entries(manager().get("/queue?limit=2&after={second.text_at("next")}")) == ["5 open"]
  })
}

test "a request stops waiting when its order turns late, at midnight in UTC" {
  with_server(() => {
    run = first_run()
    _ = order(run, day(0), [("dragon", 1)])
    request = ask(run, [("dragon", 1)])
    move_clock(14h)
    expect outlook(request) == on_order(0)
    move_clock(2h)
    expect outlook(request) == "open" and unseal(request, run).status() == 201
  })
}

test "the first and last dates that there are can be waited for like any others" {
  with_server(() => {
    run = first_run()
    for due in ["0001-01-01", "9999-12-31"] { _ = order(run, due, [("dragon", 1)]) }
    (a, b) = (ask(run, [("dragon", 1)]), ask(run, [("dragon", 1)]))
    _ = set_deadline(a, "0001-01-01")
    _ = set_deadline(b, "9999-12-31")
    expect outlook(a) == "open" and outlook(b) == "on_order 9999-12-31"
  })
}

// The first is promised the order's dragon. Any box has two, so one copy serves everyone.
test "packers who act at once open one copy, and not for the request that's on order" {
  with_server(() => {
    run = first_run()
    _ = order(run, day(10), [("dragon", 1)])
    waiting = List.filled_by(3, _ => ask(run, [("dragon", 1)]))
    statuses = tasks.map_index(3, at => unseal(waiting[at], run).status())
    expect statuses[0] == 409 and statuses.sorted() == [201, 409, 409]
    expect sealed_copies(run) == 9
  })
}

// A request is on order until the dragon comes, and can be filled from then on.
test "no copy is opened in the moment that an order is delivered" {
  with_server(() => {
    run = first_run()
    id = order(run, day(10), [("dragon", 1)])
    request = ask(run, [("dragon", 1)])
    statuses = tasks.map_index(3, at => {
      reply = if at == 1 { deliver_to(id, run, [("dragon", 1)]) } else { unseal(request, run) }
      reply.status()
    })

    expect statuses == [409, 204, 409] and sealed_copies(run) == 10
  })
}
