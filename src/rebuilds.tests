import keys
import tasks
import server/scenarios
import ./studio {
  ask, deliver, discard, held_in, hire, is_refused, manager, move_copies, picks_in, print_run,
  reassemble, run_of, sealed_copies, send_out, sold_out_run, take_back, test_keys, unseal,
  with_server,
}

with scenarios, Keys, keys.KeyChecks = test_keys()

fn spotted() -> Text { manager().get("/rebuildable").json_at("items") }

test "two damaged copies make one game, in the fuller box" {
  with_server(() => {
    run = print_run("first")
    emptier = take_back(run, [("dragon", 2)]).int_at("id")
    expect spotted() == "[]" and is_refused(reassemble(run), 409, "short")

    fuller = take_back(run, [("die", 1)]).int_at("id")
    _ = deliver(run, [("coin", 3)])
    expect spotted() == `[{"run_id":1,"games":1}]`
    expect reassemble(run, by: hire("sam", "support")).status() == 403

    done = reassemble(run)
    expect done.int_at("box_id") == fuller and picks_in(done) == ["1 die of run 1, box 1"]
    expect manager().get("/rebuilds/{done.int_at("id")}").body == done.body
    expect held_in(fuller) == "0 coin, 0 die, 0 dragon"
    expect held_in(emptier) == "5 coin, 0 die, 0 dragon"
    expect sealed_copies(run) == 1 and spotted() == "[]"
  })
}

test "a rebuilt game doesn't mix card backs" {
  with_server(() => {
    (blue, teal) = (print_run("blue backs"), sold_out_run("teal backs", backs: "teal"))
    _ = take_back(blue, [("dragon", 1)])
    _ = deliver(teal, [("dragon", 1)])
    expect spotted() == "[]"

    _ = deliver(teal, [("dragon", 1)])
    expect spotted() == `[{"run_id":2,"games":1}]`
    done = reassemble(teal)
    expect done.json_at("box_id") == "null"
    expect picks_in(done)
      == ["5 coin of run 1, box 1", "1 die of run 1, box 1", "2 dragon of run 2, loose"]
  })
}

test "a box that was opened for a player is rebuilt only once their piece is made good" {
  with_server(() => {
    run = print_run("first", sealed: 1)
    request = ask(run, [("die", 1)])
    _ = unseal(request, run)
    expect spotted() == "[]" and is_refused(reassemble(run), 409, "short")

    _ = send_out(request)
    _ = deliver(run, [("die", 1)])
    expect picks_in(reassemble(run)) == ["1 die of run 1, loose"]
    expect sealed_copies(run) == 1
  })
}

test "two runs can't both be rebuilt from the same pieces at once" {
  with_server(() => {
    twins = [print_run("first"), sold_out_run("second")]
    _ = take_back(twins[0], [])
    expect tasks.map_index(2, at => reassemble(twins[at]).status()).sorted() == [201, 409]
  })
}

test "a fill, a rebuild and a write-off at once share two dice between two of them" {
  set_time_limit(5m)
  with_server(() => {
    run = sold_out_run("first")
    _ = deliver(run, [("coin", 5), ("die", 2), ("dragon", 2)])
    request = ask(run, [("die", 1)])
    statuses = simulate(only: [], () => tasks.map_index(3, at => match at {
      0 => send_out(request).status()
      1 => reassemble(run).status()
      else => discard(run, none, [("die", 1)]).status()
    }))

    winners: List<List<Int>> = [[409, 201, 204], [200, 409, 204], [200, 201, 409]]
    expect winners.has(statuses)
    expect manager().get("/spares").int_at("items.size") == if statuses[1] == 201 { 0 } else { 2 }
    expect not manager().get("/spares").contains("die")
    expect sealed_copies(run) == if statuses[1] == 201 { 1 } else { 0 }
  })
}

test "a retry delivers, rebuilds and sends once, even if replies are lost" {
  set_time_limit(5m)
  with_server(() => {
    run = sold_out_run("first")
    request = ask(run, [("die", 1)])
    keyed = ["deliver", "rebuild", "fill"].map(key => manager().with_header("idempotency-key", key))
    spares: List<(Str, Int)> = [("coin", 15), ("die", 4), ("dragon", 6)]
    simulate(only: [:lost_reply], () => {
      _ = deliver(run, spares, by: keyed[0])
      _ = reassemble(run, by: keyed[1])
      _ = send_out(request, by: keyed[2])
    })

    expect deliver(run, spares, by: keyed[0]).status() == 204
    expect reassemble(run, by: keyed[1]).status() == 201
    expect picks_in(send_out(request, by: keyed[2])) == ["1 die of run 1, loose"]
    left = manager().get("/spares")
    expect [0, 1, 2].map(at => left.int_at("items.{at}.count")) == [10, 2, 4]
    expect sealed_copies(run) == 1
  })
}

// ## Runs that aren't printed

// The second run drops the first one's meeple, and has no copies.
fn current_and_next_run() -> (Int, Int) {
  current = run_of([("carton", 1), ("coin", 20), ("meeple", 1)], "current", sealed: 10)
  (current, run_of([("carton", 1), ("coin", 20)], "next"))
}

test "an incomplete copy isn't rebuilt as the next run until that's printed" {
  with_server(() => {
    (current, next) = current_and_next_run()
    box = take_back(current, [("meeple", 1)]).int_at("id")
    expect spotted() == "[]" and is_refused(reassemble(next), 409, "not_printed")
    expect held_in(box) == "1 carton, 20 coin, 0 meeple"

    for event in ["received", "sold"] { expect move_copies(next, event, 1).status() == 200 }
    expect spotted() == `[{"run_id":2,"games":1}]`
    expect reassemble(next).status() == 201 and sealed_copies(next) == 1
  })
}

test "a returned copy shows that its run is printed, but spares don't" {
  with_server(() => {
    (_, next) = current_and_next_run()
    expect is_refused(reassemble(next), 409, "not_printed") and reassemble(next + 1).status() == 404
    _ = deliver(next, [("carton", 1), ("coin", 20)])
    expect spotted() == "[]" and is_refused(reassemble(next), 409, "not_printed")

    _ = take_back(next, [("carton", 1)])
    expect spotted() == `[{"run_id":2,"games":1}]` and reassemble(next).status() == 201
  })
}

test "a run whose copies were all lost is printed, and can still be deleted" {
  with_server(() => {
    for name in ["first", "second"] {
      expect move_copies(run_of([("coin", 1)], name, sealed: 5), "lost", 5).status() == 200
    }

    _ = deliver(1, [("coin", 1)])
    expect spotted() == `[{"run_id":1,"games":1},{"run_id":2,"games":1}]`
    expect manager().delete("/runs/2").status() == 204
    expect spotted() == `[{"run_id":1,"games":1}]`
  })
}
