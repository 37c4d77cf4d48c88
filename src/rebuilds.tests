import keys
import tasks
import server/scenarios
import ./studio {
  ask, deliver, held_in, hire, manager, picks_in, print_run, reassemble, sealed_copies, send_out,
  take_back, test_keys, unseal, with_server,
}

with scenarios, Keys, keys.KeyChecks = test_keys()

fn spotted() -> Text { manager().get("/rebuildable").json_at("items") }

test "two damaged copies make one game, in the fuller box" {
  with_server(() => {
    run = print_run("first")
    emptier = take_back(run, [("dragon", 2)]).int_at("id")
    expect spotted() == "[]" and reassemble(run).text_at("code") == "short"

    fuller = take_back(run, [("die", 1)]).int_at("id")
    _ = deliver(run, [("coin", 3)])
    expect spotted() == `[{"run_id":1,"games":1}]`
    expect reassemble(run, by: hire("sam", "support")).status() == 403

    done = reassemble(run)
    expect done.int_at("box_id") == fuller and picks_in(done) == ["1 die of run 1, box 1"]
    expect manager().get("/rebuilds/{done.int_at("id")}").body == done.body
    expect held_in(fuller) == [0, 0, 0] and held_in(emptier) == [5, 0, 0]
    expect sealed_copies(run) == 1 and spotted() == "[]"
  })
}

test "a rebuilt game doesn't mix card backs" {
  with_server(() => {
    (blue, teal) = (print_run("blue backs"), print_run("teal backs", backs: "teal"))
    _ = take_back(blue, [("dragon", 1)])
    _ = deliver(teal, [("dragon", 1)])
    expect spotted() == "[]"

    _ = deliver(teal, [("dragon", 1)])
    expect spotted() == `[{"run_id":2,"games":1}]`
    done = reassemble(teal)
    expect done.json_at("box_id") == "null"
    expect picks_in(done)
      == ["5 coin of run 1, box 1", "1 die of run 1, box 1", "2 dragon of run 2, loose"]
  })
}

test "a box that was opened for a player is rebuilt only once their piece is made good" {
  with_server(() => {
    run = print_run("first", sealed: 1)
    request = ask(run, [("die", 1)])
    _ = unseal(request, run)
    expect spotted() == "[]" and reassemble(run).text_at("code") == "short"

    _ = send_out(request)
    _ = deliver(run, [("die", 1)])
    expect picks_in(reassemble(run)) == ["1 die of run 1, loose"]
    expect sealed_copies(run) == 1
  })
}

test "two runs can't both be rebuilt from the same pieces at once" {
  with_server(() => {
    twins = [print_run("first"), print_run("second")]
    _ = take_back(twins[0], [])
    expect tasks.map_index(2, at => reassemble(twins[at]).status()).sorted() == [201, 409]
  })
}
