import keys
import tasks
import server/scenarios
import ./studio {
  hire, is_refused, manager, move_copies, print_run, sealed_copies, test_keys, with_server,
}

with scenarios, Keys, keys.KeyChecks = test_keys()

test "sealed copies come and go, but never below zero" {
  with_server(() => {
    run = print_run("first", sealed: 10)
    expect move_copies(run, "sold", 6).body == `{"sealed":4,"sold":6}`
    expect move_copies(run, "unsold", 1).body == `{"sealed":5,"sold":5}`
    expect move_copies(run, "lost", 2).body == `{"sealed":3,"sold":5}`
    for (event, count) in [("sold", 4), ("lost", 4), ("unsold", 6)] {
      expect is_refused(move_copies(run, event, count), 409, "not_enough")
    }

    expect move_copies(run, "sold", -1).status() == 400
    expect move_copies(run + 1, "received", 1).status() == 404
    expect is_refused(manager().delete("/runs/{run}"), 409, "in_use")
    expect sealed_copies(run) == 3
  })
}

test "packers count copies, and support staff don't" {
  with_server(() => {
    run = print_run("first")
    expect move_copies(run, "received", 1, by: hire("sam", "support")).status() == 403
    expect move_copies(run, "received", 1, by: hire("pat", "packer")).status() == 200
  })
}

test "the last copy is sold once" {
  with_server(() => {
    run = print_run("first", sealed: 1)
    expect tasks.map_index(3, _ => move_copies(run, "sold", 1).status()).sorted() == [200, 409, 409]
  })
}
