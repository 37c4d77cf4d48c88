import keys
import server/scenarios
import ./studio {
  held_in, is_refused, manager, print_run, sealed_copies, take_back, test_keys, with_server,
}

with scenarios, Keys, keys.KeyChecks = test_keys()

test "a returned copy holds its run's contents, less what's unusable" {
  with_server(() => {
    run = print_run("first", sealed: 4)
    box = take_back(run, [("die", 1), ("coin", 2)]).int_at("id")
    expect held_in(box) == "3 coin, 0 die, 2 dragon"
    expect manager().get("/boxes/{box}").int_at("contents.0.missing") == 2
    expect manager().get("/boxes").int_at("items.0.pieces_left") == 5
    expect sealed_copies(run) == 4
  })
}

test "a return can't lack more than a copy holds, and an empty one isn't listed" {
  with_server(() => {
    run = print_run("first")
    expect is_refused(take_back(run, [("die", 2)]), 400, "more_than_a_copy")
    box = take_back(run, [("coin", 5), ("die", 1), ("dragon", 2)]).int_at("id")
    expect held_in(box) == "0 coin, 0 die, 0 dragon"
    expect manager().get("/boxes").int_at("items.size") == 0
  })
}
