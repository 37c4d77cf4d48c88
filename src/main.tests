// Tests of every route at once: who may call each, and generated requests.
import keys
import server/access_test { Customer }
import server/request_search
import server/scenarios
import ./studio {
  ask, call_off, day, deliver_to, discard, hire, manager, move_copies, move_order, order, print_run,
  reassemble, send_out, take_back, test_keys, unseal, with_server,
}

with scenarios, Keys, keys.KeyChecks = test_keys()

fn set_up_studio(name: Str) -> Customer {
  (support, packer) = (hire("{name} support", "support"), hire("{name} packer", "packer"))
  run = print_run(name, sealed: 3, backs: name)
  for event in ["sold", "unsold", "lost"] { _ = move_copies(run, event, 1) }
  (filled, _) = (ask(run, [("dragon", 1)]), ask(run, [("coin", 1)]))
  _ = unseal(filled, run)
  _ = send_out(filled)
  _ = take_back(run, [("die", 1)])
  ordered = order(run, day(-1), [("coin", 2), ("die", 3)])
  _ = deliver_to(ordered, run, [("coin", 2), ("die", 2)])
  _ = discard(run, none, [("coin", 1)])
  _ = manager().get("/rebuilds/{reassemble(run).int_at("id")}")
  _ = manager().get("/runs/{run}/extras?copies=10")
  _ = ask(run, [("dragon", 2)])  // This one needs another copy opened.
  _ = move_order(ordered, day(3))
  _ = call_off(order(run, day(3), [("coin", 2)]))
  _ = manager().delete("/runs/{print_run("{name} by mistake", backs: name)}")
  Customer {
    people: [manager(), support, packer],
    refused: [
      (
        support,
        "POST PUT PATCH DELETE /* except /requests /requests/:id/cancel /requests/:id/send-by",
      ),
      (packer, "POST /requests"),
      (packer, "POST /requests/:id/cancel"),
      (packer, "POST /requests/:id/send-by"),
      (packer, "POST /runs"),
      (packer, "POST /orders/*"),
      (packer, "DELETE /*"),
      (packer, "/accounts/*"),
      (support, "/accounts/*"),
    ],
  }
}

test "each route is only for the roles that should use it" {
  set_time_limit(5m)
  access_test.run(with_server, set_up_studio, [:shared("/*")])
}

test "no request breaks a rule or gets a 500" (seed: request_search.Seed) {
  set_time_limit(5m)
  request_search.run(with_server, seed, set_up_studio, requests: 300)
}
