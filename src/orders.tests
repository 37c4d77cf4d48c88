import keys
import tasks
import server/scenarios { Reply, move_clock }
import ./studio {
  call_off, day, deliver, deliver_to, hire, is_refused, manager, move_order, not_dates, order,
  print_run, test_keys, try_to_order, with_server,
}

with scenarios, Keys, keys.KeyChecks = test_keys()

fn shown(id: Int) -> Reply { manager().get("/orders/{id}") }

fn listed(query: Str) -> List<Int> {
  reply = manager().get("/orders{query}")
  List.filled_by(Size(reply.int_at("items.size")), at => reply.int_at("items.{at}.id"))
}

test "managers enter, reschedule and cancel orders, and the others read them" {
  with_server(() => {
    (run, other) = (print_run("first"), hire("sam", each("support", "packer")))
    id = order(run, day(10), [("dragon", 50), ("coin", 3)])
    expect try_to_order(run, day(10), [("die", 1)], by: other).status() == 403
    expect move_order(id, day(5), by: other).status() == 403
      and call_off(id, by: other).status() == 403

    heading = `{"id":1,"run_id":1,"due":"2027-03-11","status":"open","late":false}`
    expect other.get("/orders").json_at("items") == "[{heading}]"
    expect other.get("/orders/{id}").json_at("order") == heading
    expect shown(id).json_at("pieces.1")
      == `{"piece":"dragon","ordered":50,"received":0,"outstanding":50}`

    kept = order(run, day(10), [("die", 1)])
    expect move_order(id, day(5)).status() == 204 and call_off(id).status() == 204
    expect shown(id).json_at("pieces.1")
      == `{"piece":"dragon","ordered":50,"received":0,"outstanding":0}`
    expect listed("?status=open") == [kept] and listed("?status=canceled") == [id]
    expect listed("") == [id, kept] and listed("?status=received").is_empty()

    for reply in [move_order(id, day(6)), call_off(id)] {
      expect is_refused(reply, 409, "not_open")
    }

    expect shown(id).text_at("order.due") == day(5) and shown(kept).text_at("order.due") == day(10)
    for reply in [shown(9), move_order(9, day(6)), call_off(9)] { expect reply.status() == 404 }
  })
}

test "an order is late from the day after it's due, while it's open" {
  with_server(() => {
    id = order(print_run("first"), day(0), [("die", 1)])
    move_clock(14h + 50m)  // It's ten to midnight.
    expect shown(id).json_at("order.late") == "false"
    move_clock(20m)
    expect shown(id).json_at("order.late") == "true"
    _ = call_off(id)
    expect shown(id).json_at("order.late") == "false"
  })
}

test "an order with a mistake isn't entered" {
  with_server(() => {
    run = print_run("first")
    expect is_refused(try_to_order(run, day(1), [("die", 1), ("pawn", 1)]), 400, "unknown_piece")
    expect is_refused(try_to_order(run, day(1), [("die", 1), ("die", 1)]), 400, "listed_twice")
    expect try_to_order(run, day(1), [("die", each(0, 1_000_001))]).status() == 400
    expect try_to_order(run, day(1), []).status() == 400
    expect try_to_order(run + 1, day(1), [("die", 1)]).status() == 404

    id = order(run, day(1), [("die", 1_000_000)])
    for value in not_dates + ["null"] {
      body = "\{\"run_id\": 1, \"due\": {value}, \"pieces\": [\{\"piece\": \"die\", \"count\": 1}]}"
      expect manager().post("/orders", body).status() == 400
      expect manager().post("/orders/{id}/reschedule", "\{\"due\": {value}}").status() == 400
    }

    expect listed("") == [id] and shown(id).text_at("order.due") == day(1)
  })
}

test "a run with an order can't be deleted, even once that's canceled" {
  with_server(() => {
    (run, unused) = (print_run("first"), print_run("second"))
    id = order(run, day(10), [("die", 1)])
    if each(true, false) { _ = call_off(id) }
    expect is_refused(manager().delete("/runs/{run}"), 409, "in_use")
    expect manager().delete("/runs/{unused}").status() == 204
  })
}

// Each piece's name, and how many were ordered, were received and are outstanding.
fn progress(id: Int) -> List<Text> {
  reply = shown(id)
  List.filled_by(Size(reply.int_at("pieces.size")), at => {
    counts =
      ["ordered", "received", "outstanding"].map(field => reply.json_at("pieces.{at}.{field}"))
    "{reply.text_at("pieces.{at}.piece")} {counts.join(" ")}"
  })
}

fn loose() -> Text { manager().get("/spares").json_at("items") }

test "all of a delivery goes into stock, and it counts toward the order that it names" {
  with_server(() => {
    run = print_run("first", sealed: 10)
    id = order(run, day(10), [("dragon", 50)])
    expect deliver_to(id, run, [("dragon", 20)], by: hire("pat", "packer")).status() == 204
    expect progress(id) == ["dragon 50 20 30"]
    expect deliver(run, [("dragon", 5)]).status() == 204 and progress(id) == ["dragon 50 20 30"]

    expect deliver_to(id, run, [("dragon", 35), ("coin", 3)]).status() == 204
    expect listed("?status=received") == [id] and progress(id) == ["dragon 50 55 0"]
    spares = `[{"run_id":1,"piece":"coin","count":3},{"run_id":1,"piece":"dragon","count":60}]`
    expect loose() == spares

    for reply in [deliver_to(id, run, [("dragon", 1)]), move_order(id, day(1)), call_off(id)] {
      expect is_refused(reply, 409, "not_open")
    }

    expect loose() == spares
  })
}

test "a surplus doesn't make up for another piece or another order" {
  with_server(() => {
    run = print_run("first")
    (id, other) = (order(run, day(1), [("coin", 2), ("die", 2)]), order(run, day(1), [("die", 1)]))
    _ = deliver_to(id, run, [("coin", 1), ("die", 9)])
    expect progress(id) == ["coin 2 1 1", "die 2 9 0"] and progress(other) == ["die 1 0 1"]
    expect listed("?status=open") == [id, other]
    _ = call_off(id)
    expect progress(id) == ["coin 2 1 0", "die 2 9 0"]
  })
}

test "a delivery to the wrong order adds nothing" {
  with_server(() => {
    (run, twin) = (print_run("first"), print_run("second"))
    id = order(run, day(1), [("die", 1)])
    expect is_refused(deliver_to(id, twin, [("die", 1)]), 409, "wrong_run")
    expect deliver_to(id + 1, run, [("die", 1)]).status() == 404
    _ = call_off(id)
    expect is_refused(deliver_to(id, run, [("die", 1)]), 409, "not_open")
    expect is_refused(deliver_to(id, twin, [("die", 1)]), 409, "wrong_run")
    expect loose() == "[]"
  })
}

test "packers who deliver at once close the order between them, and one more is refused" {
  with_server(() => {
    run = print_run("first")
    id = order(run, day(1), [("die", 2)])
    statuses = tasks.map_index(3, _ => deliver_to(id, run, [("die", 1)]).status())
    expect statuses.sorted() == [204, 204, 409]
    expect listed("?status=received") == [id] and progress(id) == ["die 2 2 0"]
    expect loose() == `[{"run_id":1,"piece":"die","count":2}]`
  })
}

test "an order that's delivered and canceled at once is one or the other" {
  with_server(() => {
    run = print_run("first")
    id = order(run, day(1), [("die", 1)])
    statuses = tasks.map_index(2, at => {
      if at == 0 { deliver_to(id, run, [("die", 1)]).status() } else { call_off(id).status() }
    })

    expect statuses.sorted() == [204, 409] and (loose() == "[]") == (statuses[0] == 409)
    expect shown(id).text_at("order.status")
      == if statuses[0] == 204 { "received" } else { "canceled" }
  })
}
