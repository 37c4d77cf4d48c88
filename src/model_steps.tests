// Takes steps in both the server and the plain model, and compares the two. A new kind of step
// needs a case of `Step`, an arm in `take_step`, and a draw in model_histories.tests.
import json
import server/scenarios { Reply, kill, move_clock, start }
import ./model { Copies, Counts, Edition, Model, Order, Pick, Piece, Place, Request }
import ./studio {
  ask, call_off, day, deliver, deliver_to, discard, is_refused, manager, move_copies, move_order,
  order, picks_in, pieces_json, plan_for, reassemble, run_of, sealed_copies, send_out, set_deadline,
  stored, take_back, try_to_ask, unseal,
}

pub type Few = Int where 0 <= it <= 5

// A step takes no more of these than a copy of its edition holds.
pub type Handful = [Few; 3]

// So many days from today.
pub type Soon = Int where -1 <= it <= 6

pub type Event = received | sold | unsold | lost

// `serve` tries to open a copy for a waiting request, and then to fill it. `follow_plan` opens what
// the request's plan says to, and fills it. `write_off` counts places back from the newest box.
// `arrival` delivers spares to an order, counting back from the newest.
pub type Step =
  | spares(Edition, Handful)
  | returned(Edition, Handful)
  | write_off(Few, Piece, Few)
  | copies(Edition, Event, Few)
  | request(Edition, Handful)
  | request_without_run(Handful)
  | serve(Few, Edition)
  | follow_plan(Few)
  | rebuild(Edition)
  | extras(Edition)
  | order(Edition, Handful, Soon)
  | arrival(Few, Handful)
  | reschedule(Few, Soon)
  | cancel_order(Few)
  | deadline(Few, Soon)
  | next_day
  | cancel
  | crash

fn within_copy(handful: Handful, edition: Edition) -> Counts {
  var counts = edition.holds
  for at, count in handful { counts[at] = min(count, edition.holds[at]) }
  counts
}

fn listed(counts: Counts) -> List<(Str, Int)> {
  Piece.all.map(piece => (piece.name, counts[Int(piece)])).filter(((_, count)) => count > 0)
}

// ## Taking a step

pub fn set_up_editions(sealed: Copies) -> Model {
  for edition in Edition.all {
    _ = run_of(
      listed(edition.holds),
      edition.name,
      sealed[Int(edition)],
      edition.backs,
      edition.coins,
    )
  }

  Model { sealed, printed: Set.of(Edition.all.filter(edition => sealed[Int(edition)] > 0)) }
}

// Takes the step in both the server and the model, and compares them.
pub fn take_step(edit model: Model, step: Step) {
  match step {
    :spares(edition, handful) => {
      counts = within_copy(handful, edition)
      if counts.sum() > 0 { expect deliver(edition.id, listed(counts)).status() == 204 }
      for at, count in counts { model.places[Int(edition)].counts[at] += count }
    }
    :returned(edition, handful) => {
      unusable = within_copy(handful, edition)
      model.add_box(edition, take_back(edition.id, listed(unusable)))
      model.printed.add(edition)
      for at, count in unusable { model.places[model.places.size - 1].counts[at] -= count }
    }
    :write_off(back, piece, count) => if count > 0 {
      model.write_off(model.places.size - 1 - back % model.places.size, piece, count)
    }
    :copies(edition, event, count) => if count > 0 { model.move(edition, event, count) }
    :request(edition, handful) => {
      counts = within_copy(handful, edition)
      if counts.sum() == 0 { return }
      model.waiting.push(Request {
        id: ask(edition.id, listed(counts)),
        edition,
        counts,
        send_by: model.today + 21,
      })
    }
    :request_without_run(handful) => model.enter_without_run([handful[0], handful[1], handful[2]])
    :serve(which, edition) => if not model.waiting.is_empty() {
      request = model.waiting[which % model.waiting.size]
      model.open(request, edition, compare_plan(model, request))
      model.fill(request)
    }
    :follow_plan(which) => if not model.waiting.is_empty() {
      request = model.waiting[which % model.waiting.size]
      loop {
        planned = compare_plan(model, request)
        edition = Edition.all.last_where(each => planned[Int(each)] > 0) else break
        model.open(request, edition, planned)
      }

      model.fill(request)
    }
    :rebuild(edition) => model.rebuild(edition)
    :extras(edition) => {
      reply = manager().get("/runs/{edition.id}/extras?copies=7")
      expect reply.json_at("items") == json.encode(model.extras(edition, 7))
    }
    :order(edition, handful, soon) => {
      (due, left) = (model.today + soon, within_copy(handful, edition))
      if left.sum() == 0 { return }
      model.orders.push(Order { id: order(edition.id, day(due), listed(left)), edition, due, left })
    }
    :arrival(back, handful) => if model.order_at(back) is some(at) { model.receive(at, handful) }
    :reschedule(back, soon) => if model.order_at(back) is some(at) {
      due = model.today + soon
      edit moved = model.orders[at]
      if moved.accepts(move_order(moved.id, day(due))) { moved.due = due }
    }
    :cancel_order(back) => if model.order_at(back) is some(at) {
      edit canceled = model.orders[at]
      if canceled.accepts(call_off(canceled.id)) {
        canceled.status = :canceled
        canceled.left = [0; 3]
      }
    }
    :deadline(which, soon) => if not model.waiting.is_empty() {
      at = which % model.waiting.size
      model.waiting[at].send_by = model.today + soon
      expect set_deadline(model.waiting[at].id, day(model.today + soon)).status() == 204
    }
    :next_day => {
      move_clock(24h)
      model.today += 1
    }
    :cancel => if model.waiting.pop() is some(request) {
      expect manager().post("/requests/{request.id}/cancel", "").status() == 204
    }
    :crash => {
      kill()
      start([])
    }
  }

  model.compare_stock()
}

fn Model.enter_without_run(edit self, counts: Counts) {
  if counts.sum() == 0 { return }
  reply = try_to_ask(none, listed(counts))
  edition = @assumed(counts) else {
    expect is_refused(reply, 409, "run_needed")
    return
  }

  expect reply.status() == 201 and reply.int_at("run_id") == edition.id
  @waiting.push(Request { id: reply.int_at("id"), edition, counts, send_by: @today + 21 })
}

fn Model.order_at(self, back: Few) -> Size? {
  if @orders.is_empty() { none } else { @orders.size - 1 - back % @orders.size }
}

// Checks the reply to a change that only an open order takes.
fn Order.accepts(self, reply: Reply) -> Bool {
  if @status == :open {
    expect reply.status() == 204
  } else {
    expect is_refused(reply, 409, "not_open")
  }

  @status == :open
}

fn Model.receive(edit self, at: Size, handful: Handful) {
  edit placed = @orders[at]
  counts = within_copy(handful, placed.edition)
  if counts.sum() == 0 { return }
  if not placed.accepts(deliver_to(placed.id, placed.edition.id, listed(counts))) { return }
  for piece, count in counts {
    @places[Int(placed.edition)].counts[piece] += count
    placed.left[piece] = max(placed.left[piece] - count, 0)
  }

  if placed.left.sum() == 0 { placed.status = :received }
}

fn Model.add_box(edit self, edition: Edition, reply: Reply) {
  expect reply.status() == 201
  @places.push(Place { edition, box_id: reply.int_at("id"), counts: edition.holds })
}

fn Model.write_off(edit self, at: Size, piece: Piece, count: Int) {
  edit place = @places[at]
  reply = discard(place.edition.id, place.box_id, [(piece.name, count)])
  if place.edition.holds[Int(piece)] == 0 {
    expect is_refused(reply, 400, "unknown_piece")
  } else if place.counts[Int(piece)] < count {
    expect is_refused(reply, 409, "not_enough")
  } else {
    expect reply.status() == 204
    place.counts[Int(piece)] -= count
  }
}

fn Model.move(edit self, edition: Edition, event: Event, count: Int) {
  (to_sealed, to_sold) = match event {
    :received => (count, 0)
    :sold => (-count, count)
    :unsold => (count, -count)
    :lost => (-count, 0)
  }

  (sealed, sold) = (@sealed[Int(edition)] + to_sealed, @sold[Int(edition)] + to_sold)
  reply = move_copies(edition.id, event.name, count)
  if sealed < 0 or sold < 0 {
    expect is_refused(reply, 409, "not_enough")
    return
  }

  expect reply.body == json.object().int("sealed", sealed).int("sold", sold).finish()
  @sealed[Int(edition)] = sealed
  @sold[Int(edition)] = sold
  if event == :received { @printed.add(edition) }
}

// These are worded as `picks_in` words a reply's.
fn Model.describe(self, picks: [Pick]) -> List<Text> {
  picks.map(pick => {
    place = @places[pick.place]
    box = if place.box_id is some(id) { "box {id}" } else { "loose" }
    "{pick.count} {pick.piece} of run {place.edition.id}, {box}"
  })
}

// Checks the server's plan, and returns what it says to open.
pub fn compare_plan(model: Model, request: Request) -> Copies {
  reply = plan_for(request.id)
  expect picks_in(reply) == model.describe(model.picks(request.edition, request.counts))
  expect reply.json_at("short") == pieces_json(listed(model.short(request)))

  var planned: Copies = [0; 4]
  for at in 0..reply.int_at("open.size") {
    planned[reply.int_at("open.{at}.run_id") - 1] += reply.int_at("open.{at}.copies")
  }

  if model.on_order().get(request.id) is some(expected) {
    expect reply.text_at("action") == "on_order" and reply.text_at("expected") == day(expected)
    expect planned.sum() == 0
    return planned
  }

  expect not reply.body.contains("expected")
  ways = model.ways_to_fill(request)
  best = model.best_of(ways) else {
    expect reply.text_at("action") == "wait" and planned.sum() == 0
    return planned
  }

  expect reply.text_at("action") == if best.sum() == 0 { "fill" } else { "open" }
  expect planned == best
  planned
}

fn Model.open(edit self, request: Request, edition: Edition, planned: Copies) {
  ways = @ways_to_fill(request)
  does_as_well = ways.any(copies => copies[Int(edition)] > 0 and copies.sum() <= planned.sum())
  reply = unseal(request.id, edition.id)
  if does_as_well {
    @add_box(edition, reply)
    @sealed[Int(edition)] -= 1
  } else {
    why = if @on_order().has(request.id) {
      "on_order"
    } else if ways.is_empty() {
      "short"
    } else if planned.sum() == 0 {
      "not_needed"
    } else {
      "wrong_run"
    }

    expect is_refused(reply, 409, why)
  }
}

fn Model.fill(edit self, request: Request) {
  reply = send_out(request.id)
  if @short(request).sum() > 0 {
    expect is_refused(reply, 409, "short")
    return
  }

  picks = @picks(request.edition, request.counts)
  expect reply.status() == 200 and picks_in(reply) == @describe(picks)
  expect picks_in(manager().get("/requests/{request.id}"), "sent") == @describe(picks)
  @remove(picks)
  @waiting.retain(other => other.id != request.id)
  @filled.push(request)
}

fn Model.rebuild(edit self, edition: Edition) {
  spotted = Edition.all
    .filter(each => @games(each) > 0)
    .map(each => json.object().int("run_id", each.id).int("games", @games(each)).finish())
  expect manager().get("/rebuildable").json_at("items") == "[{spotted.join(",")}]"

  reply = reassemble(edition.id)
  if @games(edition) == 0 {
    why = if @printed.has(edition) { "short" } else { "not_printed" }
    expect is_refused(reply, 409, why)
    return
  }

  box = @fullest_box(edition)
  picks = @picks(edition, edition.holds, first: box)
  expect reply.status() == 201
  expect reply.json_at("box_id")
    == json.encode(if box is some(at) { @places[at].box_id } else { none })
  expect picks_in(reply) == @describe(picks.filter(pick => box != some(pick.place)))
  @remove(picks)
  @sealed[Int(edition)] += 1
}

// ## Comparing the whole state

fn Model.compare_stock(self) {
  lots = @places.flat_map(place => listed(place.counts)
    .map(((piece, count)) => { "{place.box_id else 0} {place.edition.id} {piece} {count}" }))

  expect stored("""
    select concat_ws(' ', coalesce(box_id, 0), run_id, name, count) from lot
    order by box_id nulls first, run_id, name
    """)
    == lots
  expect stored("select sealed from print_run order by id") == @sealed.map(count => "{count}")
}

pub fn compare_queue(model: Model) {
  (list, on_order) = (manager().get("/queue"), model.on_order())
  expect list.int_at("items.size") == model.waiting.size
  for at, request in model.queue() {
    var entry = json.object()
      .int("id", request.id)
      .int("run_id", request.edition.id)
      .text("player", "Robin")
      .raw("pieces", pieces_json(listed(request.counts)))
      .text("send_by", day(request.send_by))
      .bool("overdue", request.send_by < model.today)

    entry = if on_order.get(request.id) is some(expected) {
      entry.text("action", "on_order").text("expected", day(expected))
    } else if model.short(request).sum() == 0 {
      entry.text("action", "fill")
    } else {
      entry.text("action", if model.ways_to_fill(request).is_empty() { "wait" } else { "open" })
    }

    expect list.json_at("items.{at}") == entry.finish()
  }
}

// What packers are shown of the stock.
pub fn compare_listings(model: Model) {
  spares = model.places.filter(place => place.box_id is none).flat_map(place => {
    listed(place.counts).map(((piece, count)) => {
      json.object()
        .int("run_id", place.edition.id)
        .text("piece", piece)
        .int("count", count)
        .finish()
    })
  })

  expect manager().get("/spares").json_at("items") == "[{spares.join(",")}]"

  boxes = model.places.filter(place => place.box_id is not none and place.counts.sum() > 0)
  list = manager().get("/boxes")
  expect list.int_at("items.size") == boxes.size
  for at, box in boxes {
    expect list.int_at("items.{at}.pieces_left") == box.counts.sum()
    shown = manager().get("/boxes/{list.int_at("items.{at}.id")}")
    expect some(shown.int_at("box.id")) == box.box_id
    for row, (piece, whole) in listed(box.edition.holds) {
      left = box.counts[Int(Piece.from_name(piece) else panic("it's a piece's name"))]
      expect shown.json_at("contents.{row}")
        == json.object()
          .text("piece", piece)
          .int("count", left)
          .int("missing", whole - left)
          .finish()
    }
  }

  compare_queue(model)
  for placed in model.orders {
    shown = manager().get("/orders/{placed.id}")
    expect shown.text_at("order.status") == placed.status.name
    for row in 0..shown.int_at("pieces.size") {
      piece = Piece.from_name(shown.text_at("pieces.{row}.piece")) else panic("it's a piece's name")
      expect shown.int_at("pieces.{row}.outstanding") == placed.left[Int(piece)]
    }
  }

  for edition in Edition.all {
    expect sealed_copies(edition.id) == model.sealed[Int(edition)]
  }
}

// Goes by the server's plans, and not by the rule. Those who can be are served at once, the orders
// come when due, and everyone who was told to wait has to get their pieces on the day.
pub fn keep_promises(model: Model) {
  plans = model.waiting.map(request => (request, plan_for(request.id)))
  promised = plans.filter(((_, plan)) => plan.text_at("action") == "on_order")
  for (request, plan) in plans {
    if plan.text_at("action") == "fill" { _ = send_out(request.id) }
  }

  var served = 0
  for date in model.today..=model.today + 6 {
    for placed in model.orders.filter(each => each.status == :open and each.due == date) {
      expect deliver_to(placed.id, placed.edition.id, listed(placed.left)).status() == 204
    }

    for (request, plan) in promised {
      if plan.text_at("expected") != day(date) { continue }
      expect date <= request.send_by and send_out(request.id).status() == 200
      served += 1
    }
  }

  expect served == promised.size
}
