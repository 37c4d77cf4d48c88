// Tests of the server as a whole: against a plain model, and by generated requests.
import json
import random
import sql
import server/access_test { Customer }
import server/request_search
import server/scenarios { Reply, kill, move_clock, start }
import server/test_db
import ./model { Copies, Counts, Edition, Model, Order, Pick, Piece, Place, Request }
import ./studio {
  ask, ask_without_run, call_off, day, deliver, deliver_to, discard, hire, manager, move_copies,
  move_order, order, picks_in, pieces_json, plan_for, print_run, reassemble, run_of, sealed_copies,
  send_out, set_deadline, take_back, test_keys, unseal, with_server,
}

with scenarios, Keys, keys.KeyChecks = test_keys()

// ## A plain model

type Few = Int where 0 <= it <= 5

// A step takes no more of these than a copy of its edition holds.
type Handful = [Few; 3]

// So many days from today.
type Soon = Int where -1 <= it <= 6

type Event = received | sold | unsold | lost

// `serve` tries to open a copy for a waiting request, and then to fill it. `follow_plan` opens what
// the request's plan says to, and fills it. `write_off` counts places back from the newest box.
// `arrival` delivers spares to an order, counting back from the newest.
type Step =
  | spares(Edition, Handful)
  | returned(Edition, Handful)
  | write_off(Few, Piece, Few)
  | copies(Edition, Event, Few)
  | request(Edition, Handful)
  | request_without_run(Handful)
  | serve(Few, Edition)
  | follow_plan(Few)
  | rebuild(Edition)
  | extras(Edition)
  | order(Edition, Handful, Soon)
  | arrival(Few, Handful)
  | reschedule(Few, Soon)
  | cancel_order(Few)
  | deadline(Few, Soon)
  | next_day
  | cancel
  | crash

fn within_copy(handful: Handful, edition: Edition) -> Counts {
  var counts = edition.holds
  for at, count in handful { counts[at] = min(count, edition.holds[at]) }
  counts
}

fn listed(counts: Counts) -> List<(Str, Int)> {
  Piece.all.map(piece => (piece.name, counts[Int(piece)])).filter(((_, count)) => count > 0)
}

fn set_up_editions(sealed: Copies) -> Model {
  for edition in Edition.all {
    _ = run_of(
      listed(edition.holds),
      edition.name,
      sealed[Int(edition)],
      edition.backs,
      edition.coins,
    )
  }

  Model { sealed, printed: Set.of(Edition.all.filter(edition => sealed[Int(edition)] > 0)) }
}

// Takes the step in both the server and the model, and compares them.
fn Model.take_step(edit self, step: Step) {
  match step {
    :spares(edition, handful) => {
      counts = within_copy(handful, edition)
      if counts.sum() > 0 { expect deliver(edition.id, listed(counts)).status() == 204 }
      for at, count in counts { @places[Int(edition)].counts[at] += count }
    }
    :returned(edition, handful) => {
      unusable = within_copy(handful, edition)
      @add_box(edition, take_back(edition.id, listed(unusable)))
      @printed.add(edition)
      for at, count in unusable { @places[@places.size - 1].counts[at] -= count }
    }
    :write_off(back, piece, count) => if count > 0 {
      @write_off(@places.size - 1 - back % @places.size, piece, count)
    }
    :copies(edition, event, count) => if count > 0 { @move(edition, event, count) }
    :request(edition, handful) => {
      counts = within_copy(handful, edition)
      if counts.sum() == 0 { return }
      @waiting.push(Request {
        id: ask(edition.id, listed(counts)),
        edition,
        counts,
        send_by: @today + 21,
      })
    }
    :request_without_run(handful) => @enter_without_run([handful[0], handful[1], handful[2]])
    :serve(which, edition) => if not @waiting.is_empty() {
      request = @waiting[which % @waiting.size]
      @open(request, edition, @plan(request))
      @fill(request)
    }
    :follow_plan(which) => if not @waiting.is_empty() {
      request = @waiting[which % @waiting.size]
      loop {
        planned = @plan(request)
        edition = Edition.all.last_where(each => planned[Int(each)] > 0) else break
        @open(request, edition, planned)
      }

      @fill(request)
    }
    :rebuild(edition) => @rebuild(edition)
    :extras(edition) => {
      reply = manager().get("/runs/{edition.id}/extras?copies=7")
      expect reply.json_at("items") == json.encode(@extras(edition, 7))
    }
    :order(edition, handful, soon) => {
      (due, left) = (@today + soon, within_copy(handful, edition))
      if left.sum() == 0 { return }
      @orders.push(Order { id: order(edition.id, day(due), listed(left)), edition, due, left })
    }
    :arrival(back, handful) => if @order_at(back) is some(at) { @receive(at, handful) }
    :reschedule(back, soon) => if @order_at(back) is some(at) {
      due = @today + soon
      edit moved = @orders[at]
      if moved.accepts(move_order(moved.id, day(due))) { moved.due = due }
    }
    :cancel_order(back) => if @order_at(back) is some(at) {
      edit canceled = @orders[at]
      if canceled.accepts(call_off(canceled.id)) {
        canceled.status = :canceled
        canceled.left = [0; 3]
      }
    }
    :deadline(which, soon) => if not @waiting.is_empty() {
      at = which % @waiting.size
      @waiting[at].send_by = @today + soon
      expect set_deadline(@waiting[at].id, day(@today + soon)).status() == 204
    }
    :next_day => {
      move_clock(24h)
      @today += 1
    }
    :cancel => if @waiting.pop() is some(request) {
      expect manager().post("/requests/{request.id}/cancel", "").status() == 204
    }
    :crash => {
      kill()
      start([])
    }
  }

  @compare_stock()
}

fn Model.enter_without_run(edit self, counts: Counts) {
  if counts.sum() == 0 { return }
  reply = ask_without_run(listed(counts))
  edition = @assumed(counts) else {
    expect reply.status() == 409 and reply.text_at("code") == "run_needed"
    return
  }

  expect reply.status() == 201 and reply.int_at("run_id") == edition.id
  @waiting.push(Request { id: reply.int_at("id"), edition, counts, send_by: @today + 21 })
}

fn Model.order_at(self, back: Few) -> Size? {
  if @orders.is_empty() { none } else { @orders.size - 1 - back % @orders.size }
}

// Checks the reply to a change that only an open order takes.
fn Order.accepts(self, reply: Reply) -> Bool {
  if @status == :open {
    expect reply.status() == 204
  } else {
    expect reply.status() == 409 and reply.text_at("code") == "not_open"
  }

  @status == :open
}

fn Model.receive(edit self, at: Size, handful: Handful) {
  edit placed = @orders[at]
  counts = within_copy(handful, placed.edition)
  if counts.sum() == 0 { return }
  if not placed.accepts(deliver_to(placed.id, placed.edition.id, listed(counts))) { return }
  for piece, count in counts {
    @places[Int(placed.edition)].counts[piece] += count
    placed.left[piece] = max(placed.left[piece] - count, 0)
  }

  if placed.left.sum() == 0 { placed.status = :received }
}

fn Model.add_box(edit self, edition: Edition, reply: Reply) {
  expect reply.status() == 201
  @places.push(Place { edition, box_id: reply.int_at("id"), counts: edition.holds })
}

fn Model.write_off(edit self, at: Size, piece: Piece, count: Int) {
  edit place = @places[at]
  reply = discard(place.edition.id, place.box_id, [(piece.name, count)])
  if place.edition.holds[Int(piece)] == 0 {
    expect reply.status() == 400 and reply.text_at("code") == "unknown_piece"
  } else if place.counts[Int(piece)] < count {
    expect reply.status() == 409 and reply.text_at("code") == "not_enough"
  } else {
    expect reply.status() == 204
    place.counts[Int(piece)] -= count
  }
}

fn Model.move(edit self, edition: Edition, event: Event, count: Int) {
  (to_sealed, to_sold) = match event {
    :received => (count, 0)
    :sold => (-count, count)
    :unsold => (count, -count)
    :lost => (-count, 0)
  }

  (sealed, sold) = (@sealed[Int(edition)] + to_sealed, @sold[Int(edition)] + to_sold)
  reply = move_copies(edition.id, event.name, count)
  if sealed < 0 or sold < 0 {
    expect reply.status() == 409 and reply.text_at("code") == "not_enough"
    return
  }

  expect reply.body == json.object().int("sealed", sealed).int("sold", sold).finish()
  @sealed[Int(edition)] = sealed
  @sold[Int(edition)] = sold
  if event == :received { @printed.add(edition) }
}

// These are worded as `picks_in` words a reply's.
fn Model.describe(self, picks: [Pick]) -> List<Text> {
  picks.map(pick => {
    place = @places[pick.place]
    box = if place.box_id is some(id) { "box {id}" } else { "loose" }
    "{pick.count} {pick.piece} of run {place.edition.id}, {box}"
  })
}

// Checks the server's plan, and returns what it says to open.
fn Model.plan(self, request: Request) -> Copies {
  reply = plan_for(request.id)
  expect picks_in(reply) == @describe(@picks(request.edition, request.counts))
  expect reply.json_at("short") == pieces_json(listed(@short(request)))

  var planned: Copies = [0; 4]
  for at in 0..reply.int_at("open.size") {
    planned[reply.int_at("open.{at}.run_id") - 1] += reply.int_at("open.{at}.copies")
  }

  if @on_order().get(request.id) is some(expected) {
    expect reply.text_at("action") == "on_order" and reply.text_at("expected") == day(expected)
    expect planned.sum() == 0
    return planned
  }

  expect not reply.body.contains("expected")
  ways = @ways_to_fill(request)
  best = @best_of(ways) else {
    expect reply.text_at("action") == "wait" and planned.sum() == 0
    return planned
  }

  expect reply.text_at("action") == if best.sum() == 0 { "fill" } else { "open" }
  expect planned == best
  planned
}

fn Model.open(edit self, request: Request, edition: Edition, planned: Copies) {
  ways = @ways_to_fill(request)
  does_as_well = ways.any(copies => copies[Int(edition)] > 0 and copies.sum() <= planned.sum())
  reply = unseal(request.id, edition.id)
  if does_as_well {
    @add_box(edition, reply)
    @sealed[Int(edition)] -= 1
  } else {
    why = if @on_order().has(request.id) {
      "on_order"
    } else if ways.is_empty() {
      "short"
    } else if planned.sum() == 0 {
      "not_needed"
    } else {
      "wrong_run"
    }

    expect reply.status() == 409 and reply.text_at("code") == why
  }
}

fn Model.fill(edit self, request: Request) {
  reply = send_out(request.id)
  if @short(request).sum() > 0 {
    expect reply.status() == 409 and reply.text_at("code") == "short"
    return
  }

  picks = @picks(request.edition, request.counts)
  expect reply.status() == 200 and picks_in(reply) == @describe(picks)
  expect picks_in(manager().get("/requests/{request.id}"), "sent") == @describe(picks)
  @remove(picks)
  @waiting.retain(other => other.id != request.id)
  @filled.push(request)
}

fn Model.rebuild(edit self, edition: Edition) {
  spotted = Edition.all
    .filter(each => @games(each) > 0)
    .map(each => json.object().int("run_id", each.id).int("games", @games(each)).finish())
  expect manager().get("/rebuildable").json_at("items") == "[{spotted.join(",")}]"

  reply = reassemble(edition.id)
  if @games(edition) == 0 {
    why = if @printed.has(edition) { "short" } else { "not_printed" }
    expect reply.status() == 409 and reply.text_at("code") == why
    return
  }

  box = @fullest_box(edition)
  picks = @picks(edition, edition.holds, first: box)
  expect reply.status() == 201
  expect reply.json_at("box_id")
    == json.encode(if box is some(at) { @places[at].box_id } else { none })
  expect picks_in(reply) == @describe(picks.filter(pick => box != some(pick.place)))
  @remove(picks)
  @sealed[Int(edition)] += 1
}

fn stored(query: Sql) -> List<Text> { test_db.rows(query).map(row => row[0] else "null") }

fn Model.compare_stock(self) {
  lots = @places.flat_map(place => listed(place.counts)
    .map(((piece, count)) => { "{place.box_id else 0} {place.edition.id} {piece} {count}" }))

  expect stored("""
    select concat_ws(' ', coalesce(box_id, 0), run_id, name, count) from lot
    order by box_id nulls first, run_id, name
    """)
    == lots
  expect stored("select sealed from print_run order by id") == @sealed.map(count => "{count}")
}

fn Model.compare_queue(self) {
  (list, on_order) = (manager().get("/queue"), @on_order())
  expect list.int_at("items.size") == @waiting.size
  for at, request in @queue() {
    var entry = json.object()
      .int("id", request.id)
      .int("run_id", request.edition.id)
      .text("player", "Robin")
      .raw("pieces", pieces_json(listed(request.counts)))
      .text("send_by", day(request.send_by))
      .bool("overdue", request.send_by < @today)

    entry = if on_order.get(request.id) is some(expected) {
      entry.text("action", "on_order").text("expected", day(expected))
    } else if @short(request).sum() == 0 {
      entry.text("action", "fill")
    } else {
      entry.text("action", if @ways_to_fill(request).is_empty() { "wait" } else { "open" })
    }

    expect list.json_at("items.{at}") == entry.finish()
  }
}

// What packers are shown of the stock.
fn Model.compare_listings(self) {
  spares = @places.filter(place => place.box_id is none).flat_map(place => {
    listed(place.counts).map(((piece, count)) => {
      json.object()
        .int("run_id", place.edition.id)
        .text("piece", piece)
        .int("count", count)
        .finish()
    })
  })

  expect manager().get("/spares").json_at("items") == "[{spares.join(",")}]"

  boxes = @places.filter(place => place.box_id is not none and place.counts.sum() > 0)
  list = manager().get("/boxes")
  expect list.int_at("items.size") == boxes.size
  for at, box in boxes {
    expect list.int_at("items.{at}.pieces_left") == box.counts.sum()
    shown = manager().get("/boxes/{list.int_at("items.{at}.id")}")
    expect some(shown.int_at("box.id")) == box.box_id
    for row, (piece, whole) in listed(box.edition.holds) {
      left = box.counts[Int(Piece.from_name(piece) else panic("it's a piece's name"))]
      expect shown.json_at("contents.{row}")
        == json.object()
          .text("piece", piece)
          .int("count", left)
          .int("missing", whole - left)
          .finish()
    }
  }

  @compare_queue()
  for placed in @orders {
    shown = manager().get("/orders/{placed.id}")
    expect shown.text_at("order.status") == placed.status.name
    for row in 0..shown.int_at("pieces.size") {
      piece = Piece.from_name(shown.text_at("pieces.{row}.piece")) else panic("it's a piece's name")
      expect shown.int_at("pieces.{row}.outstanding") == placed.left[Int(piece)]
    }
  }

  for edition in Edition.all { expect sealed_copies(edition.id) == @sealed[Int(edition)] }
}

type Steps = List<Step> where it.size <= 20

// The last steps serve whoever is still waiting, which random ones seldom get to.
test "the server agrees with a plain model" (sealed: [Few; 4], steps: Steps) {
  set_time_limit(5m)
  with_server(() => {
    var model = set_up_editions([sealed[0], sealed[1], sealed[2], sealed[3]])
    for step in steps + Edition.all.flat_map(each => [Step.serve(0, each), :rebuild(each)]) {
      model.take_step(step)
    }

    model.compare_listings()
  })
}

fn draw_step(edit rng: random.Rng) -> Step {
  edition = Edition.all[rng.below(4)]
  (which, handful) = (Few(rng.below(6)), [Few(rng.below(6)), Few(rng.below(2)), Few(rng.below(3))])
  match rng.below(23) {
    0 => :spares(edition, handful)
    1..=2 => :returned(edition, handful)
    3..=7 => :request(edition, handful)
    8..=10 => :serve(which, edition)
    11..=12 => :follow_plan(which)
    13..=14 => :rebuild(edition)
    15..=17 => :write_off(which, Piece.all[rng.below(3)], Few(1 + rng.below(2)))
    18..=19 => :copies(edition, Event.all[rng.below(4)], which)
    20..=21 => :extras(edition)
    else => :cancel
  }
}

// Mostly orders, and the requests that may wait for them.
fn draw_ordering_step(edit rng: random.Rng) -> Step {
  (edition, which, soon) = (Edition.all[rng.below(4)], Few(rng.below(6)), Soon(rng.below(8) - 1))
  handful = [Few(rng.below(4)), Few(rng.below(2)), Few(rng.below(3))]
  match rng.below(24) {
    0..=4 => :order(edition, handful, soon)
    5..=9 => :request(edition, handful)
    10 => :arrival(which, handful)
    11 => :reschedule(which, soon)
    12 => :cancel_order(which)
    13 => :extras(edition)
    14..=16 => :deadline(which, soon)
    17 => :next_day
    18..=19 => :serve(which, edition)
    else => draw_step(edit rng)
  }
}

// Goes by the server's plans, and not by the rule. Those who can be are served at once, the orders
// come when due, and everyone who was told to wait has to get their pieces on the day.
fn Model.keep_promises(self) {
  plans = @waiting.map(request => (request, plan_for(request.id)))
  promised = plans.filter(((_, plan)) => plan.text_at("action") == "on_order")
  for (request, plan) in plans {
    if plan.text_at("action") == "fill" { _ = send_out(request.id) }
  }

  var served = 0
  for date in @today..=@today + 6 {
    for placed in @orders.filter(each => each.status == :open and each.due == date) {
      expect deliver_to(placed.id, placed.edition.id, listed(placed.left)).status() == 204
    }

    for (request, plan) in promised {
      if plan.text_at("expected") != day(date) { continue }
      expect date <= request.send_by and send_out(request.id).status() == 200
      served += 1
    }
  }

  expect served == promised.size
}

test "the server agrees with a plain model over a history of orders" (seed: u64) {
  set_time_limit(5m)
  with_server(() => {
    var rng = random.new(seed), model = set_up_editions([1, 1, 0, 2])
    for _ in 0..50 {
      model.take_step(draw_ordering_step(edit rng))
      model.compare_queue()
    }

    model.compare_listings()
    model.keep_promises()
  })
}

// Most of these are for one kind of piece, which several editions have.
fn draw_small_request(edit rng: random.Rng) -> Step {
  var handful: Handful = [0; 3]
  for _ in 0..=rng.below(2) { handful[rng.below(3)] = Few(1 + rng.below(5)) }
  :request(if rng.below(3) == 0 { :first } else { Edition.all[rng.below(4)] }, handful)
}

// An order for one of the pieces that a request asks for.
fn draw_order_for(request: Request, edit rng: random.Rng) -> Step {
  asked = [0, 1, 2].filter(at => request.counts[at] > 0)
  var handful: Handful = [0; 3]
  handful[asked[rng.below(asked.size)]] = Few(1 + rng.below(5))
  :order(request.edition, handful, Soon(rng.below(8) - 1))
}

// The first edition is sold out, and each round has a few new requests and orders, so that plans
// have a choice to make.
test "the server agrees with a plain model on which copies to open" (seed: u64) {
  set_time_limit(5m)
  with_server(() => {
    var rng = random.new(seed), model = set_up_editions([0, 4, 2, 4])
    for _ in 0..12 {
      (edition, event) = (Edition.all[1 + rng.below(3)], Event.all[rng.below(2)])
      model.take_step(:copies(edition, event, 2))
      for _ in 0..4 { model.take_step(draw_small_request(edit rng)) }
      for at, request in copy model.waiting {
        if rng.below(3) > 0 { model.take_step(draw_order_for(request, edit rng)) }
        if rng.below(3) == 0 { model.take_step(:deadline(Few(at), Soon(rng.below(8) - 1))) }
      }

      for request in model.waiting { _ = model.plan(request) }
      model.take_step(:serve(Few(rng.below(6)), Edition.all[1 + rng.below(3)]))
      for back in 0..4 {
        for step in [Step.cancel, :cancel_order(Few(back))] { model.take_step(step) }
      }
    }
  })
}

// Mostly sales, and requests that name no run. Sales are small, so that editions often tie.
fn draw_selling_step(edit rng: random.Rng) -> Step {
  edition = Edition.all[rng.below(4)]
  handful = [Few(rng.below(3) * rng.below(3)), Few(rng.below(2)), Few(rng.below(2) * rng.below(4))]
  match rng.below(12) {
    0..=1 => :copies(edition, :sold, 1)
    2..=3 => :copies(edition, :unsold, 1)
    4..=8 => :request_without_run(handful)
    else => draw_ordering_step(edit rng)
  }
}

test "the server agrees with a plain model when players don't know their runs" (seed: u64) {
  set_time_limit(5m)
  with_server(() => {
    var rng = random.new(seed), model = set_up_editions([5, 5, 5, 5])
    for _ in 0..50 { model.take_step(draw_selling_step(edit rng)) }
    model.compare_listings()
    for edition in Edition.all {
      model.take_step(:extras(edition))
      model.take_step(:follow_plan(0))
    }
  })
}

// Short histories seldom have several boxes to choose from, or sell a run out.
test "the server agrees with a plain model over a long history" (seed: u64) {
  set_time_limit(5m)
  with_server(() => {
    var rng = random.new(seed), model = set_up_editions([2, 4, 3, 9])
    for edition in [Edition.first, :teal_backs] { model.take_step(:copies(edition, :sold, 1)) }
    for _ in 0..80 { model.take_step(draw_step(edit rng)) }
    model.compare_listings()
  })
}

test "the server agrees with a plain model when a request takes several copies of one run" {
  with_server(() => {
    var model = set_up_editions([0, 0, 0, 9])
    coins: Few = each(2, 3, 4, 5)
    for step in [Step.request(:first, [coins, 0, 2]), :follow_plan(0), :rebuild(:pocket)] {
      model.take_step(step)
    }

    expect model.waiting.is_empty() and model.sealed[Int(Edition.pocket)] == 9 - coins
  })
}

// ## Generated requests

fn set_up_studio(name: Str) -> Customer {
  (support, packer) = (hire("{name} support", "support"), hire("{name} packer", "packer"))
  run = print_run(name, sealed: 3, backs: name)
  for event in ["sold", "unsold", "lost"] { _ = move_copies(run, event, 1) }
  (filled, _) = (ask(run, [("dragon", 1)]), ask(run, [("coin", 1)]))
  _ = unseal(filled, run)
  _ = send_out(filled)
  _ = take_back(run, [("die", 1)])
  ordered = order(run, day(-1), [("coin", 2), ("die", 3)])
  _ = deliver_to(ordered, run, [("coin", 2), ("die", 2)])
  _ = discard(run, none, [("coin", 1)])
  _ = manager().get("/rebuilds/{reassemble(run).int_at("id")}")
  _ = manager().get("/runs/{run}/extras?copies=10")
  _ = ask(run, [("dragon", 2)])  // This one needs another copy opened.
  _ = move_order(ordered, day(3))
  _ = call_off(order(run, day(3), [("coin", 2)]))
  _ = manager().delete("/runs/{print_run("{name} by mistake", backs: name)}")
  Customer {
    people: [manager(), support, packer],
    refused: [
      (
        support,
        "POST PUT PATCH DELETE /* except /requests /requests/:id/cancel /requests/:id/send-by",
      ),
      (packer, "POST /requests"),
      (packer, "POST /requests/:id/cancel"),
      (packer, "POST /requests/:id/send-by"),
      (packer, "POST /runs"),
      (packer, "POST /orders/*"),
      (packer, "DELETE /*"),
      (packer, "/accounts/*"),
      (support, "/accounts/*"),
    ],
  }
}

test "each route is only for the roles that should use it" {
  set_time_limit(5m)
  access_test.run(with_server, set_up_studio, [:shared("/*")])
}

test "no request breaks a rule or gets a 500" (seed: request_search.Seed) {
  set_time_limit(5m)
  request_search.run(with_server, seed, set_up_studio, requests: 300)
}
