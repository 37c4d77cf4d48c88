// Runs histories of steps on both the server and the plain model.
import keys
import random
import server/scenarios
import ./model { Edition, Piece, Request }
import ./model_steps {
  Event, Few, Handful, Soon, Step, compare_listings, compare_plan, compare_queue, keep_promises,
  set_up_editions, take_step,
}
import ./studio { test_keys, with_server }

with scenarios, Keys, keys.KeyChecks = test_keys()

// ## Drawing steps

fn draw_step(edit rng: random.Rng) -> Step {
  edition = Edition.all[rng.below(4)]
  (which, handful) = (Few(rng.below(6)), [Few(rng.below(6)), Few(rng.below(2)), Few(rng.below(3))])
  match rng.below(23) {
    0 => :spares(edition, handful)
    1..=2 => :returned(edition, handful)
    3..=7 => :request(edition, handful)
    8..=10 => :serve(which, edition)
    11..=12 => :follow_plan(which)
    13..=14 => :rebuild(edition)
    15..=17 => :write_off(which, Piece.all[rng.below(3)], Few(1 + rng.below(2)))
    18..=19 => :copies(edition, Event.all[rng.below(4)], which)
    20..=21 => :extras(edition)
    else => :cancel
  }
}

// Mostly orders, and the requests that may wait for them.
fn draw_ordering_step(edit rng: random.Rng) -> Step {
  (edition, which, soon) = (Edition.all[rng.below(4)], Few(rng.below(6)), Soon(rng.below(8) - 1))
  handful = [Few(rng.below(4)), Few(rng.below(2)), Few(rng.below(3))]
  match rng.below(24) {
    0..=4 => :order(edition, handful, soon)
    5..=9 => :request(edition, handful)
    10 => :arrival(which, handful)
    11 => :reschedule(which, soon)
    12 => :cancel_order(which)
    13 => :extras(edition)
    14..=16 => :deadline(which, soon)
    17 => :next_day
    18..=19 => :serve(which, edition)
    else => draw_step(edit rng)
  }
}

// Mostly sales, and requests that name no run. Sales are small, so that editions often tie.
fn draw_selling_step(edit rng: random.Rng) -> Step {
  edition = Edition.all[rng.below(4)]
  handful = [Few(rng.below(3) * rng.below(3)), Few(rng.below(2)), Few(rng.below(2) * rng.below(4))]
  match rng.below(12) {
    0..=1 => :copies(edition, :sold, 1)
    2..=3 => :copies(edition, :unsold, 1)
    4..=8 => :request_without_run(handful)
    else => draw_ordering_step(edit rng)
  }
}

// Most of these are for one kind of piece, which several editions have.
fn draw_small_request(edit rng: random.Rng) -> Step {
  var handful: Handful = [0; 3]
  for _ in 0..=rng.below(2) { handful[rng.below(3)] = Few(1 + rng.below(5)) }
  :request(if rng.below(3) == 0 { :first } else { Edition.all[rng.below(4)] }, handful)
}

// An order for one of the pieces that a request asks for.
fn draw_order_for(request: Request, edit rng: random.Rng) -> Step {
  asked = [0, 1, 2].filter(at => request.counts[at] > 0)
  var handful: Handful = [0; 3]
  handful[asked[rng.below(asked.size)]] = Few(1 + rng.below(5))
  :order(request.edition, handful, Soon(rng.below(8) - 1))
}

// ## Histories

type Steps = List<Step> where it.size <= 20

// The last steps serve whoever is still waiting, which random ones seldom get to.
test "the server agrees with a plain model" (sealed: [Few; 4], steps: Steps) {
  set_time_limit(5m)
  with_server(() => {
    var model = set_up_editions([sealed[0], sealed[1], sealed[2], sealed[3]])
    for step in steps + Edition.all.flat_map(each => [Step.serve(0, each), :rebuild(each)]) {
      take_step(edit model, step)
    }

    compare_listings(model)
  })
}

test "the server agrees with a plain model over a history of orders" (seed: u64) {
  set_time_limit(5m)
  with_server(() => {
    var rng = random.new(seed), model = set_up_editions([1, 1, 0, 2])
    for _ in 0..50 {
      take_step(edit model, draw_ordering_step(edit rng))
      compare_queue(model)
    }

    compare_listings(model)
    keep_promises(model)
  })
}

// The first edition is sold out, and each round has a few new requests and orders, so that plans
// have a choice to make.
test "the server agrees with a plain model on which copies to open" (seed: u64) {
  set_time_limit(5m)
  with_server(() => {
    var rng = random.new(seed), model = set_up_editions([0, 4, 2, 4])
    for _ in 0..12 {
      (edition, event) = (Edition.all[1 + rng.below(3)], Event.all[rng.below(2)])
      take_step(edit model, :copies(edition, event, 2))
      for _ in 0..4 { take_step(edit model, draw_small_request(edit rng)) }
      for at, request in copy model.waiting {
        if rng.below(3) > 0 { take_step(edit model, draw_order_for(request, edit rng)) }
        if rng.below(3) == 0 {
          take_step(edit model, :deadline(Few(at), Soon(rng.below(8) - 1)))
        }
      }

      for request in model.waiting { _ = compare_plan(model, request) }
      take_step(edit model, :serve(Few(rng.below(6)), Edition.all[1 + rng.below(3)]))
      for back in 0..4 {
        for step in [Step.cancel, :cancel_order(Few(back))] { take_step(edit model, step) }
      }
    }
  })
}

test "the server agrees with a plain model when players don't know their runs" (seed: u64) {
  set_time_limit(5m)
  with_server(() => {
    var rng = random.new(seed), model = set_up_editions([5, 5, 5, 5])
    for _ in 0..50 { take_step(edit model, draw_selling_step(edit rng)) }
    compare_listings(model)
    for edition in Edition.all {
      take_step(edit model, :extras(edition))
      take_step(edit model, :follow_plan(0))
    }
  })
}

// Short histories seldom have several boxes to choose from, or sell a run out.
test "the server agrees with a plain model over a long history" (seed: u64) {
  set_time_limit(5m)
  with_server(() => {
    var rng = random.new(seed), model = set_up_editions([2, 4, 3, 9])
    for edition in [Edition.first, :teal_backs] {
      take_step(edit model, :copies(edition, :sold, 1))
    }

    for _ in 0..80 { take_step(edit model, draw_step(edit rng)) }
    compare_listings(model)
  })
}

test "the server agrees with a plain model when a request takes several copies of one run" {
  with_server(() => {
    var model = set_up_editions([0, 0, 0, 9])
    coins: Few = each(2, 3, 4, 5)
    for step in [Step.request(:first, [coins, 0, 2]), :follow_plan(0), :rebuild(:pocket)] {
      take_step(edit model, step)
    }

    expect model.waiting.is_empty() and model.sealed[Int(Edition.pocket)] == 9 - coins
  })
}
