// Tests of the server as a whole: against a plain model, and by generated requests.
import server/access_test { Customer }
import server/request_search
import server/scenarios { kill, start }
import server/test_db
import ./studio {
  ask, deliver, discard, hire, manager, move_copies, plan_for, print_run, reassemble, sealed_copies,
  send_out, take_back, test_keys, unseal, with_server,
}

with scenarios, Keys, keys.KeyChecks = test_keys()

// ## A plain model
// It has five heaps of interchangeable pieces, and doesn't track which box a piece is in.

table Edition | id: Int | dragons: Size | dice: Size | coins: Size {
  first       | 1       | 0             | 2          | 3
  teal_backs  | 2       | 1             | 2          | 3
  metal_coins | 3       | 0             | 2          | 4
}

type Heaps = [Int; 5]

data Handful { dragons: Int where 0 <= it <= 2, has_die: Bool, coins: Int where 0 <= it <= 5 }

const whole_box = Handful { dragons: 2, has_die: true, coins: 5 }

fn Handful.listed(self) -> List<(Str, Int)> {
  all: List<(Str, Int)> = [
    ("dragon", @dragons),
    ("die", if @has_die { 1 } else { 0 }),
    ("coin", @coins),
  ]
  all.filter(((_, count)) => count > 0)
}

fn plus(take heaps: Heaps, times: Int, handful: Handful, edition: Edition) -> Heaps {
  heaps[edition.dragons] += times * handful.dragons
  heaps[edition.dice] += if handful.has_die { times } else { 0 }
  heaps[edition.coins] += times * handful.coins
  heaps
}

data Waiting { id: Int, edition: Edition, handful: Handful }
data Model { heaps: Heaps = [0; 5], sealed: [Int; 3] = [0; 3], waiting: List<Waiting> = [] }

// The fewest copies to open for a request, with at least one of `including`, or none if it's
// hopeless. No request takes more than one copy of an edition.
fn Model.fewest(self, request: Waiting, including: Edition? = none) -> Int? {
  var sizes = List<Int>()
  for subset in 0..8 {
    opened = Edition.all.filter(edition => ((subset >> Int(edition)) & 1) == 1)
    if including is some(edition) and not opened.has(edition) { continue }
    if opened.any(edition => @sealed[Int(edition)] == 0) { continue }
    var heaps = plus(@heaps, -1, request.handful, request.edition)
    for edition in opened { heaps = plus(heaps, 1, whole_box, edition) }
    if heaps.all(count => count >= 0) { sizes.push(opened.size) }
  }

  sizes.min()
}

fn Model.can_rebuild(self, edition: Edition) -> Bool {
  var heaps = plus(@heaps, -1, whole_box, edition)
  for request in @waiting { heaps = plus(heaps, -1, request.handful, request.edition) }
  [edition.dragons, edition.dice, edition.coins].all(heap => heaps[heap] >= 0)
}

fn stored_heaps() -> Heaps {
  var heaps: Heaps = [0; 5]
  for row in test_db.rows("select run_id, name, count from lot") {
    [some(run), some(name), some(count)] = row else panic("no column is null")
    edition = Edition.all.first_where(each => "{each.id}" == run) else panic("there are three runs")
    heap = match name {
      "dragon" => edition.dragons
      "die" => edition.dice
      else => edition.coins
    }

    heaps[heap] += count.to_int() else panic("a count is a number")
  }

  heaps
}

// `serve` tries to open a copy for the oldest waiting request, and then to fill it.
type Step =
  | spares(Edition, Handful)
  | returned(Edition, Handful)
  | request(Edition, Handful)
  | serve(Edition)
  | rebuild(Edition)
  | cancel
  | crash

fn Model.take_step(edit self, step: Step) {
  match step {
    :spares(edition, handful) => if not handful.listed().is_empty() {
      expect deliver(edition.id, handful.listed()).status() == 204
      @heaps = plus(@heaps, 1, handful, edition)
    }
    :returned(edition, lacking) => {
      expect take_back(edition.id, lacking.listed()).status() == 201
      @heaps = plus(plus(@heaps, 1, whole_box, edition), -1, lacking, edition)
    }
    :request(edition, handful) => if not handful.listed().is_empty() {
      @waiting.push(Waiting { id: ask(edition.id, handful.listed()), edition, handful })
    }
    :serve(edition) => if not @waiting.is_empty() { @serve(edition) }
    :rebuild(edition) => {
      is_possible = @can_rebuild(edition)
      expect manager().get("/rebuildable").contains(`"run_id":` + "{edition.id}") == is_possible
      expect reassemble(edition.id).status() == if is_possible { 201 } else { 409 }
      if is_possible {
        @heaps = plus(@heaps, -1, whole_box, edition)
        @sealed[Int(edition)] += 1
      }
    }
    :cancel => if @waiting.pop() is some(request) {
      expect manager().post("/requests/{request.id}/cancel", "").status() == 204
    }
    :crash => {
      kill()
      start([])
    }
  }
}

fn Model.serve(edit self, edition: Edition) {
  request = @waiting[0]
  fewest = @fewest(request)
  plan = plan_for(request.id)
  expect plan.text_at("action") == match fewest {
    none => "wait"
    some(0) => "fill"
    else => "open"
  }

  expect plan.int_at("open.size") == (fewest else 0)

  may_open = fewest is not none and @fewest(request, including: edition) == fewest
  expect unseal(request.id, edition.id).status() == if may_open { 201 } else { 409 }
  if may_open {
    @heaps = plus(@heaps, 1, whole_box, edition)
    @sealed[Int(edition)] -= 1
  }

  can_fill = @fewest(request) == some(0)
  expect send_out(request.id).status() == if can_fill { 200 } else { 409 }
  if can_fill {
    @heaps = plus(@heaps, -1, request.handful, request.edition)
    _ = @waiting.remove(0)
  }
}

type Steps = List<Step> where it.size <= 20
type FewCopies = Int where 0 <= it <= 2

// The last steps serve whoever is still waiting, which random ones seldom get to.
test "the server agrees with a plain model" (sealed: [FewCopies; 3], steps: Steps) {
  set_time_limit(5m)
  with_server(() => {
    _ = print_run("first", sealed[0])
    _ = print_run("teal backs", sealed[1], backs: "teal")
    _ = print_run("metal coins", sealed[2], coins: "metal")
    var model = Model { sealed: [sealed[0], sealed[1], sealed[2]] }
    for step in steps + Edition.all.flat_map(edition => [Step.serve(edition), :rebuild(edition)]) {
      model.take_step(step)
      expect stored_heaps() == model.heaps
    }

    for edition in Edition.all {
      expect sealed_copies(edition.id) == model.sealed[Int(edition)]
    }
  })
}

// ## Generated requests

fn set_up_studio(name: Str) -> Customer {
  (support, packer) = (hire("{name} support", "support"), hire("{name} packer", "packer"))
  run = print_run(name, sealed: 3, backs: name)
  for event in ["sold", "unsold", "lost"] { _ = move_copies(run, event, 1) }
  (filled, _) = (ask(run, [("dragon", 1)]), ask(run, [("coin", 1)]))
  _ = unseal(filled, run)
  _ = send_out(filled)
  _ = take_back(run, [("die", 1)])
  _ = deliver(run, [("coin", 2), ("die", 2)])
  _ = discard(run, none, [("coin", 1)])
  _ = manager().get("/rebuilds/{reassemble(run).int_at("id")}")
  _ = manager().get("/runs/{run}/extras?copies=10")
  _ = ask(run, [("dragon", 2)])  // This one needs another copy opened.
  Customer {
    people: [manager(), support, packer],
    refused: [
      (support, "POST PUT PATCH DELETE /* except /requests /requests/:id/cancel"),
      (packer, "POST /requests"),
      (packer, "POST /requests/:id/cancel"),
      (packer, "POST /runs"),
      (packer, "DELETE /*"),
      (packer, "/accounts/*"),
      (support, "/accounts/*"),
    ],
  }
}

test "each route is only for the roles that should use it" {
  set_time_limit(5m)
  access_test.run(with_server, set_up_studio, [:shared("/*")])
}

test "no request breaks a rule or gets a 500" (seed: request_search.Seed) {
  set_time_limit(5m)
  request_search.run(with_server, seed, set_up_studio, requests: 300)
}
