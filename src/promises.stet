// Decides which requests wait for spares that are on order, until when, and what the orders leave
// lacking. Days and parts are plain numbers here, and interchangeable pieces have the same part.
part proofs/promises

// A request. `needs` has how many it asks for of each part.
pub data Waiting { send_by: Int, needs: Map<Int, Size> }

// What's outstanding of a part on an order, and the day that it's due.
pub data Arrival { part: Int, day: Int, count: Size }

// `queue` has the waiting requests in their order. A part that `stock` doesn't list counts as 0.
pub data Situation {
  today: Int,
  queue: List<Waiting>,
  stock: Map<Int, Size>,
  arrivals: List<Arrival>,
}

// ## The rule

pub spec fn Waiting.need(self, part: Int) -> Int { @needs.get(part) else 0 }

pub spec fn Situation.can_fill(self, request: Waiting) -> Bool {
  every part, count in request.needs { count <= (@stock.get(part) else 0) }
}

// Stock, and what's due from today through `day`.
pub spec fn Situation.supply(self, part: Int, day: Int) -> Int {
  (@stock.get(part) else 0) + @arrivals.sum(arrival => {
    if arrival.part == part and @today <= arrival.day <= day { arrival.count } else { 0 }
  })
}

// What the requests that stock can fill need of a part.
pub spec fn Situation.for_fills(self, part: Int) -> Int {
  @queue.sum(request => if @can_fill(request) { request.need(part) } else { 0 })
}

// What those that are on order need of it. `days` has the answers for the head of the queue.
pub spec fn Situation.promised(self, days: [Int?], part: Int) -> Int {
  range_list(0, days.size).sum(at => {
    if days[at] is not none and @queue.get(at) is some(request) { request.need(part) } else { 0 }
  })
}

// By `day`, supply is at least demand for every part that the request asks for.
pub spec fn Situation.covers(self, request: Waiting, earlier: [Int?], day: Int) -> Bool {
  every part, count in request.needs {
    @supply(part, day) >= count + @for_fills(part) + @promised(earlier, part)
  }
}

// A request is on order just if stock can't fill it and it's covered in time. It's expected on the
// first day that it's covered.
pub spec fn Situation.is_right(self, request: Waiting, earlier: [Int?], expected: Int?) -> Bool {
  match expected {
    some(day) => not @can_fill(request)
      and @today <= day <= request.send_by
      and @covers(request, earlier, day)
      and not @covers(request, earlier, day - 1)
    none => @can_fill(request) or not @covers(request, earlier, request.send_by)
  }
}

// What has to be sent of a part by `day`, to the requests that were told to expect it by then.
pub spec fn Situation.owed(self, days: [Int?], part: Int, day: Int) -> Int {
  range_list(0, days.size).sum(at => {
    if days[at] is some(expected) and expected <= day and @queue.get(at) is some(request) {
      request.need(part)
    } else {
      0
    }
  })
}

// If the orders come when due, there's enough on every day for all who were told to expect their
// pieces by then, even once those who needn't wait have had theirs. Nobody is told a day that's
// past, or after their deadline.
pub proof fn no_piece_is_promised_twice(situation: Situation, part: Int, day: Int) {
  spec days = situation.expected_days()
  spec owed = situation.owed(days, part, day)
  claim owed == 0 or owed + situation.for_fills(part) <= situation.supply(part, day)
  claim every at, request in situation.queue {
    if days[at] is some(expected) { situation.today <= expected <= request.send_by }
  }

  can_pay_what_is_owed(situation, days, part, day)
}

// How far supply falls short, on `day`, of what the requests that are to be sent by then need.
pub spec fn Situation.shortfall(self, part: Int, day: Int) -> Int {
  needed_by(@queue, part, day) - @supply(part, day)
}

pub spec fn needed_by(queue: [Waiting], part: Int, day: Int) -> Int {
  queue.sum(request => if request.send_by <= day { request.need(part) } else { 0 })
}

// ## Working it out

// For each request in the queue, the day that it's expected if it's on order, and otherwise none.
pub fn Situation.expected_days(self) -> List<Int?> {
  claim result.size == @queue.size
  claim every at, request in @queue { @is_right(request, result[..at], result[at]) }

  schedule = @schedule()

  // What's needed by the requests that stock can fill, and then by each that's found to be on
  // order.
  var taken = @needed_for_fills()
  var days = List<Int?>()
  for at, request in @queue {
    invariant days.size == at
    invariant every done in 0..at { @is_right(@queue[done], days[..done], days[done]) }
    invariant @is_demand(taken, days)

    day = if @has_stock_for(request) { none } else { @day_for(request, taken, schedule) }
    proof follows_the_rule(self, request, taken, days, day)
    if day is not none { request.add_to(edit taken) }
    days.push(day)
  }

  days
}

// The request's parts whose supply meets their demand in time. `earlier` has the expected days of
// the requests ahead of it.
pub fn Situation.coming(self, request: Waiting, earlier: [Int?]) -> Set<Int> {
  require earlier.size <= @queue.size
  claim every part: Int {
    result.has(part)
      == (request.needs.has(part)
        and @supply(part, request.send_by)
          >= request.need(part) + @for_fills(part) + @promised(earlier, part))
  }

  var taken = @needed_for_fills()
  for at, day in earlier {
    invariant @is_demand(taken, earlier[..at])

    if day is not none { @queue[at].add_to(edit taken) }
  }

  schedule = @schedule()
  var parts = Set<Int>()
  for part, count in request.needs {
    demand = count + (taken.get(part) else 0)
    if @supply_by(part, request.send_by, schedule) >= demand { parts.add(part) }
  }

  parts
}

// Each part's largest shortfall on any request's last day, if it has one.
pub fn Situation.lacking(self) -> Map<Int, Size> {
  require every at in 1..@queue.size { @queue[at - 1].send_by <= @queue[at].send_by }

  // With what's lacking, there would be enough on every day, and with one less there wouldn't.
  claim every part: Int, day: Int { @shortfall(part, day) <= (result.get(part) else 0) }
  claim every part, count in result {
    any request in @queue { @shortfall(part, request.send_by) >= count }
  }

  schedule = @schedule()
  var needed = Map<Int, Int>(), lacking = Map<Int, Size>()
  for at, request in @queue {
    invariant every part: Int {
      (needed.get(part) else 0) == @queue[..at].sum(each => each.need(part))
    }

    invariant @is_enough_for(@queue[..at], lacking)

    request.add_to(edit needed)
    spec lacking_before = lacking
    proof all_ahead_are_due(@queue, at)
    for part, _ in request.needs {
      invariant every each: Int {
        (lacking.get(each) else 0) >= (lacking_before.get(each) else 0)
      }

      invariant every done, _ in request.needs {
        _rest.has(done)
          or (lacking.get(done) else 0)
            >= (needed.get(done) else 0) - @supply(done, request.send_by)
      }

      shortfall = needed[part] - @supply_by(part, request.send_by, schedule)
      if shortfall > (lacking.get(part) else 0) { lacking[part] = shortfall }
    }

    proof is_enough_for_one_more(self, at, needed, lacking_before, lacking)
  }

  lacking
}

fn Situation.needed_for_fills(self) -> Map<Int, Int> {
  claim every part: Int { (result.get(part) else 0) == @for_fills(part) }

  var taken = Map<Int, Int>()
  for at, request in @queue {
    invariant every part: Int {
      (taken.get(part) else 0)
        == @queue[..at].sum(each => if @can_fill(each) { each.need(part) } else { 0 })
    }

    if @has_stock_for(request) { request.add_to(edit taken) }
  }

  taken
}

fn Situation.supply_by(self, part: Int, day: Int, schedule: Map<Int, List<Arrival>>) -> Int {
  proved require @is_schedule(schedule)
  claim result == @supply(part, day)

  arrivals = schedule.get(part) else []
  (@stock.get(part) else 0)
    + arrivals.sum(each => if each.day <= day { Int(each.count) } else { 0 })
}

// Each part's arrivals from today on, in order of their days.
fn Situation.schedule(self) -> Map<Int, List<Arrival>> {
  claim @is_schedule(result)

  in_order = @arrivals.filter(arrival => arrival.day >= @today).sorted_by(arrival => arrival.day)
  prove every part: Int {
    is_in_order(in_order.filter(arrival => arrival.part == part))
  } by {
    stays_in_order(in_order, part)
  }

  in_order.group_by(arrival => arrival.part)
}

fn Situation.has_stock_for(self, request: Waiting) -> Bool {
  claim result == @can_fill(request)

  for part, count in request.needs {
    if count > (@stock.get(part) else 0) { return false }
  }

  true
}

fn Waiting.add_to(self, edit taken: Map<Int, Int>) {
  claim every part: Int {
    (taken.get(part) else 0) == ((old taken).get(part) else 0) + @need(part)
  }

  for part, count in @needs { taken.get_or_insert(part, 0) += count }
}

// The first day with enough of every part for both the request and `taken`, if that's in time.
fn Situation.day_for(
  self,
  request: Waiting,
  taken: Map<Int, Int>,
  schedule: Map<Int, List<Arrival>>,
) -> Int? {
  proved require @is_schedule(schedule)
  claim @is_first_day(request, taken, result)

  var latest = @today
  for part, count in request.needs {
    invariant latest >= @today
    invariant every day: Int {
      if day >= @today {
        (latest <= day) == every done, needed in request.needs {
          _rest.has(done) or @supply(done, day) >= needed + (taken.get(done) else 0)
        }
      }
    }

    from_orders = count + (taken.get(part) else 0) - (@stock.get(part) else 0)
    if from_orders > 0 {
      day = first_day_with(from_orders, schedule.get(part) else []) else return none
      latest = max(latest, day)
    }
  }

  if latest <= request.send_by { latest } else { none }
}

// The day by which so many will have come.
fn first_day_with(count: Int, arrivals: [Arrival]) -> Int? {
  proved require count > 0 and is_in_order(arrivals)
  claim every day: Int {
    (due_by(arrivals, day) >= count) == (result is some(first) and first <= day)
  }

  var come = 0
  for at, arrival in arrivals {
    invariant come == arrivals[..at].sum(each => each.count) and come < count

    come += arrival.count
    if come >= count { return arrival.day }
  }

  none
}
