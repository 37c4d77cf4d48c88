// Lemmas that tie promises.stet's running totals to its rule.
part of promises

spec fn is_in_order(arrivals: [Arrival]) -> Bool {
  every later in 0..arrivals.size {
    every earlier in 0..later { arrivals[earlier].day <= arrivals[later].day }
  }
}

spec fn due_by(arrivals: [Arrival], day: Int) -> Int {
  arrivals.sum(arrival => if arrival.day <= day { arrival.count } else { 0 })
}

spec fn Situation.is_schedule(self, schedule: Map<Int, List<Arrival>>) -> Bool {
  every part: Int { is_in_order(schedule.get(part) else []) } and every part: Int {
    every day: Int {
      @supply(part, day) == (@stock.get(part) else 0) + due_by(schedule.get(part) else [], day)
    }
  }
}

spec fn Situation.is_demand(self, taken: Map<Int, Int>, days: [Int?]) -> Bool {
  every part: Int {
    (taken.get(part) else 0) == @for_fills(part) + @promised(days, part)
  }
}

spec fn Situation.has_enough(self, request: Waiting, taken: Map<Int, Int>, day: Int) -> Bool {
  every part, count in request.needs { @supply(part, day) >= count + (taken.get(part) else 0) }
}

spec fn Situation.is_first_day(self, request: Waiting, taken: Map<Int, Int>, first: Int?) -> Bool {
  match first {
    some(day) => @today <= day <= request.send_by
      and @has_enough(request, taken, day)
      and (day == @today or not @has_enough(request, taken, day - 1))
    none => request.send_by < @today or not @has_enough(request, taken, request.send_by)
  }
}

proof fn follows_the_rule(
  situation: Situation,
  request: Waiting,
  taken: Map<Int, Int>,
  earlier: [Int?],
  expected: Int?,
) {
  require situation.is_demand(taken, earlier)
  require if situation.can_fill(request) {
    expected is none
  } else {
    situation.is_first_day(request, taken, expected)
  }

  claim situation.is_right(request, earlier, expected)
}

proof fn stays_in_order(arrivals: [Arrival], part: Int) {
  require is_in_order(arrivals)
  claim is_in_order(arrivals.filter(arrival => arrival.part == part))

  if not arrivals.is_empty() { stays_in_order(arrivals[..arrivals.size - 1], part) }
}

// The last request that's owed the part allowed for all of the earlier ones.
proof fn can_pay_what_is_owed(situation: Situation, days: [Int?], part: Int, day: Int) {
  require days.size <= situation.queue.size
  require every at, expected in days {
    situation.is_right(situation.queue[at], days[..at], expected)
  }

  spec owed = situation.owed(days, part, day)
  claim owed <= situation.promised(days, part)
  claim owed == 0 or owed + situation.for_fills(part) <= situation.supply(part, day)

  if days.last() is some(last) {
    earlier = days[..days.size - 1]
    can_pay_what_is_owed(situation, earlier, part, day)
    if last is some(expected) and expected <= day {
      prove situation.supply(part, expected) <= situation.supply(part, day)
    }
  }
}

spec fn Situation.is_enough_for(self, head: [Waiting], lacking: Map<Int, Size>) -> Bool {
  every part: Int, day: Int {
    needed_by(head, part, day) - @supply(part, day) <= (lacking.get(part) else 0)
  }
}

proof fn all_ahead_are_due(queue: [Waiting], at: Size) {
  require every later in 1..queue.size { queue[later - 1].send_by <= queue[later].send_by }
  require at < queue.size
  claim every part: Int {
    queue[..at + 1].sum(each => each.need(part)) <= needed_by(queue, part, queue[at].send_by)
  } by {
    prove every earlier in 0..=at { queue[earlier].send_by <= queue[at].send_by }
  }
}

// Supply never falls, so a request's own last day is the hardest of those that it counts toward.
proof fn is_enough_for_one_more(
  situation: Situation,
  at: Size,
  needed: Map<Int, Int>,
  before: Map<Int, Size>,
  lacking: Map<Int, Size>,
) {
  require at < situation.queue.size

  spec head = situation.queue[..at + 1]
  spec request = situation.queue[at]

  require situation.is_enough_for(situation.queue[..at], before)
  require every part: Int {
    (needed.get(part) else 0) == head.sum(each => each.need(part))
  }

  require every part: Int { (lacking.get(part) else 0) >= (before.get(part) else 0) }
  require every part, _ in request.needs {
    (lacking.get(part) else 0)
      >= (needed.get(part) else 0) - situation.supply(part, request.send_by)
  }

  claim situation.is_enough_for(head, lacking)

  prove every part: Int, day: Int {
    needed_by(head, part, day) - situation.supply(part, day) <= (lacking.get(part) else 0)
  }
}
