// Decides which requests wait for spares that are on order, and until when. Days and parts are
// plain numbers here, and pieces that are interchangeable have the same part.

// A request. `needs` has how many it asks for of each part.
pub data Waiting { send_by: Int, needs: Map<Int, Size> }

// What's outstanding of a part on an order, and the day that it's due.
pub data Arrival { part: Int, day: Int, count: Size }

// `queue` has the waiting requests in their order. A part that `stock` doesn't list counts as 0.
pub data Situation {
  today: Int,
  queue: List<Waiting>,
  stock: Map<Int, Size>,
  arrivals: List<Arrival>,
}

// For each request in the queue, the day that it's expected if it's on order, and otherwise none.
pub fn Situation.expected_days(self) -> List<Int?> {
  coming = @arrivals
    .filter(arrival => arrival.day >= @today)
    .sorted_by(arrival => arrival.day)
    .group_by(arrival => arrival.part)

  // What's needed by the requests that stock can fill, and then by each that's found to be on
  // order.
  var taken = Map<Int, Int>()
  for request in @queue {
    if @has_stock_for(request) { request.add_to(edit taken) }
  }

  var days = List<Int?>()
  for request in @queue {
    day = if @has_stock_for(request) { none } else { @day_for(request, taken, coming) }
    if day is not none { request.add_to(edit taken) }
    days.push(day)
  }

  days
}

fn Situation.has_stock_for(self, request: Waiting) -> Bool {
  for part, count in request.needs {
    if count > (@stock.get(part) else 0) { return false }
  }

  true
}

fn Waiting.add_to(self, edit taken: Map<Int, Int>) {
  for part, count in @needs { taken.get_or_insert(part, 0) += count }
}

// The first day with enough of every part for both the request and `taken`, if that's in time.
fn Situation.day_for(
  self,
  request: Waiting,
  taken: Map<Int, Int>,
  coming: Map<Int, List<Arrival>>,
) -> Int? {
  var latest = @today
  for part, count in request.needs {
    lacking = count + (taken.get(part) else 0) - (@stock.get(part) else 0)
    if lacking > 0 {
      day = first_day_with(lacking, coming.get(part) else []) else return none
      latest = max(latest, day)
    }
  }

  if latest <= request.send_by { latest } else { none }
}

// The day by which so many will have come. `arrivals` is in order of their days.
fn first_day_with(count: Int, arrivals: [Arrival]) -> Int? {
  var come = 0
  for arrival in arrivals {
    come += arrival.count
    if come >= count { return arrival.day }
  }

  none
}
