// A plain model of the studio, written from SPEC.md, README.md and NOTES.md. It knows what's in
// every box, and shares no code with the server. model_steps.tests compares the two.
import json { Json }

pub type Piece = coin | die | dragon

// So many of each piece.
pub type Counts = [Int; 3]

// It takes five pocket editions to replace the first one's coins.
pub table Edition | id: Int | backs: Str | coins: Str | holds: Counts {
  first           | 1       | "blue"     | "original" | [5, 1, 2]
  teal_backs      | 2       | "teal"     | "original" | [2, 2, 3]
  metal_coins     | 3       | "blue"     | "metal"    | [4, 1, 1]
  pocket          | 4       | "blue"     | "original" | [1, 0, 1]
}

// So many copies of each edition.
pub type Copies = [Int; 4]

fn fits(piece: Piece, a: Edition, b: Edition) -> Bool {
  match piece {
    :coin => a.coins == b.coins
    :die => true
    :dragon => a.backs == b.backs
  }
}

// An opened box, or an edition's loose spares.
pub data Place { edition: Edition, box_id: Int?, counts: Counts }

// `send_by` is a day's number.
pub data Request { id: Int, edition: Edition, counts: Counts, send_by: Int }

pub type Status = open | received | canceled

// `due` is a day's number, and `left` is what's outstanding.
pub data Order { id: Int, edition: Edition, due: Int, left: Counts, status: Status = :open }

// `place` is a position in the model's places.
pub data Pick { piece: Piece, count: Int, place: Size }

pub data Model {
  sealed: Copies,
  sold: Copies = [0; 4],
  // The editions that copies have been received of, or a damaged one returned.
  printed: Set<Edition>,
  // The editions' spares, and then the boxes from the oldest on.
  places: List<Place> = Edition.all.map(edition => Place { edition, box_id: none, counts: [0; 3] }),
  waiting: List<Request> = [],
  filled: List<Request> = [],
  orders: List<Order> = [],
  today: Int = 0,
}

fn Model.in_stock(self, piece: Piece, edition: Edition) -> Int {
  @places.filter(place => fits(piece, place.edition, edition)).sum(it => it.counts[Int(piece)])
}

fn Model.awaited(self, piece: Piece, edition: Edition) -> Int {
  @waiting.filter(request => fits(piece, request.edition, edition)).sum(it => it.counts[Int(piece)])
}

// ## Assuming a run

// The edition for a player who doesn't know theirs, or none if support has to ask.
pub fn Model.assumed(self, counts: Counts) -> Edition? {
  could_own = Edition.all.filter(edition => {
    @sold[Int(edition)] > 0 and Piece.all.all(it => counts[Int(it)] <= edition.holds[Int(it)])
  })

  for piece in Piece.all.filter(piece => counts[Int(piece)] > 0) {
    if could_own.any(a => could_own.any(b => not fits(piece, a, b))) { return none }
  }

  could_own.sorted_by(edition => @sold[Int(edition)]).last()
}

// ## Picking

// As much as stock has: from `first`, then from the spares, and then from the emptiest box.
pub fn Model.picks(self, edition: Edition, counts: Counts, first: Size? = none) -> List<Pick> {
  order = List.filled_by(@places.size, at => at).sorted_by(at => {
    (first != some(at), if @places[at].box_id is none { 0 } else { @places[at].counts.sum() })
  })

  var picks = List<Pick>()
  for piece in Piece.all {
    var left = counts[Int(piece)]
    for place in order.filter(at => fits(piece, @places[at].edition, edition)) {
      count = min(left, @places[place].counts[Int(piece)])
      if count > 0 { picks.push(Pick { piece, count, place }) }
      left -= count
    }
  }

  picks
}

pub fn Model.remove(edit self, picks: [Pick]) {
  for pick in picks { @places[pick.place].counts[Int(pick.piece)] -= pick.count }
}

// ## Opening

pub fn Model.short(self, request: Request) -> Counts {
  var short = request.counts
  for piece in Piece.all {
    short[Int(piece)] = max(short[Int(piece)] - @in_stock(piece, request.edition), 0)
  }

  short
}

// The ways to make up all that's short, or only what isn't coming if that takes fewer copies.
pub fn Model.ways_to_fill(self, request: Request) -> List<Copies> {
  on_order = @on_order()
  ahead = @waiting.filter(other => {
    is_earlier = (other.send_by, other.id) < (request.send_by, request.id)
    @short(other).sum() == 0 or (is_earlier and on_order.has(other.id))
  })

  var not_coming = @short(request)
  for piece in Piece.all {
    if @meets_demand(piece, request, ahead, request.send_by) { not_coming[Int(piece)] = 0 }
  }

  (for_all, for_some) =
    (@ways_to_make_up(@short(request), request), @ways_to_make_up(not_coming, request))
  fewest = for_all.map(copies => copies.sum()).min() else return []
  if for_some.any(copies => 0 < copies.sum() < fewest) { for_some } else { for_all }
}

// Every choice of sealed copies that would do and has none that it could do without.
fn Model.ways_to_make_up(self, short: Counts, request: Request) -> List<Copies> {
  var choices: List<Copies> = [[0; 4]]
  for edition in Edition.all {
    most = min(@sealed[Int(edition)], short.max() else 0)
    choices = choices.flat_map(copies => List.filled_by(Size(most + 1), more => {
      plus(copies, more, edition)
    }))
  }

  choices.filter(copies => {
    makes_up(copies, short, request.edition) and Edition.all.all(edition => {
      copies[Int(edition)] == 0 or not makes_up(plus(copies, -1, edition), short, request.edition)
    })
  })
}

fn plus(take copies: Copies, more: Int, edition: Edition) -> Copies {
  copies[Int(edition)] += more
  copies
}

fn held_by(copies: Copies, piece: Piece, theirs: Edition) -> Int {
  Edition.all
    .filter(edition => fits(piece, edition, theirs))
    .sum(edition => copies[Int(edition)] * edition.holds[Int(piece)])
}

fn makes_up(copies: Copies, short: Counts, theirs: Edition) -> Bool {
  Piece.all.all(piece => short[Int(piece)] <= held_by(copies, piece, theirs))
}

// The most that stock and orders fall short by, on any waiting request's last day.
fn Model.lacking(self, piece: Piece, edition: Edition) -> Int {
  var most = 0
  for request in @waiting {
    needed = @waiting
      .filter(other => other.send_by <= request.send_by and fits(piece, other.edition, edition))
      .sum(other => other.counts[Int(piece)])
    most = max(most, needed - @supply(piece, edition, request.send_by))
  }

  most
}

// Each set of pieces that fit one another is counted once, under the first edition of its kind.
fn Model.left_lacking(self, copies: Copies) -> Int {
  Piece.all.sum(piece => Edition.all.sum(edition => {
    if Edition.all[..Int(edition)].any(earlier => fits(piece, earlier, edition)) { return 0 }
    max(@lacking(piece, edition) - held_by(copies, piece, edition), 0)
  }))
}

// The fewest copies. Among those, the ones that leave least lacking, and then as many as possible
// of the editions with the most sealed copies, the older first.
pub fn Model.best_of(self, ways: [Copies]) -> Copies? {
  order = Edition.all.sorted_by(edition => (-@sealed[Int(edition)], edition.id))
  ways.min_by(copies => {
    (copies.sum(), @left_lacking(copies), order.map(edition => -copies[Int(edition)]))
  })
}

// ## Waiting for orders

pub fn Model.queue(self) -> List<Request> { @waiting.sorted_by(it => (it.send_by, it.id)) }

// The day that each request is expected, by id, if it's on order.
pub fn Model.on_order(self) -> Map<Int, Int> {
  var expected = Map<Int, Int>()
  var ahead = @waiting.filter(request => @short(request).sum() == 0)
  for request in @queue().filter(request => @short(request).sum() > 0) {
    if not @is_supplied(request, ahead, request.send_by) { continue }
    var day = @today
    while not @is_supplied(request, ahead, day) { day += 1 }
    expected[request.id] = day
    ahead.push(request)
  }

  expected
}

fn Model.supply(self, piece: Piece, edition: Edition, day: Int) -> Int {
  due = @orders
    .filter(order => fits(piece, order.edition, edition) and @today <= order.due <= day)
    .sum(order => order.left[Int(piece)])
  @in_stock(piece, edition) + due
}

fn Model.is_supplied(self, request: Request, ahead: [Request], day: Int) -> Bool {
  Piece.all.all(
    piece => request.counts[Int(piece)] == 0 or @meets_demand(piece, request, ahead, day)
  )
}

fn Model.meets_demand(self, piece: Piece, request: Request, ahead: [Request], day: Int) -> Bool {
  others = ahead
    .filter(other => fits(piece, other.edition, request.edition))
    .sum(other => other.counts[Int(piece)])
  @supply(piece, request.edition, day) >= request.counts[Int(piece)] + others
}

// ## Rebuilding

pub fn Model.games(self, edition: Edition) -> Int {
  if not @printed.has(edition) { return 0 }
  var games = 0
  while Piece.all.all(piece => {
    held = edition.holds[Int(piece)]
    held == 0 or (games + 1) * held + @awaited(piece, edition) <= @in_stock(piece, edition)
  }) {
    games += 1
  }

  games
}

pub fn Model.fullest_box(self, edition: Edition) -> Size? {
  List
    .filled_by(@places.size, at => at)
    .filter(at => @places[at].edition == edition and @places[at].box_id is not none)
    .filter(at => @places[at].counts.sum() > 0)
    .min_by(at => -@places[at].counts.sum())
}

// ## Extras

pub data Reasons {
  expected: Int,
  waiting: Int,
  to_complete_boxes: Int,
  on_hand: Int,
  on_order: Int,
}

pub data Extra is Json { piece: Piece, order: Int, because: Reasons }

fn Place.is_nearly_whole(self) -> Bool {
  @box_id is not none and F64(@counts.sum()) >= 0.75 * F64(@edition.holds.sum())
}

pub fn Model.extras(self, edition: Edition, copies: Int) -> List<Extra> {
  var extras = List<Extra>()
  for piece in Piece.all.filter(piece => edition.holds[Int(piece)] > 0) {
    at = Int(piece)
    sold = Edition.all.filter(each => each.holds[at] > 0).sum(each => @sold[Int(each)])
    asked = (@waiting + @filled)
      .filter(request => @sold[Int(request.edition)] > 0)
      .sum(request => request.counts[at])
    var expected = 0
    while expected * sold < asked * copies and expected < copies * edition.holds[at] {
      expected += 1
    }

    places = @places.filter(place => fits(piece, place.edition, edition))
    because = Reasons {
      expected,
      waiting: @awaited(piece, edition),
      to_complete_boxes: places
        .filter(place => place.is_nearly_whole())
        .sum(place => place.edition.holds[at] - place.counts[at]),
      on_hand: places.filter(place => not place.is_nearly_whole()).sum(place => place.counts[at]),
      on_order: @orders
        .filter(each => fits(piece, each.edition, edition))
        .sum(each => each.left[at]),
    }

    wanted = because.expected + because.waiting + because.to_complete_boxes
    order = wanted - because.on_hand - because.on_order
    if order > 0 { extras.push(Extra { piece, order, because }) }
  }

  extras.sorted_by(extra => -extra.order)
}
