const dragon = 1
const coin = 2

fn wants(send_by: Int, needs: [(Int, Size)]) -> Waiting {
  Waiting { send_by, needs: Map.of_pairs(needs) }
}

fn due(day: Int, part: Int, count: Size) -> Arrival { Arrival { part, day, count } }

// Today is day 0.
fn days_for(queue: [Waiting], stock: [(Int, Size)], arrivals: [Arrival]) -> List<Int?> {
  Situation {
    today: 0,
    queue: copy queue,
    stock: Map.of_pairs(stock),
    arrivals: copy arrivals,
  }.expected_days()
}

test "an order counts if it's due from today through the request's last day" {
  queue = [wants(21, [(dragon, 1)])]
  for day in [0, 10, 21] {
    expect days_for(queue, [], [due(day, dragon, 1)]) == [some(day)]
  }

  for day in [-1, 22] { expect days_for(queue, [], [due(day, dragon, 1)]) == [none] }
  expect days_for([wants(-1, [(dragon, 1)])], [], [due(-1, dragon, 1), due(0, dragon, 1)]) == [none]
}

test "requests take the earliest pieces in turn, in whatever order those were entered" {
  queue = List.filled(4, wants(21, [(dragon, 1)]))
  expect days_for(queue, [], [due(15, dragon, 1), due(5, dragon, 1), due(5, dragon, 1)])
    == [some(5), some(5), some(15), none]
}

test "a request is expected when the last of its parts is due" {
  queue = [wants(21, [(dragon, 2), (coin, 1)])]
  expect days_for(queue, [], [due(9, dragon, 1), due(3, dragon, 1), due(6, coin, 1)]) == [some(9)]
}

test "a request that can't wait leaves the order to later ones" {
  queue = [wants(4, [(dragon, 1)]), wants(9, [(dragon, 1), (coin, 1)]), wants(9, [(dragon, 1)])]
  expect days_for(queue, [], [due(5, dragon, 1)]) == [none, none, some(5)]
}

test "requests that stock can fill come first, even those that are later or want the same piece" {
  (two, one) = (wants(9, [(dragon, 2)]), wants(21, [(dragon, 1)]))
  expect days_for([two], [(dragon, 1)], [due(5, dragon, 1)]) == [some(5)]
  expect days_for([two, one], [(dragon, 1)], [due(5, dragon, 1)]) == [none, none]
  expect days_for([two, one, one], [(dragon, 1)], [due(5, dragon, 2), due(7, dragon, 1)])
    == [some(7), none, none]
}

test "a part that's in stock isn't promised twice either" {
  both = wants(21, [(dragon, 1), (coin, 1)])
  expect days_for([both, both], [(coin, 1)], [due(5, dragon, 9)]) == [some(5), none]
}

test "what's lacking is the largest shortfall on any request's last day" {
  situation = Situation {
    today: 0,
    queue: [wants(-1, [(coin, 1)]), wants(4, [(coin, 5), (dragon, 1)]), wants(9, [(coin, 3)])],
    stock: Map.of_pairs([(coin, 1)]),
    arrivals: [due(5, coin, 6), due(-1, coin, 9), due(0, coin, 1), due(4, dragon, 1)],
  }

  expect situation.lacking() == Map.of_pairs([(coin, 4)])
}
