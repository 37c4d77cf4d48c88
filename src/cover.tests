fn offer(sealed: Size, gives: [Size]) -> Offer { Offer { sealed, gives: copy gives } }

test "one copy that has everything beats two that are preferred" {
  offers = [offer(9, [1, 0]), offer(9, [0, 1]), offer(1, [1, 1])]
  expect choose([1, 1], offers) == some([0, 0, 1])
}

test "the copy that gives most isn't always among the fewest" {
  offers = [
    offer(1, [1, 1, 0, 1, 1, 0]),
    offer(1, [1, 1, 1, 0, 0, 0]),
    offer(1, [0, 0, 0, 1, 1, 1]),
  ]
  expect choose([1, 1, 1, 1, 1, 1], offers) == some([0, 1, 1])
}

test "a tie goes to the earlier offer that has a copy" {
  expect choose([1], [offer(0, [1]), offer(1, [1]), offer(1, [5])]) == some([0, 1, 0])
}

test "a large shortage takes only the copies that it needs" {
  expect choose([9, 1], [offer(1_000, [2, 0]), offer(1_000, [0, 1])]) == some([5, 1])
  expect choose([9], [offer(4, [2])]) is none
  expect choose([1], []) is none
}

type Small = Size where it <= 3
type Shortage = Size where it <= 7
data SmallOffer { sealed: Small, gives: [Small; 3] }

fn is_enough(short: [Shortage; 3], offers: [SmallOffer; 3], copies: [Int]) -> Bool {
  [0, 1, 2].all(at => [0, 1, 2].sum(run => copies[run] * offers[run].gives[at]) >= short[at])
}

test "it agrees with trying every combination" (short: [Shortage; 3], offers: [SmallOffer; 3]) {
  var totals = List<Int>()
  for a in 0..=offers[0].sealed {
    for b in 0..=offers[1].sealed {
      for c in 0..=offers[2].sealed {
        if is_enough(short, offers, [a, b, c]) { totals.push(a + b + c) }
      }
    }
  }

  found = choose(
    short.map(count => Size(count)),
    offers.map(each => offer(each.sealed, each.gives.map(count => Size(count)))),
  )

  expect (found is none) == totals.is_empty()
  copies = (found else return).map(count => Int(count))
  expect is_enough(short, offers, copies)
  expect totals.min() == some(copies.sum())
  for run in 0..3 {
    expect copies[run] <= offers[run].sealed
    var fewer = copy copies
    fewer[run] -= 1
    expect copies[run] == 0 or not is_enough(short, offers, fewer)
  }
}

type Many = Size where it <= 10_000
type Dozen = Size where it <= 12
data OfOnePiece { sealed: Many, gives: Dozen }

test "if one kind of piece is short, no fewer copies would do" (
  short: Many,
  runs: [OfOnePiece; 8],
) {
  var most_first = runs.flat_map(run => List.filled(run.sealed, Int(run.gives)))
  most_first.sort_by_int(gives => -gives)
  found = choose([short], runs.map(run => offer(run.sealed, [run.gives])))
  expect (found is none) == (most_first.sum() < short)

  copies = (found else return).sum()
  expect copies == 0 or most_first[..copies - 1].sum() < short
}

data LargeOffer { sealed: Many, gives: [Dozen; 4] }

// The claims are about calls that return.
test "a large shortage of several pieces gets an answer" (short: [Many; 4], runs: [LargeOffer; 7]) {
  found = choose(
    short.map(count => Size(count)),
    runs.map(run => offer(run.sealed, run.gives.map(count => Size(count)))),
  )

  is_possible = [0, 1, 2, 3].all(at => runs.sum(run => run.sealed * run.gives[at]) >= short[at])
  expect (found is not none) == is_possible
}
