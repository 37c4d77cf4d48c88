import random
import ./opening { refusal_to_open }
import ./pieces { Batch, Content }

fn dragon(run_id: Int, card_backs: Str) -> Piece {
  Piece { run_id, name: "dragon", kind: :card, design: "original", card_backs }
}

fn two_blue_dragons(in_stock: [Piece]) -> List<Want> {
  lots = List.filled_by(in_stock.size, id => picking.Lot {
    id,
    box_id: none,
    piece: in_stock[id],
    count: 1,
  })

  [Want { need: Batch { piece: dragon(1, "blue"), count: 2 }, lots }]
}

fn one_sealed(piece: Piece) -> SealedRun {
  contents = Map.of_pairs([(piece.name, Content { piece, per_copy: 1 })])
  SealedRun { run_id: piece.run_id, sealed: 1, contents }
}

test "a copy is opened for what stock is short of, if its backs match and it's enough" {
  (teal, blue) = (dragon(2, "teal"), dragon(3, "blue"))
  shelf = [one_sealed(teal), one_sealed(blue)]
  expect plan(two_blue_dragons([blue, blue]), shelf, Outlook {}).action == :fill
  expect plan(two_blue_dragons([blue, teal]), shelf, Outlook {}).to_open
    == [Opening { run_id: 3, copies: 1 }]

  hopeless = plan(two_blue_dragons([teal]), shelf, Outlook {})
  expect hopeless.action == :wait and hopeless.to_open.is_empty()
}

// ## Drawn runs, against every choice of their copies

const kinds = 5

fn token(kind: Int, run_id: Int = 0) -> Piece {
  Piece { run_id, name: "token {kind}", kind: :component, design: "original", card_backs: "blue" }
}

// `holds`, `short` and `lacking` have a count for each kind of token. `coming` lists kinds, and a
// run's id is its position.
data DrawnRun { sealed: Size, holds: List<Size> }
data Drawn { runs: List<DrawnRun>, short: List<Size>, lacking: List<Size>, coming: List<Int> }

fn draw(edit rng: random.Rng) -> Drawn {
  runs = List.filled_by(2 + rng.below(5), _ => DrawnRun {
    sealed: 1 + rng.below(3),
    holds: List.filled_by(kinds, _ => rng.below(3) * rng.below(4)),
  })

  short: List<Size> = [1 + rng.below(6), rng.below(4), rng.below(2), 0, 0]
  lacking: List<Size> = short.map(count => count + rng.below(2) * rng.below(8))
  Drawn { runs, short, lacking, coming: [0, 1, 2].filter(_ => rng.below(4) == 0) }
}

fn Drawn.wants(self) -> List<Want> {
  var wants = List<Want>()
  for kind, count in @short {
    if count > 0 {
      wants.push(Want { need: Batch { piece: token(kind), count }, lots: [] })
    }
  }

  wants
}

fn Drawn.outlook(self) -> Outlook {
  var lacking = Totals()
  for kind, count in @lacking { lacking[token(kind).part()] = count }
  Outlook { coming: Set.of(@coming.map(kind => token(kind).part())), lacking }
}

fn Drawn.shelf(self) -> List<SealedRun> {
  var shelf = List<SealedRun>()
  for run_id, run in @runs {
    var contents = Map<Text, Content>()
    for kind, per_copy in run.holds {
      piece = token(kind, run_id)
      if per_copy > 0 { contents[piece.name] = Content { piece, per_copy } }
    }

    shelf.push(SealedRun { run_id, sealed: run.sealed, contents })
  }

  choosing.ranked(shelf, @outlook().lacking)
}

// Each has how many copies it takes of every run.
fn Drawn.choices(self) -> List<List<Int>> {
  var choices: List<List<Int>> = [[]]
  for run in @runs {
    choices =
      choices.flat_map(copies => List.filled_by(run.sealed + 1, more => copies + [Int(more)]))
  }

  choices
}

// How many of `counts` the copies don't hold.
fn Drawn.left_of(self, counts: [Size], copies: [Int]) -> Int {
  var left = counts.map(count => Int(count))
  for run_id, run in @runs {
    for kind, held in run.holds { left[kind] -= copies[run_id] * held }
  }

  left.sum(count => max(count, 0))
}

fn Drawn.fewest_for(self, short: [Size]) -> List<List<Int>> {
  enough = @choices().filter(copies => @left_of(short, copies) == 0)
  size = enough.map(copies => copies.sum()).min()
  enough.filter(copies => some(copies.sum()) == size)
}

fn Drawn.compare(self) {
  (wants, shelf) = (@wants(), @shelf())
  var planned = List.filled(@runs.size, 0)
  for listed in plan(wants, shelf, @outlook()).to_open { planned[listed.run_id] += listed.copies }

  var not_coming = copy @short
  for kind in @coming { not_coming[kind] = 0 }
  (for_all, for_some) = (@fewest_for(@short), @fewest_for(not_coming))
  ways = if for_all.first() is some(way) and 0 < for_some[0].sum() < way.sum() {
    for_some
  } else {
    for_all
  }

  by_sealed = List.filled_by(@runs.size, at => at).sorted_by(at => (-@runs[at].sealed, at))
  best = ways.min_by(
    copies => (@left_of(@lacking, copies), by_sealed.map(at => -copies[at]))
  ) else {
    expect planned.sum() == 0
    return
  }

  expect @left_of(not_coming, planned) == 0
  if best.sum() > if @runs.size <= 5 { 12 } else { 3 } { return }
  expect planned == best
  for run_id in 0..@runs.size {
    expect (refusal_to_open(wants, shelf, @outlook(), run_id) is none)
      == ways.any(copies => copies[run_id] > 0)
  }
}

test "a plan has the best of all choices, and a packer may open any run of the fewest" (seed: u64) {
  var rng = random.new(seed)
  for _ in 0..10 { draw(edit rng).compare() }
}
