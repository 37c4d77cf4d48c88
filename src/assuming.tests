import ./pieces { Count, PerCopy }

// A copy has two dragon cards, and so many coins.
fn printing(
  run_id: Int,
  sold: Size,
  coins: PerCopy = 20,
  backs: Str = "blue",
  coin_design: Str = "original",
) -> Printing {
  card = Piece { run_id, name: "dragon", kind: :card, design: "original", card_backs: backs }
  coin = Piece { ..card, name: "coin", kind: :component, design: coin_design }
  contents = [Content { piece: card, per_copy: 2 }, Content { piece: coin, per_copy: coins }]
  Printing { run_id, sold, contents: Map.of(contents, content => (content.piece.name, content)) }
}

fn coins(count: Count) -> Item { Item { piece: "coin", count } }
const dragon = Item { piece: "dragon", count: 1 }

test "the best seller is assumed, and on a tie the newest, in whatever order they're given" {
  expect choose([dragon], [printing(1, 5), printing(2, 9), printing(3, 8)]) == :assume(2)
  expect choose([dragon], [printing(1, 9), printing(2, 9), printing(3, 8)]) == :assume(2)
  expect choose([dragon], [printing(3, 8), printing(2, 9), printing(1, 9)]) == :assume(2)
}

test "a run has to have sold a copy, and to hold everything in one" {
  printings = [printing(1, 9), printing(2, 1, coins: 24), printing(3, 0, coins: 30)]
  expect choose([dragon, coins(20)], printings) == :assume(1)
  expect choose([dragon, coins(21)], printings) == :assume(2)
  expect choose([dragon, coins(25)], printings) == :no_run
  expect choose([dragon, Item { piece: "die", count: 1 }], printings) == :no_run
  expect choose([dragon], []) == :no_run
}

test "other backs only matter if a card is asked for" {
  printings = [printing(1, 9_000), printing(2, 50), printing(3, 1, backs: "teal")]
  expect choose([coins(1)], printings) == :assume(1)
  expect choose([coins(1), dragon], printings)
    is :ambiguous(Piece { run_id: 1, name: "dragon", .. }, Piece { run_id: 3, .. })
}

test "another design only matters if that piece is asked for" {
  printings = [printing(1, 1, coin_design: "metal"), printing(2, 9_000)]
  expect choose([dragon], printings) == :assume(2)
  expect choose([dragon, coins(1)], printings)
    is :ambiguous(Piece { run_id: 2, name: "coin", .. }, Piece { run_id: 1, .. })
}

test "a run that the player can't own may differ" {
  expect choose([dragon], [printing(1, 9), printing(2, 0, backs: "teal")]) == :assume(1)
  expect choose([dragon, coins(21)], [printing(1, 9, backs: "teal"), printing(2, 1, coins: 24)])
    == :assume(2)
}
