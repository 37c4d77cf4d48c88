import ./pieces { Batch }

fn dragon(run_id: Int, card_backs: Str) -> Piece {
  Piece { run_id, name: "dragon", kind: :card, design: "original", card_backs }
}

fn two_blue_dragons(in_stock: [Piece]) -> List<Want> {
  lots = List.filled_by(in_stock.size, id => picking.Lot {
    id,
    box_id: none,
    piece: in_stock[id],
    count: 1,
  })

  [Want { need: Batch { piece: dragon(1, "blue"), count: 2 }, lots }]
}

fn one_sealed(piece: Piece) -> SealedRun {
  contents = Map.of_pairs([(piece.name, Content { piece, per_copy: 1 })])
  SealedRun { run_id: piece.run_id, sealed: 1, contents }
}

test "a copy is opened for what stock lacks, if its backs match and it's enough" {
  (teal, blue) = (dragon(2, "teal"), dragon(3, "blue"))
  shelf = [one_sealed(teal), one_sealed(blue)]
  expect plan(two_blue_dragons([blue, blue]), shelf, is_on_order: false).action == :fill
  expect plan(two_blue_dragons([blue, teal]), shelf, is_on_order: false).to_open
    == [Opening { run_id: 3, copies: 1 }]

  hopeless = plan(two_blue_dragons([teal]), shelf, is_on_order: false)
  expect hopeless.action == :wait and hopeless.to_open.is_empty()
}
