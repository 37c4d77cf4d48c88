// What a piece is, when one can stand in for another, and how those that can are counted together.
import json { Json }
import sql { Row }
import unicode

// Labels are compared exactly, so a stray space would quietly keep two runs' parts apart.
pub type Label = Text
  where 1 <= it.char_count() <= 100 and it == unicode.trim(it),
    "must have 1 to 100 characters, and no space at either end"

// How many of one piece a copy of the game holds.
pub type PerCopy = Int where 1 <= it <= 10_000

// How many of one piece are delivered, asked for or taken at once.
pub type Count = Int where 1 <= it <= 1_000_000

pub const max_pieces_per_run = 1_000

pub type Kind = card | component
pub Kind is Json
pub Kind is Row

// One kind of piece, as one print run made it. `card_backs` is the run's, whatever the kind.
pub data Piece is Row { run_id: Int, name: Text, kind: Kind, design: Text, card_backs: Text }

// A line of a print run's contents.
pub data Content is Row { piece: Piece, per_copy: PerCopy }

// Some number of one piece.
pub data Batch is Row { piece: Piece, count: Count }

// Whether this piece can go in a copy in place of `other`.
pub fn Piece.replaces(self, other: Piece) -> Bool {
  @name == other.name
    and @kind == other.kind
    and @design == other.design
    and (@kind != :card or @card_backs == other.card_backs)
}

// What interchangeable pieces have in common, for adding them up across runs.
pub data Part { name: Text, kind: Kind, design: Text, card_backs: Text? }

pub fn Piece.part(self) -> Part {
  card_backs: Text? = if @kind == :card { @card_backs } else { none }
  Part { name: @name, kind: @kind, design: @design, card_backs }
}

pub proof fn a_part_is_what_replaces(a: Piece, b: Piece) {
  claim (a.part() == b.part()) == a.replaces(b)
}

// Counts of parts. One that isn't listed counts as 0.
pub type Totals = Map<Part, Size>

pub fn count_of(totals: Totals, part: Part) -> Size { totals.get(part) else 0 }

// How many of a part are in one copy.
pub spec fn in_copy(contents: [Content], part: Part) -> Int {
  contents.sum(content => if content.piece.part() == part { content.per_copy } else { 0 })
}

test "backs keep cards apart, but not other pieces" {
  card = Piece { run_id: 1, name: "dragon", kind: :card, design: "first", card_backs: "blue" }
  expect Piece { ..card, run_id: 2 }.replaces(card)
  expect not Piece { ..card, card_backs: "teal" }.replaces(card)
  expect not Piece { ..card, design: "reworded" }.replaces(card)
  expect not Piece { ..card, name: "knight" }.replaces(card)

  die = Piece { ..card, kind: :component }
  expect Piece { ..die, card_backs: "teal" }.replaces(die)
  expect not die.replaces(card) and not card.replaces(die)
}
