// How many complete games the leftovers can make.
import ./pieces { Content, Part }

// Counts of parts. One that isn't listed counts as 0.
pub type Totals = Map<Part, Size>

pub fn count_of(totals: Totals, part: Part) -> Size { totals.get(part) else 0 }

// What waiting players need is set aside first, or a rebuilt game would be opened again for them.
pub fn complete_games(contents: [Content], stock: Totals, waiting: Totals) -> Int {
  require not contents.is_empty()

  claim result >= 0
  claim if result > 0 {
    contents.all(content => has_enough(result, content, stock, waiting))
  }

  // No game is overlooked.
  claim contents.any(content => not has_enough(result + 1, content, stock, waiting))

  scarcest = contents.min_by(content => copies_worth(content, stock, waiting))
    else panic("a run has contents")
  copies_worth(scarcest, stock, waiting)
}

fn copies_worth(content: Content, stock: Totals, waiting: Totals) -> Int {
  part = content.piece.part()
  max(count_of(stock, part) - count_of(waiting, part), 0) / content.per_copy
}

spec fn has_enough(games: Int, content: Content, stock: Totals, waiting: Totals) -> Bool {
  part = content.piece.part()
  games * content.per_copy + (waiting.get(part) else 0) <= (stock.get(part) else 0)
}
