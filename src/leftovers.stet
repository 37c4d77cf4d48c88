// How many complete games the leftovers can make, and which pieces go into one.
import ./picking { Supply, Want }
import ./pieces { Content, Part, Totals, count_of, in_copy }

// What waiting players need is set aside first, or a rebuilt game would be opened again for them.
pub fn complete_games(contents: [Content], stock: Totals, waiting: Totals) -> Int {
  require not contents.is_empty()

  claim result >= 0
  claim if result > 0 {
    contents.all(content => has_enough(result, content, stock, waiting))
  }

  // No game is overlooked.
  claim contents.any(content => not has_enough(result + 1, content, stock, waiting))

  scarcest = contents.min_by(content => copies_worth(content, stock, waiting))
    else panic("a run has contents")
  copies_worth(scarcest, stock, waiting)
}

// Picks the pieces of one game. `wants` has the lots for each of its contents, and `stock` has to
// be the total of the same lots.
pub fn pick_game(
  contents: [Content],
  wants: [Want],
  stock: Totals,
  waiting: Totals,
) -> List<Supply>? {
  require not contents.is_empty()
  require every at in 0..contents.size {
    every earlier in 0..at { contents[earlier].piece.name != contents[at].piece.name }
  }

  proved require wants.size == contents.size and every at, want in wants {
    want.need.piece == contents[at].piece and want.need.count == contents[at].per_copy
  }

  claim (result is not none) == contents.all(content => has_enough(1, content, stock, waiting))
  claim if result is some(supplies) { is_one_game(supplies, contents) }
  claim if result is some(supplies) { leaves_enough(supplies, stock, waiting) }

  if complete_games(contents, stock, waiting) == 0 { return none }
  supplies = wants.map(want => picking.supply(want))
  if supplies.any(supply => supply.short > 0) { panic("the lots add up to the totals") }
  prove every part: Part { taken(supplies, part) == in_copy(contents, part) } by {
    takes_what_it_needs(supplies, contents, part)
  }

  prove every part: Part {
    taken(supplies, part) == 0
      or taken(supplies, part) + count_of(waiting, part) <= count_of(stock, part)
  } by {
    one_game_is_spare(contents, stock, waiting, part)
  }

  supplies
}

// How many pieces of a part the picks take out of stock.
pub spec fn taken(supplies: [Supply], part: Part) -> Int {
  supplies.sum(supply => {
    supply.picks.sum(pick => if pick.lot.piece.part() == part { pick.count } else { 0 })
  })
}

// The picks are all that a copy holds, and nothing else.
pub spec fn is_one_game(supplies: [Supply], contents: [Content]) -> Bool {
  every part: Part { taken(supplies, part) == in_copy(contents, part) }
}

// Of each part that the picks touch, enough is left for all of the players who wait for it.
pub spec fn leaves_enough(supplies: [Supply], stock: Totals, waiting: Totals) -> Bool {
  every part: Part {
    if taken(supplies, part) > 0 {
      (stock.get(part) else 0) - taken(supplies, part) >= (waiting.get(part) else 0)
    }
  }
}

proof fn takes_what_it_needs(supplies: [Supply], contents: [Content], part: Part) {
  require supplies.size == contents.size and every at, supply in supplies {
    supply.short == 0
      and supply.need.piece == contents[at].piece
      and supply.need.count == contents[at].per_copy
  }

  claim taken(supplies, part) == in_copy(contents, part)

  if supplies.last() is some(last) {
    takes_what_it_needs(supplies[..supplies.size - 1], contents[..contents.size - 1], part)
  }
}

proof fn one_game_is_spare(contents: [Content], stock: Totals, waiting: Totals, part: Part) {
  require every at in 0..contents.size {
    every earlier in 0..at { contents[earlier].piece.name != contents[at].piece.name }
  }

  require every content in contents { has_enough(1, content, stock, waiting) }
  claim in_copy(contents, part) == 0
    or in_copy(contents, part) + (waiting.get(part) else 0) <= (stock.get(part) else 0)

  if contents.last() is some(last) {
    rest = contents[..contents.size - 1]
    one_game_is_spare(rest, stock, waiting, part)
  }
}

fn copies_worth(content: Content, stock: Totals, waiting: Totals) -> Int {
  part = content.piece.part()
  max(count_of(stock, part) - count_of(waiting, part), 0) / content.per_copy
}

spec fn has_enough(games: Int, content: Content, stock: Totals, waiting: Totals) -> Bool {
  part = content.piece.part()
  games * content.per_copy + (waiting.get(part) else 0) <= (stock.get(part) else 0)
}
