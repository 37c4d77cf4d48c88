// Lists of pieces as callers write them, and their check against a print run's contents.
import error
import json { Json }
import sql { Row }
import ./pieces { Batch, Content, Count, max_pieces_per_run }

// A piece may have any name that its run has, even one that a new run would be refused.
pub data Item is Json, Row { piece: Text, count: Count }

pub type Items = List<Item> where 1 <= it.size <= max_pieces_per_run, "must list 1 to 1000 pieces"

// Fails with 400 at the first item that's listed twice, or that isn't a piece of `source`.
pub fn check_names(items: [Item], source: Literal, is_piece: fn(Str) -> Bool) {
  var listed = Set<Text>()
  for at, item in items {
    if not listed.add(item.piece) {
      fail error.bad_request("item {at} is listed twice", code: "listed_twice")
    }

    if not is_piece(item.piece) {
      fail error.bad_request("item {at} isn't a piece of {source}", code: "unknown_piece")
    }
  }
}

// Finds each item in a run's contents. Fails as `check_names` does.
pub fn of_run(items: [Item], contents: [Content]) -> List<Batch> {
  var positions = Map<Text, Int>()
  for at, content in contents { positions[content.piece.name] = at }
  check_names(items, "that print run", name => positions.has(name))
  items.map(item => Batch { piece: contents[positions[item.piece]].piece, count: item.count })
}

// Like `of_run`, for pieces of one copy, so it also refuses more of a piece than a copy holds.
pub fn of_one_copy(items: [Item], contents: [Content]) -> List<Batch> {
  per_copy = Map.of(contents, content => (content.piece.name, content.per_copy))
  batches = of_run(items, contents)
  for at, batch in batches {
    most = per_copy[batch.piece.name]
    if batch.count > most {
      fail error.bad_request("a copy has only {most} of item {at}", code: "more_than_a_copy")
    }
  }

  batches
}
