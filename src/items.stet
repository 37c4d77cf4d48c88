// Lists of pieces as callers write them, and their check against a print run's contents.
import error
import json { Json }
import sql { Row }
import ./pieces { Batch, Content, Count, max_pieces_per_run }

// A piece may have any name that its run has, even one that a new run would be refused.
pub data Item is Json, Row { piece: Text, count: Count }

pub type Items = List<Item> where 1 <= it.size <= max_pieces_per_run, "must list 1 to 1000 pieces"

// Finds each item in a run's contents. Fails with 400 if one isn't there, or is listed twice.
// `run` is what the refusal calls it.
pub fn of_run(items: [Item], contents: [Content], run: Literal = "that print run") -> List<Batch> {
  var unlisted = Map.of(contents, content => (content.piece.name, content.piece))
  var batches = List<Batch>()
  for at, item in items {
    piece = unlisted.swap_remove(item.piece) else {
      if items[..at].any(earlier => earlier.piece == item.piece) {
        fail error.bad_request("item {at} is listed twice", code: "listed_twice")
      }

      fail error.bad_request("item {at} isn't a piece of {run}", code: "unknown_piece")
    }

    batches.push(Batch { piece, count: item.count })
  }

  batches
}

// Refuses what `of_run` would for a run that had every piece in `namesakes`.
pub fn check_in_any_run(items: [Item], namesakes: Map<Text, List<Content>>) {
  _ = of_run(items, namesakes.map((_, contents) => contents[0]), "any print run")
}

// Like `of_run`, for pieces of one copy, so it also refuses more of a piece than a copy holds.
pub fn of_one_copy(items: [Item], contents: [Content]) -> List<Batch> {
  per_copy = Map.of(contents, content => (content.piece.name, content.per_copy))
  batches = of_run(items, contents)
  for at, batch in batches {
    most = per_copy[batch.piece.name]
    if batch.count > most {
      fail error.bad_request("a copy has only {most} of item {at}", code: "more_than_a_copy")
    }
  }

  batches
}
