// Print runs, and what a copy of each one holds. A run's contents and backs never change, since
// everything that's in stock or was sent was judged by them.
import error
import json { Json }
import sql { Row }
import server/db { Tx }
import server/http { Created }
import server/row
import server/verbs { Verbs }
import ./access { Colleague, Manager }
import ./lookalikes { Lookalike, Sieve, Spelling }
import ./pieces { Content, Kind, Label, PerCopy, max_pieces_per_run }
import ./refusals

pub fn add_routes(edit router: http.Router<Text>) {
  router.query("GET /runs", list_runs)
  router.query("GET /runs/:id", show_run)
  router.change("POST /runs", add_run)
  router.change("DELETE /runs/:id", delete_run)
}

const max_runs = 100

pub data Run is Json, Row {
  id: Int,
  name: Text,
  card_backs: Text,
  sealed: Size,  // The copies that can be sold now.
  sold: Size,
  lost: Size,
  opened: Size,
  rebuilt: Size,
}

pub fn all(edit tx: Tx) -> List<Run> { tx.all<Run>("select * from {access.runs()} order by id") }

pub fn find(edit tx: Tx, id: Int) -> Run {
  tx.find<Run>(access.runs(), id) else fail error.not_found("there's no print run {id}")
}

// The contents of every run.
pub fn contents() -> sql.Rows<Content> {
  """
    select c.run_id, c.name, c.kind, c.design, c.per_copy, r.card_backs
    from {access.contents()} c join {access.runs()} r on r.id = c.run_id
    """
}

// Adds the rest of a `Piece` to rows that have its `run_id` and `name`. It joins the tables and not
// `contents()`, since each layer of subquery adds to the time of a small request.
pub fn with_labels<T: sql.Named, R: Row + record of Row>(rows: sql.Rows<T>) -> sql.Rows<R> {
  """
    select given.*, c.kind, c.design, r.card_backs
    from {rows} given
    join {access.contents()} c on c.run_id = given.run_id and c.name = given.name
    join {access.runs()} r on r.id = c.run_id
    """
}

// Fails with 404 if there's no such run.
pub fn contents_of(edit tx: Tx, run_id: Int) -> List<Content> {
  _ = find(edit tx, run_id)
  tx.all<Content>("select * from {contents()} c where c.run_id = {run_id} order by c.name")
}

// The pieces that have these names, in every run, by name.
fn contents_named(edit tx: Tx, names: [Text]) -> Map<Text, List<Content>> {
  tx.all<Content>("select * from {contents()} c where c.name = any({names}) order by c.run_id")
    .group_by(content => content.piece.name)
}

// A run and some of its pieces, by name.
pub data RunPieces { run: Run, contents: Map<Text, Content> }

// Every run, with those of its pieces that have these names.
pub fn all_with_pieces(edit tx: Tx, names: [Text]) -> List<RunPieces> {
  var by_run = Map<Int, Map<Text, Content>>()
  for name, namesakes in contents_named(edit tx, names) {
    for content in namesakes {
      by_run.get_or_insert(content.piece.run_id, Map())[name] = content
    }
  }

  all(edit tx).map(run => RunPieces { run, contents: by_run.swap_remove(run.id) else Map() })
}

data RunList is Json { items: List<Run> }

fn list_runs(_: Colleague, edit tx: Tx) -> RunList { RunList { items: all(edit tx) } }

data ContentView {
  piece: Text,
  kind: Kind,
  design: Text,
  count: Int,
  interchangeable_with: List<Int>,
}

data RunView is Json { run: Run, contents: List<ContentView> }

fn show_run(_: Colleague, edit tx: Tx, id: Int) -> RunView {
  run = find(edit tx, id)
  own = contents_of(edit tx, id)
  namesakes = contents_named(edit tx, own.map(content => content.piece.name))
  RunView { run, contents: own.map(content => view(content, namesakes[content.piece.name])) }
}

fn view(content: Content, namesakes: [Content]) -> ContentView {
  piece = content.piece
  ContentView {
    piece: piece.name,
    kind: piece.kind,
    design: piece.design,
    count: content.per_copy,
    interchangeable_with: namesakes
      .filter(other => other.piece.run_id != piece.run_id and other.piece.replaces(piece))
      .map(other => other.piece.run_id),
  }
}

data NewContent { piece: Label, kind: Kind, design: Label = "original", count: PerCopy }

type NewContents = List<NewContent>
  where 1 <= it.size <= max_pieces_per_run, "must list 1 to 1000 pieces"

data NewRun is Json { name: Label, card_backs: Label, contents: NewContents }
data ContentRow is Row { run_id: Int, name: Text, kind: Kind, design: Text, per_copy: Int }
data Added is Json, Row { id: Int }

fn add_run(manager: Manager, edit tx: Tx, new: NewRun) -> Created<Added> {
  claim if succeeds { last lookalikes.find returned none }

  check_contents(edit tx, new.contents)
  if row.required(tx.one<Int>("select count(*) from {access.runs()}")) >= max_runs {
    fail error.conflict("there are already {max_runs} print runs", code: "too_many_runs")
  }

  added = tx.execute_one<Added>("""
    insert into {access.runs_to_define(manager)} (name, card_backs)
    values ({new.name}, {new.card_backs})
    on conflict (name) do nothing returning id
    """)
    else fail error.conflict("another print run has that name", code: "name_taken")

  _ = tx.insert_all(
    access.contents_to_define(manager),
    new.contents.map(each => ContentRow {
      run_id: added.id,
      name: each.piece,
      kind: each.kind,
      design: each.design,
      per_copy: each.count,
    }),
  )

  // This comes after every other refusal, including the inserts' own. Failing undoes them.
  check_spellings(edit tx, added.id)
  Created(added)
}

fn check_contents(edit tx: Tx, new: [NewContent]) {
  names = new.map(each => each.piece)
  error.check(Set.of(names).size == names.size, "a piece is listed twice", code: "listed_twice")

  // A card that's entered as a component would be sent without a look at its back.
  earlier = contents_named(edit tx, names)
  for at, each in new {
    if earlier.get(each.piece) is some(found) and found.any(it => it.piece.kind != each.kind) {
      fail error.conflict(
        "contents[{at}] is of another kind in an earlier run",
        code: "kind_differs",
      )
    }
  }
}

fn check_spellings(edit tx: Tx, run_id: Int) {
  new = spellings_of(edit tx, find(edit tx, run_id))
  if lookalikes.find(new, similar_in_other_runs(edit tx, run_id, new)) is some(found) {
    refusal = error.conflict("a label looks like another", code: "looks_alike")
    fail refusals.quoting(refusal, describe(found))
  }
}

// This loads one run at a time. Comparing all of them between two statements can take longer than a
// transaction may be idle (slow/slowest_labels.py).
fn similar_in_other_runs(edit tx: Tx, run_id: Int, new: [Spelling]) -> List<Spelling> {
  sieve = Sieve(new)
  var similar = Set<Spelling>()
  for other in all(edit tx).filter(run => run.id != run_id) {
    for spelling in spellings_of(edit tx, other) {
      if not similar.has(spelling) and sieve.keeps(spelling) { similar.add(spelling) }
    }
  }

  similar.keys()
}

data PieceDesign is Row { name: Text, design: Text }

fn spellings_of(edit tx: Tx, run: Run) -> List<Spelling> {
  var spellings: List<Spelling> = [Spelling { role: :backs, text: run.card_backs }]
  rows = tx.all<PieceDesign>("select name, design from {access.contents()} where run_id = {run.id}")
  for piece in rows {
    spellings.push(Spelling { role: :piece, text: piece.name })
    spellings.push(Spelling { role: :design(piece.name), text: piece.design })
  }

  spellings
}

// The labels aren't escaped, so that either can be copied.
fn describe(found: Lookalike) -> Text {
  (typed, other) = ("\"{found.typed.text}\"", "\"{found.other.text}\"")
  run = if found.is_other_stored { "an earlier run" } else { "this run" }
  match found.typed.role {
    :backs => "the backs {typed} look like {other} in {run}"
    :piece => "the piece {typed} looks like {other} in {run}"
    :design(piece) => "the design {typed} of \"{piece}\" looks like {other} in {run}"
  }
}

// This is for a run that was entered wrongly. Foreign keys refuse it once a row refers to the run.
fn delete_run(manager: Manager, edit tx: Tx, id: Int) {
  run = find(edit tx, id)
  if run.sealed > 0 or run.sold > 0 {
    fail error.conflict("that print run has copies", code: "in_use")
  }

  if tx.one<Int>("select id from {access.orders()} where run_id = {id} limit 1") is not none {
    fail error.conflict("that print run has an order", code: "in_use")
  }

  tx.must_change("delete from {access.runs_to_define(manager)} where id = {id}")
}
