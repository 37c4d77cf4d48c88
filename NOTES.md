# Notes

README.md explains the words that are used here.

## What must always hold
1. A sealed copy is never opened if loose parts or opened copies can fill the request, or if the
   request is `on_order`.
2. Opening a box adds exactly its print run's contents and removes one sellable game.
3. An `open` plan's copies make up every short piece that isn't coming. If three copies will do, or
   a dozen when no more than five runs have sealed copies, no equally few that would do leave fewer
   pieces lacking.
4. A player is sent exactly the pieces that they asked for, once, and each fits their copy. Cards
   whose backs were stored differently are never mixed, for a player or in a rebuilt game.
5. No piece is handed out twice, and no count goes below zero. Each piece that came in is in stock,
   or was sent, put in a rebuilt game or written off.
6. A rebuilt game is complete, is of a run that's printed, and takes nothing that a waiting player
   needs.
7. A piece on order isn't stock. Until it's delivered it's never picked, sent or counted toward a
   rebuilt game.
8. No ordered piece is promised twice: if the orders came when due, every `on_order` request could
   be filled by its `expected` day, which is never after its `send_by`.
9. A request that names its run is entered for that run, or refused. For any other, a run is assumed
   only if it has sold copies and one copy holds all that's asked for. None is assumed when such
   runs differ in a piece that's asked for, however few copies one of them has sold.
10. A request that's refused saves nothing.
11. Entering a run never brings in a new spelling that looks like one that can already be entered in
    the same role, even when two managers enter runs at once.

## Other rules
Runs and labels:
- A piece can't be a card in one run and a component in another.
- Any order counts as a use of its run, even a closed one. Copies that were `lost` don't.
- A label's role is the backs, a piece's name, or a design of one piece. So a dragon's design "wood"
  doesn't allow "wood" for a piece whose design is "Wood". Runs' own names aren't compared.
- Case follows Unicode's rules, which are for all languages. So "weiß" looks like "weiss", and the
  ligature "ﬁ" like "fi", but Turkish "ışık" doesn't look like "IŞIK".
- A label that a run has exactly, in the same role, is never refused as a lookalike. A stored label
  with a space at an end blocks nothing, and nor does a deleted run's.
- U+2800 is a space only when labels are compared. So a label may begin or end with it, and a stored
  one that does blocks its lookalikes.
- A run gets `looks_alike` only if nothing else refuses it. With several slips, any one is named.

Requests:
- A request may ask for no more of a piece than one copy of its run holds. It gets
  `more_than_a_copy` if it names the run, and otherwise `run_needed`.
- Opening a copy for an `on_order` request gets `on_order`, even if that run couldn't have helped.
- Dates go by the database's clock, and may be past. There's no year 0000.

Orders:
- All of a delivery goes into stock. An order lists only the pieces that were ordered, and its
  `received` includes any surplus of those, which doesn't make up for another piece or another
  order.
- A canceled order has nothing outstanding. A received one stays closed, even if its pieces are
  written off.
- A delivery that names another run's order gets `wrong_run`, whether or not that order is open.

Returns, rebuilt games and extras:
- A returned copy doesn't change the counts of sealed or sold copies.
- Neither spares nor a game that an older build rebuilt make a run printed, even if that game is
  sold or opened.
- A rebuild completes its run's fullest box. The game is sold as new, so it joins its run's sealed
  copies, and may be opened like any other.
- The extras to order are the requests expected, plus those waiting, plus what's missing from nearly
  whole boxes, less the other pieces on hand, and less what's outstanding on orders, late or not. A
  box is nearly whole with three quarters of its pieces.
- The rate of requests goes by a piece's name, over all runs with recorded sales, and leaves out
  canceled requests.
