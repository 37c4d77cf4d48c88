# Notes

## Open questions
None.

## What must always hold
1. A sealed copy is never opened if loose parts or opened copies can fill the request.
2. Opening a box adds exactly its print run's contents and removes one sellable game.
3. Replacement cards always come from a run whose backs match the player's copy.
4. A player is sent exactly the pieces that they asked for, once, and each fits their copy.
5. No piece is handed out twice, and no count goes below zero. Each piece that came in is in stock,
   or was sent, put in a rebuilt game or written off.
6. A rebuilt game is complete, and takes nothing that a waiting player needs.
7. Entering a run never brings in a new spelling that looks like one that can already be entered in
   the same role, even when two managers enter runs at once.
8. Cards whose backs were stored differently are never mixed.
9. No ordered piece is promised twice: if the orders came when due, every `on_order` request could
   be filled by its `expected` day, which is never after its `send_by`.
10. No copy is opened for a request that's `on_order`.
11. A piece on order isn't stock. Until it's delivered it's never picked, sent or counted toward a
    rebuilt game.
12. A request that names its run is entered for that run, or refused.
13. A run is never assumed unless it has sold copies, and one copy holds all that's asked for.
14. A request that's refused saves nothing.
15. A game is never rebuilt for a run that isn't printed.
16. No run is assumed when those that the player could own differ in a piece that's asked for,
    however few copies one of them has sold.
17. If three copies will do, or a dozen when no more than five runs have sealed copies, no equally
    few copies that would do leave fewer pieces lacking than the plan's.
18. An `open` plan's copies make up every short piece that isn't coming.

## Other rules
- There is one game, so pieces with the same name and design are the same piece in every run.
- A run has one card back. If only one deck's backs change, give the run a new `card_backs`.
- A run's backs and contents are never edited. Only an unused run can be deleted, and any order
  counts as a use, even a closed one.
- If a request names no run, the player could own any that has `sold` above zero and holds all
  that's asked for in one copy. It's entered for the one of those that has sold the most, or on a
  tie the one added last, and stays there whatever is sold later.
- It gets `run_needed` if there's no such run, or if a piece that's asked for isn't interchangeable
  among all of them. Other pieces don't matter, and nor do the backs if no card is asked for.
- Every 400 comes before `run_needed`. Without a run, `unknown_piece` means that no run lists the
  piece, sold or not, and more than any copy holds gets `run_needed` and not `more_than_a_copy`.
- A request may ask for no more of a piece than one copy of its run holds.
- A request is filled whole or not at all. Nothing is reserved, so packers choose the order, and a
  fill's reply may differ from an earlier plan.
- Loose spares are used first, and then the box with the fewest pieces left, or the oldest of those.
- A copy is opened only for a waiting request, and not if that still couldn't be filled.
- The fewest possible copies are opened if three will do, or a dozen when no more than five runs have
  sealed copies, or if only one kind of piece is short. Otherwise the plan may have more than the
  fewest, but none in it is needless.
- Among equally few copies, the plan lists those that together leave the fewest pieces lacking for
  all waiting requests. On a tie it takes as many as possible from the run with the most sealed
  copies, then from the next, with the older run first among equals.
- Past the limit in rule 17, each run is judged by itself: the plan prefers one whose copy covers more
  of what's lacking, and then the one with the most sealed copies.
- A packer may open a run that the plan doesn't list, if preferring that run takes no more copies,
  whatever it leaves lacking.
- What orders will supply in time isn't lacking. Take each waiting request's `send_by`, and what the
  requests with that day or an earlier one need of a piece, less the supply by that day. The largest
  shortfall, if any, is how many are lacking.
- A returned copy becomes an opened box, and doesn't change the counts of sealed or sold copies.
- A run is printed once copies of it have been `received`, or a damaged one returned. Until then
  `/rebuildable` leaves it out, and rebuilding it gets `not_printed`, whatever is in stock. A game
  that an older build rebuilt stays, but doesn't make its run printed, even if it's sold or opened.
- A rebuilt game is sold as new. It joins its run's sealed copies, and may be opened like any
  other.
- A rebuild completes its run's fullest box. Each run's rebuildable games are counted by themselves,
  so rebuilding one may use up another's pieces.
- The extras to order are the requests expected, plus those waiting, plus what nearly whole boxes
  lack, less the other pieces on hand, and less what's outstanding on orders, late or not. A box is
  nearly whole with three quarters of its pieces.
- The rate of requests goes by a piece's name, over all runs with recorded sales, and leaves out
  canceled requests.
- Pieces match only if their labels are identical, so stored runs with backs "blue" and "Blue" stay
  apart. A piece can't be a card in one run and a component in another.
- A label's role is the backs, a piece's name, or a design of one piece. So a dragon's design "wood"
  doesn't allow "wood" for a piece whose design is "Wood". Runs' own names aren't compared.
- Case follows Unicode's rules, which are for all languages. So "weiß" looks like "weiss", and the
  ligature "ﬁ" like "fi", but Turkish "ışık" doesn't look like "IŞIK".
- A label that a run has exactly, in the same role, is never refused as a lookalike. A stored label
  with a space at an end blocks nothing, and nor does a deleted run's.
- U+2800 is a space only when labels are compared. So a label may begin or end with it, and a stored
  one that does blocks its lookalikes.
- A run gets `looks_alike` only if nothing else refuses it. With several slips, any one is named.
- Dates are in UTC, by the database's clock, and may be past. There's no year 0000.
- A request's `send_by` is 21 days after the day it was entered, unless support gives another. That
  includes requests from before there were deadlines, so those may be overdue already.
- The queue is the waiting requests by earliest `send_by`, and then in the order they were entered.
- A request that stock can fill is `fill`. The others are taken in queue order, and one is `on_order`
  if supply is at least demand for every piece that it asks for. Any other is `open` if sealed copies
  can make up all that's short, ordered or not, and otherwise `wait`.
- Supply is the stock that fits, plus what fits and is outstanding on orders due from today through
  the request's `send_by`. So nobody waits for a late order, and an overdue request waits for none.
- Demand is the request's own count, plus what all `fill` requests and all earlier `on_order` ones
  need. `expected` is the earliest day by which supply meets it.
- A short piece is coming if its supply meets its demand. If some aren't, and making up only those
  takes fewer copies than making up all, an `open` plan lists the copies for only those, and which
  runs a packer may open goes by that. Otherwise it makes up all. `short` lists them all either way.
- Opening a copy for an `on_order` request gets `on_order`, even if that run couldn't have helped.
- A delivery counts toward an order only if it names it. All of it goes into stock, and `received`
  includes any surplus, which doesn't make up for another piece or another order.
- An order lists only the pieces that were ordered. Any others that come with it just go into stock.
- An order is `received` once nothing is outstanding, and a canceled one has nothing outstanding. A
  closed order stays closed, even if its pieces are written off.
- A delivery that names another run's order gets `wrong_run`, whether or not that order is open.
