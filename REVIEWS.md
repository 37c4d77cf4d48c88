# Reviews

## 2027-01-08, at 5643370

### Bugs
**1. When a request takes several copies, the plan prefers the wrong run, which can cost a sellable
game.** All of these pieces are components, and nothing is loose.

| Run | A copy holds | Sealed |
|-|-|-|
| 1 | 24 coins | 0 (100 received and sold) |
| 2 | 20 coins | 100 |
| 3 | 12 coins, 1 die | 100 |

Request 1 asks for 24 coins of run 1, and request 2 for a die of run 3. Read `GET /requests/1/plan`.
- Right answer: two copies, with at least one of run 3. Two of either run will do, and NOTES.md
  says "Among equally few, the plan prefers a run that also covers more of what other waiting
  requests lack". Only run 3 has the die. Opening two of run 3 did fill both requests.
- What it did: `"open": [{"run_id": 2, "copies": 2}]`. Both were opened and request 1 was filled,
  and request 2 then took a copy of run 3. That's three games where two would do.
- Reading the plan again after each copy saves that one, but not always. Add run 4 (12 coins,
  1 crown, 100 sealed) and a request for its crown. The plans then open one copy each of runs 2, 3
  and 4, though one each of 3 and 4 fills all three requests.
- The rule's second half, "and then the one with the most sealed copies", fails too. With request 1
  alone, 2 sealed copies of run 2, and 500 of run 3 (12 coins, no die), the plan should open run 3.
  It opens the last two of run 2.

### For the owner to decide
Each of these follows the written rules, and was seen to happen.
- **A player can be sent a card with the wrong back if sales are recorded late.** Run 1 (blue) has
  sold 60, and run 2 (red) has shipped with no sales recorded. A request for a dragon, with no run,
  is for run 1. Once 90 sales of run 2 are recorded, the same request gets `run_needed`, but the
  first is still filled with a blue card and no warning. Should it be held, or flagged?
- **A promised day can be lost even when the orders come on time.** One coin is due today and one in
  five days. Request 1, for two coins, is `on_order`, and request 2, later in the queue and for one,
  is `wait`. When the first coin is delivered, request 2 turns to `fill`, and request 1 to `wait`
  with no expected day. Should a request that's on order keep its pieces?
- **Pieces that are already on order sway which run is opened.** Run 1 has a dragon and 3 coins, and
  run 2 a dragon and a die. Three requests wait: for a dragon, for 3 coins (`on_order`), and for a
  die. The dragon's plan opens run 1, and the die then takes a second copy. One of run 2 would do.
- **A misspelling can't be corrected once its run is in use.** With run 2's backs entered as "bleu",
  50 loose dragons of it lie unused while the plan opens a sealed copy of "blue" run 1. With the
  card entered as "dragonn" in a red run that sold 90, a request for "dragon" is assumed to be for a
  blue run that sold 1.

### What was tried, with nothing else found
- 8,000 random steps against a new model, written from NOTES.md: assumed runs, plans, the queue,
  orders, fills, rebuilds, write-offs and extras. It checked how many copies a plan opens, not which.
- Strangers and each role on 19 routes, repeated idempotency keys, misspelled and doubled fields,
  NULs, labels that resemble SQL or templates, the years 0001 and 9999, and pages of one item.
- Ten callers on two servers, one of which was killed 12 times. 600 requests for one of a copy's ten
  coins were each entered and filled once, from exactly 60 copies.
- 2,000 boxes of a 200-piece game: a fill or a rebuild took about 1 s, and with twelve callers at
  once the slowest call took 12 s. 100 runs of 1,000 pieces with the longest names, each with stock,
  an order and a request: a plan took 9 s. No call got a 5xx. These times are of `stet run`'s build.
- Plain SQL could add a piece to a canceled order, and remove one from a received order. No route
  can, but README.md said that the database refuses any change to a closed order.

## 2027-01-08, at f553596
A second look at the same code, where the review above didn't go.

### Bugs
No new one was found. The code hasn't changed, so bug 1 above is still open.

### For the owner to decide
Each of these was seen to happen. All but the first follow NOTES.md as it's written.
- **A control character in a label isn't caught as a lookalike.** Run 1 has the backs "blue". Run 2,
  with `"blue\u007f"`, gets 201, and its 50 loose dragons then lie unused while a copy of run 1 is
  opened for one. 58 control characters pass like that, as does the blank U+2800. The ticket on
  lookalikes only asked for Unicode's default ignorable characters, but README.md says "invisible
  characters" with no such limit. Should these be refused too, or should README.md say so?
- **A request that's partly on order can cost a needless copy.** Run 1 (an elf and a coin) is sold
  out, run 2 has only the elf, and run 3 only the coin. Five elves are due in three days. For an elf
  and a coin, the plan lists a copy of run 2 and then one of run 3, and both may be opened. If run 3
  is opened first, the request turns `on_order`, and run 2 stays sealed. Should the plan leave out
  what will come in time?
- **A run that hasn't been printed can be rebuilt.** README.md says to add the next run before asking
  for its extras. Do that, with no meeple in the new run, and return a copy of the old one that lacks
  its meeple. `/rebuildable` offers one game of the new run, which has received no copies. Rebuilding
  it empties the old run's box and adds a sellable copy, and the new run can no longer be deleted to
  correct it. Should a run need copies before it can be rebuilt?
- **A delivery that doesn't name its order is counted twice, with no warning.** One orb is due in ten
  days. It comes early, is entered without `order_id`, and is sent to a player. The next request for
  an orb is `on_order` for that same piece, opening a copy is refused, and the extras are one short.
  That lasts until a manager cancels the order, though the request stops waiting once it's late.
  Should such a delivery be flagged?
- **Many small pieces make a stripped box count as nearly whole.** A copy has 160 cubes, and one each
  of a board, a carton and 38 other pieces. A box that has only 159 cubes left is nearly whole, so the
  extras ask for all 40 other pieces. They also ask for 11 cubes where 10 requests are expected, and
  show none on hand. Should kinds of piece count too?

### What was tried, with nothing else found
- Which run is opened, in 1,650 drawn cases against a search of every combination. All 697 plans of
  one copy preferred the right run. In 660 tries at opening a run drawn at random, it was allowed
  exactly when some way of opening the fewest copies included it.
- 840 requests too large for the exact search, each opened by its first plan without reading it
  again. In 18, a later copy on that list got `wrong_run`. Going on by the new plan never took more
  copies, and in 15 it took one fewer.
- Upgrades from builds of 5e5ef58, f6ce637 and 82a393e, each with 500 random steps of data. Runs,
  stock and requests read the same afterward, and 300 more steps got no 5xx. A write repeated across
  the upgrade was done once, and the old token of account 1 stopped working.
- Cutting the server's database connections 45 times while eight callers retried under idempotency
  keys. 400 requests for one of a copy's ten gems were each entered and filled once, from 40 copies.
- A database whose time zone is UTC+14 or UTC-12, and whose dates are written day first.
- Lookalikes in several scripts, one key used by two accounts, a repeat with a revoked token, ids at
  the limits of 64 bits, pages that end on the longest names, and deleting a run after each kind of
  use. A run whose copies were all `lost` can be deleted.
- Times, with `stet run --release`. A fill or a rebuild from 20,000 lots took under 4 s. After 100
  deliveries, fills and rebuilds of 1,000 pieces each, any of those took about 0.5 s or less. Plans
  that choose among 99 runs for 1,000 short pieces took 0.3 s.
