# Spare pieces from opened boxes

A board game sometimes reaches a player with a token missing or a card bent. This HTTP service helps
a small studio send the replacement while opening as few sellable games as it can. Support staff
enter players' requests, and packers record spare parts, damaged copies and the boxes that they
open. The service knows what's left in every box, and says where to find each replacement. It also
waits for ordered spares that will come in time, spots when leftovers make a complete game, and
suggests extras for the next printing. It keeps its data in Postgres.

## Trying it

These commands build the server, and start it on a development database:

    stet build
    export ADMIN_TOKEN=$(openssl rand -hex 16)
    kit/bin/with-database tmp/main &

Once it says that it's listening, the following example takes a request from entry to filling. It
expects an empty database, and shows each reply as a comment. Begin by adding a print run, which is
one printing of the game, and recording that 500 copies came and 400 were sold.

```sh
api() { curl -s "127.0.0.1:8080$1" -H "Authorization: Bearer $ADMIN_TOKEN" ${2:+--json "$2"}; echo; }

api /runs '{"name": "First printing", "card_backs": "blue", "contents": [
  {"piece": "carton", "kind": "component", "count": 1},
  {"piece": "coin", "kind": "component", "count": 20},
  {"piece": "dragon", "kind": "card", "count": 2}]}'
# {"id":1}
api /runs/1/copies '{"event": "received", "count": 500}'
# {"sealed":500,"sold":0}
api /runs/1/copies '{"event": "sold", "count": 400}'
# {"sealed":100,"sold":400}
```

Robin's copy is missing a dragon card. There are no spares, so the request's plan says to open one
copy of run 1.

```sh
api /requests '{"run_id": 1, "player": "Robin", "address": "1 Elm Row",
  "pieces": [{"piece": "dragon", "count": 1}]}'
# {"id":1,"run_id":1}
api /requests/1/plan
# {"action":"open","picks":[],"short":[{"piece":"dragon","count":1}],"open":[{"run_id":1,"copies":1}]}
```

A packer asks to open that copy, and writes the id from the reply on its box. Filling the request
then tells them to send a dragon from box 1.

```sh
api /requests/1/open '{"run_id": 1}'
# {"id":1}
api /requests/1/fill '{}'
# {"picks":[{"piece":"dragon","count":1,"run_id":1,"box_id":1}]}
```

Kim needs three coins, and doesn't know which printing they have, so the service assumes run 1. The
opened box has the coins, so no second copy may be opened.

```sh
api /requests '{"player": "Kim", "address": "2 Elm Row", "pieces": [{"piece": "coin", "count": 3}]}'
# {"id":2,"run_id":1}
api /requests/2/open '{"run_id": 1}'
# {"error":"loose parts and opened copies can fill that request","code":"not_needed"}
api /requests/2/fill '{}'
# {"picks":[{"piece":"coin","count":3,"run_id":1,"box_id":1}]}
```

## How a request is filled

A replacement has to **fit** the player's copy. Pieces of two runs fit each other if they have the
same name and `design`, and for cards, if the runs also have the same `card_backs`. **Stock** is the
loose spares and whatever is left in opened boxes, which include returned copies. A piece is
**short** if stock has fewer that fit than the request asks for.

Each request has a `send_by` day, which is 21 days after it was entered unless support gives
another. The **queue** is the waiting requests, by earliest `send_by` and then in the order they
were entered. A request's **plan** has the first of these actions that applies:

| Action | When | What to do |
|-|-|-|
| `fill` | Nothing is short. | Fill it. Loose spares are used first, and then the box with the fewest pieces left, or the oldest of those. |
| `on_order` | Every piece that it asks for is coming. | Wait until its `expected` day, which is the first on which supply meets demand. |
| `open` | Sealed copies can make up all that's short, ordered or not. | Open the copies that the plan lists, and read the plan again. |
| `wait` | Even sealed copies aren't enough. | Order spares, or wait for more copies. |

A piece is **coming** if its supply meets its demand by the request's `send_by`.
- Its **supply** on a day is the stock that fits, plus what fits and is outstanding on orders that
  are due from today through that day. So nobody waits for a late order, and an overdue request
  waits for none.
- Its **demand** is the request's own count, plus what's needed by all `fill` requests, and by the
  `on_order` ones that are earlier in the queue.

A request is filled whole or not at all. **Nothing is reserved,** so packers choose the order, and
should go by the reply to a fill and not by an earlier plan. An expected day can also move or be
lost, even if every order is on time. **Give a delivery its `order_id`,** or its pieces count both
as stock and as still on order.

### Which copies are opened

A plan lists as few copies as it can. Among equally few, it takes those that together leave the
fewest pieces **lacking,** which are those that the whole queue needs and won't get in time from
stock or orders. To count them, take each waiting request's `send_by`, and subtract the supply on
that day from what all requests need by then. The largest shortfall is how many are lacking.

On a tie, the plan takes as many copies as possible from the run with the most sealed copies, then
from the next, with the older run first among equals. A packer may open another run if preferring it
takes no more copies, whatever that leaves lacking.

**This is exact for up to three copies, or a dozen when no more than five runs have sealed copies.**
Past that limit, each run is judged by itself. The plan prefers one whose copy covers more of what's
lacking, and then the one with the most sealed copies. Such a plan has no needless copy, but another
choice might leave less lacking. If several kinds of piece are short, another might take fewer
copies too.

Some of a request's short pieces may be coming while others aren't. If it takes fewer copies to make
up only those that aren't, the plan lists the copies for only those, and a packer's choice of run
goes by them too. The plan's `short` still has them all.

### If a player doesn't know their printing

Leave `run_id` out of the request, or make it null. The player could own any run that has sold
copies, and that holds all that's asked for in one copy. The request is entered for the one of those
that has sold the most, or on a tie the one added last. The reply has that `run_id`, and the request
shows `run_assumed`. From then on it's like any other request of that run, whatever is sold later.

Support gets 409 and `run_needed`, and has to ask the player, in two cases. The message says which.
- No run that has sold copies holds all that's asked for.
- The runs that the player could own differ in a piece that's asked for: in its design, or for a
  card, in their backs. A guess could then send something that doesn't fit.

A piece that no run lists gets 400 and `unknown_piece`, and every 400 comes before `run_needed`.
**Record a run's sales promptly,** since nobody is taken to own a run until it has some. Its players
could otherwise be sent another run's cards.

## Entering a print run

A piece's `design` is "original" unless you give another, so give one whenever a piece changes. A
run has one card back, so give it a new `card_backs` even if only one deck's backs change. List the
carton as a piece, so that a rebuilt game has one. **A run's backs and contents can't be edited,**
and it can be deleted only while it's unused.

Pieces fit only if their labels are identical. So a new run is refused, with 409 and `looks_alike`,
if its backs, a piece's name or a piece's design is a new spelling of an existing one, or if a new
piece's name looks like another of its own. Labels look alike if they differ only in case, in how an
accent was typed, in invisible characters, or in the kind or number of spaces. The message has both
spellings, so copy the right one.
- Spaces are Unicode's white space, which includes tabs and line breaks, and the blank U+2800.
- Invisible characters are Unicode's default ignorable ones, such as U+200B and the soft hyphen, and
  the control characters that aren't spaces: U+0000 to U+001F and U+007F to U+009F, apart from
  U+0009 to U+000D and U+0085.

**A misspelling isn't caught.** "bleu" and "blue" are different labels, as are "cafe" and "café",
and "darkblue" and "dark blue".

## Routes

Each route takes a bearer token. Anyone with one may read, apart from accounts, and a manager may do
everything. `pieces` and `unusable` are lists of `{"piece", "count"}`. Dates are YYYY-MM-DD in UTC.
NOTES.md has the finer rules, such as those for deliveries, rebuilt games and extras.

| Route | Who | What it does |
|-|-|-|
| `GET`, `POST /accounts` | manager | `name`, and a `role` of `support`, `packer` or `manager` |
| `POST`, `DELETE /accounts/:id/token` | manager | Issues a new token, or revokes it. For account 1, change `ADMIN_TOKEN` instead |
| `POST /runs`, `DELETE /runs/:id` | manager | Adds a print run, or deletes one that's unused |
| `GET /runs`, `GET /runs/:id` | | Sealed copies, contents, and which runs each piece is interchangeable with |
| `POST /runs/:id/copies` | packer | A `count` of sealed copies, and an `event` of `received`, `sold`, `unsold` or `lost` |
| `POST /orders` | manager | Spares ordered: `run_id`, `due`, `pieces` |
| `POST /orders/:id/reschedule`, `POST /orders/:id/cancel` | manager | Gives an open order a new `due`, or cancels it |
| `GET /orders?status=`, `GET /orders/:id` | | Orders that are `open`, `received` or `canceled`, which are `late`, and what's `outstanding` |
| `POST /spares` | packer | Spares received: `run_id`, `pieces`, and the `order_id` if they were ordered |
| `POST /returns` | packer | A damaged copy: `run_id`, `unusable`. Replies with its box's id |
| `POST /write-offs` | packer | Pieces lost or damaged: `run_id`, `pieces`, and `box_id` unless they're loose |
| `GET /spares`, `GET /boxes`, `GET /boxes/:id` | | What's loose, and what each box has and is missing |
| `POST /requests` | support | `player`, `address`, `pieces`, and perhaps the `run_id` of their copy, a `note` and a `send_by`. Replies with `id` and `run_id` |
| `POST /requests/:id/send-by` | support | Gives a waiting request a new `send_by`. The default is 21 days after entry |
| `POST /requests/:id/cancel` | support | Cancels a waiting request |
| `GET /requests?status=`, `GET /requests/:id` | | Requests that are `waiting`, `filled` or `canceled`, which have `run_assumed`, and what was sent |
| `GET /queue` | | The waiting requests by `send_by`, which are `overdue`, and each plan's `action` and `expected` |
| `GET /requests/:id/plan` | | An `action` of `fill`, `on_order`, `open` or `wait`, with the `picks`, what's `short`, and what to `open` or the day it's `expected` |
| `POST /requests/:id/open` | packer | Opens one copy of `run_id`. It may be refused, so call it before breaking the seal |
| `POST /requests/:id/fill` | packer | Takes the pieces out of stock, and replies with where to find them |
| `GET /rebuildable` | | How many games of each printed run the leftovers make |
| `POST /rebuilds`, `GET /rebuilds/:id` | packer | Rebuilds a game of `run_id`: which box to complete, and what to add. A run is printed once copies are `received` or one is returned, and gets `not_printed` until then |
| `GET /runs/:id/extras?copies=` | | What to order with that many copies, and why. If anything will change, add the next run first |

A refusal is `{"error"}`, usually with a `code`. A write that's repeated with the same
`Idempotency-Key` header within a day is done once, unless it issues a token. A long list has a
`next`, to pass as `?after=`.

## Running it for a studio

Run tmp/main with these settings. It creates its own tables.

| Setting | What it is |
|-|-|
| `DATABASE_URL` | The address of a database on Postgres 14 or later |
| `ADMIN_TOKEN` | The only token of the first manager, account 1, of at least 16 bytes |
| `HOST`, `PORT`, `HOSTS` | Where it listens (127.0.0.1:8080), and the names that it answers to |

**Limits.** There may be 100 runs, each with 1,000 kinds of piece, and 10,000 of each in a copy. At
all of those limits, with the longest names, one call can take 700 MB and several seconds. With
2,000 waiting requests and 100 open orders, a plan or a page of the queue takes about 10 ms if each
is for one kind of piece, and a few seconds if each is for 1,000. A plan that compares every three
copies of 99 runs, for 1,000 kinds of piece, takes about a second.

**Upgrading from an old build.**
- Stop a build that didn't record deliveries and write-offs before you start this one. This one
  works those out from the stock as it starts, and the older one won't start again.
- Stop a build from before there were orders, too. It would still run, but it ignores them, so it
  would open copies for requests that are on order.
- Any token that an older build issued to account 1 stops working.
- A request from before there were deadlines gets the usual 21 days from its entry, so it may be
  overdue already.

## What's proved, and what's only tested

`stet prove` checks the proofs, and `stet test --scripts` runs the tests.

### Proved

The following is proved of the service's decisions, given the facts that it has just read from the
database. Reading the right facts, adding them up, putting the queue in order, and then saving each
decision and replying with it, are only tested.

Opening copies:
- A copy is opened for a request only if loose parts and opened copies can't fill it, it isn't on
  order, and sealed copies can make up all that's short. The copy has a piece that's short.
- An `open` plan's copies make up every short piece that isn't coming. They're for just those
  pieces, or for all that are short, and none of them is needless for that.
- Within the limit of three copies, or a dozen when no more than five runs have sealed copies,
  they're the fewest possible, and no equally few that would do leave fewer pieces lacking. The
  pieces that are coming are then left out exactly when some aren't, and that takes fewer copies.
  That's for the one request: opening few copies for all of the waiting requests together isn't
  proved.
- A packer may always open a run that the plan names.

Plans and picks:
- The plan is `fill` exactly when stock is enough. Otherwise it's `on_order` for a request that's on
  order, with nothing to open, and `wait` only if no sealed copies would do. The queue shows the
  same action as the plan.
- A piece that's picked has the name and design that were asked for, and a card has the same backs.
- A plan to fill has exactly the number asked for of each piece, and takes no more of a piece from a
  place than is there.

Orders:
- A request is on order exactly when stock can't fill it, and supply meets demand by its `send_by`.
  It's expected on the first day that supply does, which is never in the past or after its
  `send_by`.
- No piece is promised twice. If the orders come when due, there's enough on each day for every
  request that's expected by then, and for those that stock can fill now. That's as the queue stands
  at the time, since nothing is reserved.
- Which pieces are coming, and how many are lacking, are as defined above. When nothing is on order,
  what's lacking is found by a plain subtraction, which is only tested.

Players who don't know their printing, going by the sales that have been recorded:
- The run that's assumed has sold copies, and one copy holds all that's asked for. It's the best
  seller of such runs, or on a tie the newest. A piece that fits it fits each of the others too.
- Support has to ask only if there's no such run, or two of them differ in a piece that's asked for.

Rebuilds and extras:
- A printed run's count of rebuildable games is the most that stock allows, after what waiting
  players need. Two runs may be counting the same pieces.
- A rebuild takes no more than one game's pieces, and leaves as many of each as waiting players
  need. That the whole game was found, and that its run lists no piece twice, are checked on every
  call.
- The number of a piece that a printing's buyers are expected to ask for is the past rate, rounded
  up, and never more than its copies hold. The amount to order is only tested.

Labels:
- A run is added only if the search for lookalikes finds none. It finds one exactly when a new
  spelling looks like another of the run's, or like a stored one that can still be entered. Which
  differences make two labels look alike is only tested.

### Checked by the database

The database checks these rules at each commit, whichever route or program made it.
- A copy is opened only for a waiting request, and has a piece that fits it and that all the other
  stock is short of. This counts every lot, whereas the server stops loading once it has enough.
- An opened box starts with exactly its run's contents, and costs one sealed copy.
- Each piece of a box, and each spare that was delivered, is in stock, sent, reused or written off,
  and only one of those. So no piece is handed out twice, and no box holds more than a copy does.
- What's sent fits the player's copy, backs included, and adds up to the request. A closed request
  stays closed, and what was sent or reused can't be changed.
- A rebuilt game has all of its pieces and no others, they fit, and it adds one sealed copy. What's
  left of each is no less than waiting players need, and its run is printed.
- An order that isn't canceled is open exactly until all of its pieces have been delivered. A closed
  order's status and due date can't be changed, and a delivery can only name an order of its own
  run.
- No count of pieces or sealed copies is below zero.
- A run's backs and pieces can't be changed, and it gains none once it has copies. A box's origin, a
  rebuilt game's run and what a filled request asked for can't be changed either.

The database doesn't check whether a request is on order, which run was assumed, or whether labels
look alike. So another program that writes to it could break those rules.

### Only tested

The server is compared with a plain model that knows what's in each box (src/model.tests). Its
histories of orders end by delivering them when due, and filling each request on its expected day.
That comparison tests:
- which box is preferred, which runs are chosen on a tie, and which other runs a packer may open
- which runs are listed as rebuildable, or refused as not printed
- the amounts to order, what's outstanding or overdue, and that ordered pieces aren't counted as
  stock
- that replies say what was saved

Other tests cover the rest.
- Plans for generated runs are compared with every choice of their copies. Generated shortages of
  one kind of piece are tested to take the fewest copies. Which runs are chosen past the limit is
  tested on a few examples.
- Which runs are refused as lookalikes is compared with a model that knows what each label was meant
  to be (src/spelling_model.tests).
- There are tests of who may call what, which orders are late, the default `send_by`, that a request
  is saved under the run that was named or chosen, and that a refused one saves nothing.
- The server is tested with packers and managers acting at once, crashes, lost replies, the largest
  game, the hardest plans and a queue of 2,000.
