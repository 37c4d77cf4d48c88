# Spare pieces from opened boxes

An HTTP service, on Postgres, that fills a board game studio's missing-piece requests from spares
and opened copies, while sacrificing few sellable games. It knows what's left in every opened box,
chooses where each replacement comes from, waits for ordered spares that will come in time, spots
when leftovers make a complete game, and suggests extras for the next printing. NOTES.md has the
rules.

## Running it

Build it with `stet build`, and run tmp/main with these settings. It creates its own tables.

| Setting | |
|-|-|
| `DATABASE_URL` | Postgres 14 or later |
| `ADMIN_TOKEN` | The only token of the first manager, account 1, of at least 16 bytes |
| `HOST`, `PORT`, `HOSTS` | Where it listens (127.0.0.1:8080), and the names that it answers to |

To upgrade from a build that didn't record deliveries and write-offs, stop it first. The new one
works those out from the stock as it starts, and the older one won't start again. Any token that an
older build issued to account 1 stops working.

Stop any build from before there were orders, too. It would still run, but it ignores them, so it
would open copies for requests that are on order.

To try it on a development database:

    export ADMIN_TOKEN=$(openssl rand -hex 16)
    kit/bin/with-database tmp/main &

When it's listening:

    api() { curl -s "127.0.0.1:8080$1" -H "Authorization: Bearer $ADMIN_TOKEN" ${2:+--json "$2"}; echo; }

    api /runs '{"name": "First printing", "card_backs": "blue", "contents": [
      {"piece": "carton", "kind": "component", "count": 1},
      {"piece": "coin", "kind": "component", "count": 20},
      {"piece": "dragon", "kind": "card", "count": 2}]}'
    api /runs/1/copies '{"event": "received", "count": 500}'
    api /runs/1/copies '{"event": "sold", "count": 400}'

    api /requests '{"run_id": 1, "player": "Robin", "address": "1 Elm Row",
      "pieces": [{"piece": "dragon", "count": 1}]}'
    api /requests/1/plan                   # There are no spares, so it says to open a copy.
    api /requests/1/open '{"run_id": 1}'   # Write the id, 1, on that box.
    api /requests/1/fill '{}'              # Take one dragon from box 1.

    api /returns '{"run_id": 1, "unusable": [{"piece": "carton", "count": 1}]}'
    api /rebuildable                       # The two boxes make one game.
    api /rebuilds '{"run_id": 1}'
    api '/runs/1/extras?copies=2000'

    api /orders '{"run_id": 1, "due": "2099-01-10", "pieces": [{"piece": "dragon", "count": 50}]}'
    api /requests '{"run_id": 1, "player": "Sam", "address": "2 Elm Row", "send_by": "2099-01-21",
      "pieces": [{"piece": "dragon", "count": 2}]}'
    api /queue                             # Sam's request is on order, so no copy is opened.
    api /spares '{"run_id": 1, "order_id": 1, "pieces": [{"piece": "dragon", "count": 50}]}'

    # Kim doesn't know their printing, and the reply says that run 1 was assumed.
    api /requests '{"player": "Kim", "address": "3 Elm Row", "pieces": [{"piece": "coin", "count": 1}]}'

Pieces of two runs are interchangeable if they have the same name and `design`, and for cards, if
the runs also have the same `card_backs`. A `design` is "original" unless you give another, so give
one whenever a piece changes. List the carton as a piece, so that a rebuilt game has one.

A new run is refused, with 409 and `looks_alike`, if its backs, a piece's name or a piece's design
is a new spelling of an existing one, or if a new piece's name looks like another of its own. Labels
look alike if they differ only in case, in how an accent was typed, in invisible characters, or in
the kind or number of spaces. The message has both spellings, so copy the right one.
- Spaces are Unicode's white space, which includes tabs and line breaks, and the blank U+2800.
- Invisible characters are Unicode's default ignorable ones, such as U+200B and the soft hyphen, and
  the control characters that aren't spaces: U+0000 to U+001F and U+007F to U+009F, apart from U+0009
  to U+000D and U+0085.

**A misspelling isn't caught:** "bleu" and "blue" are different labels, as are "cafe" and "café", and
"darkblue" and "dark blue".

## Which copies are opened

A plan lists as few copies as it can. Among equally few, it takes those that together leave the
fewest pieces lacking for all waiting requests. What orders will supply in time isn't lacking. On a
tie it takes as many as possible from the run with the most sealed copies, then from the next, with
the older run first among equals. A packer may open another run, if that takes no more copies.

**This is exact for up to three copies, or a dozen when no more than five runs have sealed copies.**
A larger plan has no needless copy, but another choice might take fewer, or leave less lacking.

A request may be partly on order. If it takes fewer copies to make up only the short pieces that
aren't coming in time, the plan lists the copies for only those, and a packer's choice of run goes
by them too. Its `short` still has them all, so read the plan again once the copies are opened.

## If a player doesn't know their printing

Leave `run_id` out of the request, or make it null. The player could own any run that has sold
copies, and that holds all that's asked for in one copy. The request is entered for the one of those
that has sold the most, or on a tie the one added last. The reply has that `run_id`, and the request
shows `run_assumed`. From then on it's like any other request of that run, whatever is sold later.

Support gets 409 and `run_needed`, and has to ask the player, in two cases. The message says which.
- No run that has sold copies holds all that's asked for.
- The runs that the player could own differ in a piece that's asked for: in its design, or for a
  card, in their backs. A guess could then send something that doesn't fit.

A piece that no run lists gets 400 and `unknown_piece`, and every 400 comes before `run_needed`.
**Record a run's sales promptly,** since nobody is taken to own a run until it has some.

## Routes

Each takes a bearer token. Anyone with one may read, apart from accounts, and a manager may do
everything. `pieces` and `unusable` are lists of `{"piece", "count"}`. Dates are YYYY-MM-DD in UTC.

| Route | Who | What it does |
|-|-|-|
| `GET`, `POST /accounts` | manager | `name`, and a `role` of `support`, `packer` or `manager` |
| `POST`, `DELETE /accounts/:id/token` | manager | Issues a new token, or revokes it. For account 1, change `ADMIN_TOKEN` instead |
| `POST /runs`, `DELETE /runs/:id` | manager | Adds a print run, or deletes one that's unused |
| `GET /runs`, `GET /runs/:id` | | Sealed copies, contents, and which runs each piece is interchangeable with |
| `POST /runs/:id/copies` | packer | A `count` of sealed copies, and an `event` of `received`, `sold`, `unsold` or `lost` |
| `POST /orders` | manager | Spares ordered: `run_id`, `due`, `pieces` |
| `POST /orders/:id/reschedule`, `POST /orders/:id/cancel` | manager | Gives an open order a new `due`, or cancels it |
| `GET /orders?status=`, `GET /orders/:id` | | Orders that are `open`, `received` or `canceled`, which are `late`, and what's `outstanding` |
| `POST /spares` | packer | Spares received: `run_id`, `pieces`, and the `order_id` if they were ordered |
| `POST /returns` | packer | A damaged copy: `run_id`, `unusable`. Replies with its box's id |
| `POST /write-offs` | packer | Pieces lost or damaged: `run_id`, `pieces`, and `box_id` unless they're loose |
| `GET /spares`, `GET /boxes`, `GET /boxes/:id` | | What's loose, and what each box has and lacks |
| `POST /requests` | support | `player`, `address`, `pieces`, and perhaps the `run_id` of their copy, a `note` and a `send_by`. Replies with `id` and `run_id` |
| `POST /requests/:id/send-by` | support | Gives a waiting request a new `send_by`. The default is 21 days after entry |
| `POST /requests/:id/cancel` | support | Cancels a waiting request |
| `GET /requests?status=`, `GET /requests/:id` | | Requests that are `waiting`, `filled` or `canceled`, which have `run_assumed`, and what was sent |
| `GET /queue` | | The waiting requests by `send_by`, which are `overdue`, and each plan's `action` and `expected` |
| `GET /requests/:id/plan` | | An `action` of `fill`, `on_order`, `open` or `wait`, with the `picks`, what's `short`, and what to `open` or the day it's `expected` |
| `POST /requests/:id/open` | packer | Opens one copy of `run_id`. It may be refused, so call it before breaking the seal |
| `POST /requests/:id/fill` | packer | Takes the pieces out of stock, and replies with where to find them |
| `GET /rebuildable` | | How many games of each printed run the leftovers make |
| `POST /rebuilds`, `GET /rebuilds/:id` | packer | Rebuilds a game of `run_id`: which box to complete, and what to add. A run gets `not_printed` until copies are `received` or one is returned |
| `GET /runs/:id/extras?copies=` | | What to order with that many copies, and why. If anything will change, add the next run first |

A refusal is `{"error"}`, usually with a `code`. A write that's repeated with the same
`Idempotency-Key` header within a day is done once, unless it issues a token. A long list has a
`next`, to pass as `?after=`. There may be 100 runs, each with 1,000 kinds of piece, and 10,000 of
each in a copy. At all of those limits, with the longest names, one request can take 700 MB and
several seconds. With 2,000 waiting requests and 100 open orders, a plan or a page of the queue
takes about 10 ms if each is for one kind of piece, and a few seconds if each is for 1,000. A plan
that compares every three copies of 99 runs, for 1,000 kinds of piece, takes about a second.

## What's proved, and what isn't

**Proved.** These are the service's decisions, given the facts that it has just read from the
database. Reading the right facts, adding them up, putting the queue in order, and then saving each
decision and replying with it, are only tested.

Opening copies:
- A copy is opened for a request only if loose parts and opened copies can't fill it, it isn't on
  order, and sealed copies can make up all that's short. The copy has a piece that's short.
- An `open` plan's copies make up every short piece that isn't coming. They're for just those
  pieces, or for all that are short, and none of them is needless for that.
- Within the limit of three copies, or a dozen when no more than five runs have sealed copies,
  they're the fewest possible, and no equally few that would do leave fewer pieces lacking. The
  pieces that are coming are then left out exactly when some aren't, and that takes fewer copies.
  That's for the one request: opening few copies for all of the waiting requests together isn't
  proved.
- A packer may always open a run that the plan names.

Plans and picks:
- The plan is `fill` exactly when stock is enough. Otherwise it's `on_order` for a request that's on
  order, with nothing to open, and `wait` only if no sealed copies would do. The queue shows the same
  action as the plan.
- A piece that's picked has the name and design that were asked for, and a card has the same backs.
- A plan to fill has exactly the number asked for of each piece, and takes no more of a piece from a
  place than is there.

Orders:
- A request is on order exactly when stock can't fill it, and supply meets demand by its `send_by`
  (NOTES.md defines both). It's expected on the first day that supply does, which is never in the
  past or after its `send_by`.
- No piece is promised twice. If the orders come when due, there's enough on each day for every
  request that's expected by then, and for those that stock can fill now. That's as the queue stands
  at the time. Nothing is reserved, so an expected day can later move or be lost, even if every order
  is on time.
- A piece is coming exactly when its supply meets its demand by the request's `send_by`. How many
  are lacking is the largest shortfall on any waiting request's `send_by`. When nothing is on order,
  that's a plain subtraction, which is only tested.

Players who don't know their printing, going by the sales that have been recorded:
- The run that's assumed has sold copies, and one copy holds all that's asked for. It's the best
  seller of such runs, or on a tie the newest. A piece that fits it fits each of the others too.
- Support has to ask only if there's no such run, or two of them differ in a piece that's asked for.

Rebuilds and extras:
- A printed run's count of rebuildable games is the most that stock allows, after what waiting
  players need. Two runs may be counting the same pieces.
- A rebuild takes no more than one game's pieces, and leaves as many of each as waiting players
  need. That the whole game was found, and that its run lists no piece twice, are checked on every
  call.
- The number of a piece that a printing's buyers are expected to ask for is the past rate, rounded
  up, and never more than its copies hold. The amount to order is only tested.

Labels:
- A run is added only if the search for lookalikes finds none. It finds one exactly when a new
  spelling looks like another of the run's, or like a stored one that can still be entered. Which
  differences make two labels look alike is only tested.

**Checked by the database at each commit,** whichever route or program made it.
- A copy is opened only for a waiting request, and has a piece that fits it and that all the other
  stock is short of. This counts every lot, whereas the server stops loading once it has enough.
- An opened box starts with exactly its run's contents, and costs one sealed copy.
- Each piece of a box, and each spare that was delivered, is in stock, sent, reused or written off,
  and only one of those. So no piece is handed out twice, and no box holds more than a copy does.
- What's sent fits the player's copy, backs included, and adds up to the request. A closed request
  stays closed, and what was sent or reused can't be changed.
- A rebuilt game has all of its pieces and no others, they fit, and it adds one sealed copy. What's
  left of each is no less than waiting players need, and its run is printed.
- An order that isn't canceled is open exactly until all of its pieces have been delivered. A closed
  order's status and due date can't be changed, and a delivery can only name an order of its own run.
- No count of pieces or sealed copies is below zero.
- A run's backs and pieces can't be changed, and it gains none once it has copies. A box's origin, a
  rebuilt game's run and what a filled request asked for can't be changed either.

**Only tested.** Which box is preferred, which runs are chosen on a tie or past the limit, which
other runs a packer may open, which runs are listed as rebuildable or refused as not printed, that
replies say what was saved, the amounts to order, what's outstanding or overdue, that ordered pieces
aren't counted as stock, and who may call what. All but the last are compared with a plain model
that knows what's in each box (src/model.tests). Its histories of orders end by delivering them when
due, and filling each request on its expected day. Which orders are late, the default `send_by`,
that a request is saved under the run that was named or chosen, and that a refused one saves
nothing, have tests of their own. The server is also tested with packers acting at once, crashes,
lost replies, the largest game, the hardest plans and a queue of 2,000. The database doesn't check
whether a request is on order, so another program could open a copy for one. Nor does it check which
run was assumed.

That any shortage of one kind of piece takes the fewest copies is tested on generated ones, and
plans for generated runs are compared with every choice of their copies. Which runs are refused as
lookalikes is compared with a model that knows what each label was meant to be
(src/spelling_model.tests), and is tested with managers acting at once. The database doesn't check
for lookalikes, so another program could add one.
