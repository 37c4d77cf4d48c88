# Notes

## Open questions
SPEC.md is a brief, so these were decided without the owner.

- **Is a game that was rebuilt from leftovers sold as new?** It's taken to be. It joins its run's
  sealed copies, and may be sold or opened like any other.
- **Does one run have one card back?** It's taken to. If a game has several decks and only one
  deck's backs change, give the run a new `card_backs`, and none of its cards are mixed with older
  ones.
- **Is there only one game?** It's taken to be so. Pieces with the same name and design are the same
  piece in every run.
- **Does support always know the player's print run?** A request has to name it, since a guess could
  send the wrong backs.

## What must always hold
1. A sealed copy is never opened if loose parts or opened copies can fill the request.
2. Opening a box adds exactly its print run's contents and removes one sellable game.
3. Replacement cards always come from a run whose backs match the player's copy.
4. A player is sent exactly the pieces that they asked for, once, and each fits their copy.
5. No piece is handed out twice, and no count goes below zero.
6. A rebuilt game is complete, and takes nothing that a waiting player needs.
