# Notes

## Open questions
SPEC.md is a brief, so these were decided without the owner.

- **Is a game that was rebuilt from leftovers sold as new?** It's taken to be. It joins its run's
  sealed copies, and may be sold or opened like any other.
- **Does one run have one card back?** It's taken to. If a game has several decks and only one
  deck's backs change, give the run a new `card_backs`, and none of its cards are mixed with older
  ones.
- **Is there only one game?** It's taken to be so. Pieces with the same name and design are the same
  piece in every run.
- **Does support always know the player's print run?** A request has to name it, since a guess could
  send the wrong backs.
- **Can two runs turn out not to match after they've been entered?** A run's backs and contents can't
  be edited, so they have to be right from the start. Only an unused run can be deleted.
- **Are backs "Blue" and "blue" the same?** They're taken not to be, and nor are labels that differ
  by an invisible character or by how an accent was typed. Such a slip keeps two runs' parts apart,
  so a copy may be opened though spares would do. Ignoring those differences could instead mix backs
  that were meant to differ.
- **Does a very large request need the very fewest copies?** It's taken not to, since finding them
  can take too long. If 1,200 each of two pieces are short, a plan can open 666 where 600 would do.

## What must always hold
1. A sealed copy is never opened if loose parts or opened copies can fill the request.
2. Opening a box adds exactly its print run's contents and removes one sellable game.
3. Replacement cards always come from a run whose backs match the player's copy.
4. A player is sent exactly the pieces that they asked for, once, and each fits their copy.
5. No piece is handed out twice, and no count goes below zero. Each piece that came in is in stock,
   or was sent, put in a rebuilt game or written off.
6. A rebuilt game is complete, and takes nothing that a waiting player needs.

## Other rules
- A request may ask for no more of a piece than one copy of its run holds.
- A request is filled whole or not at all. Nothing is reserved, so packers choose the order, and a
  fill's reply may differ from an earlier plan.
- Loose spares are used first, and then the box with the fewest pieces left, or the oldest of those.
- A copy is opened only for a waiting request, and not if that still couldn't be filled.
- The fewest possible copies are opened if three will do, or a dozen when no more than five runs have
  sealed copies, or if only one kind of piece is short. Otherwise the plan may have more than the
  fewest, but none in it is needless.
- Among equally few, the plan prefers a run that also covers more of what other waiting requests
  lack, and then the one with the most sealed copies. A packer may open another, if the plan that
  prefers it opens no more copies.
- A returned copy becomes an opened box, and doesn't change the counts of sealed or sold copies.
- A rebuild completes its run's fullest box. Each run's rebuildable games are counted by themselves,
  so rebuilding one may use up another's pieces.
- The extras to order are the requests expected, plus those waiting, plus what nearly whole boxes
  lack, less the other pieces on hand. A box is nearly whole with three quarters of its pieces.
- The rate of requests goes by a piece's name, over all runs with recorded sales, and leaves out
  canceled requests.
- Names, designs and backs are compared exactly. A piece can't be a card in one run and a component
  in another.
