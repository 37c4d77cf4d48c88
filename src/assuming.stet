// Decides which print run a request is for, when its player doesn't know.
import ./items { Item }
import ./pieces { Content, Piece }

// `contents` has at least those of the run's pieces that are asked for, by name.
pub data Printing { run_id: Int, sold: Size, contents: Map<Text, Content> }

// `ambiguous` has a piece that's asked for, as two runs that the player could own made it.
pub type Choice = assume(run_id: Int) | no_run | ambiguous(Piece, Piece)

// The run has sold copies, and one of them holds all that's asked for.
spec fn could_own(run: Printing, asked: [Item]) -> Bool {
  run.sold > 0 and every item in asked {
    run.contents.get(item.piece) is some(content) and item.count <= content.per_copy
  }
}

// Both runs have each piece that's asked for, in the same design, and for a card the same backs.
spec fn are_alike(a: Printing, b: Printing, asked: [Item]) -> Bool {
  every item in asked {
    a.contents.get(item.piece) is some(one)
      and b.contents.get(item.piece) is some(other)
      and one.piece.part() == other.piece.part()
  }
}

// Takes the best seller of the runs that the player could own, or on a tie the newest. Whatever is
// sent will fit that run, so it's only assumed if the same pieces fit all of the others.
pub fn choose(asked: [Item], printings: [Printing]) -> Choice {
  claim if result is :assume(id) {
    any run in printings {
      run.run_id == id and could_own(run, asked) and every other in printings {
        if could_own(other, asked) {
          (other.sold < run.sold or (other.sold == run.sold and other.run_id <= id))
            and are_alike(run, other, asked)
        }
      }
    }
  }

  // Support only has to ask if the player could own no run, or two that differ.
  claim (result is :no_run) == every run in printings { not could_own(run, asked) }
  claim if result is :ambiguous(_, _) {
    any a in printings {
      any b in printings {
        could_own(a, asked) and could_own(b, asked) and not are_alike(a, b, asked)
      }
    }
  }

  possible = printings.filter(run => run.sold > 0 and asked.all(item => run.holds(item)))
  best = possible.max_by(run => (run.sold, run.run_id)) else return :no_run
  prove every run in possible { printings.has(run) and could_own(run, asked) }
  prove every run in printings {
    if could_own(run, asked) { possible.has(run) }
  }

  prove possible.has(best)
  for at, other in possible {
    invariant every run in possible[..at] { are_alike(best, run, asked) }

    for item in asked {
      (assumed, theirs) = (best.contents[item.piece].piece, other.contents[item.piece].piece)
      prove assumed.replaces(theirs) or not are_alike(best, other, asked)
      if not assumed.replaces(theirs) { return :ambiguous(assumed, theirs) }
    }
  }

  :assume(best.run_id)
}

// Whichever run the player really has, a piece that fits the assumed one is right for their copy.
pub proof fn what_is_sent_fits(
  asked: [Item],
  printings: [Printing],
  assumed: Printing,
  theirs: Printing,
  item: Item,
  sent: Piece,
) {
  require printings.has(assumed) and printings.has(theirs) and asked.has(item)
  require every run in printings {
    if run.run_id == assumed.run_id { run == assumed }
  }

  require could_own(theirs, asked)
  claim if choose(asked, printings) == :assume(assumed.run_id) {
    assumed.contents.get(item.piece) is some(entered)
      and theirs.contents.get(item.piece) is some(lost)
      and if sent.replaces(entered.piece) {
        sent.name == lost.piece.name
          and sent.design == lost.piece.design
          and (lost.piece.kind != :card or sent.card_backs == lost.piece.card_backs)
      }
  }
}

fn Printing.holds(self, item: Item) -> Bool {
  @contents.get(item.piece) is some(content) and content.per_copy >= item.count
}
