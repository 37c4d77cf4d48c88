// Decides which print run a request is for, when its player doesn't know.
import ./items { Item }
import ./pieces { Content, Piece }

// `contents` has at least those of the run's pieces that are asked for, by name.
pub data Printing { run_id: Int, sold: Size, contents: Map<Text, Content> }

// `ambiguous` has a piece that's asked for, as two runs that the player could own made it.
pub type Choice = assume(run_id: Int) | no_run | ambiguous(Piece, Piece)

// Takes the best seller of the runs that the player could own, or on a tie the newest. Whatever is
// sent will fit that run, so it's only assumed if the same pieces fit all of the others.
pub fn choose(asked: [Item], printings: [Printing]) -> Choice {
  possible = printings.filter(run => run.sold > 0 and asked.all(item => run.holds(item)))
  best = possible.max_by(run => (run.sold, run.run_id)) else return :no_run
  for other in possible {
    for item in asked {
      (assumed, theirs) = (best.contents[item.piece].piece, other.contents[item.piece].piece)
      if not assumed.replaces(theirs) { return :ambiguous(assumed, theirs) }
    }
  }

  :assume(best.run_id)
}

fn Printing.holds(self, item: Item) -> Bool {
  @contents.get(item.piece) is some(content) and content.per_copy >= item.count
}
