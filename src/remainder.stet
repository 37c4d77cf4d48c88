// Counts what waiting requests would still lack once some copies were opened. A part is a position
// in `lacking` here, and a run is a position in `holdings`.
import ./cover { Way }

// How many of each lacking part are in one of a run's copies. One that isn't listed counts as 0.
pub type Holding = Map<Int, Size>

// How many pieces each way leaves lacking. There may be 171,700 ways, but most differ from the one
// before in only their last copy, so the work on the others is kept.
pub fn totals(lacking: [Size], holdings: [Holding], ways: [Way]) -> List<Int> {
  whole = Remainder { counts: copy lacking, total: lacking.sum(count => Int(count)) }
  var opened = Way(), left = copy whole, found = List<Int>()
  for way in ways {
    start = way[..way.size - 1]
    if start != opened {
      (opened, left) = (copy start, copy whole)
      for run in start { left.open(holdings[run]) }
    }

    found.push(left.total_after(holdings[way[way.size - 1]]))
  }

  found
}

type Remainder { counts: List<Size>, total: Int }

fn Remainder.total_after(self, holding: Holding) -> Int {
  var total = @total
  for part, count in holding { total -= min(count, @counts[part]) }
  total
}

fn Remainder.open(edit self, holding: Holding) {
  @total = @total_after(holding)
  for part, count in holding { @counts[part] -= min(count, @counts[part]) }
}
