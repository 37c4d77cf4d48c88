// Counts what waiting requests would still lack once some copies were opened. A part is a position
// in `lacking` here, and a run is a position in `holdings`.
import ./cover { Way }

// How many of each lacking part are in one of a run's copies. One that isn't listed counts as 0.
pub type Holding = Map<Int, Size>

pub spec fn held(holdings: [Holding], run: Int, part: Int) -> Int {
  if holdings.get(run) is some(holding) { holding.get(part) else 0 } else { 0 }
}

// How many of a part are still lacking with these copies opened.
pub spec fn left_of(lacking: [Size], holdings: [Holding], opened: [Size], part: Int) -> Int {
  max((lacking.get(part) else 0) - opened.sum(run => held(holdings, run, part)), 0)
}

pub spec fn left_by(lacking: [Size], holdings: [Holding], opened: [Size]) -> Int {
  range_list(0, lacking.size).sum(part => left_of(lacking, holdings, opened, part))
}

// How many pieces each way leaves lacking. There may be 171,700 ways, but most differ from the one
// before in only their last copy, so the work on the others is kept.
pub fn totals(lacking: [Size], holdings: [Holding], ways: [Way]) -> List<Int> {
  claim result.size == ways.size
  claim every at, way in ways { result[at] == left_by(lacking, holdings, way) }

  whole = Remainder { counts: copy lacking, total: lacking.sum() }
  var opened = Way(), left = copy whole, found = List<Int>()
  for done, way in ways {
    invariant found.size == done
    invariant left.is_after(lacking, holdings, opened)

    (start, last) = (way[..way.size - 1], way[way.size - 1])
    if start != opened {
      (opened, left) = (copy start, copy whole)
      for at, run in start {
        invariant left.is_after(lacking, holdings, start[..at])

        left.open(holdings[run])
      }
    }

    total = left.total_after(holdings[last])
    prove every part in 0..lacking.size {
      left.count_after(holdings[last], part) == left_of(lacking, holdings, way, part)
    }

    found.push(total)
  }

  found
}

type Remainder { counts: List<Size>, total: Int }
  claim @total == @counts.sum()

spec fn Remainder.is_after(self, lacking: [Size], holdings: [Holding], opened: [Size]) -> Bool {
  @counts.size == lacking.size
    and every part, count in @counts { count == left_of(lacking, holdings, opened, part) }
}

spec fn Remainder.count_after(self, holding: Holding, part: Int) -> Int {
  max((@counts.get(part) else 0) - (holding.get(part) else 0), 0)
}

fn Remainder.total_after(self, holding: Holding) -> Int {
  claim result == range_list(0, @counts.size).sum(part => @count_after(holding, part))

  var total = @total
  spec var counts = @counts
  for part, count in holding {
    invariant total == counts.sum() and counts.size == @counts.size
    invariant every at, left in counts {
      left == if _rest.has(at) { @counts[at] } else { @count_after(holding, at) }
    }

    total -= min(count, @counts[part])
    spec counts = counts.with_item_at(part, @counts[part] - min(count, @counts[part]))
  }

  total
}

fn Remainder.open(edit self, holding: Holding) {
  claim @counts.size == (old @counts).size
  claim every part, count in @counts { count == (old self).count_after(holding, part) }

  @total = @total_after(holding)
  for part, count in holding {
    invariant every at, left in @counts {
      left == if _rest.has(at) { (old @counts)[at] } else { (old self).count_after(holding, at) }
    }

    @counts[part] -= min(count, @counts[part])
  }
}
