// The history of workloads, which has an entry for each completed step. Step 0 is the release.
import ./balance { Recut, Rest }
import ./geometry { Rectangle }
import ./protocol { Census }
import ./quantities { Count }
import ./tally { Tally }
import ./territories { Territories, bisection }

pub data Entry {
  tally: Tally,
  loads: List<Int>,      // how many particles are afloat on each node
  passed: Int,           // how many changed nodes in this step
  taken: List<Int>,      // the weight that each of this step's searches took
  recut: Recut? = none,  // the new territories, if those loads led to any
  moved: Int = 0,        // how many particles the recut gave to other nodes
  rest_left: Rest = 0,   // how many steps of a rest were left, counting this one
}

pub fn Entry.is_resting(self) -> Bool { @rest_left > 0 }

pub fn Entry.of(censuses: [Census], take taken: List<Int>) -> Entry {
  tally = Tally {
    afloat: censuses.sum(each => each.tally.afloat),
    beached: censuses.sum(each => each.tally.beached),
    out_of_area: censuses.sum(each => each.tally.out_of_area),
  }

  Entry {
    tally,
    loads: censuses.map(each => Int(each.tally.afloat)),
    passed: censuses.sum(each => each.arrived),
    taken,
  }
}

// How much of a rest is left after a step. Since the history says, a restore brings it back.
pub fn rest_after(entry: read Entry?, rest: Rest) -> Rest {
  last = entry else return 0
  if last.recut is not none { return rest }
  if last.is_resting() { last.rest_left - 1 } else { 0 }
}

// The territories that the nodes have after these steps.
pub fn territories_after(entries: [Entry], area: Rectangle, nodes: Count) -> Territories {
  claim result.rectangles == territories_after_spec(entries, area, nodes)

  cut_or_even_shares(latest_cut(entries), area, nodes)
}

pub spec fn territories_after_spec(entries: [Entry], area: Rectangle, nodes: Int) -> [Rectangle] {
  cut = latest_cut_spec(entries) else return bisection(area, nodes, [])
  cut.rectangles
}

// Until the first recut, the territories are even shares of the area.
pub fn cut_or_even_shares(take cut: Territories?, area: Rectangle, nodes: Count) -> Territories {
  cut else Territories.cut(area, nodes, [])
}

// The territories of the last recut in these steps, if there was one.
pub fn latest_cut(entries: [Entry]) -> Territories? {
  claim result == latest_cut_spec(entries)

  for entry in reverse entries {
    if entry.recut is some(recut) { return recut.territories }
  }

  none
}

pub spec fn latest_cut_spec(entries: [Entry]) -> Territories? {
  last = entries.last() else return none
  if last.recut is some(recut) { return recut.territories }
  latest_cut_spec(entries[..entries.size - 1])
}
