// The history of workloads, which has an entry for each completed step. Step 0 is the release.
import ./balance { Recut, Rest }
import ./geometry { Rectangle }
import ./protocol { Census }
import ./quantities { Count }
import ./tally { Tally }
import ./territories { Territories, bisection }

pub data Entry {
  tally: Tally,
  loads: List<Int>,      // how many particles are afloat on each node
  passed: Int,           // how many changed nodes in this step
  taken: List<Int>,      // the weight that each of this step's searches took
  recut: Recut? = none,  // the new territories, if those loads led to any
  moved: Int = 0,        // how many particles the recut gave to other nodes
  rest_left: Rest = 0,   // how many steps of a rest were left, counting this one
}

pub fn Entry.is_resting(self) -> Bool { @rest_left > 0 }

pub fn Entry.of(censuses: [Census], take taken: List<Int>) -> Entry {
  tally = Tally {
    afloat: censuses.sum(each => each.tally.afloat),
    beached: censuses.sum(each => each.tally.beached),
    out_of_area: censuses.sum(each => each.tally.out_of_area),
  }

  Entry {
    tally,
    loads: censuses.map(each => Int(each.tally.afloat)),
    passed: censuses.sum(each => each.arrived),
    taken,
  }
}

// How much of a rest is left after a step. Since the history says, a restore brings it back.
pub fn rest_after(entry: read Entry?, rest: Rest) -> Rest {
  last = entry else return 0
  if last.recut is not none { return rest }
  if last.is_resting() { last.rest_left - 1 } else { 0 }
}

// The territories after these steps. Until the first recut, they're even shares of the area.
pub fn territories_after(entries: [Entry], area: Rectangle, nodes: Count) -> Territories {
  claim result.rectangles == rectangles_after(entries, area, nodes)

  latest_territories(entries) else Territories.cut(area, nodes, [])
}

// Those of the last recut in these steps, if there was one.
pub fn latest_territories(entries: [Entry]) -> Territories? {
  claim result == last_cut(entries)

  for entry in reverse entries {
    if entry.recut is some(recut) { return recut.territories }
  }

  none
}

pub spec fn rectangles_after(entries: [Entry], area: Rectangle, nodes: Int) -> [Rectangle] {
  cut = last_cut(entries) else return bisection(area, nodes, [])
  cut.rectangles
}

pub spec fn last_cut(entries: [Entry]) -> Territories? {
  last = entries.last() else return none
  if last.recut is some(recut) { return recut.territories }
  last_cut(entries[..entries.size - 1])
}
