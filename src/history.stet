// The history of workloads, which has an entry for each completed step. Step 0 is the release.
import ./protocol { Census }
import ./tally { Tally }

pub data Entry {
  tally: Tally,
  loads: List<Int>,  // how many particles are afloat on each node
  passed: Int,       // how many changed nodes in this step
}

pub fn Entry.of(censuses: [Census]) -> Entry {
  tally = Tally {
    afloat: censuses.sum(each => each.tally.afloat),
    beached: censuses.sum(each => each.tally.beached),
    out_of_area: censuses.sum(each => each.tally.out_of_area),
  }

  Entry {
    tally,
    loads: censuses.map(each => Int(each.tally.afloat)),
    passed: censuses.sum(each => each.arrived),
  }
}
