// What the weights tell an analyst: how likely each search was to succeed, what may have become of
// the raft, and where to look next.
import ./boxes { Proposal }
import ./forecast { Forecast }
import ./history { Entry }
import ./particle { Fate, Particle, full_weight }
import ./sea { Sea }

// The numbers are weights.
pub data Chances {
  released: Int,
  attempts: List<Attempt?>,  // in the order of the sea's list, with none for a search not yet made
  afloat: Int,
  beached: Int,
  out_of_area: Int,
  proposals: List<Proposal>,  // empty if every particle is ruled out
}

// When a search was made, and the weight that it took.
pub data Attempt { step: Int, taken: Int }

pub fn Chances.of(
  forecast: Forecast,
  cloud: [Particle],
  entries: [Entry],
  proposals: [Proposal] = [],
) -> Chances {
  // Each particle's weight is counted under its own fate, and none is left out.
  claim result.afloat == cloud.filter(each => each.fate is :afloat).sum(each => each.weight)
  claim result.beached == cloud.filter(each => each.fate is :beached).sum(each => each.weight)
  claim result.afloat + result.beached + result.out_of_area == cloud.sum(each => each.weight)

  var odds = Chances {
    released: forecast.particles * full_weight,
    attempts: attempts(forecast.sea, entries),
    afloat: weight_of(cloud, :afloat),
    beached: weight_of(cloud, :beached),
    out_of_area: weight_of(cloud, :out_of_area),
    proposals,
  }

  if odds.is_ruled_out() { odds.proposals.clear() }
  odds
}

pub fn Chances.left(self) -> Int { @afloat + @beached + @out_of_area }

// Whether the searches have left nowhere for the raft to be.
pub fn Chances.is_ruled_out(self) -> Bool { @left() == 0 }

fn weight_of(cloud: [Particle], fate: Fate) -> Int {
  cloud.sum(each => if each.fate == fate { Int(each.weight) } else { 0 })
}

// An entry has what its step's searches took, in the list's order, so each search's is the next one
// in its step's entry.
fn attempts(sea: Sea, entries: [Entry]) -> List<Attempt?> {
  var turns = List.filled(entries.size, 0), found = List<Attempt?>()
  for search in sea.searches {
    step = sea.step_of(search)
    if step < entries.size {
      found.push(Attempt { step, taken: entries[step].taken[turns[step]] })
      turns[step] += 1
    } else {
      found.push(none)
    }
  }

  found
}

// As in "12.5%". A share of nothing is 0.0%.
pub fn percent(part: Int, whole: Int) -> Text {
  tenths = if whole == 0 { 0 } else { thousandths(part, whole) }
  "{tenths / 10}.{tenths % 10}%"
}

fn thousandths(part: Int, whole: Int) -> Int {
  require 0 <= part <= whole, whole > 0

  // It's the nearest, with halves going up.
  claim (2 * result - 1) * whole <= 2000 * part < (2 * result + 1) * whole

  (2000 * part + whole) / (2 * whole)
}

test percent {
  0, 0                                         => "0.0%"
  1, 2001                                      => "0.0%"
  1, 2000                                      => "0.1%"
  5, 2000                                      => "0.3%"
  1, 8                                         => "12.5%"
  2, 3                                         => "66.7%"
  1999, 2000                                   => "100.0%"
  1_000_000_000_000_000, 1_000_000_000_000_000 => "100.0%"
}
