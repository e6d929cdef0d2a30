// The rules of NOTES.md, stated of whole runs. They follow from the claim of `cluster.run`, but are
// worded without the model, so a slip in that can't hide here.
//
// The other guarantees are beside the code that they're about:
// - Each spot has one owner: the claim of `Territories`, in territories.stet.
// - That node holds the particles afloat there: `Worker.holds_its_own`, in worker.stet.
// - A save is right, and is there when it's needed: `Shelf.is_right` and `Shelf.load`, in
//   shelf.stet. The invariant of `cluster.run` covers both.
// - A save counts only once all have made it: `Leader.on_report`, in leader.stet.
// - Where a particle starts, drifts and beaches: `release`, `Particle.drifted` and
//   `Particle.next_course`, in particle.stet.
// - What a search does to a weight: `Particle.searched`, in particle.stet.
// - Which wind blows, and when a search is made: `Sea.wind_after` and `Sea.step_of`, in sea.stet.
// - The map, the chances and the boxes: `Density.of` in density.stet, `Chances.of` in chances.stet
//   and `propose` in boxes.stet.
part proofs/guarantees

import ./balance { Rest, is_lighter, is_uneven, loads_in }
import ./cluster { Faults, run }
import ./forecast { Forecast }
import ./geometry { Rectangle }
import ./history { Entry }
import ./model { Job, Layout, Move }
import ./particle { Particle, path, start }
import ./policy { Policy }
import ./sea { Search }
import ./searching { takes_what_is_lost, takings }
import ./territories { bisection }

// Where the particles are after a step, when they're followed one at a time.
spec fn one_machines(forecast: Forecast, step: Int) -> [Particle] {
  range_list(0, forecast.particles).map(id => path(forecast, id, step))
}

pub proof fn the_cloud_is_one_machines(forecast: Forecast, policy: Policy, faults: Faults) {
  claim if run(forecast, policy, faults) returns outcome {
    outcome.cloud == one_machines(forecast, forecast.steps)
  }
}

pub proof fn faults_change_no_history(
  forecast: Forecast,
  policy: Policy,
  faults: Faults,
  others: Faults,
) {
  claim if run(forecast, policy, faults) returns one
      and run(forecast, policy, others) returns other {
    one.history == other.history
  }
}

pub proof fn every_step_is_sound(forecast: Forecast, policy: Policy, faults: Faults, step: Int) {
  require 0 <= step <= forecast.steps
  claim if run(forecast, policy, faults) returns outcome {
    outcome.history.size == forecast.steps + 1
      and counts_each_once(outcome.history[step], one_machines(forecast, step), forecast.particles)
      and recuts_with_cause(outcome.history[step], one_machines(forecast, step), policy)
  }

  if run(forecast, policy, faults) returns outcome {
    job = Job { forecast, policy }
    entry_is_sound(job, step, outcome.history[step])
  }
}

pub proof fn nothing_beaches_in_the_release(forecast: Forecast, policy: Policy, faults: Faults) {
  claim if run(forecast, policy, faults) returns outcome { outcome.history[0].tally.beached == 0 }

  every_step_is_sound(forecast, policy, faults, 0)
}

// At each step, every search that's due takes its share of each of one machine's particles, once.
pub proof fn each_search_counts_once(
  forecast: Forecast,
  policy: Policy,
  faults: Faults,
  step: Int,
) {
  require 0 <= step <= forecast.steps
  claim if run(forecast, policy, faults) returns outcome {
    outcome.history[step].taken
      == takings(before_searches(forecast, step), forecast.sea.due_in(step))
  }

  if run(forecast, policy, faults) returns outcome {
    job = Job { forecast, policy }
    takes_as_one_machine(job, step, outcome.history[step])
  }
}

pub proof fn no_weight_is_lost(forecast: Forecast, policy: Policy, faults: Faults) {
  claim if run(forecast, policy, faults) returns outcome {
    outcome.history.sum(entry => entry.taken.sum()) + outcome.cloud.sum(each => each.weight)
      == forecast.particles * 1_000_000
  }

  if run(forecast, policy, faults) returns outcome {
    job = Job { forecast, policy }
    weights_add_up(job, outcome.history)
  }
}

// However many searches there are, if each could have missed the raft, any particle may still be
// it.
pub proof fn only_sure_searches_rule_out(
  forecast: Forecast,
  policy: Policy,
  faults: Faults,
  id: Int,
) {
  require can_all_miss(forecast.sea.searches), 0 <= id < forecast.particles
  claim if run(forecast, policy, faults) returns outcome { outcome.cloud[id].weight > 0 }

  keeps_some_weight(forecast, id, forecast.steps)
}

pub proof fn recuts_are_a_rest_apart(
  forecast: Forecast,
  policy: Policy,
  faults: Faults,
  earlier: Int,
  later: Int,
) {
  require 0 <= earlier < later <= forecast.steps
  claim if run(forecast, policy, faults) returns outcome {
    outcome.history[earlier].recut is none
      or outcome.history[later].recut is none
      or later - earlier - 1 >= policy.rest
  }

  rests_follow_recuts(forecast, policy, faults, later)
}

// A step rests just if it's among the first so many after a recut. It has a recut just if it
// doesn't rest and its own loads call for one, so none is put off for longer than the rest.
pub proof fn rests_follow_recuts(forecast: Forecast, policy: Policy, faults: Faults, step: Int) {
  require 0 <= step <= forecast.steps
  claim if run(forecast, policy, faults) returns outcome {
    entry = outcome.history[step]
    entry.is_resting() == is_soon_after_recut(outcome.history, step, policy.rest)
      and (entry.recut is not none)
        == (not entry.is_resting() and is_due(forecast, policy, step, entry.loads))
  }

  if run(forecast, policy, faults) returns outcome {
    job = Job { forecast, policy }
    finds_last_recut(job, outcome.history, step)
    recuts_when_due(job, step, outcome.history[step])
  }
}

// The cloud and what the searches took are all that the map, the chances and the boxes are made
// from.
pub proof fn rests_change_no_result(
  forecast: Forecast,
  policy: Policy,
  faults: Faults,
  rest: Rest,
  step: Int,
) {
  require 0 <= step <= forecast.steps

  spec rested = Policy { ..policy, rest }
  claim if run(forecast, policy, faults) returns one
      and run(forecast, rested, faults) returns other {
    one.cloud == other.cloud and one.history[step].taken == other.history[step].taken
  }

  each_search_counts_once(forecast, policy, faults, step)
  each_search_counts_once(forecast, rested, faults, step)
}

// But for its weight, a particle is always just as it would be if no search were ever made.
pub proof fn searches_move_nothing(forecast: Forecast, id: Int, step: Int) {
  decreases step
  claim path(forecast, id, step).is_like(never_searched(forecast, id, step))

  if step <= 0 { return }
  searches_move_nothing(forecast, id, step - 1)
  path(forecast, id, step - 1).drifts_like(never_searched(forecast, id, step - 1), forecast)
}

spec fn never_searched(forecast: Forecast, id: Int, steps: Int) -> Particle {
  decreases steps

  if steps > 0 {
    never_searched(forecast, id, steps - 1).later(forecast)
  } else {
    start(forecast, id)
  }
}

// One machine's particles, once they've moved in a step.
spec fn before_searches(forecast: Forecast, step: Int) -> [Particle] {
  range_list(0, forecast.particles).map(id => {
    if step > 0 { path(forecast, id, step - 1).later(forecast) } else { start(forecast, id) }
  })
}

// The fates are one machine's, and they add up to the number released. The loads add up to the
// number afloat.
spec fn counts_each_once(entry: Entry, particles: [Particle], released: Int) -> Bool {
  entry.tally.is_of(particles)
    and entry.tally.afloat + entry.tally.beached + entry.tally.out_of_area == released
    and entry.loads.sum() == entry.tally.afloat
}

// There's a recut only if some node is more than the threshold above an even share. Each new
// rectangle has as many afloat as the recut says, which is fewer than the busiest node had.
spec fn recuts_with_cause(entry: Entry, particles: [Particle], policy: Policy) -> Bool {
  recut = entry.recut else return entry.moved == 0
  (any load in entry.loads {
    100 * load * policy.nodes > (100 + policy.threshold) * entry.tally.afloat
  })
    and recut.loads.size == policy.nodes
    and recut.territories.rectangles.size == policy.nodes
    and every node, home in recut.territories.rectangles {
      recut.loads[node] == particles.count(each => each.fate == :afloat and home.has(each.at))
        and any load in entry.loads { recut.loads[node] < load }
    }
}

spec fn can_all_miss(searches: [Search]) -> Bool {
  every search in searches { search.detection < 100 }
}

spec fn is_soon_after_recut(entries: [Entry], step: Int, rest: Int) -> Bool {
  any earlier, entry in entries { entry.recut is not none and earlier < step <= earlier + rest }
}

// The loads exceed the threshold, and a cut of this step's particles would lighten the busiest.
spec fn is_due(forecast: Forecast, policy: Policy, step: Int, loads: [Int]) -> Bool {
  afloat = one_machines(forecast, step).filter(each => each.fate == :afloat).map(each => each.at)
  cut = bisection(forecast.sea.area(), policy.nodes, afloat)
  is_uneven(loads, policy.threshold) and is_lighter(loads_in(cut, afloat), loads)
}
