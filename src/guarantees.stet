// The rules of NOTES.md, stated of whole runs. They follow from the claim
// of `cluster.run`, but are worded without the model, so a slip in that can't hide here.
import ./balance { Rest, is_lighter, is_uneven, loads_in }
import ./cluster { Faults, run }
import ./forecast { Forecast }
import ./geometry { Rectangle }
import ./history { Entry }
import ./model { Job, Layout, Move }
import ./particle { Particle, path, start }
import ./policy { Policy }
import ./sea { Search }
import ./searching { takes_what_is_lost, takings }
import ./territories { bisection }

// Where the particles are after a step, when they're followed one at a time.
spec fn one_machines(forecast: Forecast, step: Int) -> [Particle] {
  range_list(0, forecast.particles).map(id => path(forecast, id, step))
}

pub proof fn the_cloud_is_one_machines(forecast: Forecast, policy: Policy, faults: Faults) {
  claim if run(forecast, policy, faults) returns outcome {
    outcome.cloud == one_machines(forecast, forecast.steps)
  }
}

pub proof fn faults_change_no_history(
  forecast: Forecast,
  policy: Policy,
  faults: Faults,
  others: Faults,
) {
  claim if run(forecast, policy, faults) returns one
      and run(forecast, policy, others) returns other {
    one.history == other.history
  }
}

pub proof fn every_step_is_sound(forecast: Forecast, policy: Policy, faults: Faults, step: Int) {
  require 0 <= step <= forecast.steps
  claim if run(forecast, policy, faults) returns outcome {
    outcome.history.size == forecast.steps + 1
      and counts_each_once(outcome.history[step], one_machines(forecast, step), forecast.particles)
      and recuts_with_cause(outcome.history[step], one_machines(forecast, step), policy)
  }

  if run(forecast, policy, faults) returns outcome {
    job = Job { forecast, policy }
    entry_is_sound(job, step, outcome.history[step])
  }
}

pub proof fn nothing_beaches_in_the_release(forecast: Forecast, policy: Policy, faults: Faults) {
  claim if run(forecast, policy, faults) returns outcome { outcome.history[0].tally.beached == 0 }

  every_step_is_sound(forecast, policy, faults, 0)
}

// At each step, every search that's due takes its share of each of one machine's particles, once.
pub proof fn each_search_counts_once(
  forecast: Forecast,
  policy: Policy,
  faults: Faults,
  step: Int,
) {
  require 0 <= step <= forecast.steps
  claim if run(forecast, policy, faults) returns outcome {
    outcome.history[step].taken
      == takings(before_searches(forecast, step), forecast.sea.due_in(step))
  }

  if run(forecast, policy, faults) returns outcome {
    job = Job { forecast, policy }
    takes_as_one_machine(job, step, outcome.history[step])
  }
}

pub proof fn no_weight_is_lost(forecast: Forecast, policy: Policy, faults: Faults) {
  claim if run(forecast, policy, faults) returns outcome {
    outcome.history.sum(entry => entry.taken.sum()) + outcome.cloud.sum(each => each.weight)
      == forecast.particles * 1_000_000
  }

  if run(forecast, policy, faults) returns outcome {
    job = Job { forecast, policy }
    weights_add_up(job, outcome.history)
  }
}

// However many searches there are, if each could have missed the raft, any particle may still be
// it.
pub proof fn only_sure_searches_rule_out(
  forecast: Forecast,
  policy: Policy,
  faults: Faults,
  id: Int,
) {
  require can_all_miss(forecast.sea.searches), 0 <= id < forecast.particles
  claim if run(forecast, policy, faults) returns outcome { outcome.cloud[id].weight > 0 }

  keeps_some_weight(forecast, id, forecast.steps)
}

pub proof fn recuts_are_a_rest_apart(
  forecast: Forecast,
  policy: Policy,
  faults: Faults,
  earlier: Int,
  later: Int,
) {
  require 0 <= earlier < later <= forecast.steps
  claim if run(forecast, policy, faults) returns outcome {
    outcome.history[earlier].recut is none
      or outcome.history[later].recut is none
      or later - earlier - 1 >= policy.rest
  }

  rests_follow_recuts(forecast, policy, faults, later)
}

// A step rests just if it's among the first so many after a recut. It has a recut just if it
// doesn't rest and its own loads call for one, so none is put off for longer than the rest.
pub proof fn rests_follow_recuts(forecast: Forecast, policy: Policy, faults: Faults, step: Int) {
  require 0 <= step <= forecast.steps
  claim if run(forecast, policy, faults) returns outcome {
    entry = outcome.history[step]
    entry.is_resting() == is_soon_after_recut(outcome.history, step, policy.rest)
      and (entry.recut is not none)
        == (not entry.is_resting() and is_due(forecast, policy, step, entry.loads))
  }

  if run(forecast, policy, faults) returns outcome {
    job = Job { forecast, policy }
    finds_last_recut(job, outcome.history, step)
    recuts_when_due(job, step, outcome.history[step])
  }
}

// The cloud and what the searches took are all that the map, the chances and the boxes are made
// from.
pub proof fn rests_change_no_result(
  forecast: Forecast,
  policy: Policy,
  faults: Faults,
  rest: Rest,
  step: Int,
) {
  require 0 <= step <= forecast.steps

  spec rested = Policy { ..policy, rest }
  claim if run(forecast, policy, faults) returns one
      and run(forecast, rested, faults) returns other {
    one.cloud == other.cloud and one.history[step].taken == other.history[step].taken
  }

  each_search_counts_once(forecast, policy, faults, step)
  each_search_counts_once(forecast, rested, faults, step)
}

// But for its weight, a particle is always just as it would be if no search were ever made.
pub proof fn searches_move_nothing(forecast: Forecast, id: Int, step: Int) {
  decreases step
  claim path(forecast, id, step).is_like(never_searched(forecast, id, step))

  if step <= 0 { return }
  searches_move_nothing(forecast, id, step - 1)
  path(forecast, id, step - 1).drifts_like(never_searched(forecast, id, step - 1), forecast)
}

spec fn never_searched(forecast: Forecast, id: Int, steps: Int) -> Particle {
  decreases steps

  if steps > 0 {
    never_searched(forecast, id, steps - 1).later(forecast)
  } else {
    start(forecast, id)
  }
}

// One machine's particles, once they've moved in a step.
spec fn before_searches(forecast: Forecast, step: Int) -> [Particle] {
  range_list(0, forecast.particles).map(id => {
    if step > 0 { path(forecast, id, step - 1).later(forecast) } else { start(forecast, id) }
  })
}

// The fates are one machine's, and they add up to the number released. The loads add up to the
// number afloat.
spec fn counts_each_once(entry: Entry, particles: [Particle], released: Int) -> Bool {
  entry.tally.is_of(particles)
    and entry.tally.afloat + entry.tally.beached + entry.tally.out_of_area == released
    and entry.loads.sum() == entry.tally.afloat
}

// There's a recut only if some node is more than the threshold above an even share. Each new
// rectangle has as many afloat as the recut says, which is fewer than the busiest node had.
spec fn recuts_with_cause(entry: Entry, particles: [Particle], policy: Policy) -> Bool {
  recut = entry.recut else return entry.moved == 0
  (any load in entry.loads {
    100 * load * policy.nodes > (100 + policy.threshold) * entry.tally.afloat
  })
    and recut.loads.size == policy.nodes
    and recut.territories.rectangles.size == policy.nodes
    and every node, home in recut.territories.rectangles {
      recut.loads[node] == particles.count(each => each.fate == :afloat and home.has(each.at))
        and any load in entry.loads { recut.loads[node] < load }
    }
}

spec fn can_all_miss(searches: [Search]) -> Bool {
  every search in searches { search.detection < 100 }
}

spec fn is_soon_after_recut(entries: [Entry], step: Int, rest: Int) -> Bool {
  any earlier, entry in entries { entry.recut is not none and earlier < step <= earlier + rest }
}

// The loads exceed the threshold, and a cut of this step's particles would lighten the busiest.
spec fn is_due(forecast: Forecast, policy: Policy, step: Int, loads: [Int]) -> Bool {
  afloat = one_machines(forecast, step).filter(each => each.fate == :afloat).map(each => each.at)
  cut = bisection(forecast.sea.area(), policy.nodes, afloat)
  is_uneven(loads, policy.threshold) and is_lighter(loads_in(cut, afloat), loads)
}

proof fn entry_is_sound(job: Job, step: Int, entry: Entry) {
  require step >= 0, job.has_entry(step, entry)
  claim counts_each_once(entry, one_machines(job.forecast, step), job.forecast.particles)
  claim recuts_with_cause(entry, one_machines(job.forecast, step), job.policy)

  moved = job.moved(step)
  job.keeps_to_paths(step)
  job.loads_add_up(moved)
  fates_add_up(moved.particles())
  job.recuts_in_place(moved)
  unfold job.calls_for_recut(moved)
  prove moved.particles() == one_machines(job.forecast, step)
  prove every node, home in job.recut(moved).rectangles {
    job.recut(moved).loads()[node]
      == one_machines(job.forecast, step).count(each => each.fate == :afloat and home.has(each.at))
  } by {
    counts_within(moved.moves, home)
  }
}

proof fn counts_within(moves: [Move], home: Rectangle) {
  spec layout = Layout { rectangles: [], moves }
  claim layout.afloat().count(point => home.has(point))
    == layout.particles().count(each => each.fate == :afloat and home.has(each.at))
}

proof fn fates_add_up(particles: [Particle]) {
  claim particles.count(each => each.fate is :afloat)
      + particles.count(each => each.fate is :beached)
      + particles.count(each => each.fate is :out_of_area)
    == particles.size
}

proof fn takes_as_one_machine(job: Job, step: Int, entry: Entry) {
  require step >= 0, job.has_entry(step, entry)
  claim entry.taken == takings(before_searches(job.forecast, step), job.forecast.sea.due_in(step))

  unfold job.has_entry(step, entry)
  if step > 0 { job.keeps_to_paths(step - 1) }
  prove job.moved(step).moves.map(move => move.unsearched) == before_searches(job.forecast, step)
}

proof fn weights_add_up(job: Job, entries: [Entry]) {
  require job.has_history(entries), entries.size > 0
  decreases entries.size
  claim entries.sum(entry => entry.taken.sum())
      + one_machines(job.forecast, entries.size - 1).sum(each => each.weight)
    == job.forecast.particles * 1_000_000

  step = entries.size - 1
  moved = before_searches(job.forecast, step)
  searches = job.forecast.sea.due_in(step)
  takes_as_one_machine(job, step, entries[step])
  takes_what_is_lost(moved, searches)
  prove one_machines(job.forecast, step) == moved.map(each => each.searched_by(searches))
  if step > 0 {
    weights_add_up(job, entries[..step])
    prove moved.sum(each => each.weight)
      == one_machines(job.forecast, step - 1).sum(each => each.weight)
  } else {
    prove moved.sum(each => each.weight) == job.forecast.particles * 1_000_000
  }
}

proof fn keeps_some_weight(forecast: Forecast, id: Int, step: Int) {
  require can_all_miss(forecast.sea.searches), step >= 0
  decreases step
  claim path(forecast, id, step).weight > 0

  if step > 0 { keeps_some_weight(forecast, id, step - 1) }
  moved = if step > 0 { path(forecast, id, step - 1).later(forecast) } else { start(forecast, id) }
  outlasts(moved, forecast.sea.due_in(step))
}

proof fn outlasts(drifter: Particle, searches: [Search]) {
  require drifter.weight > 0, can_all_miss(searches)
  decreases searches.size
  claim drifter.searched_by(searches).weight > 0

  if searches.size > 0 { outlasts(drifter, searches[..searches.size - 1]) }
}

proof fn finds_last_recut(job: Job, entries: [Entry], step: Int) {
  require job.has_history(entries), 0 <= step <= entries.size
  decreases step

  spec since = job.moved(step).since_recut
  claim if since is some(steps) {
    1 <= steps <= step and entries[step - steps].recut is not none
  }

  claim every earlier in 0..step {
    if entries[earlier].recut is not none { since is some(steps) and earlier <= step - steps }
  }

  if step == 0 { return }
  finds_last_recut(job, entries, step - 1)
}

proof fn recuts_when_due(job: Job, step: Int, entry: Entry) {
  require step >= 0, job.has_entry(step, entry)
  claim (entry.recut is not none)
    == (not entry.is_resting() and is_due(job.forecast, job.policy, step, entry.loads))

  moved = job.moved(step)
  job.keeps_to_paths(step)
  job.recuts_in_place(moved)
  locates_afloat(moved.moves)
  unfold job.has_entry(step, entry)
  prove moved.particles() == one_machines(job.forecast, step)
}

proof fn locates_afloat(moves: [Move]) {
  spec layout = Layout { rectangles: [], moves }
  claim layout.afloat()
    == layout.particles().filter(each => each.fate == :afloat).map(each => each.at)
}
