// Why a run that keeps to the model keeps the rules of guarantees.stet.
part of guarantees

proof fn entry_is_sound(job: Job, step: Int, entry: Entry) {
  require step >= 0, job.has_entry(step, entry)
  claim counts_each_once(entry, one_machines(job.forecast, step), job.forecast.particles)
  claim recuts_with_cause(entry, one_machines(job.forecast, step), job.policy)

  moved = job.moved(step)
  job.keeps_to_paths(step)
  job.loads_add_up(moved)
  fates_add_up(moved.particles())
  job.recuts_in_place(moved)
  unfold job.calls_for_recut(moved)
  prove moved.particles() == one_machines(job.forecast, step)
  prove every node, home in job.recut(moved).rectangles {
    job.recut(moved).loads()[node]
      == one_machines(job.forecast, step).count(each => each.fate == :afloat and home.has(each.at))
  } by {
    counts_within(moved.moves, home)
  }
}

proof fn counts_within(moves: [Move], home: Rectangle) {
  spec layout = Layout { rectangles: [], moves }
  claim layout.afloat().count(point => home.has(point))
    == layout.particles().count(each => each.fate == :afloat and home.has(each.at))
}

proof fn fates_add_up(particles: [Particle]) {
  claim particles.count(each => each.fate is :afloat)
      + particles.count(each => each.fate is :beached)
      + particles.count(each => each.fate is :out_of_area)
    == particles.size
}

proof fn takes_as_one_machine(job: Job, step: Int, entry: Entry) {
  require step >= 0, job.has_entry(step, entry)
  claim entry.taken == takings(before_searches(job.forecast, step), job.forecast.sea.due_in(step))

  unfold job.has_entry(step, entry)
  if step > 0 { job.keeps_to_paths(step - 1) }
  prove job.moved(step).moves.map(move => move.unsearched) == before_searches(job.forecast, step)
}

proof fn weights_add_up(job: Job, entries: [Entry]) {
  require job.has_history(entries), entries.size > 0
  decreases entries.size
  claim entries.sum(entry => entry.taken.sum())
      + one_machines(job.forecast, entries.size - 1).sum(each => each.weight)
    == job.forecast.particles * 1_000_000

  step = entries.size - 1
  moved = before_searches(job.forecast, step)
  searches = job.forecast.sea.due_in(step)
  takes_as_one_machine(job, step, entries[step])
  takes_what_is_lost(moved, searches)
  prove one_machines(job.forecast, step) == moved.map(each => each.searched_by(searches))
  if step > 0 {
    weights_add_up(job, entries[..step])
    prove moved.sum(each => each.weight)
      == one_machines(job.forecast, step - 1).sum(each => each.weight)
  } else {
    prove moved.sum(each => each.weight) == job.forecast.particles * 1_000_000
  }
}

proof fn keeps_some_weight(forecast: Forecast, id: Int, step: Int) {
  require can_all_miss(forecast.sea.searches), step >= 0
  decreases step
  claim path(forecast, id, step).weight > 0

  if step > 0 { keeps_some_weight(forecast, id, step - 1) }
  moved = if step > 0 { path(forecast, id, step - 1).later(forecast) } else { start(forecast, id) }
  outlasts(moved, forecast.sea.due_in(step))
}

proof fn outlasts(drifter: Particle, searches: [Search]) {
  require drifter.weight > 0, can_all_miss(searches)
  decreases searches.size
  claim drifter.searched_by(searches).weight > 0

  if searches.size > 0 { outlasts(drifter, searches[..searches.size - 1]) }
}

proof fn finds_last_recut(job: Job, entries: [Entry], step: Int) {
  require job.has_history(entries), 0 <= step <= entries.size
  decreases step

  spec since = job.moved(step).since_recut
  claim if since is some(steps) {
    1 <= steps <= step and entries[step - steps].recut is not none
  }

  claim every earlier in 0..step {
    if entries[earlier].recut is not none { since is some(steps) and earlier <= step - steps }
  }

  if step == 0 { return }
  finds_last_recut(job, entries, step - 1)
}

proof fn recuts_when_due(job: Job, step: Int, entry: Entry) {
  require step >= 0, job.has_entry(step, entry)
  claim (entry.recut is not none)
    == (not entry.is_resting() and is_due(job.forecast, job.policy, step, entry.loads))

  moved = job.moved(step)
  job.keeps_to_paths(step)
  job.recuts_in_place(moved)
  locates_afloat(moved.moves)
  prove moved.particles() == one_machines(job.forecast, step)
}

proof fn locates_afloat(moves: [Move]) {
  spec layout = Layout { rectangles: [], moves }
  claim layout.afloat()
    == layout.particles().filter(each => each.fate == :afloat).map(each => each.at)
}
