// Why the leader, given the right reports, keeps to the model.
part of leader

spec fn Leader.has_right_records(self) -> Bool {
  @job.policy == @policy and @ledger.is_right(@job) and @job.has_history(@history_spec())
}

// Whether a phase is the one for this stage, and has as much of the step's entry as it should.
spec fn is_in_phase(job: Job, stage: Stage, phase: Phase, completed: Int) -> Bool {
  is_in_step = completed <= job.forecast.steps
  stage.completed == completed and match phase {
    :restoring => stage.act is :restoring
    :moving => stage.act is :moving and is_in_step
    :gathering(taken) =>
      stage.act is :gathering and is_in_step and taken == job.moved(completed).taken()
    :surveying(entry) => stage.act is :surveying
      and is_in_step
      and job.moved(completed).is_counted_by(entry)
      and entry.recut is none
      and entry.moved == 0
      and is_out_of_rest(job, completed, entry)
    :adopting(entry) => stage.act is :adopting and is_in_step and has_plan(job, completed, entry)
    :regathering(entry) =>
      stage.act is :regathering and is_in_step and has_plan(job, completed, entry)
    :saving => stage.act is :saving
    :collecting => stage.act is :collecting and not is_in_step
  }
}

spec fn has_plan(job: Job, step: Int, entry: Entry) -> Bool {
  job.moved(step).is_counted_by(entry)
    and is_out_of_rest(job, step, entry)
    and entry.recut is some(recut)
    and job.has_recut(step, recut)
}

spec fn is_out_of_rest(job: Job, step: Int, entry: Entry) -> Bool {
  entry.rest_left == 0 and job.rest_left(job.moved(step)) == 0
}

spec fn Leader.layout(self) -> Layout { layout_in(@job, @round) }

spec fn Leader.upcoming(self) -> Stage { nth_stage(@job, @round.resumed, @round.number + 1) }

spec fn Leader.is_between_rounds(self) -> Bool {
  @has_right_records() and @round.number >= 0 and @cloud is none
}

spec fn Leader.can_begin(self, phase: Phase, orders: [Order]) -> Bool {
  @is_between_rounds()
    and is_in_phase(@job, @upcoming(), phase, @completed())
    and orders.size == @policy.nodes
    and (every order in orders { relies_on(order, @ledger.saved.size) })
    and every node, order in orders {
      is_order_for(@upcoming(), layout_at(@job, @upcoming()), node, order)
    }
}

spec fn Leader.can_tell_all(self, phase: Phase, order: Order) -> Bool {
  @is_between_rounds()
    and is_in_phase(@job, @upcoming(), phase, @completed())
    and order is not :gather(_)
    and relies_on(order, @ledger.saved.size)
    and is_order_for(@upcoming(), layout_at(@job, @upcoming()), 0, order)
}

spec fn Leader.can_go_on(self, forecast: Forecast) -> Bool {
  @job.forecast == forecast
    and @is_between_rounds()
    and @upcoming() == script.next_step(@job, @completed())
}

spec fn Leader.can_complete(self, forecast: Forecast, entry: Entry) -> Bool {
  step = @completed()
  @job.forecast == forecast
    and @is_between_rounds()
    and step <= forecast.steps
    and @job.has_entry(step, entry)
    and @upcoming() == once_completed(@job, step)
}

// Whether it's in this phase, and has the right report from every node.
spec fn Leader.can_finish(self, forecast: Forecast, phase: Phase, reports: [Report]) -> Bool {
  @is_leading(forecast) and @phase == phase and are_right(@job, @layout(), reports)
}

// Whether it has its result, or has begun the next round. A save counts as its round ends.
spec fn Leader.has_gone_on_from(self, before: Leader) -> Bool {
  stage = stage_of(before.job, before.round)
  saved = if stage.act is :saving { stage.completed } else { before.ledger.saved.size }
  @ledger.epoch == before.ledger.epoch
    and @ledger.saved.size == saved
    and if stage.act is :collecting {
      @round == before.round and identical(@reports, before.reports)
    } else {
      @round.follows(before.round) and @reports.size == 0
    }
}

// What a round's reports show, in each phase.
proof fn draws_conclusions(head: Leader, reports: [Report]) {
  spec job = head.job
  spec layout = layout_in(job, head.round)

  require head.is_right(), are_right(job, layout, reports)

  claim head.upcoming() == next_stage(job, stage_of(job, head.round))
  claim layout == layout_at(job, stage_of(job, head.round))
  claim if head.phase is :adopting(_) | :regathering(_) {
    job.calls_for_recut(job.moved(head.completed()))
  }

  keeps_to_model(job, head.round)
}

// A recut leaves each particle where it is, so the loads after it are the planned ones.
proof fn plans_as_model(job: Job, moved: Layout, afloat: [Point]) {
  require is_permutation(afloat, moved.afloat())

  spec cut = territories.bisection(job.forecast.sea.area(), job.policy.nodes, afloat)
  claim job.recut(moved).rectangles == cut and job.recut(moved).loads() == loads_in(cut, afloat)

  order_is_ignored(job.forecast.sea.area(), job.policy.nodes, afloat, moved.afloat())
  job.recuts_in_place(moved)
}

proof fn finds_territories(job: Job, entries: [Entry]) {
  require job.has_history(entries)
  decreases entries.size
  claim territories_after_spec(entries, job.forecast.sea.area(), job.policy.nodes)
    == job.after(entries.size).rectangles

  if entries.size == 0 { return }
  step = entries.size - 1
  finds_territories(job, entries[..step])
  unfold job.has_entry(step, entries[step])
}

proof fn finds_rest(job: Job, entries: [Entry]) {
  require job.has_history(entries)
  claim rest_after(entries.last(), job.policy.rest) == job.rest_left(job.moved(entries.size))
}
