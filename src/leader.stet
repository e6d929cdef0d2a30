// The rules by which node 0 leads the others through the forecast, one round at a time.
part proofs/leader

import ./balance { Recut, loads_in }
import ./forecast { Forecast }
import ./geometry { Point }
import ./history { Entry, rest_after, territories_after_spec }
import ./ledger { Ledger }
import ./lockstep { Lead, relies_on }
import ./model { Job, Layout }
import ./particle { Particle }
import ./policy { Policy }
import ./protocol { Envelope, Order, Report, Round, leader_id }
import ./reports {
  are_right, censuses, counts_all, ends_rightly, gather_orders, orders_gather, positions,
  surveys_all, total_taken, weighs_all, whole_cloud,
}
import ./script {
  Stage, is_order_for, is_right, is_right_order, is_right_report, keeps_to_model, layout_at,
  layout_in, next_stage, nth_stage, once_completed, stage_of,
}
import ./territories { NodeId, order_is_ignored }

// How often the leader's timer fires. On a sound network, any round takes less than this.
pub const tick = 100ms

// An hour's worth.
const ticks_before_giving_up = 36_000

// How many ticks it waits for a round at first, before it goes back to a saved step.
const least_patience = 4

pub data GaveUp {}

pub type Leader {
  pub readonly job: ProofOnly<Job>,
  policy: Policy,
  pub readonly ledger: Ledger,
  unsaved: List<Entry> = [],                   // the steps that were completed after the ledger's
  pub readonly cloud: List<Particle>? = none,  // the result, in order of id
  pub readonly round: Round = Round { epoch: 0, number: 0 },
  phase: Phase = :restoring,
  orders: List<Order> = [],
  reports: Map<NodeId, Report> = Map(),
  ticks: Int = 0,  // since the round began
  patience: Int = least_patience,
}
  // The ledger never loses a step, or goes back an epoch.
  claim every pub method {
    (old @ledger.saved).is_prefix_of(@ledger.saved) and @ledger.epoch >= old @ledger.epoch
  }

// What the nodes are doing in this round. A step's entry joins the history once any recut is over.
type Phase =
  | restoring
  | moving
  | gathering(taken: List<Int>)
  | surveying(Entry)
  | adopting(Entry)
  | regathering(Entry)
  | saving
  | collecting

pub fn Leader.new(job: ProofOnly<Job>, policy: Policy, take ledger: Ledger) -> Leader {
  Leader { job, policy, ledger }
}

// How many steps are completed, counting the release.
pub fn Leader.completed(self) -> Int { @ledger.saved.size + @unsaved.size }

// An entry for each of those steps.
pub fn Leader.history(self) -> List<Entry> {
  claim result == @history_spec()

  @ledger.saved.value + @unsaved
}

pub spec fn Leader.history_spec(self) -> [Entry] { @ledger.saved.value + @unsaved }

// Whether its history, its orders and the reports that it has so far are all as the model says,
// and its result too if it has one.
pub spec fn Leader.is_right(self) -> Bool {
  opaque

  @has_right_records()
    and @round.number >= 1
    and is_in_phase(@job, stage_of(@job, @round), @phase, @completed())
    and @orders.size == @policy.nodes
    and (every node, order in @orders {
      is_right_order(@job, @round, node, order) and relies_on(order, @ledger.saved.size)
    })
    and (every node, report in @reports { is_right_report(layout_in(@job, @round), node, report) })
    and if @cloud is some(cloud) { @job.ends_with(cloud, @history_spec()) }
}

pub spec fn Leader.is_leading(self, forecast: Forecast) -> Bool {
  @job.forecast == forecast and @is_right() and @cloud is none
}

pub spec fn Leader.lead(self) -> Lead {
  Lead { ..@ledger.lead(), round: @round, reports: @reports }
}

// Whether it's right, and so is all that it sends.
pub spec fn Leader.rightly_sends(self, envelopes: [Envelope]) -> Bool {
  @is_right() and every envelope in envelopes {
    is_right(@job, envelope) and @lead().may_send(@job, envelope)
  }
}

// Begins a new epoch from the last saved step, or from the start if there's none.
pub fn Leader.restore(edit self, forecast: Forecast) -> List<Envelope> {
  claim @ledger.epoch == old @ledger.epoch + 1 and @round.epoch == @ledger.epoch
  claim @ledger.saved == old @ledger.saved and @history_spec() == @ledger.saved

  // Every node is told to go back to that step.
  claim result.size == @policy.nodes
  claim every node, envelope in result {
    envelope.to == node
      and envelope.round == @round
      and envelope.message is :order(:restore(completed, _))
      and completed == @ledger.saved.size
  }

  // A right ledger is all that it needs.
  spec is_sound = old @job == Job { forecast, policy: old @policy }
    and (old @ledger).is_right(old @job)
    and old @cloud is none
  claim if is_sound { @rightly_sends(result) }
  claim @round.number == 1 and @reports.size == 0 and @keeps_last_save(result)

  @ledger.begin_epoch()
  @round = Round { epoch: @ledger.epoch, resumed: @ledger.saved.size, number: 0 }
  @unsaved.clear()
  territories = @ledger.territories(forecast.sea.area(), @policy.nodes)
  proof if is_sound { finds_territories(@job, @ledger.saved) }
  @tell_all(:restoring, :restore(completed: @completed(), territories))
}

pub fn Leader.on_report(
  edit self,
  forecast: Forecast,
  from: NodeId,
  round: Round,
  take report: Report,
) -> List<Envelope> {
  // A save counts only once every node has answered the order to make it.
  claim if @ledger.saved != old @ledger.saved {
    old @phase is :saving
      and round == old @round
      and report is not :crashed
      and every node in 0..@policy.nodes { node == from or (old @reports).has(node) }
  }

  // Until then, no node is told to drop the one before.
  claim @keeps_last_save(result)

  spec is_sound = (old self).is_leading(forecast)
    and is_right_report(layout_in(old @job, round), from, old report)
  spec heard = if round == old @round and old report is not :crashed { some(from) } else { none }
  claim if is_sound {
    @rightly_sends(result) and (old self).lead().may_become(@lead(), @job, heard)
  }

  if round != @round { return [] }

  // Even a node that has reported may have lost what others still have to fetch.
  if report is :crashed { return @restore(forecast) }
  if @reports.has(from) { return [] }

  @reports[from] = report
  if @reports.size < @policy.nodes { return [] }

  reports = List.filled_by(@policy.nodes, id => @reports.get(id) else panic("all have reported"))
  proof keeps_to_model(@job, @round)
  @finish_round(forecast, reports)
}

spec fn Leader.keeps_last_save(self, envelopes: [Envelope]) -> Bool {
  every envelope in envelopes {
    if envelope.message is :order(:save(_, keep)) { keep == @ledger.saved.size }
  }
}

pub fn Leader.on_tick(edit self, forecast: Forecast) -> List<Envelope> {
  claim if (old self).is_leading(forecast) and succeeds {
    @rightly_sends(result) and (old self).lead().may_become(@lead(), @job, none)
  }

  @ticks += 1
  if @ticks > ticks_before_giving_up { fail GaveUp {} }

  // It waits longer each time, or a bad network could keep it from ever reaching the next save.
  if @ticks > @patience and @phase is not :restoring {
    @patience *= 2
    return @restore(forecast)
  }

  // The first tick may come just after the round began.
  if @ticks == 1 { [] } else { @unanswered() }
}

// Acts on a round's reports, and begins the next round unless this was the last.
fn Leader.finish_round(edit self, forecast: Forecast, reports: [Report]) -> List<Envelope> {
  spec is_sound = (old self).can_finish(forecast, old @phase, reports)
  claim if is_sound { @rightly_sends(result) and @has_gone_on_from(old self) }
  claim @keeps_last_save(result)

  proof if is_sound { draws_conclusions(self, reports) }
  match @phase {
    :restoring => @next_step(forecast)
    :moving => @finish_move(reports)
    :gathering(taken) => @finish_gather(forecast, taken, reports)
    :surveying(entry) => @finish_survey(forecast, entry, reports)
    :adopting(entry) => @finish_adoption(entry, reports)
    :regathering(entry) => @finish_regather(forecast, entry, reports)
    :saving => @finish_save(forecast)
    :collecting => {
      proof if is_sound { ends_rightly(@job, @history_spec(), reports) }
      @cloud = whole_cloud(forecast, reports)
      []
    }
  }
}

// Has each node fetch the particles that drifted into its rectangle.
fn Leader.finish_move(edit self, reports: [Report]) -> List<Envelope> {
  spec is_sound = (old self).can_finish((old @job).forecast, :moving, reports)
  claim if is_sound { @rightly_sends(result) and @has_gone_on_from(old self) }
  claim @keeps_last_save(result)

  proof if is_sound { draws_conclusions(self, reports) }
  proof if is_sound { weighs_all(@job, @layout(), reports) }
  @begin(:gathering(total_taken(reports)), gather_orders(reports))
}

// Completes the step, unless its loads call for a survey.
fn Leader.finish_gather(
  edit self,
  forecast: Forecast,
  take taken: List<Int>,
  reports: [Report],
) -> List<Envelope> {
  spec is_sound = (old self).can_finish(forecast, :gathering(old taken), reports)
  claim if is_sound { @rightly_sends(result) and @has_gone_on_from(old self) }
  claim @keeps_last_save(result)

  proof if is_sound { draws_conclusions(self, reports) }
  rest_left = rest_after(@unsaved.last() else @ledger.saved.last(), @policy.rest)
  entry = Entry { ..Entry.of(censuses(reports), taken), rest_left }
  proof if is_sound {
    counts_all(@job, @layout(), reports, censuses(reports), entry.taken)
    finds_rest(@job, @history_spec())
    unfold @job.has_entry(@completed(), entry)
  }

  // A recut that's put off needs no record. If the loads still call for it after the rest, it's
  // made then like any other, and if they don't, it mustn't be.
  if entry.is_resting() { return @complete(forecast, entry) }
  if not balance.exceeds(entry.loads, @policy.threshold) { return @complete(forecast, entry) }
  @tell_all(:surveying(entry), :survey)
}

// Orders a recut if one would help, and otherwise completes the step.
fn Leader.finish_survey(
  edit self,
  forecast: Forecast,
  take entry: Entry,
  reports: [Report],
) -> List<Envelope> {
  spec is_sound = (old self).can_finish(forecast, :surveying(old entry), reports)
  claim if is_sound { @rightly_sends(result) and @has_gone_on_from(old self) }
  claim @keeps_last_save(result)

  proof if is_sound { draws_conclusions(self, reports) }
  afloat = positions(reports)
  proof if is_sound {
    surveys_all(@job, @layout(), reports)
    plans_as_model(@job, @layout(), afloat)
    unfold @job.has_entry(@completed(), entry)
    unfold @job.calls_for_recut(@layout())
  }

  recut = Recut.plan(forecast.sea.area(), entry.loads, afloat, @policy.threshold)
    else return @complete(forecast, entry)
  @tell_all(:adopting(Entry { ..entry, recut }), :adopt(recut))
}

// Has each node fetch the particles that the recut gave it.
fn Leader.finish_adoption(edit self, take entry: Entry, reports: [Report]) -> List<Envelope> {
  spec is_sound = (old self).can_finish((old @job).forecast, :adopting(old entry), reports)
  claim if is_sound { @rightly_sends(result) and @has_gone_on_from(old self) }
  claim @keeps_last_save(result)

  proof if is_sound { draws_conclusions(self, reports) }

  // Each node is told of every other that has particles for it.
  proof if is_sound { orders_gather(@job, @layout(), reports) }
  @begin(:regathering(entry), gather_orders(reports))
}

// Completes a step that had a recut.
fn Leader.finish_regather(
  edit self,
  forecast: Forecast,
  take entry: Entry,
  reports: [Report],
) -> List<Envelope> {
  spec is_sound = (old self).can_finish(forecast, :regathering(old entry), reports)
  claim if is_sound { @rightly_sends(result) and @has_gone_on_from(old self) }
  claim @keeps_last_save(result)

  proof if is_sound { draws_conclusions(self, reports) }
  after = Entry.of(censuses(reports), taken: [])
  proof if is_sound {
    counts_all(@job, @layout(), reports, censuses(reports), [])
    unfold @job.has_entry(@completed(), Entry { ..entry, moved: after.passed })
  }

  if after.tally != entry.tally { panic("a recut lost or gained particles") }
  @complete(forecast, Entry { ..entry, moved: after.passed })
}

// Every node has made the save, so now it counts.
fn Leader.finish_save(edit self, forecast: Forecast) -> List<Envelope> {
  @ledger.record(@unsaved)
  @unsaved.clear()
  @patience = max(@patience / 2, least_patience)
  @next_step(forecast)
}

fn Leader.complete(edit self, forecast: Forecast, take entry: Entry) -> List<Envelope> {
  claim if (old self).can_complete(forecast, entry) { @rightly_sends(result) }
  claim @keeps_last_save(result) and @round.follows(old @round) and @reports.size == 0

  if entry.tally.total() != forecast.particles { panic("a step lost or gained particles") }
  step = @completed()
  @unsaved.push(entry)
  if step % @policy.save_every != 0 { return @next_step(forecast) }
  @tell_all(:saving, :save(completed: @completed(), keep: @ledger.saved.size))
}

fn Leader.next_step(edit self, forecast: Forecast) -> List<Envelope> {
  claim if (old self).can_go_on(forecast) { @rightly_sends(result) }
  claim @keeps_last_save(result) and @round.follows(old @round) and @reports.size == 0

  if @completed() > forecast.steps { return @tell_all(:collecting, :collect) }
  searches = forecast.sea.searches_in(@completed())
  @tell_all(:moving, if @completed() == 0 { :release(searches) } else { :advance(searches) })
}

fn Leader.tell_all(edit self, take phase: Phase, order: Order) -> List<Envelope> {
  claim if (old self).can_tell_all(phase, order) { @rightly_sends(result) }

  @begin(phase, List.filled(@policy.nodes, order))
}

// Begins a round, with an order for each node.
fn Leader.begin(edit self, take phase: Phase, take orders: List<Order>) -> List<Envelope> {
  claim if (old self).can_begin(phase, orders) { @rightly_sends(result) }
  claim @round.follows(old @round) and @reports.size == 0

  @round = @round.next()
  proof unfold layout_in(@job, @round)
  @phase = phase
  @orders = orders
  @reports.clear()
  @ticks = 0
  @unanswered()
}

fn Leader.unanswered(self) -> List<Envelope> {
  claim every envelope in result {
    envelope.from == leader_id
      and envelope.round == @round
      and envelope.to < @orders.size
      and envelope.message == :order(@orders[envelope.to])
  }

  claim if @reports.is_empty() {
    result.size == @orders.size and every node, envelope in result { envelope.to == node }
  }

  var envelopes = List<Envelope>()
  for to, order in @orders {
    if @reports.has(to) { continue }
    envelopes.push(Envelope { from: leader_id, to, round: @round, message: :order(order) })
  }

  envelopes
}
