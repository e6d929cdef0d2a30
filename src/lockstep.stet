// Why orders only come in their turn, and why the save that the ledger names is on every shelf. It
// looks at nothing but how far each node has got. Only claims use it.
import ./model { Job }
import ./protocol { Envelope, Order, Report, Round }
import ./script { stage_of }
import ./shelf { Shelf }
import ./territories { NodeId }

// How far a node has got. It has no round from a crash until it joins a new epoch.
pub spec data Standing { shelf: Shelf, round: Round?, has_reported: Bool }

// How far the leader has got. It has no round while it's down.
pub spec data Lead { epoch: Int, saved: Int, round: Round?, reports: Map<NodeId, Report> }

pub spec data World { job: Job, standings: List<Standing>, lead: Lead }

// Whether it will never again carry out this round's order.
pub spec fn Standing.has_passed(self, round: Round) -> Bool {
  @shelf.epoch >= round.epoch and if @round is some(own) { own >= round }
}

spec fn Standing.has_finished(self, round: Round) -> Bool {
  @has_passed(round) and if @round == round { @has_reported }
}

pub spec fn Standing.is_ready_for(self, round: Round) -> Bool {
  @has_passed(round)
    or (@shelf.epoch >= round.epoch
      and @round is some(own)
      and round.follows(own)
      and @has_reported)
}

pub spec fn Standing.has_save_needed_by(self, envelope: Envelope) -> Bool {
  if envelope.message is :order(:restore(completed, _)) and not @has_passed(envelope.round) {
    @shelf.has(completed)
  }
}

// Whether it has made the save that this round is for, if there is one.
spec fn Standing.has_save_for(self, job: Job, round: Round) -> Bool {
  stage = stage_of(job, round)
  if stage.act is :saving { @shelf.has(stage.completed) }
}

pub spec fn Standing.is_sound(self, job: Job) -> Bool {
  if @round is some(own) { own.epoch <= @shelf.epoch and @has_save_for(job, own) }
}

// All that a node may do on a message. It never goes back, and only a new order to save can drop
// a save, other than the one to keep.
pub spec fn Standing.may_become(self, later: Standing, envelope: Envelope) -> Bool {
  is_new = envelope.message is :order(_) and not @has_passed(envelope.round)
  keeps_saves = if is_new and envelope.message is :order(:save(_, keep)) {
    if @shelf.has(keep) { later.shelf.has(keep) }
  } else {
    later.shelf.has_saves_of(@shelf)
  }

  has_stayed = later.round == @round and (later.has_reported or not @has_reported)
  has_moved_on = is_new and later.round == envelope.round
  later.shelf.epoch >= @shelf.epoch and keeps_saves and (has_stayed or has_moved_on)
}

// All that it may send, apart from the leader's orders.
pub spec fn Standing.may_send(self, node: Int, envelope: Envelope) -> Bool {
  match envelope.message {
    :order(_) => false
    :report(:crashed) | :fetch | :parcel(_) => true
    :report(_) => envelope.from == node and @round == envelope.round and @has_reported
  }
}

spec fn Lead.has_begun(self, round: Round) -> Bool {
  round.epoch <= @epoch and if @round is some(own) { round <= own }
}

// Whether an order relies on no save but this one.
pub spec fn relies_on(order: Order, saved: Int) -> Bool {
  if order is :restore(needed, _) | :save(_, needed) { needed == saved }
}

// All that the leader may do when it starts, on a tick, or when node `heard` has finished its
// round.
pub spec fn Lead.may_become(self, later: Lead, job: Job, heard: NodeId?) -> Bool {
  next = later.round else return false
  has_restored = later.epoch == @epoch + 1
    and next.epoch == later.epoch
    and next.number == 1
    and later.saved == @saved
    and later.reports.size == 0
  round = @round else return has_restored
  stage = stage_of(job, round)
  has_waited = next == round
    and later.saved == @saved
    and every node, _ in later.reports { @reports.has(node) or heard == node }
  has_gone_on = next.follows(round)
    and later.reports.size == 0
    and (every node in 0..job.policy.nodes { @reports.has(node) or heard == node })
    and (later.saved == @saved or (stage.act is :saving and later.saved == stage.completed))
  has_restored or (later.epoch == @epoch and (has_waited or has_gone_on))
}

pub spec fn Lead.may_send(self, job: Job, envelope: Envelope) -> Bool {
  @round == envelope.round
    and envelope.to < job.policy.nodes
    and envelope.message is :order(order)
    and relies_on(order, @saved)
}

// The rule that all of the nodes keep together.
pub spec fn World.is_in_step(self) -> Bool {
  @standings.size == @job.policy.nodes
    and (if @lead.round is some(round) { round.epoch == @lead.epoch })
    and every node, standing in @standings { @is_in_step_with(node, standing) }
}

spec fn World.is_in_step_with(self, node: Int, standing: Standing) -> Bool {
  standing.is_sound(@job)
    and standing.shelf.has(@lead.saved)
    and (if standing.round is some(own) { @lead.has_begun(own) })
    and if @lead.round is some(round) {
      (round.number <= 1 or standing.is_ready_for(round))
        and if @lead.reports.has(node) { @has_done(standing, round) }
    }
}

spec fn World.has_done(self, standing: Standing, round: Round) -> Bool {
  standing.has_finished(round) and if @lead.round == round { standing.has_save_for(@job, round) }
}

// Whether a message could be on its way. Once that's so, it stays so.
pub spec fn World.allows(self, envelope: Envelope) -> Bool {
  round = envelope.round
  match envelope.message {
    :order(order) => @lead.has_begun(round)
      and @standings.get(envelope.to) is some(standing)
      and (round.number <= 1 or standing.is_ready_for(round))
      and (standing.has_passed(round) or relies_on(order, @lead.saved))
    :report(:crashed) | :fetch | :parcel(_) => true
    :report(_) => @lead.has_begun(round)
      and @standings.get(envelope.from) is some(standing)
      and @has_done(standing, round)
  }
}

// Whether this node, if there is one, really has finished the leader's round.
pub spec fn World.has_heard(self, heard: NodeId?) -> Bool {
  if heard is some(node) and @lead.round is some(round) {
    node < @standings.size and @has_done(@standings[node], round)
  }
}

pub spec fn World.leads_to(self, later: World) -> Bool {
  later.is_in_step() and every envelope: Envelope {
    if @allows(envelope) { later.allows(envelope) }
  }
}

pub spec fn World.with_standing(self, node: Int, standing: Standing) -> World {
  require 0 <= node < @standings.size

  World { ..self, standings: @standings.with_item_at(node, standing) }
}

pub proof fn World.survives_node(self, envelope: Envelope, later: Standing) {
  spec node = envelope.to

  require @is_in_step(), @allows(envelope), node < @standings.size
  require @standings[node].may_become(later, envelope), later.is_sound(@job)

  claim @leads_to(@with_standing(node, later))
  claim every sent: Envelope {
    if later.may_send(node, sent) { @with_standing(node, later).allows(sent) }
  }
}

pub proof fn World.survives_leader(self, later: Lead, heard: NodeId?) {
  require @is_in_step(), @lead.may_become(later, @job, heard)
  require @has_heard(heard)
  claim @leads_to(World { ..self, lead: later })
  claim every sent: Envelope {
    if later.may_send(@job, sent) { World { ..self, lead: later }.allows(sent) }
  }
}

pub proof fn World.survives_crash(self, node: Int, later: Standing, lead: Lead) {
  require @is_in_step(), 0 <= node < @standings.size
  require identical(later.shelf, @standings[node].shelf), later.round is none
  require identical(lead, @lead)
    or (lead.epoch == @lead.epoch and lead.saved == @lead.saved and lead.round is none)
  claim @leads_to(World { ..@with_standing(node, later), lead })
}
