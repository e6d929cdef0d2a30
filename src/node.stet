// One compute node. It knows nothing of the others but the messages that it's given, and returns
// the ones that it sends.
import ./leader { Leader, Ledger, Policy }
import ./lockstep { Lead, Standing }
import ./model { Job }
import ./script { is_right, keeps_to_model }
import ./particle { Search }
import ./protocol { Envelope, Order, leader_id }
import ./shelf { Shelf }
import ./territories { NodeId }
import ./worker { Worker }

pub type Node {
  pub readonly job: ProofOnly<Job>,
  pub readonly id: NodeId,
  shelf: Shelf,
  pub readonly worker: Worker? = none,  // none until it's told which step to restore
  pub readonly leader: Leader? = none,
}

// All that outlasts a crash. What's written while a message is handled is there before any reply
// is sent.
pub type Disk { shelf: Shelf, ledger: Ledger? }

pub spec fn Disk.is_right(self, job: Job, id: Int) -> Bool {
  @shelf.epoch >= 0
    and @shelf.is_right(job, id)
    and (@ledger is not none) == (id == leader_id)
    and if @ledger is some(ledger) { ledger.is_right(job) }
}

pub spec fn Disk.standing(self) -> Standing {
  Standing { shelf: @shelf, round: none, has_reported: false }
}

pub spec fn Disk.lead(self) -> Lead? {
  if @ledger is some(ledger) { some(ledger.lead()) } else { none }
}

pub spec fn Node.is_right(self, job: Job, id: Int) -> Bool {
  @job == job
    and @id == id
    and id < job.policy.nodes
    and @shelf.epoch >= 0
    and @shelf.is_right(job, id)
    and (if @worker is some(worker) { worker.job == job and worker.id == id and worker.is_right() })
    and (@leader is not none) == (id == leader_id)
    and (if @leader is some(leader) { leader.job == job and leader.is_right() })
}

pub spec fn Node.is_at_work(self, search: Search) -> Bool {
  @is_right(@job, @id)
    and @job.search == search
    and if @leader is some(leader) { leader.cloud is none }
}

pub spec fn Node.standing(self) -> Standing {
  worker = @worker else return Standing { shelf: @shelf, round: none, has_reported: false }
  worker.standing(@shelf)
}

pub spec fn Node.lead(self) -> Lead? {
  if @leader is some(leader) { some(leader.lead()) } else { none }
}

// Whether a message is right, and is for this node, and comes in its turn if it's an order.
pub spec fn Node.expects(self, envelope: Envelope) -> Bool {
  envelope.to == @id
    and is_right(@job, envelope)
    and @standing().is_sound(@job)
    and if envelope.message is :order(_) {
      envelope.round.number <= 1 or @standing().is_ready_for(envelope.round)
    }
}

// A report is for the leader, and any other message for the worker.
pub spec fn Node.has_received(self, before: Node, envelope: Envelope, sent: [Envelope]) -> Bool {
  :report(report) = envelope.message else return @has_worked(before, envelope, sent)
  has_finished =
    before.lead() is some(lead) and lead.round == envelope.round and report is not :crashed
  @is_right(before.job, before.id)
    and identical(@standing(), before.standing())
    and @has_led(before.lead(), if has_finished { some(envelope.from) } else { none }, sent)
}

// Whether it has only done what a worker may with this message.
pub spec fn Node.has_worked(self, before: Node, envelope: Envelope, sent: [Envelope]) -> Bool {
  @is_right(before.job, before.id)
    and identical(@leader, before.leader)
    and before.standing().may_become(@standing(), envelope)
    and @standing().is_sound(@job)
    and every each in sent { is_right(@job, each) and @standing().may_send(@id, each) }
}

// Whether it has only done what the leader may, from where that had got to.
pub spec fn Node.has_led(self, before: Lead?, heard: NodeId?, sent: [Envelope]) -> Bool {
  was = before else return @leader is none and sent.size == 0
  @leader is some(leader)
    and leader.rightly_sends(sent)
    and was.may_become(leader.lead(), @job, heard)
}

// Whether it has all that the node had saved.
pub spec fn Disk.is_left_by(self, node: Node) -> Bool {
  identical(@shelf, node.shelf)
    and identical(@ledger, node.leader?.ledger)
    and if node.is_right(node.job, node.id) { @is_right(node.job, node.id) }
}

pub fn Disk.new(id: NodeId) -> Disk {
  claim every job: Job { result.is_right(job, id) }
  claim result.standing().shelf.has(0) and if result.lead() is some(lead) { lead.saved == 0 }

  Disk { shelf: Shelf.new(), ledger: if id == leader_id { Ledger.new() } else { none } }
}

// Returns the node, and what it sends as it starts.
pub fn Node.boot(
  search: Search,
  policy: Policy,
  id: NodeId,
  take disk: Disk,
) -> (Node, List<Envelope>) {
  // It starts right from a disk that's right, and node 0 goes back to the last save.
  claim if id < policy.nodes and disk.is_right(Job { search, policy }, id) {
    result.0.is_right(Job { search, policy }, id)
      and result.0.is_at_work(search)
      and result.0.has_led(disk.lead(), none, result.1)
  }

  claim identical(result.0.standing(), disk.standing())

  Disk { shelf, ledger } = take disk
  job: ProofOnly<Job> = proof_only(Job { search, policy })
  var leader = Leader.new(job, policy, ledger else return (Node { job, id, shelf }, []))
  orders = leader.restore(search)
  (Node { job, id, shelf, leader }, orders)
}

pub fn Node.disk(self) -> Disk {
  claim result.is_left_by(self)

  Disk { shelf: @shelf, ledger: @leader?.ledger }
}

pub fn Node.receive(edit self, search: Search, envelope: Envelope) -> List<Envelope> {
  proved require @standing().has_save_needed_by(envelope)
  claim if (old self).is_at_work(search) and (old self).expects(envelope) {
    @has_received(old self, envelope, result)
  }

  match envelope.message {
    :order(order) => @on_order(search, envelope, order)
    :fetch => @worker?.on_fetch(envelope) else []
    :parcel(parcel) => {
      edit worker = @worker else return []
      worker.on_parcel(envelope.from, envelope.round, parcel)
    }
    :report(report) => {
      edit leader = @leader else panic("reports are sent to the leader")
      leader.on_report(search, envelope.from, envelope.round, report)
    }
  }
}

pub fn Node.tick(edit self, search: Search) -> List<Envelope> {
  claim if (old self).is_at_work(search) and succeeds {
    @is_right(old @job, old @id)
      and identical(@standing(), (old self).standing())
      and @has_led((old self).lead(), none, result)
  }

  edit leader = @leader else return []
  leader.on_tick(search)
}

fn Node.on_order(edit self, search: Search, envelope: Envelope, order: Order) -> List<Envelope> {
  proved require envelope.message == :order(order), @standing().has_save_needed_by(envelope)
  claim if (old self).is_at_work(search) and (old self).expects(envelope) {
    @has_worked(old self, envelope, result)
  }

  proof keeps_to_model(@job, envelope.round)
  if order is :restore(_, territories) and @shelf.join(envelope.round.epoch) {
    @worker = Worker.new(@job, @id, territories)
  }

  edit worker = @worker else return [envelope.reply(:report(:crashed))]
  worker.on_order(search, edit @shelf, envelope.round, order)
}
