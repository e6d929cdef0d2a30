// What a node and its disk look like to model.stet and lockstep.stet.
part of node

pub spec fn Disk.is_right(self, job: Job, id: Int) -> Bool {
  @shelf.epoch >= 0
    and @shelf.is_right(job, id)
    and (@ledger is not none) == (id == leader_id)
    and if @ledger is some(ledger) { ledger.is_right(job) }
}

pub spec fn Disk.standing(self) -> Standing {
  Standing { shelf: @shelf, round: none, has_reported: false }
}

pub spec fn Disk.lead(self) -> Lead? {
  if @ledger is some(ledger) { some(ledger.lead()) } else { none }
}

pub spec fn Node.is_right(self, job: Job, id: Int) -> Bool {
  @job == job
    and @id == id
    and id < job.policy.nodes
    and @shelf.epoch >= 0
    and @shelf.is_right(job, id)
    and (if @worker is some(worker) { worker.job == job and worker.id == id and worker.is_right() })
    and (@leader is not none) == (id == leader_id)
    and (if @leader is some(leader) { leader.job == job and leader.is_right() })
}

pub spec fn Node.is_at_work(self, forecast: Forecast) -> Bool {
  @is_right(@job, @id)
    and @job.forecast == forecast
    and if @leader is some(leader) { leader.cloud is none }
}

pub spec fn Node.standing(self) -> Standing {
  worker = @worker else return Standing { shelf: @shelf, round: none, has_reported: false }
  worker.standing(@shelf)
}

pub spec fn Node.lead(self) -> Lead? {
  if @leader is some(leader) { some(leader.lead()) } else { none }
}

// Whether a message is right, and is for this node, and comes in its turn if it's an order.
pub spec fn Node.expects(self, envelope: Envelope) -> Bool {
  envelope.to == @id
    and is_right(@job, envelope)
    and @standing().is_sound(@job)
    and if envelope.message is :order(_) {
      envelope.round.number <= 1 or @standing().is_ready_for(envelope.round)
    }
}

// A report is for the leader, and any other message for the worker.
pub spec fn Node.has_received(self, before: Node, envelope: Envelope, sent: [Envelope]) -> Bool {
  :report(report) = envelope.message else return @has_worked(before, envelope, sent)
  has_finished =
    before.lead() is some(lead) and lead.round == envelope.round and report is not :crashed
  @is_right(before.job, before.id)
    and identical(@standing(), before.standing())
    and @has_led(before.lead(), if has_finished { some(envelope.from) } else { none }, sent)
}

// Whether it has only done what a worker may with this message.
pub spec fn Node.has_worked(self, before: Node, envelope: Envelope, sent: [Envelope]) -> Bool {
  @is_right(before.job, before.id)
    and identical(@leader, before.leader)
    and before.standing().may_become(@standing(), envelope)
    and @standing().is_sound(@job)
    and every each in sent { is_right(@job, each) and @standing().may_send(@id, each) }
}

// Whether it has only done what the leader may, from where that had got to.
pub spec fn Node.has_led(self, before: Lead?, heard: NodeId?, sent: [Envelope]) -> Bool {
  was = before else return @leader is none and sent.size == 0
  @leader is some(leader)
    and leader.rightly_sends(sent)
    and was.may_become(leader.lead(), @job, heard)
}

// Whether it has all that the node had saved.
pub spec fn Disk.is_left_by(self, node: Node) -> Bool {
  identical(@shelf, node.shelf)
    and identical(@ledger, node.leader?.ledger)
    and if node.is_right(node.job, node.id) { @is_right(node.job, node.id) }
}
