// One compute node. It knows nothing of the others but the messages that it's given, and returns
// the ones that it sends.
part proofs/node

import ./forecast { Forecast }
import ./leader { Leader }
import ./ledger { Ledger }
import ./lockstep { Lead, Standing }
import ./model { Job }
import ./policy { Policy }
import ./protocol { Envelope, Order, Round, leader_id }
import ./script { is_right, keeps_to_model }
import ./shelf { Shelf }
import ./territories { NodeId }
import ./worker { Worker }

pub type Node {
  pub readonly job: ProofOnly<Job>,
  pub readonly id: NodeId,
  shelf: Shelf,
  pub readonly worker: Worker? = none,  // none until it's told which step to restore
  pub readonly leader: Leader? = none,
}

// All that outlasts a crash. What's written while a message is handled is there before any reply
// is sent.
pub type Disk { shelf: Shelf, ledger: Ledger? }

pub fn Disk.new(id: NodeId) -> Disk {
  claim every job: Job { result.is_right(job, id) }
  claim result.standing().shelf.has(0) and if result.lead() is some(lead) { lead.saved == 0 }

  Disk { shelf: Shelf.new(), ledger: if id == leader_id { Ledger.new() } else { none } }
}

// Returns the node, and what it sends as it starts.
pub fn Node.boot(
  forecast: Forecast,
  policy: Policy,
  id: NodeId,
  take disk: Disk,
) -> (Node, List<Envelope>) {
  // It starts right from a disk that's right, and node 0 goes back to the last save.
  claim if id < policy.nodes and disk.is_right(Job { forecast, policy }, id) {
    result.0.is_right(Job { forecast, policy }, id)
      and result.0.is_at_work(forecast)
      and result.0.has_led(disk.lead(), none, result.1)
  }

  claim identical(result.0.standing(), disk.standing())

  Disk { shelf, ledger } = take disk
  job: ProofOnly<Job> = proof_only(Job { forecast, policy })
  var leader = Leader.new(job, policy, ledger else return (Node { job, id, shelf }, []))
  orders = leader.restore(forecast)
  (Node { job, id, shelf, leader }, orders)
}

pub fn Node.disk(self) -> Disk {
  claim result.is_left_by(self)

  Disk { shelf: @shelf, ledger: @leader?.ledger }
}

pub fn Node.receive(edit self, forecast: Forecast, envelope: Envelope) -> List<Envelope> {
  proved require @standing().has_save_needed_by(envelope)
  claim if (old self).is_at_work(forecast) and (old self).expects(envelope) {
    @has_received(old self, envelope, result)
  }

  match envelope.message {
    :order(order) => @on_order(forecast, envelope, order)
    :fetch => @worker?.on_fetch(envelope) else @report_crash(envelope.round)
    :parcel(parcel) => {
      edit worker = @worker else return []
      worker.on_parcel(envelope.from, envelope.round, parcel)
    }
    :report(report) => {
      edit leader = @leader else panic("reports are sent to the leader")
      leader.on_report(forecast, envelope.from, envelope.round, report)
    }
  }
}

pub fn Node.tick(edit self, forecast: Forecast) -> List<Envelope> {
  claim if (old self).is_at_work(forecast) and succeeds {
    @is_right(old @job, old @id)
      and identical(@standing(), (old self).standing())
      and @has_led((old self).lead(), none, result)
  }

  edit leader = @leader else return []
  leader.on_tick(forecast)
}

fn Node.on_order(
  edit self,
  forecast: Forecast,
  envelope: Envelope,
  order: Order,
) -> List<Envelope> {
  proved require envelope.message == :order(order), @standing().has_save_needed_by(envelope)
  claim if (old self).is_at_work(forecast) and (old self).expects(envelope) {
    @has_worked(old self, envelope, result)
  }

  proof keeps_to_model(@job, envelope.round)
  if order is :restore(_, territories) and @shelf.join(envelope.round.epoch) {
    @worker = Worker.new(@job, @id, territories)
  }

  edit worker = @worker else return @report_crash(envelope.round)
  worker.on_order(forecast, edit @shelf, envelope.round, order)
}

// What it says when it's asked for anything that it lost in a crash, whoever asks.
fn Node.report_crash(self, round: Round) -> List<Envelope> {
  [Envelope { from: @id, to: leader_id, round, message: :report(:crashed) }]
}
