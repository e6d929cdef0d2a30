// One compute node. It knows nothing of the others but the messages that it's given, and returns
// the ones that it sends.
import ./leader { Leader, Ledger, Policy }
import ./model { Job }
import ./particle { Search }
import ./protocol { Envelope, Order, leader_id }
import ./shelf { Shelf }
import ./territories { NodeId }
import ./worker { Worker }

pub type Node {
  job: ProofOnly<Job>,
  id: NodeId,
  shelf: Shelf,
  pub readonly worker: Worker? = none,  // none until it's told which step to restore
  pub readonly leader: Leader? = none,
}

// All that outlasts a crash. What's written while a message is handled is there before any reply
// is sent.
pub type Disk { shelf: Shelf, ledger: Ledger? }

pub fn Disk.new(id: NodeId) -> Disk {
  Disk { shelf: Shelf.new(), ledger: if id == leader_id { Ledger.new() } else { none } }
}

// Returns the node, and what it sends as it starts.
pub fn Node.boot(
  search: Search,
  policy: Policy,
  id: NodeId,
  take disk: Disk,
) -> (Node, List<Envelope>) {
  Disk { shelf, ledger } = take disk
  job: ProofOnly<Job> = proof_only(Job { search, policy })
  var leader = Leader.new(job, policy, ledger else return (Node { job, id, shelf }, []))
  orders = leader.restore(search)
  (Node { job, id, shelf, leader }, orders)
}

pub fn Node.disk(self) -> Disk { Disk { shelf: @shelf, ledger: @leader?.ledger } }

pub fn Node.receive(edit self, search: Search, envelope: Envelope) -> List<Envelope> {
  match envelope.message {
    :order(order) => @on_order(search, envelope, order)
    :fetch => @worker?.on_fetch(envelope) else []
    :parcel(parcel) => {
      edit worker = @worker else return []
      worker.on_parcel(envelope.from, envelope.round, parcel)
    }
    :report(report) => {
      edit leader = @leader else panic("reports are sent to the leader")
      leader.on_report(search, envelope.from, envelope.round, report)
    }
  }
}

pub fn Node.tick(edit self, search: Search) -> List<Envelope> {
  edit leader = @leader else return []
  leader.on_tick(search)
}

fn Node.on_order(edit self, search: Search, envelope: Envelope, order: Order) -> List<Envelope> {
  if order is :restore(_, territories) and @shelf.join(envelope.round.epoch) {
    @worker = Worker.new(@job, @id, territories)
  }

  edit worker = @worker else return [envelope.reply(:report(:crashed))]
  worker.on_order(search, edit @shelf, envelope.round, order)
}
