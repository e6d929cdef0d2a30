// One compute node. It knows nothing of the others but the messages that it's given, and returns
// the ones that it sends.
import ./history
import ./leader { Leader, Policy }
import ./particle { Search }
import ./protocol { Envelope, leader_id }
import ./territories { NodeId }
import ./worker { Worker }

pub type Node { pub readonly worker: Worker, pub readonly leader: Leader? }

// Returns the node, and what it sends as it starts.
pub fn Node.boot(search: Search, policy: Policy, id: NodeId) -> (Node, List<Envelope>) {
  worker = Worker.new(id, history.territories_after([], search.sea.area(), policy.nodes))
  if id != leader_id { return (Node { worker, leader: none }, []) }

  var leader = Leader.new(policy)
  orders = leader.start(search)
  (Node { worker, leader }, orders)
}

pub fn Node.receive(edit self, search: Search, envelope: Envelope) -> List<Envelope> {
  match envelope.message {
    :order(order) => @worker.on_order(search, envelope.round, order)
    :fetch => @worker.on_fetch(envelope)
    :parcel(parcel) => @worker.on_parcel(envelope.from, envelope.round, parcel)
    :report(report) => {
      edit leader = @leader else panic("reports are sent to the leader")
      leader.on_report(search, envelope.from, envelope.round, report)
    }
  }
}

pub fn Node.tick(edit self) -> List<Envelope> {
  edit leader = @leader else return []
  leader.on_tick()
}
