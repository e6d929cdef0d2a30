// What the nodes say to each other.
//
// Node 0 leads, as well as doing its share. It runs the search in rounds: it gives every node an
// order, and begins the next round once all have reported. A step takes two. In the first, nodes
// move their particles and set aside those that have left. In the second, each fetches its
// newcomers straight from the nodes that have them.
import ./particle { Particle }
import ./tally { Tally }
import ./territories { NodeId }

pub const leader_id: NodeId = 0

pub type Order =
  | release                        // make your share of the particles, and set aside the leavers
  | advance                        // move your particles a step, and set aside the leavers
  | gather(senders: List<NodeId>)  // fetch what these nodes set aside for you
  | collect                        // send your particles for the map

pub type Report = set_aside(receivers: List<NodeId>) | gathered(Census) | particles(List<Particle>)

// What a node holds after a gather, and how many of those had just arrived.
pub data Census { tally: Tally, arrived: Int }

pub type Message = order(Order) | report(Report) | fetch | parcel(List<Particle>)

pub data Envelope { from: NodeId, to: NodeId, round: Int, message: Message }

pub fn Envelope.reply(self, take message: Message) -> Envelope {
  Envelope { from: @to, to: @from, round: @round, message }
}
