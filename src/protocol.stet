// What the nodes say to each other.
//
// Node 0 leads, as well as doing its share. It runs the forecast in rounds: it gives every node an
// order, and begins the next round once all have reported. A step takes two. In the first, nodes
// move their particles, make the step's searches and set aside those that have left. In the second,
// each fetches its newcomers straight from the nodes that have them. If that leaves the loads too
// uneven, the leader surveys the cloud, and the nodes adopt new territories and gather again. For
// some steps after that they may rest, and then there's no survey, however uneven the loads are.
//
// Only the leader has a timer. It repeats an order until it has the report, and a node answers a
// repeat by sending its own messages again, without doing the work again.
//
// Every so often all nodes save their particles. If a node crashes or a round can't be finished,
// the leader begins a new epoch, in which they all restore the last step that they all saved. A
// node that has crashed tells the leader as soon as it gets an order or a fetch, so no crash is
// left for the timer to find.
import ./balance { Recut }
import ./geometry { Point }
import ./particle { Particle }
import ./sea { Search }
import ./tally { Tally }
import ./territories { NodeId, Territories }

pub const leader_id: NodeId = 0

// An epoch's rounds are numbered from 1, and `resumed` is the save that it began from. Those two
// settle what a round is for, as script.stet spells out.
pub data Round { epoch: Int, resumed: Size = 0, number: Int }

pub Round is Ordered

pub fn Round.next(self) -> Round { Round { ..self, number: @number + 1 } }

pub spec fn Round.follows(self, last: Round) -> Bool {
  @epoch == last.epoch and @resumed == last.resumed and @number == last.number + 1
}

// A node sets its leavers aside once it has released, advanced or adopted.
pub type Order =
  | restore(completed: Int, Territories)  // forget all else, and go back to this save
  | save(completed: Int, keep: Int)       // save your particles, and drop all other saves but one
  | release(List<Search>)                 // make your share of the particles, and these searches
  | advance(List<Search>)                 // move your particles a step, and make these searches
  | gather(senders: List<NodeId>)         // fetch what these nodes set aside for you
  | survey                                // say where your particles are afloat
  | adopt(Recut)                          // take your new territory
  | collect                               // send your particles for the map

pub type Report =
  | done
  | set_aside(receivers: List<NodeId>, taken: List<Int>)  // the weight that each search took
  | gathered(Census)
  | positions(List<Point>)
  | particles(List<Particle>)
  | crashed  // from a node that has restarted since this epoch began

// What a node holds after a gather, and how many of those had just arrived.
pub data Census { tally: Tally, arrived: Int }

pub type Message = order(Order) | report(Report) | fetch | parcel(List<Particle>)

pub data Envelope { from: NodeId, to: NodeId, round: Round, message: Message }

pub fn Envelope.reply(self, take message: Message) -> Envelope {
  Envelope { from: @to, to: @from, round: @round, message }
}
