// Runs the nodes on a simulated network, whose random delays put messages out of order.
import random
import ./agenda { Agenda }
import ./history { Entry }
import ./leader { Policy }
import ./node { Node }
import ./particle { Particle, Search }
import ./protocol { Envelope, leader_id }

pub data Outcome { cloud: List<Particle>, history: List<Entry> }

type Cluster { search: Search, nodes: List<Node>, agenda: Agenda<Envelope>, dice: random.Rng }

pub fn run(search: Search, policy: Policy, seed: Int) -> Outcome {
  var cluster = Cluster.new(search, policy, seed)
  loop {
    cluster.next_event()
    if cluster.outcome() is some(outcome) { return outcome }
  }
}

fn Cluster.new(search: Search, policy: Policy, seed: Int) -> Cluster {
  var cluster = Cluster { search, nodes: [], agenda: Agenda.new(), dice: random.new(seed) }
  for id in 0..policy.nodes {
    (node, envelopes) = Node.boot(search, policy, id)
    cluster.nodes.push(node)
    cluster.send(envelopes)
  }

  cluster
}

fn Cluster.next_event(edit self) {
  envelope = @agenda.next() else panic("a message is on its way until the search is over")
  @send(@nodes[envelope.to].receive(@search, envelope))
}

fn Cluster.send(edit self, take envelopes: List<Envelope>) {
  for envelope in take envelopes {
    @agenda.add(Duration.from_ms(@dice.between(1, 10)), envelope)
  }
}

fn Cluster.outcome(self) -> Outcome? {
  leader = try @nodes[leader_id].leader
  Outcome { cloud: try leader.cloud, history: leader.history }
}
