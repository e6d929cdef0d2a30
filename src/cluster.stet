// Runs the nodes on the simulated network, one event at a time.
import random
import ./agenda { Agenda }
import ./history { Entry }
import ./leader { Policy }
import ./network { Flaws, Network, Traffic }
import ./node { Node }
import ./particle { Particle, Search }
import ./protocol { Envelope, leader_id }

// What goes wrong in a run. The same seed gives the same run.
pub data Faults { flaws: Flaws = Flaws {}, seed: Int = 1 }

pub data Outcome { cloud: List<Particle>, history: List<Entry>, effort: Effort }

// What the run cost, which is all that faults can change.
pub data Effort { elapsed: Duration, traffic: Traffic, restores: Int }

type Cluster { search: Search, nodes: List<Node> = [], network: Network, agenda: Agenda<Event> }

type Event = arrival(Envelope) | tick

// Fails if the leader gives up.
pub fn run(search: Search, policy: Policy, faults: Faults) -> Outcome {
  var cluster = Cluster.new(search, policy, faults)
  loop {
    cluster.next_event()
    if cluster.outcome() is some(outcome) { return outcome }
  }
}

fn Cluster.new(search: Search, policy: Policy, faults: Faults) -> Cluster {
  network = Network.new(faults.flaws, random.new(faults.seed))
  var cluster = Cluster { search, network, agenda: Agenda.new() }
  for id in 0..policy.nodes {
    (node, envelopes) = Node.boot(search, policy, id)
    cluster.nodes.push(node)
    cluster.send(envelopes)
  }

  cluster.agenda.add(leader.tick, :tick)
  cluster
}

fn Cluster.next_event(edit self) {
  match @agenda.next() else panic("there's always another tick") {
    :arrival(envelope) => @send(@nodes[envelope.to].receive(@search, envelope))
    :tick => {
      @send(@nodes[leader_id].tick(@search))
      @agenda.add(leader.tick, :tick)
    }
  }
}

fn Cluster.send(edit self, envelopes: [Envelope]) {
  for envelope in envelopes {
    for delay in @network.transmit(envelope) { @agenda.add(delay, :arrival(envelope)) }
  }
}

fn Cluster.outcome(self) -> Outcome? {
  head = try @nodes[leader_id].leader
  cloud = try head.cloud
  effort = Effort {
    elapsed: @agenda.now,
    traffic: @network.traffic,
    restores: head.ledger.epoch - 1,
  }

  Outcome { cloud, history: head.history, effort }
}
