// Runs the nodes on the simulated network, one event at a time, and crashes them as planned.
import random
import ./agenda { Agenda }
import ./crashes { Crash, CrashCount, Schedule }
import ./history { Entry }
import ./leader { Leader, Policy }
import ./network { Flaws, Network, Traffic }
import ./node { Disk, Node }
import ./particle { Particle, Search }
import ./protocol { Envelope, leader_id }
import ./territories { NodeId }

// What goes wrong in a run. The same seed gives the same run.
pub data Faults {
  flaws: Flaws = Flaws {},
  crashes: List<Crash> = [],
  random_crashes: CrashCount = 0,
  seed: Int = 1,
}

pub data Outcome { cloud: List<Particle>, history: List<Entry>, effort: Effort }

// What the run cost, which is all that faults can change.
pub data Effort { elapsed: Duration, traffic: Traffic, crashes: Int, restores: Int }

type Cluster {
  search: Search,
  policy: Policy,
  machines: List<Machine>,
  network: Network,
  schedule: Schedule,
  agenda: Agenda<Event> = Agenda.new(),
  crashes: Int = 0,
}

type Machine = up(Node) | down(Disk)

type Event = arrival(Envelope) | tick | boot(NodeId)

// Fails if the leader gives up.
pub fn run(search: Search, policy: Policy, faults: Faults) -> Outcome {
  var cluster = Cluster.new(search, policy, faults)
  loop {
    cluster.next_event()
    if cluster.outcome() is some(outcome) { return outcome }
  }
}

fn Cluster.new(search: Search, policy: Policy, faults: Faults) -> Cluster {
  var schedule = Schedule.new(faults.crashes, policy.nodes, random.stream(faults.seed, 1))
  schedule.add_random(faults.random_crashes, search.steps)
  var cluster = Cluster {
    search,
    policy,
    machines: List.filled_by(policy.nodes, id => Machine.down(Disk.new(id))),
    network: Network.new(faults.flaws, random.new(faults.seed)),
    schedule,
  }

  for id in 0..policy.nodes { cluster.boot(id) }
  cluster.agenda.add(leader.tick, :tick)
  cluster
}

fn Cluster.next_event(edit self) {
  for id in @schedule.due(@completed()) { @crash(id, @schedule.downtime()) }
  @handle(@agenda.next() else panic("there's always another tick"))
}

fn Cluster.handle(edit self, event: Event) {
  match event {
    :arrival(envelope) => if edit @machines[envelope.to] is :up(receiver) {
      @send(receiver.receive(@search, envelope))
    }
    :tick => {
      if edit @machines[leader_id] is :up(head) { @send(head.tick(@search)) }
      @agenda.add(leader.tick, :tick)
    }
    :boot(id) => @boot(id)
  }
}

// Its messages that are already on their way still arrive.
fn Cluster.crash(edit self, id: NodeId, downtime: Duration) {
  :up(victim) = @machines[id] else return
  @machines[id] = :down(victim.disk())
  @crashes += 1
  @agenda.add(downtime, :boot(id))
}

fn Cluster.boot(edit self, id: NodeId) {
  :down(disk) = @machines[id] else panic("only a machine that's down is booted")
  (booted, envelopes) = Node.boot(@search, @policy, id, disk)
  @machines[id] = :up(booted)
  @send(envelopes)
}

fn Cluster.send(edit self, envelopes: [Envelope]) {
  for envelope in envelopes {
    for delay in @network.transmit(envelope) { @agenda.add(delay, :arrival(envelope)) }
  }
}

// None while its machine is down.
fn Cluster.leader(self) -> read Leader? {
  :up(head) = @machines[leader_id] else return none
  head.leader
}

// How many steps the leader knows to be completed, counting the release.
fn Cluster.completed(self) -> Int { @leader()?.history.size else 0 }

fn Cluster.outcome(self) -> Outcome? {
  head = try @leader()
  cloud = try head.cloud
  effort = Effort {
    elapsed: @agenda.now,
    traffic: @network.traffic,
    crashes: @crashes,
    restores: head.ledger.epoch - 1,
  }

  Outcome { cloud, history: head.history, effort }
}
