// Runs the nodes on the simulated network, one event at a time, and crashes them as planned.
part proofs/cluster

import random
import ./agenda { Agenda }
import ./crashes { Crash, CrashCount, Schedule }
import ./forecast { Forecast }
import ./history { Entry }
import ./leader { Leader }
import ./ledger { Ledger }
import ./lockstep { Lead, Standing, World }
import ./model { Job }
import ./network { Flaws, Network, Traffic }
import ./node { Disk, Node }
import ./particle { Particle }
import ./policy { Policy }
import ./protocol { Envelope, leader_id }
import ./script { is_right }
import ./territories { NodeId }

// What goes wrong in a run. The same seed gives the same run.
pub data Faults {
  flaws: Flaws = Flaws {},
  crashes: List<Crash> = [],
  random_crashes: CrashCount = 0,
  seed: Int = 1,
}

pub data Outcome { cloud: List<Particle>, history: List<Entry>, effort: Effort }

// What the run cost, which is all that faults can change.
pub data Effort { elapsed: Duration, traffic: Traffic, crashes: Int, restores: Int }

type Cluster {
  forecast: Forecast,
  policy: Policy,
  machines: List<Machine>,
  network: Network,
  schedule: Schedule,
  agenda: Agenda<Event> = Agenda.new(),
  crashes: Int = 0,
}

type Machine = up(Node) | down(Disk)

type Event = arrival(Envelope) | tick | boot(NodeId)

// Fails if the leader gives up.
pub fn run(forecast: Forecast, policy: Policy, faults: Faults) -> Outcome {
  // Whatever the faults, every particle ends where it would on one machine, and the history is the
  // model's.
  claim if succeeds {
    Job { forecast, policy }.ends_with(result.cloud, result.history)
  }

  var cluster = Cluster.new(forecast, policy, faults)
  loop {
    // Between any two events, every node and every message is as the model says.
    invariant cluster.is_sound() and cluster.is_running()

    cluster.next_event()
    if cluster.outcome() is some(outcome) { return outcome }
  }
}

fn Cluster.new(forecast: Forecast, policy: Policy, faults: Faults) -> Cluster {
  claim result.job() == Job { forecast, policy } and result.is_sound() and result.is_running()

  var schedule = Schedule.new(faults.crashes, policy.nodes, random.stream(faults.seed, 1))
  schedule.add_random(faults.random_crashes, forecast.steps)
  var cluster = Cluster {
    forecast,
    policy,
    machines: List.filled_by(policy.nodes, id => Machine.down(Disk.new(id))),
    network: Network.new(faults.flaws, random.new(faults.seed)),
    schedule,
  }

  for id in 0..policy.nodes {
    invariant cluster.job() == Job { forecast, policy }
      and cluster.is_sound()
      and cluster.is_running()

    cluster.boot(id)
  }

  cluster.plan(leader.tick, :tick)
  cluster
}

fn Cluster.next_event(edit self) {
  proved require @is_sound(), @is_running()
  claim if succeeds { @is_sound() }

  for id in @schedule.due(@completed()) {
    invariant @is_sound() and @is_running()

    @crash(id, @schedule.downtime())
  }

  @handle(@agenda.next() else panic("there's always another tick"))
}

fn Cluster.handle(edit self, event: Event) {
  proved require @is_sound(), @is_running(), @expects(event)
  claim if succeeds { @is_sound() }

  match event {
    :arrival(envelope) => @deliver(envelope)
    :tick => {
      @tick_leader()
      @plan(leader.tick, :tick)
    }
    :boot(id) => @boot(id)
  }
}

fn Cluster.deliver(edit self, envelope: Envelope) {
  proved require @is_sound(), @is_running(), @allows(envelope)
  claim @is_sound()

  if edit @machines[envelope.to] is :up(receiver) {
    replies = receiver.receive(@forecast, envelope)
    proof survives_arrival(old self, self, envelope, replies)
    @send(replies)
  }
}

fn Cluster.tick_leader(edit self) {
  proved require @is_sound(), @is_running()
  claim if succeeds { @is_sound() }

  if edit @machines[leader_id] is :up(head) {
    orders = head.tick(@forecast)
    proof survives_leading(old self, self, leader_id, none, orders)
    @send(orders)
  }
}

// Its messages that are already on their way still arrive.
fn Cluster.crash(edit self, id: NodeId, downtime: Duration) {
  proved require @is_sound(), @is_running()
  claim @is_sound() and @is_running()

  :up(victim) = @machines[id] else return
  @machines[id] = :down(victim.disk())
  proof survives_crash(old self, self, id)
  @crashes += 1
  @plan(downtime, :boot(id))
}

fn Cluster.boot(edit self, id: NodeId) {
  proved require @is_sound(), @is_running()
  claim @is_sound() and @is_running()

  :down(disk) = @machines[id] else panic("only a machine that's down is booted")
  (booted, envelopes) = Node.boot(@forecast, @policy, id, disk)
  @machines[id] = :up(booted)
  proof survives_leading(old self, self, id, none, envelopes)
  @send(envelopes)
}

// Nothing is assumed of the network but that it makes up no message.
fn Cluster.send(edit self, envelopes: [Envelope]) {
  proved require @is_sound(), every envelope in envelopes { @allows(envelope) }
  claim @is_sound()

  for envelope in envelopes {
    invariant @is_sound()

    for delay in @network.transmit(envelope) { @plan(delay, :arrival(envelope)) }
  }
}

fn Cluster.plan(edit self, delay: Duration, take event: Event) {
  proved require @is_sound(), @expects(event)
  claim @is_sound()

  @agenda.add(delay, event)
}

// None while its machine is down.
fn Cluster.leader(self) -> read Leader? {
  :up(head) = @machines[leader_id] else return none
  head.leader
}

// How many steps the leader knows to be completed, counting the release.
fn Cluster.completed(self) -> Int { @leader()?.completed() else 0 }

fn Cluster.outcome(self) -> Outcome? {
  claim if @is_sound() and result is some(outcome) {
    @job().ends_with(outcome.cloud, outcome.history)
  }

  claim if @is_sound() and result is none { @is_running() }

  head = try @leader()
  cloud = try head.cloud
  effort = Effort {
    elapsed: @agenda.now,
    traffic: @network.traffic,
    crashes: @crashes,
    restores: head.ledger.restores(),
  }

  Outcome { cloud, history: head.history(), effort }
}
