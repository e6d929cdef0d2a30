import ./balance
import ./network { Percent }
import ./samples { on_one_machine, search_of, searched_whirlpool, whirlpool }
import ./sea { Sea }
import ./tally { Tally }
import ./worker { Worker }

type Nodes = Int where 1 <= it <= 9
type Loss = Int where 0 <= it <= 60
type Interval = Int where 1 <= it <= 20
type Crashes = Int where 0 <= it <= 12
type ShortRest = Int where 0 <= it <= 15
type Few = Int where 1 <= it <= 60

// A cluster and all that goes wrong in it, for a test to draw at random.
data Trial {
  nodes: Nodes,
  loss: Loss,
  repeats: Percent,
  late: Percent,
  random_crashes: Crashes,
  save_every: Interval,
  seed: Int,
}

fn Trial.policy(self, threshold: u8, rest: ShortRest = 0) -> Policy {
  Policy { nodes: @nodes, threshold, rest, save_every: @save_every }
}

fn Trial.faults(self) -> Faults {
  flaws = Flaws { loss: @loss, repeats: @repeats, late: @late }
  Faults { flaws, random_crashes: @random_crashes, seed: @seed }
}

fn whirlpool_forecast(particles: Few, seed: Int) -> Forecast {
  Forecast { sea: whirlpool(), particles, steps: 14, seed }
}

// Looks inside the nodes, and compares what they hold with what one machine would.
fn Cluster.expect_step(self, step: Int) {
  expected = on_one_machine(@forecast, step)
  entry = (@leader() else panic("the leader has just completed a step")).history()[step]
  expect entry.tally == Tally.of(expected)

  // A node may have crashed since it reported, and then its memory is gone.
  var workers = List<Worker>()
  for machine in @machines {
    :up(running) = machine else return
    workers.push(running.worker else return)
  }

  expect workers.flat_map(worker => worker.particles).sorted_by(drifter => drifter.id) == expected
  for id, worker in workers {
    home = worker.territories.rectangles[id]
    afloat = worker.particles.filter(drifter => drifter.is_afloat())
    expect afloat.all(drifter => home.has(drifter.at))
    expect (entry.recut?.loads.value else entry.loads)[id] == afloat.size
  }
}

// Works out the history from one machine's particles, given only the rectangles that were cut.
fn expect_history(forecast: Forecast, policy: Policy, entries: [Entry]) {
  var rectangles = history.territories_after([], forecast.sea.area(), policy.nodes).rectangles
  for step, entry in entries {
    afloat = on_one_machine(forecast, step).filter(drifter => drifter.is_afloat())
    expect entry.loads == rectangles.map(home => afloat.count(drifter => home.has(drifter.at)))
    if step > 0 {
      earlier = on_one_machine(forecast, step - 1)
      expect entry.passed == afloat.count(drifter => {
        not rectangles.any(home => home.has(drifter.at) and home.has(earlier[drifter.id].at))
      })
    }

    recut = entry.recut else continue
    expect entry.loads.any(
      load => 100 * load * policy.nodes > (100 + policy.threshold) * afloat.size
    )
    expect recut.loads.all(load => entry.loads.any(before => load < before))
    expect entry.moved == afloat.count(drifter => {
      not rectangles[recut.territories.owner(drifter.at)].has(drifter.at)
    })

    rectangles = recut.territories.rectangles
  }
}

// Works out which steps rest, and checks that each of the others has a recut just if one is due.
fn expect_rests(forecast: Forecast, policy: Policy, entries: [Entry]) {
  var rests_through = -1
  for step, entry in entries {
    afloat = on_one_machine(forecast, step).filter(each => each.is_afloat()).map(each => each.at)
    due = balance.Recut.plan(forecast.sea.area(), entry.loads, afloat, policy.threshold)
    expect entry.is_resting() == (step <= rests_through)
    expect entry.recut == if step <= rests_through { none } else { due }
    if entry.recut is not none { rests_through = step + policy.rest }
  }
}

// Runs a forecast, and checks it each time that a step is completed.
fn watched_run(forecast: Forecast, policy: Policy, faults: Faults = Faults {}) -> Outcome {
  var cluster = Cluster.new(forecast, policy, faults)
  loop {
    before = cluster.completed()
    cluster.next_event()
    if cluster.completed() == before + 1 { cluster.expect_step(before) }
    if cluster.outcome() is some(outcome) {
      expect outcome.cloud == on_one_machine(forecast, forecast.steps)
      expect outcome.history.size == forecast.steps + 1
      expect_history(forecast, policy, outcome.history)
      expect_rests(forecast, policy, outcome.history)
      return outcome
    }
  }
}

// Crashes the victims before each of the events that are left, in a copy of the run for each.
fn expect_survives(take undisturbed: Cluster, victims: [NodeId], downtime: Duration) {
  expected = watched_run(undisturbed.forecast, undisturbed.policy)
  expect expected.history[1..].any(entry => entry.recut is not none)

  while undisturbed.outcome() is none {
    var cluster = copy undisturbed
    for id in victims { cluster.crash(id, downtime) }
    while cluster.outcome() is none { cluster.next_event() }
    outcome = cluster.outcome() else panic("it has finished")
    expect outcome.cloud == expected.cloud and outcome.history == expected.history
    undisturbed.next_event()
  }
}

// Lets the leader's wait run out, which doubles it. All that it sends meanwhile is lost.
fn Cluster.time_out(edit self) {
  while @leader()?.round.number == 1 { @next_event() }
  epoch = @leader()?.ledger.epoch
  while @leader()?.ledger.epoch == epoch {
    if edit @machines[leader_id] is :up(head) { _ = head.tick(@forecast) }
  }
}

// Works out the weights from the paths on a sea with no searches, and shares no rule with the code.
// Returns each particle's last weight, and what each search of each step took.
fn weigh_by_hand(forecast: Forecast) -> (List<Int>, List<List<Int>>) {
  sea = forecast.sea
  unsearched = Forecast { ..forecast, sea: Sea { ..sea, searches: [] } }
  var weights = List.filled(forecast.particles, 1_000_000), taken = List<List<Int>>()
  var is_made = sea.searches.map(_ => false)
  for step in 0..=forecast.steps {
    taken.push([])
    for number, search in sea.searches {
      if is_made[number] or step * sea.step_s < search.hour * 3600 { continue }
      is_made[number] = true
      before = weights.sum()
      for drifter in on_one_machine(unsearched, step) {
        is_seen = drifter.fate != :out_of_area
          and search.west_m * 100 <= drifter.at.x < search.east_m * 100
          and search.south_m * 100 <= drifter.at.y < search.north_m * 100
        if is_seen and weights[drifter.id] > 0 {
          least = if search.detection < 100 { 1 } else { 0 }
          weights[drifter.id] = max(weights[drifter.id] * (100 - search.detection) / 100, least)
        }
      }

      taken[step].push(before - weights.sum())
    }
  }

  (weights, taken)
}

fn expect_weights(forecast: Forecast, outcome: Outcome) {
  weights = outcome.cloud.map(drifter => Int(drifter.weight))
  taken = outcome.history.map(entry => entry.taken)
  expect (weights, taken) == weigh_by_hand(forecast)
  expect weights.sum() + taken.sum(each => each.sum()) == forecast.particles * 1_000_000
}

// Sharing the work, with no faults.

test "any number of nodes agree with one machine at every step" (
  nodes: Nodes,
  particles: Few,
  threshold: u8,
  seed: Int,
) {
  _ = watched_run(whirlpool_forecast(particles, seed), Policy { nodes, threshold }, Faults { seed })
}

test "the sample run passes particles between nodes, and has all three fates" {
  history =
    run(whirlpool_forecast(60, seed: 1), Policy { nodes: 4, threshold: 20 }, Faults {}).history
  expect history[1..].sum(entry => entry.passed) > 60
  tally = history[14].tally
  expect tally.afloat > 0 and tally.beached > 0 and tally.out_of_area > 0
}

test "a forecast of no steps is just the release" {
  _ = watched_run(
    Forecast { ..whirlpool_forecast(10, seed: 1), steps: 0 },
    Policy { nodes: 3, threshold: 20 },
  )
}

test "recuts follow the cloud, and a higher threshold means fewer" {
  forecast = Forecast { ..whirlpool_forecast(1, seed: 1), particles: 400 }
  histories =
    [10, 60, 300].map(threshold => run(forecast, Policy { nodes: 4, threshold }, Faults {}).history)
  for entry in histories[0] {
    expect balance.imbalance(entry.recut?.loads.value else entry.loads) <= 10
  }

  recuts = histories.map(entries => entries.count(entry => entry.recut is not none))
  expect recuts[0] > recuts[1] > recuts[2] == 0
}

// Crashes and a bad network.

test "crashes and a bad network change neither the map nor the history" (trial: Trial) {
  forecast = whirlpool_forecast(25, trial.seed)
  policy = trial.policy(threshold: 40)
  outcome = watched_run(forecast, policy, trial.faults())
  expect outcome.history == run(forecast, policy, Faults {}).history
}

test "a sound network carries each message once" {
  forecast = Forecast { sea: samples.charted(["."]), particles: 1, steps: 200, seed: 1 }
  effort = run(forecast, Policy { nodes: 2, threshold: 100 }, Faults {}).effort

  // Each step has two rounds, and there are 21 saves, a first restore and a collect. Each round
  // has an order and a report, and the one particle takes a fetch and a parcel.
  expect effort.traffic == Traffic { sent: 2 * (2 * 201 + 21 + 2) + 2, lost: 0 }
  expect effort.restores == 0
}

test "the leader gives up on a network that loses everything" {
  dead = Faults { flaws: Flaws { loss: 100 } }
  forecast = whirlpool_forecast(5, seed: 1)
  expect run(forecast, Policy { nodes: 2, threshold: 20 }, dead) fails leader.GaveUp {}
  _ = watched_run(forecast, Policy { nodes: 1, threshold: 20 }, dead)
}

test "heavy loss sends the nodes back to saved steps, and they still finish" {
  faults = Faults { flaws: Flaws { loss: each(30, 85) } }
  policy = Policy { nodes: 3, threshold: 20, save_every: 4 }
  expect watched_run(whirlpool_forecast(25, seed: 1), policy, faults).effort.restores > 0
}

test "any nodes may crash at any moment, briefly or for long" {
  victims: List<NodeId> = each([0], [1], [2], [1, 2], [0, 1, 2])
  forecast = Forecast { ..whirlpool_forecast(20, seed: 1), steps: 4 }
  policy = Policy { nodes: 3, threshold: 10, save_every: 2 }
  expect_survives(Cluster.new(forecast, policy, Faults {}), victims, downtime: each(1ms, 900ms))
}

test "no crash is left to the leader's wait, which may be longer than the hour that it allows" {
  victims: List<NodeId> = each([1], [2], [1, 2])
  forecast = Forecast { ..whirlpool_forecast(20, seed: 1), steps: 4 }
  policy = Policy { nodes: 3, threshold: 10, save_every: 100 }
  var cluster = Cluster.new(forecast, policy, Faults {})
  while cluster.completed() < 2 { cluster.next_event() }  // The last save is behind it.
  for _ in 0..14 { cluster.time_out() }  // 400 ms, doubled 14 times, is 109 minutes.
  expect_survives(cluster, victims, downtime: each(1ms, 900ms))
}

test "a crash in every step, on a lossy network, costs only time" {
  pond = Sea { ..samples.charted(["."]), step_s: 1, turbulence: 5 }
  forecast = Forecast { sea: pond, particles: 30, steps: 300, seed: 1 }
  policy = Policy { nodes: 3, threshold: 50, save_every: 1000 }
  crashes = List.filled_by(forecast.steps, step => Crash { node: 1 + step % 2, step })
  outcome = run(forecast, policy, Faults { flaws: Flaws { loss: 30 }, crashes })
  expect outcome.cloud == on_one_machine(forecast, forecast.steps)
  expect outcome.history == run(forecast, policy, Faults {}).history
}

test "a crash costs only the steps since the last save" {
  faults = Faults { crashes: [Crash { node: each(0, 1), step: 11 }] }
  policy = Policy { nodes: 2, threshold: 20, save_every: 4 }
  var cluster = Cluster.new(whirlpool_forecast(20, seed: 1), policy, faults)
  while cluster.leader()?.ledger.epoch != 2 { cluster.next_event() }
  expect cluster.completed() == 9  // the release, and steps 1 to 8
}

test "a crash of a node that's already down does nothing" {
  forecast = whirlpool_forecast(5, seed: 1)
  var cluster = Cluster.new(forecast, Policy { nodes: 2, threshold: 20 }, Faults {})
  cluster.crash(1, downtime: 50ms)
  cluster.crash(1, downtime: 1ms)
  while cluster.machines[1] is :down(_) { cluster.next_event() }
  expect cluster.agenda.now == 50ms and cluster.crashes == 1
}

// The network holds a message up for seconds at most. This one never forgets any, and is keenest to
// replay them to a node that has just lost its memory.
test "any old message may come again at any time, even just after a crash" (seed: Int) {
  forecast = Forecast { ..whirlpool_forecast(12, seed), steps: 6 }
  policy = Policy { nodes: 3, threshold: 20, save_every: 2 }
  var cluster = Cluster.new(forecast, policy, Faults { seed })
  var dice = random.new(seed), past = List<Envelope>(), crashes_left = 4
  while cluster.outcome() is none {
    event = cluster.agenda.next() else panic("there's always another tick")
    cluster.handle(event)
    match event {
      :arrival(envelope) => past.push(envelope)
      :boot(id) => for envelope in past {
        if envelope.to == id { cluster.handle(:arrival(envelope)) }
      }
      :tick => {}
    }

    if dice.choice(past) is some(envelope) { cluster.handle(:arrival(envelope)) }
    if crashes_left > 0 and dice.below(70) == 0 {
      cluster.crash(dice.below(3), downtime: 1ms)
      crashes_left -= 1
    }
  }

  outcome = cluster.outcome() else panic("it has finished")
  expect outcome.cloud == on_one_machine(forecast, forecast.steps)
  expect outcome.history == run(forecast, policy, Faults {}).history
}

// Searches and their weights.

test "each search counts once, whatever the nodes and the faults, and changes only weights" (
  trial: Trial,
) {
  forecast = Forecast { ..whirlpool_forecast(25, trial.seed), sea: searched_whirlpool() }
  policy = trial.policy(threshold: 40)
  outcome = watched_run(forecast, policy, trial.faults())
  expect_weights(forecast, outcome)

  plain = run(Forecast { ..forecast, sea: Sea { ..forecast.sea, searches: [] } }, policy, Faults {})
  expect outcome.history.map(entry => Entry { ..entry, taken: [] }) == plain.history
  expect outcome.cloud.map(drifter => (drifter.at, drifter.fate))
    == plain.cloud.map(drifter => (drifter.at, drifter.fate))
}

test "the sample's searches all take some weight, and the last finds particles of every fate" {
  forecast = Forecast { ..whirlpool_forecast(60, seed: 1), sea: searched_whirlpool() }
  history = run(forecast, Policy { nodes: 4, threshold: 20 }, Faults {}).history
  expect history.flat_map(entry => entry.taken).map(weight => weight > 0) == [true; 5]
  tally = history[13].tally
  expect tally.afloat > 0 and tally.beached > 0 and tally.out_of_area > 0
}

test "weights that searches have worn down to 1 are still one machine's" (nodes: Nodes, seed: Int) {
  sea = searched_whirlpool()
  wearing = List.filled(4, search_of((0, 0, 90_000, 90_000), detection: 99, hour: 0))
  forecast = Forecast {
    ..whirlpool_forecast(25, seed),
    sea: Sea { ..sea, searches: sea.searches + wearing },
  }

  faults = Faults { flaws: Flaws { loss: 20 }, random_crashes: 2, seed }
  outcome = run(forecast, Policy { nodes, threshold: 40 }, faults)
  expect_weights(forecast, outcome)
  expect outcome.cloud.all(drifter => drifter.weight <= 1)
}

test "a crash at any moment neither repeats a search nor skips one" {
  victims: List<NodeId> = each([0], [1], [0, 1, 2])
  forecast = Forecast { sea: searched_whirlpool(), particles: 20, steps: 4, seed: 1 }
  policy = Policy { nodes: 3, threshold: 10, save_every: 3 }
  expect_weights(forecast, run(forecast, policy, Faults {}))
  expect_survives(Cluster.new(forecast, policy, Faults {}), victims, downtime: 1ms)
}

// Rests between recuts.

test "rests keep recuts apart, whatever the nodes and the faults, and change no path or weight" (
  trial: Trial,
  threshold: u8,
  rest: ShortRest,
) {
  forecast = Forecast { ..whirlpool_forecast(25, trial.seed), sea: searched_whirlpool() }
  policy = trial.policy(threshold, rest)
  outcome = watched_run(forecast, policy, trial.faults())
  expect_weights(forecast, outcome)
  expect outcome.history == run(forecast, policy, Faults {}).history
}

// Saves come at a recut, within a rest and at its end.
test "a crash at any moment neither shortens a rest nor lengthens it" {
  victims: List<NodeId> = each([0], [1], [0, 1, 2])
  forecast = Forecast { ..whirlpool_forecast(20, seed: 1), steps: 5 }
  policy = Policy { nodes: 3, threshold: 10, rest: 3, save_every: each(2, 3) }
  expect_survives(Cluster.new(forecast, policy, Faults {}), victims, downtime: 1ms)
}
