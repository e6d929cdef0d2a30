import ./samples { on_one_machine, whirlpool }
import ./tally { Tally }

type Nodes = Int where 1 <= it <= 9
type Few = Int where 1 <= it <= 60

fn whirlpool_search(particles: Few, seed: Int) -> Search {
  Search { sea: whirlpool(), particles, steps: 14, seed }
}

fn Cluster.completed(self) -> Int { @nodes[leader_id].leader?.history.size else 0 }

// Looks inside the nodes, and compares what they hold with what one machine would.
fn Cluster.expect_step(self, step: Int) {
  expected = on_one_machine(@search, step)
  held = @nodes.flat_map(node => node.worker.particles)
  expect held.sorted_by(drifter => drifter.id) == expected

  entry = (@nodes[leader_id].leader else panic("node 0 leads")).history[step]
  expect entry.tally == Tally.of(expected)
  for id, node in @nodes {
    home = node.worker.territories.rectangles[id]
    afloat = node.worker.particles.filter(drifter => drifter.is_afloat())
    expect afloat.all(drifter => home.has(drifter.at))
    expect entry.loads[id] == afloat.size
  }
}

// Runs a search, and checks it each time that a step is completed.
fn watched_run(search: Search, policy: Policy, seed: Int) -> Outcome {
  var cluster = Cluster.new(search, policy, seed)
  loop {
    before = cluster.completed()
    cluster.next_event()
    if cluster.completed() == before + 1 { cluster.expect_step(before) }
    if cluster.outcome() is some(outcome) {
      expect outcome.cloud == on_one_machine(search, search.steps)
      expect outcome.history.size == search.steps + 1
      return outcome
    }
  }
}

test "any number of nodes agree with one machine at every step" (
  nodes: Nodes,
  particles: Few,
  seed: Int,
) {
  _ = watched_run(whirlpool_search(particles, seed), Policy { nodes }, seed)
}

test "the sample search passes particles between nodes, and has all three fates" {
  history = run(whirlpool_search(60, seed: 1), Policy { nodes: 4 }, seed: 1).history
  expect history[1..].sum(entry => entry.passed) > 60
  tally = history[14].tally
  expect tally.afloat > 0 and tally.beached > 0 and tally.out_of_area > 0
}

test "a search of no steps is just the release" {
  _ = watched_run(Search { ..whirlpool_search(10, seed: 1), steps: 0 }, Policy { nodes: 3 }, 1)
}
