// When the simulated machines crash, and for how long.
import random
import ./quantities { Count, Steps }
import ./territories { NodeId }

pub type CrashCount = Int where 0 <= it <= 1_000_000_000

// A node crashes at some moment of the first try at a step. It's written as NODE@STEP.
pub data Crash { node: NodeId, step: Steps }

pub Crash is Shown {
  fn text(self) -> Text { "{@node}@{@step}" }
}

pub Crash is FromText {
  misfit = "must be NODE@STEP, as in 2@40"

  fn read(text: Str) -> Crash? {
    (node, step) = text.cut('@')
    Crash { node: try Size.of(try node.to_int()), step: try Steps.of(try (try step).to_int()) }
  }
}

pub type Schedule {
  nodes: Count,
  dice: random.Rng,
  waiting: List<Crash>,  // the latest first
  lit: List<Fuse> = [],
}

// A crash whose step has begun, and how many more events will come before it.
data Fuse { crash: Crash, events: Int }

// About how many events a step takes for each node, so that a crash can land in any of its rounds.
const events_per_node = 12

pub fn Schedule.new(crashes: [Crash], nodes: Count, take dice: random.Rng) -> Schedule {
  Schedule { nodes, dice, waiting: crashes.sorted_by(crash => -crash.step) }
}

pub fn Schedule.add_random(edit self, count: CrashCount, last_step: Steps) {
  for _ in 0..count {
    @waiting.push(Crash { node: @dice.below(@nodes), step: @dice.between(0, last_step) })
  }

  @waiting.sort_by(crash => -crash.step)
}

// Call it before each event, with the step that's under way. Returns the nodes that crash now. A
// fuse that outlasts its step goes off at once, so that no crash is missed at the end of a run.
pub fn Schedule.due(edit self, step: Int) -> List<NodeId> {
  while @waiting.last() is some(crash) and crash.step <= step {
    @lit.push(Fuse { crash, events: @dice.below(events_per_node * @nodes) })
    _ = @waiting.pop()
  }

  victims = @lit.filter(fuse => fuse.is_spent(step)).map(fuse => fuse.crash.node)
  @lit.retain(fuse => not fuse.is_spent(step))
  for edit fuse in @lit { fuse.events -= 1 }
  victims
}

// It may be over before anyone has noticed, or outlast the leader's patience.
pub fn Schedule.downtime(edit self) -> Duration { Duration.from_ms(@dice.between(1, 1000)) }

fn Fuse.is_spent(self, step: Int) -> Bool { @events == 0 or step > @crash.step }

test "a crash is read as NODE@STEP" {
  expect Crash.read("2@40") == Crash { node: 2, step: 40 }
  expect Crash.read(each("", "2", "2@", "@4", "-1@4", "1@-4", "1@2@3")) is none
}

test "each crash comes once, in its step or as that ends" (seed: Int) {
  crashes = [Crash { node: 1, step: 2 }, Crash { node: 0, step: 5 }]
  var schedule = Schedule.new(crashes, nodes: 2, random.new(seed)), seen = List<(NodeId, Int)>()
  for event in 0..80 {
    for node in schedule.due(step: event / 10) { seen.push((node, event)) }
  }

  expect seen is [(1, 20..=30), (0, 50..=60)]
}

test "a crashed node is back within a second" (seed: Int) {
  var schedule = Schedule.new([], nodes: 2, random.new(seed))
  expect 0s < schedule.downtime() <= 1s
}
