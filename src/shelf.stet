// What every node keeps on its disk: the last epoch that it joined, and its particles at the saved
// steps. A save is named by how many steps were completed, counting the release, so 0 is the empty
// start.
import ./model { Job }
import ./particle { Particle }

pub type Shelf {
  pub readonly epoch: Int = 0,
  saves: Map<Int, List<Particle>> = Map.of_pairs([(0, List<Particle>())]),
}

pub spec fn Shelf.saved(self, completed: Int) -> [Particle]? { @saves.get(completed) }

pub spec fn Shelf.has(self, completed: Int) -> Bool { @saves.has(completed) }

pub spec fn Shelf.has_saves_of(self, other: Shelf) -> Bool { identical(@saves, other.saves) }

// Whether each save holds just what this node should have had at that step.
pub spec fn Shelf.is_right(self, job: Job, node: Int) -> Bool {
  every completed: Int {
    if @saved(completed) is some(particles) {
      is_permutation(particles, job.after(completed).share(node))
    }
  }
}

pub fn Shelf.new() -> Shelf {
  claim result.epoch == 0
  claim every completed: Int {
    result.saved(completed) == if completed == 0 { some([]) } else { none }
  }

  Shelf {}
}

// Returns false if the node has been in this epoch or a later one. Were it to join an epoch again
// after a crash, a late copy of an old order could make it save over a newer step.
pub fn Shelf.join(edit self, epoch: Int) -> Bool {
  claim result == (epoch > old @epoch) and @epoch == max(epoch, old @epoch)
  claim @has_saves_of(old self)

  if epoch <= @epoch { return false }
  @epoch = epoch
  true
}

// The save to `keep` is the last that every node finished. It's needed until they all finish this.
pub fn Shelf.save(edit self, completed: Int, particles: [Particle], keep: Int) {
  claim @saved(completed) == some(particles) and @epoch == old @epoch
  claim every other: Int {
    if other != completed {
      @saved(other) == if other == keep { (old self).saved(keep) } else { none }
    }
  }

  @saves.retain((each, _) => each == keep)
  @saves[completed] = particles
}

pub fn Shelf.load(self, completed: Int) -> List<Particle> {
  proved require @has(completed)
  claim @saved(completed) == some(result)

  @saves.get(completed) else panic("the leader only restores a step that every node has saved")
}

test "an epoch is joined once, and never after a later one" {
  var shelf = Shelf.new()
  expect [1, 1, 3, 2, 3, 4].map(epoch => shelf.join(epoch))
    == [true, false, true, false, false, true]
}

test "only the new save and the one to keep are left" {
  var shelf = Shelf.new()
  shelf.save(1, [], keep: 0)
  shelf.save(11, [], keep: 1)
  expect shelf.saves.keys() == [1, 11]
}
