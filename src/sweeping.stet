// How a node makes a step's sweeps among its own particles, and how much weight each one takes.
import ./particle { Particle }
import ./sea { Sweep }

// Makes the sweeps in turn, and returns the weight that each took.
pub fn sweep_all(sweeps: [Sweep], edit particles: List<Particle>) -> List<Int> {
  claim particles == (old particles).map(each => each.swept_by(sweeps))
  claim result == takings(old particles, sweeps)

  var taken = List<Int>()
  for turn, sweep in sweeps {
    invariant particles == (old particles).map(each => each.swept_by(sweeps[..turn]))
    invariant taken.size == turn and every earlier, weight in taken {
      weight == (old particles).sum(each => loss(each, sweeps, earlier))
    }

    taken.push(sweep_once(sweep, edit particles))
  }

  taken
}

fn sweep_once(sweep: Sweep, edit particles: List<Particle>) -> Int {
  claim particles == (old particles).map(each => each.swept(sweep))
  claim result == (old particles).sum(each => Int(each.weight) - each.swept(sweep).weight)

  var taken = 0
  for edit each in particles {
    swept = each.swept(sweep)
    taken += Int(each.weight) - swept.weight
    each = swept
  }

  taken
}

// The weight that each of a step's sweeps takes from these particles.
pub spec fn takings(particles: [Particle], sweeps: [Sweep]) -> [Int] {
  range_list(0, sweeps.size).map(turn => particles.sum(each => loss(each, sweeps, turn)))
}

// What one of those sweeps takes from a particle, once the ones before it have been made.
pub spec fn loss(drifter: Particle, sweeps: [Sweep], turn: Int) -> Int {
  if not (0 <= turn < sweeps.size) { return 0 }
  before = drifter.swept_by(sweeps[..turn])
  Int(before.weight) - before.swept(sweeps[turn]).weight
}

// Between them, a step's sweeps take just what the particles lose.
pub proof fn takes_what_is_lost(particles: [Particle], sweeps: [Sweep]) {
  decreases sweeps.size
  claim takings(particles, sweeps).sum() + particles.sum(each => each.swept_by(sweeps).weight)
    == particles.sum(each => each.weight)

  if sweeps.size == 0 { return }
  last = sweeps.size - 1
  takes_what_is_lost(particles, sweeps[..last])

  prove takings(particles, sweeps)[..last] == takings(particles, sweeps[..last])
}
