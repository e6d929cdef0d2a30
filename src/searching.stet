// How a node makes a step's searches among its own particles, and how much weight each one takes.
import ./particle { Particle }
import ./sea { Search }

// Makes the searches in turn, and returns the weight that each took.
pub fn search_all(searches: [Search], edit particles: List<Particle>) -> List<Int> {
  claim particles == (old particles).map(each => each.searched_by(searches))
  claim result == takings(old particles, searches)

  var taken = List<Int>()
  for turn, search in searches {
    invariant particles == (old particles).map(each => each.searched_by(searches[..turn]))
    invariant taken.size == turn and every earlier, weight in taken {
      weight == (old particles).sum(each => loss(each, searches, earlier))
    }

    taken.push(search_once(search, edit particles))
  }

  taken
}

fn search_once(search: Search, edit particles: List<Particle>) -> Int {
  claim particles == (old particles).map(each => each.searched(search))
  claim result == (old particles).sum(each => Int(each.weight) - each.searched(search).weight)

  var taken = 0
  for edit each in particles {
    searched = each.searched(search)
    taken += Int(each.weight) - searched.weight
    each = searched
  }

  taken
}

// The weight that each of a step's searches takes from these particles.
pub spec fn takings(particles: [Particle], searches: [Search]) -> [Int] {
  range_list(0, searches.size).map(turn => particles.sum(each => loss(each, searches, turn)))
}

// What one of those searches takes from a particle, once the ones before it have been made.
pub spec fn loss(drifter: Particle, searches: [Search], turn: Int) -> Int {
  if not (0 <= turn < searches.size) { return 0 }
  before = drifter.searched_by(searches[..turn])
  Int(before.weight) - before.searched(searches[turn]).weight
}

// Between them, a step's searches take just what the particles lose.
pub proof fn takes_what_is_lost(particles: [Particle], searches: [Search]) {
  decreases searches.size
  claim takings(particles, searches).sum()
      + particles.sum(each => each.searched_by(searches).weight)
    == particles.sum(each => each.weight)

  if searches.size == 0 { return }
  last = searches.size - 1
  takes_what_is_lost(particles, searches[..last])

  prove takings(particles, searches)[..last] == takings(particles, searches[..last])
}
