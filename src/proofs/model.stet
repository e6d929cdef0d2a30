// Why the model keeps every particle on its path.
part of model

proof fn advance_is_sound(job: Job, before: Layout, step: Int) {
  require step >= 0, job.is_sound(before), step == 0 or job.is_at(before, step - 1)
  claim job.is_sound(job.advanced(before, step)) and job.is_at(job.advanced(before, step), step)
}

proof fn recut_is_sound(job: Job, moved: Layout, step: Int) {
  require job.is_sound(moved), job.is_at(moved, step)
  claim job.is_sound(job.recut(moved)) and job.is_at(job.recut(moved), step)

  unfold job.recut(moved)
}

// A step begins with what each node was left with.
pub proof fn Job.steps_from_shares(self, step: Int, node: Int) {
  require step >= 0
  claim @moved(step).rectangles == @after(step).rectangles
  claim if step == 0 { @after(step).share(node) == [] }
  claim @moved(step).unsearched(node)
    == if step == 0 {
      @released_by(node, @forecast.particles)
    } else {
      @after(step).share(node).map(each => each.later(@forecast))
    }

  before = @after(step)
  searches = @forecast.sea.due_in(step)
  if step == 0 {
    releases_by_id(self, before.rectangles, searches, node, @forecast.particles)
  } else {
    advances_shares(@forecast, before.rectangles, searches, before.moves, node)
  }
}

// The particles that a node releases, of those whose ids are below `end`.
pub spec fn Job.released_by(self, node: Int, end: Int) -> [Particle] {
  range_list(0, end).filter(id => id % @policy.nodes == node).map(id => start(@forecast, id))
}

proof fn releases_by_id(
  job: Job,
  rectangles: [Rectangle],
  searches: [Search],
  node: Int,
  end: Int,
) {
  require 0 <= end <= job.forecast.particles
  decreases end

  spec moves = range_list(0, end)
    .map(id => hand_over(rectangles, start(job.forecast, id), searches, id % job.policy.nodes))
  claim Layout { rectangles, moves }.unsearched(node) == job.released_by(node, end)

  if end > 0 { releases_by_id(job, rectangles, searches, node, end - 1) }
}

proof fn advances_shares(
  forecast: Forecast,
  rectangles: [Rectangle],
  searches: [Search],
  earlier: [Move],
  node: Int,
) {
  spec moves =
    earlier.map(move => hand_over(rectangles, move.particle.later(forecast), searches, move.to))
  claim Layout { rectangles, moves }.unsearched(node)
    == Layout { rectangles, moves: earlier }.share(node).map(each => each.later(forecast))
}

// A recut begins with the share that each node had after the step's move.
pub proof fn Job.recuts_from_shares(self, moved: Layout, node: Int) {
  claim @recut(moved).brought_by(node) == moved.share(node)

  recuts_shares(@recut(moved).rectangles, moved.moves, node)
}

proof fn recuts_shares(rectangles: [Rectangle], earlier: [Move], node: Int) {
  spec moves = earlier.map(move => hand_over(rectangles, move.particle, [], move.to))
  claim Layout { rectangles, moves }.brought_by(node)
    == Layout { rectangles, moves: earlier }.share(node)
}

// A particle that's afloat goes to a node just when it's in that node's rectangle.
pub proof fn Job.has_one_home(self, layout: Layout, node: Int) {
  require @is_sound(layout), 0 <= node < @policy.nodes
  claim every move in layout.moves {
    if move.particle.fate == :afloat {
      layout.rectangles[node].has(move.particle.at) == (move.to == node)
    }
  }
}

// Filtering some of the particles again is the same as choosing fewer.
pub proof fn narrows(
  layout: Layout,
  particles: [Particle],
  had: fn(Move) -> Bool,
  keeps: fn(Particle) -> Bool,
  has: fn(Move) -> Bool,
) {
  require is_permutation(particles, layout.moves.filter(had).map(move => move.particle))
  require every move in layout.moves { has(move) == (had(move) and keeps(move.particle)) }
  claim is_permutation(particles.filter(keeps), layout.moves.filter(has).map(move => move.particle))

  filters_twice(layout.moves, had, keeps, has)
}

proof fn filters_twice(
  moves: [Move],
  had: fn(Move) -> Bool,
  keeps: fn(Particle) -> Bool,
  has: fn(Move) -> Bool,
) {
  require every move in moves { has(move) == (had(move) and keeps(move.particle)) }
  claim moves.filter(had).map(move => move.particle).filter(keeps)
    == moves.filter(has).map(move => move.particle)
}

// Two choices that don't overlap add up to the choice of both.
pub proof fn joins<T: Exact>(
  moves: [Move],
  of: fn(Move) -> T,
  one: fn(Move) -> Bool,
  other: fn(Move) -> Bool,
  both: fn(Move) -> Bool,
) {
  require every move in moves { Int(both(move)) == Int(one(move)) + Int(other(move)) }
  claim moves.count(both) == moves.count(one) + moves.count(other)
  claim is_permutation(
    moves.filter(one).map(of) + moves.filter(other).map(of),
    moves.filter(both).map(of),
  )

  if moves.last() is some(last) {
    rest = moves[..moves.size - 1]
    joins(rest, of, one, other, both)
    prove moves.filter(one).map(of)
      == rest.filter(one).map(of) + if one(last) { [of(last)] } else { [] }
    prove moves.filter(other).map(of)
      == rest.filter(other).map(of) + if other(last) { [of(last)] } else { [] }
    prove moves.filter(both).map(of)
      == rest.filter(both).map(of) + if both(last) { [of(last)] } else { [] }
  }
}

// The nodes' counts add up to the whole.
pub proof fn adds_up(moves: [Move], counts: [Int], is_chosen: fn(Move) -> Bool) {
  require every node, count in counts {
    count == moves.count(move => move.to == node and is_chosen(move))
  }

  decreases counts.size
  claim counts.sum() == moves.count(move => 0 <= move.to < counts.size and is_chosen(move))

  if counts.size == 0 { return }
  last = counts.size - 1
  adds_up(moves, counts[..last], is_chosen)
}

// The nodes' lists, put together, are the whole list in some order.
pub proof fn pools<T: Exact>(
  moves: [Move],
  parts: [List<T>],
  is_chosen: fn(Move) -> Bool,
  of: fn(Move) -> T,
) {
  require every node, list in parts {
    is_permutation(list, moves.filter(move => move.to == node and is_chosen(move)).map(of))
  }

  decreases parts.size
  claim is_permutation(
    parts.flat_map(list => list),
    moves.filter(move => 0 <= move.to < parts.size and is_chosen(move)).map(of),
  )

  if parts.size == 0 { return }
  last = parts.size - 1
  pools(moves, parts[..last], is_chosen, of)
  joins(
    moves,
    of,
    move => 0 <= move.to < last and is_chosen(move),
    move => move.to == last and is_chosen(move),
    move => 0 <= move.to < parts.size and is_chosen(move),
  )
}

// The nodes' sums over the particles that they had before the searches add up to the whole sum.
pub proof fn totals_up(layout: Layout, sums: [Int], of: fn(Particle) -> Int) {
  require every node, sum in sums { sum == layout.unsearched(node).sum(of) }
  decreases sums.size
  claim sums.sum()
    == layout.moves.sum(move => if 0 <= move.from < sums.size { of(move.unsearched) } else { 0 })

  if sums.size == 0 { return }
  totals_up(layout, sums[..sums.size - 1], of)
}

pub proof fn Job.recuts_in_place(self, moved: Layout) {
  claim @recut(moved).afloat() == moved.afloat()
  claim @recut(moved).rectangles == bisection(@forecast.sea.area(), @policy.nodes, moved.afloat())

  keeps_afloat(@recut(moved).rectangles, moved.moves)
}

proof fn keeps_afloat(rectangles: [Rectangle], earlier: [Move]) {
  spec moves = earlier.map(move => hand_over(rectangles, move.particle, [], move.to))
  claim Layout { rectangles, moves }.afloat() == Layout { rectangles, moves: earlier }.afloat()
}

pub proof fn Job.loads_add_up(self, layout: Layout) {
  require @is_sound(layout)
  claim layout.loads().sum() == layout.particles().count(each => each.fate is :afloat)

  prove every node, load in layout.loads() {
    load == layout.moves.count(move => move.to == node and move.particle.fate == :afloat)
  } by {
    @has_one_home(layout, node)
  }

  adds_up(layout.moves, layout.loads(), move => move.particle.fate == :afloat)
}
