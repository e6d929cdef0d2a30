// Why a worker that's given the right messages keeps to the model.
part of worker

// The outbox has the leavers of the round in which it's to be fetched.
spec fn Worker.has_right_outbox(self) -> Bool {
  outbox = @outbox else return true
  layout = layout_in(@job, outbox.round)
  @territories.rectangles == layout.rectangles
    and is_permutation(outbox.leavers, leaving(layout, @id))
}

spec fn leaving(layout: Layout, node: Int) -> [Particle] {
  layout.moves.filter(move => move.from == node and move.to != node).map(move => move.particle)
}

// Whether a node has all of its share but what the awaited nodes have for it.
spec fn is_gathering(
  layout: Layout,
  node: Int,
  particles: [Particle],
  awaited: [Int],
  arrived: Int,
) -> Bool {
  not names(awaited, node)
    and is_permutation(
      particles,
      layout.moves
        .filter(move => move.to == node and not names(awaited, move.from))
        .map(move => move.particle),
    )
    and arrived == layout.moves.count(
      move => move.to == node and move.from != node and not names(awaited, move.from)
    )
}

// Whether it has what it needs to carry out this round's order.
spec fn Worker.can_begin(self, order: Order) -> Bool {
  layout = layout_in(@job, @round)
  is_as_before = @territories.rectangles == layout.rectangles and @has_right_outbox()
  @id < @job.policy.nodes and is_right_order(@job, @round, @id, order) and match order {
    :restore(_, _) => true
    :release(_) => is_as_before
      and @particles == []
      and layout.unsearched(@id) == @job.released_by(@id, @job.forecast.particles)
    :advance(_) => is_as_before
      and is_permutation(@particles.map(each => each.later(@job.forecast)), layout.unsearched(@id))
    :adopt(_) => is_permutation(@particles, layout.brought_by(@id)) and layout.searches == []
    :gather(_) => is_as_before and is_permutation(@particles, layout.between(@id, @id))
    :save(_, _) | :survey | :collect =>
      is_as_before and is_permutation(@particles, layout.share(@id))
  }
}

// Whether its particles have moved, and these are the searches that are left to make.
spec fn Worker.can_search(self, searches: [Search]) -> Bool {
  layout = layout_in(@job, @round)
  @id < @job.policy.nodes
    and @round.number >= 1
    and stage_of(@job, @round).act is :moving
    and @territories.rectangles == layout.rectangles
    and searches == layout.searches
    and is_permutation(@particles, layout.unsearched(@id))
}

// Whether its particles have moved, or its rectangle has, and none has been set aside yet.
spec fn Worker.has_moved(self, taken: [Int]) -> Bool {
  @id < @job.policy.nodes
    and @round.number >= 1
    and stage_of(@job, @round).act is :moving | :adopting
    and @territories.rectangles == layout_in(@job, @round).rectangles
    and is_permutation(@particles, layout_in(@job, @round).brought_by(@id))
    and taken == layout_in(@job, @round).taken_by(@id)
}

spec fn Worker.can_gather(self, awaited: [Int], arrived: Int) -> Bool {
  @round.number >= 1
    and stage_of(@job, @round).act is :gathering | :regathering
    and @territories.rectangles == layout_in(@job, @round).rectangles
    and @has_right_outbox()
    and is_gathering(layout_in(@job, @round), @id, @particles, awaited, arrived)
}

proof fn prepares(worker: Worker, order: Order) {
  require worker.can_begin(order)

  spec layout = layout_in(worker.job, worker.round)
  claim layout.rectangles.size == worker.job.policy.nodes
  claim if order is :restore(completed, _) { layout == worker.job.after(completed) }
  claim if order is :save(completed, _) { layout == worker.job.after(completed) }
  claim if order is :gather(senders) { worker.can_gather(senders, 0) }
  claim if order is :survey {
    is_permutation(
      worker.particles.filter(each => each.is_afloat()).map(each => each.at),
      layout.share(worker.id).filter(each => each.fate == :afloat).map(each => each.at),
    )
  }

  keeps_to_model(worker.job, worker.round)
}

proof fn starts_round(worker: Worker, round: Round, order: Order) {
  require worker.id < worker.job.policy.nodes, is_right_order(worker.job, round, worker.id, order)
  require order is :restore(_, _)
    or (worker.is_right() and round.follows(worker.round) and worker.has_reported())
  claim Worker { ..worker, round }.can_begin(order)

  if order is :restore(_, _) { return }
  job = worker.job
  step = stage_of(job, round).completed
  unfold worker.is_right()
  takes_up(job, worker.round, round)
  keeps_to_model(job, round)
  job.steps_from_shares(step, worker.id)
  job.recuts_from_shares(layout_in(job, worker.round), worker.id)
}

proof fn picks_parcel(worker: Worker, outbox: Outbox, to: Int) {
  require worker.is_right(), worker.outbox == outbox

  spec job = worker.job
  spec from = worker.id
  spec leavers = outbox.leavers
  spec layout = layout_in(job, outbox.round)
  claim worker.territories.rectangles == layout.rectangles
  claim if from != to and 0 <= to < layout.rectangles.size {
    is_permutation(
      leavers.filter(each => layout.rectangles[to].has(each.at)),
      layout.between(from, to),
    )
  }

  keeps_to_model(job, outbox.round)
  if from == to or not (0 <= to < layout.rectangles.size) { return }
  home = layout.rectangles[to]
  narrows(
    layout,
    leavers,
    move => move.from == from and move.to != from,
    each => home.has(each.at),
    move => move.from == from and move.to == to,
  )
}

proof fn adds_parcel(
  layout: Layout,
  node: Int,
  particles: [Particle],
  awaited: [Int],
  arrived: Int,
  from: Int,
  parcel: [Particle],
) {
  require is_gathering(layout, node, particles, awaited, arrived), names(awaited, from)
  require is_permutation(parcel, layout.between(from, node))
  claim is_gathering(
    layout,
    node,
    particles + parcel,
    awaited.filter(sender => sender != from),
    arrived + parcel.size,
  )

  rest = awaited.filter(sender => sender != from)
  prove every move in layout.moves {
    names(rest, move.from) == (names(awaited, move.from) and move.from != from)
  }

  joins(
    layout.moves,
    move => move.particle,
    move => move.to == node and not names(awaited, move.from),
    move => move.from == from and move.to == node,
    move => move.to == node and not names(rest, move.from),
  )
}

proof fn ends_gathering(layout: Layout, node: Int, particles: [Particle], arrived: Int) {
  claim if is_gathering(layout, node, particles, [], arrived) {
    is_permutation(particles, layout.share(node))
      and arrived == layout.moves.count(move => move.to == node and move.from != node)
  }
}

// The order in which a node holds its particles doesn't change what the searches do.
proof fn searches_its_own(job: Job, layout: Layout, node: Int, particles: [Particle]) {
  require job.is_sound(layout), is_permutation(particles, layout.unsearched(node))
  claim is_permutation(
    particles.map(each => each.searched_by(layout.searches)),
    layout.brought_by(node),
  )
  claim takings(particles, layout.searches) == layout.taken_by(node)

  prove layout.unsearched(node).map(each => each.searched_by(layout.searches))
    == layout.brought_by(node)
}

// Those that are afloat outside a node's rectangle are just the ones that the model hands over.
proof fn sorts_out(job: Job, layout: Layout, node: Int, particles: [Particle]) {
  require job.is_sound(layout),
    0 <= node < job.policy.nodes,
    is_permutation(particles, layout.brought_by(node))

  spec home = layout.rectangles[node]
  claim is_permutation(
    particles.filter(each => not (each.fate == :afloat and not home.has(each.at))),
    layout.between(node, node),
  )
  claim is_permutation(
    particles.filter(each => each.fate == :afloat and not home.has(each.at)),
    leaving(layout, node),
  )

  own = layout.rectangles[node]
  narrows(
    layout,
    particles,
    move => move.from == node,
    each => not (each.fate == :afloat and not own.has(each.at)),
    move => move.from == node and move.to == node,
  )
  narrows(
    layout,
    particles,
    move => move.from == node,
    each => each.fate == :afloat and not own.has(each.at),
    move => move.from == node and move.to != node,
  )
}

proof fn names_receivers(
  job: Job,
  layout: Layout,
  node: Int,
  leavers: [Particle],
  receivers: List<NodeId>,
  taken: List<Int>,
) {
  require job.is_sound(layout), is_permutation(leavers, leaving(layout, node))
  require taken == layout.taken_by(node)
  require every each in leavers {
    any owner in receivers {
      owner < layout.rectangles.size and layout.rectangles[owner].has(each.at)
    }
  }

  require every owner in receivers {
    owner < layout.rectangles.size and any each in leavers { layout.rectangles[owner].has(each.at) }
  }

  claim is_right_report(layout, node, :set_aside(receivers, taken))
}

// A node's ids are as far apart as there are nodes.
proof fn releases_next(job: Job, node: Int, id: Int) {
  require 0 <= id < job.forecast.particles, id % job.policy.nodes == node
  claim every end in id + 1..=id + job.policy.nodes {
    job.released_by(node, end) == job.released_by(node, id) + [start(job.forecast, id)]
  }

  prove every end in id + 1..=id + job.policy.nodes {
    range_list(0, end).filter(each => each % job.policy.nodes == node)
      == range_list(0, id).filter(each => each % job.policy.nodes == node) + [id]
  }
}

proof fn has_afloat(job: Job, layout: Layout, node: Int, particles: [Particle]) {
  require job.is_sound(layout),
    0 <= node < job.policy.nodes,
    is_permutation(particles, layout.share(node))
  claim is_permutation(
    particles.filter(each => each.fate == :afloat),
    afloat_in(layout.rectangles[node], layout.particles()),
  )

  home = layout.rectangles[node]
  filter_all(layout.moves, _ => true)
  narrows(
    layout,
    particles,
    move => move.to == node,
    each => each.fate == :afloat,
    move => move.to == node and move.particle.fate == :afloat,
  )
  narrows(
    layout,
    layout.particles(),
    _ => true,
    each => each.fate == :afloat and home.has(each.at),
    move => move.to == node and move.particle.fate == :afloat,
  )
}
