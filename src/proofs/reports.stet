// Why the right reports from every node add up to what the model has for the whole cloud.
part of reports

pub spec fn are_right(job: Job, layout: Layout, reports: [Report]) -> Bool {
  job.is_sound(layout)
    and reports.size == job.policy.nodes
    and every node, report in reports { is_right_report(layout, node, report) }
}

spec fn sends_to(report: Report, node: Int) -> Bool {
  report is :set_aside(receivers, _) and names(receivers, node)
}

spec fn taken_in(report: Report) -> [Int] {
  if report is :set_aside(_, taken) { taken } else { [] }
}

spec fn points_in(report: Report) -> [Point] {
  if report is :positions(points) { points } else { [] }
}

spec fn particles_in(report: Report) -> [Particle] {
  if report is :particles(particles) { particles } else { [] }
}

pub proof fn counts_all(
  job: Job,
  layout: Layout,
  reports: [Report],
  censuses: [Census],
  taken: List<Int>,
) {
  require taken == layout.taken()
  require are_right(job, layout, reports), censuses.size == reports.size
  require every node, census in censuses { reports[node] == :gathered(census) }
  claim if Entry.of(censuses, taken) returns entry { layout.is_counted_by(entry) }

  counts_fate(job, layout, censuses.map(census => Int(census.tally.afloat)), :afloat)
  counts_fate(job, layout, censuses.map(census => Int(census.tally.beached)), :beached)
  counts_fate(job, layout, censuses.map(census => Int(census.tally.out_of_area)), :out_of_area)
  adds_up(layout.moves, censuses.map(census => census.arrived), move => move.from != move.to)
  prove every node, census in censuses { census.tally.afloat == layout.loads()[node] } by {
    is_load(job, layout, node)
  }

  count_same(
    layout.moves,
    move => 0 <= move.to < censuses.size and move.from != move.to,
    move => move.from != move.to,
  )
}

proof fn counts_fate(job: Job, layout: Layout, counts: [Int], fate: particle.Fate) {
  require job.is_sound(layout), counts.size == job.policy.nodes
  require every node, count in counts {
    count == layout.share(node).count(each => each.fate == fate)
  }

  claim counts.sum() == layout.particles().count(each => each.fate == fate)

  adds_up(layout.moves, counts, move => move.particle.fate == fate)
}

// The particles that a node has afloat are all those in its rectangle.
proof fn is_load(job: Job, layout: Layout, node: Int) {
  require job.is_sound(layout), 0 <= node < job.policy.nodes
  claim layout.share(node).count(each => each.fate is :afloat) == layout.loads()[node]

  job.has_one_home(layout, node)
}

// Each particle is searched on just one node, so the nodes' takings add up to the whole cloud's.
pub proof fn weighs_all(job: Job, layout: Layout, reports: [Report]) {
  require are_right(job, layout, reports)
  claim if total_taken(reports) returns taken { taken == layout.taken() }

  if total_taken(reports) returns taken {
    prove every turn, weight in taken { weight == layout.taken()[turn] } by {
      weighs_one(job, layout, reports, turn)
    }
  }
}

proof fn weighs_one(job: Job, layout: Layout, reports: [Report], turn: Int) {
  require are_right(job, layout, reports), 0 <= turn < layout.searches.size
  require every report in reports { report is :set_aside(_, _) }
  claim reports.sum(report => taken_in(report).get(turn) else 0) == layout.taken()[turn]

  totals_up(
    layout,
    reports.map(report => taken_in(report).get(turn) else 0),
    each => loss(each, layout.searches, turn),
  )
}

pub proof fn surveys_all(job: Job, layout: Layout, reports: [Report]) {
  require are_right(job, layout, reports), every report in reports { report is :positions(_) }
  claim is_permutation(reports.flat_map(report => points_in(report)), layout.afloat())

  prove every node, report in reports {
    is_permutation(
      points_in(report),
      layout.moves
        .filter(move => move.to == node and move.particle.fate == :afloat)
        .map(move => move.particle.at),
    )
  } by {
    locates_share(layout.moves, node)
  }

  pools(
    layout.moves,
    reports.map(report => points_in(report)),
    move => move.particle.fate == :afloat,
    move => move.particle.at,
  )
  flat_map_same(
    reports,
    report => points_in(report),
    reports.map(report => points_in(report)),
    list => list,
  )
}

proof fn locates_share(moves: [Move], node: Int) {
  claim Layout { rectangles: [], moves }.share(node)
      .filter(each => each.fate == :afloat)
      .map(each => each.at)
    == moves
      .filter(move => move.to == node and move.particle.fate == :afloat)
      .map(move => move.particle.at)
}

proof fn collects_all(job: Job, layout: Layout, reports: [Report]) {
  require are_right(job, layout, reports), every report in reports { report is :particles(_) }
  claim is_permutation(reports.flat_map(report => particles_in(report)), layout.particles())

  pools(layout.moves, reports.map(report => particles_in(report)), _ => true, move => move.particle)
  flat_map_same(
    reports,
    report => particles_in(report),
    reports.map(report => particles_in(report)),
    list => list,
  )
  filter_all(layout.moves, move => 0 <= move.to < reports.size)
}

pub proof fn orders_gather(job: Job, layout: Layout, reports: [Report]) {
  require are_right(job, layout, reports)
  claim if gather_orders(reports) returns orders {
    orders.size == job.policy.nodes and every node, order in orders {
      order is :gather(senders) and are_senders(layout, node, senders)
    }
  }
}

pub proof fn ends_rightly(job: Job, entries: [Entry], reports: [Report]) {
  require job.has_history(entries),
    entries.size > job.forecast.steps,
    are_right(job, job.after(entries.size), reports)
  claim if whole_cloud(job.forecast, reports) returns cloud { job.ends_with(cloud, entries) }

  if whole_cloud(job.forecast, reports) returns cloud {
    collects_all(job, job.after(entries.size), reports)
    job.keeps_to_paths(job.forecast.steps)
    unfold job.ends_with(cloud, entries)
  }
}
