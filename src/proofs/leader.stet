// Why the leader, given the right reports, keeps to the model.
part of leader

spec fn are_right(job: Job, layout: Layout, reports: [Report]) -> Bool {
  job.is_sound(layout)
    and reports.size == job.policy.nodes
    and every node, report in reports { is_right_report(layout, node, report) }
}

spec fn sends_to(report: Report, node: Int) -> Bool {
  report is :set_aside(receivers) and names(receivers, node)
}

spec fn points_in(report: Report) -> [Point] {
  if report is :positions(points) { points } else { [] }
}

spec fn particles_in(report: Report) -> [Particle] {
  if report is :particles(particles) { particles } else { [] }
}

pub proof fn counts_all(job: Job, layout: Layout, reports: [Report], censuses: [Census]) {
  require are_right(job, layout, reports), censuses.size == reports.size
  require every node, census in censuses { reports[node] == :gathered(census) }
  claim if Entry.of(censuses) returns entry { layout.is_counted_by(entry) }

  counts_fate(job, layout, censuses.map(census => Int(census.tally.afloat)), :afloat)
  counts_fate(job, layout, censuses.map(census => Int(census.tally.beached)), :beached)
  counts_fate(job, layout, censuses.map(census => Int(census.tally.out_of_area)), :out_of_area)
  adds_up(layout.moves, censuses.map(census => census.arrived), move => move.from != move.to)
  prove every node, census in censuses { census.tally.afloat == layout.loads()[node] } by {
    is_load(job, layout, node)
  }

  count_same(
    layout.moves,
    move => 0 <= move.to < censuses.size and move.from != move.to,
    move => move.from != move.to,
  )
}

proof fn counts_fate(job: Job, layout: Layout, counts: [Int], fate: particle.Fate) {
  require job.is_sound(layout), counts.size == job.policy.nodes
  require every node, count in counts {
    count == layout.share(node).count(each => each.fate == fate)
  }

  claim counts.sum() == layout.particles().count(each => each.fate == fate)

  adds_up(layout.moves, counts, move => move.particle.fate == fate)
}

// The particles that a node has afloat are all those in its rectangle.
proof fn is_load(job: Job, layout: Layout, node: Int) {
  require job.is_sound(layout), 0 <= node < job.policy.nodes
  claim layout.share(node).count(each => each.fate is :afloat) == layout.loads()[node]

  job.has_one_home(layout, node)
}

pub proof fn surveys_all(job: Job, layout: Layout, reports: [Report]) {
  require are_right(job, layout, reports), every report in reports { report is :positions(_) }
  claim is_permutation(reports.flat_map(report => points_in(report)), layout.afloat())

  prove every node, report in reports {
    is_permutation(
      points_in(report),
      layout.moves
        .filter(move => move.to == node and move.particle.fate == :afloat)
        .map(move => move.particle.at),
    )
  } by {
    locates_share(layout.moves, node)
  }

  pools(
    layout.moves,
    reports.map(report => points_in(report)),
    move => move.particle.fate == :afloat,
    move => move.particle.at,
  )
  flat_map_same(
    reports,
    report => points_in(report),
    reports.map(report => points_in(report)),
    list => list,
  )
  filter_same(
    layout.moves,
    move => 0 <= move.to < reports.size and move.particle.fate == :afloat,
    move => move.particle.fate == :afloat,
  )
}

proof fn locates_share(moves: [Move], node: Int) {
  claim Layout { rectangles: [], moves }.share(node)
      .filter(each => each.fate == :afloat)
      .map(each => each.at)
    == moves
      .filter(move => move.to == node and move.particle.fate == :afloat)
      .map(move => move.particle.at)
}

pub proof fn collects_all(job: Job, layout: Layout, reports: [Report]) {
  require are_right(job, layout, reports), every report in reports { report is :particles(_) }
  claim is_permutation(reports.flat_map(report => particles_in(report)), layout.particles())

  pools(layout.moves, reports.map(report => particles_in(report)), _ => true, move => move.particle)
  flat_map_same(
    reports,
    report => particles_in(report),
    reports.map(report => particles_in(report)),
    list => list,
  )
  filter_all(layout.moves, move => 0 <= move.to < reports.size)
}

// A recut leaves each particle where it is, so the loads after it are the planned ones.
pub proof fn plans_as_model(job: Job, moved: Layout, afloat: [Point]) {
  require is_permutation(afloat, moved.afloat())

  spec cut = territories.bisection(job.search.sea.area(), job.policy.nodes, afloat)
  claim job.recut(moved).rectangles == cut and job.recut(moved).loads() == loads_in(cut, afloat)

  order_is_ignored(job.search.sea.area(), job.policy.nodes, afloat, moved.afloat())
  job.recuts_in_place(moved)
}

pub proof fn finds_territories(job: Job, entries: [Entry]) {
  require job.has_history(entries)
  decreases entries.size
  claim last_cut(entries, job.search.sea.area(), job.policy.nodes)
    == job.after(entries.size).rectangles

  unfold job.after(entries.size)
  if entries.size == 0 { return }
  step = entries.size - 1
  finds_territories(job, entries[..step])
  unfold job.has_entry(step, entries[step])
  job.steps_from_shares(step, 0)
}
