// What a forecast should come to, worked out with no messages, timers or disks. Only claims use it.
part proofs/model

import ./balance { Recut, is_lighter, is_uneven, loads_in }
import ./forecast { Forecast }
import ./geometry { Point, Rectangle }
import ./history { Entry }
import ./particle { Particle, path, start }
import ./policy { Policy }
import ./sea { Search }
import ./searching { takings }
import ./tally { Tally }
import ./territories { bisection, tile }

// All that decides the map and the history. Faults are no part of it.
pub spec data Job { forecast: Forecast, policy: Policy }

// The territories, and every particle in order of id, after a step and its searches or a recut.
pub spec data Layout {
  rectangles: List<Rectangle>,
  moves: List<Move>,
  searches: List<Search> = [],
  since_recut: Int? = none,  // how many steps ago the last recut was, if there's been one
}

// A particle, how it was before the searches, the node that had it, and the node that should have
// it now.
pub spec data Move { particle: Particle, unsearched: Particle, from: Int, to: Int }

// One that's afloat goes to the node whose rectangle it's in, and any other stays.
spec fn hand_over(
  rectangles: [Rectangle],
  unsearched: Particle,
  searches: [Search],
  from: Int,
) -> Move {
  particle = unsearched.searched_by(searches)
  owner = rectangles.find_where(home => home.has(particle.at)) else from
  Move { particle, unsearched, from, to: if particle.fate == :afloat { owner } else { from } }
}

// After so many steps are completed, counting the release, and any recut that the last called for.
pub spec fn Job.after(self, completed: Int) -> Layout {
  opaque

  decreases completed

  if completed <= 0 {
    return Layout { rectangles: bisection(@forecast.sea.area(), @policy.nodes, []), moves: [] }
  }

  moved = @advanced(@after(completed - 1), completed - 1)
  if @calls_for_recut(moved) { @recut(moved) } else { moved }
}

// After a step's particles have moved, and before any recut.
pub spec fn Job.moved(self, step: Int) -> Layout { @advanced(@after(step), step) }

spec fn Job.advanced(self, before: Layout, step: Int) -> Layout {
  opaque

  claim result.searches == @forecast.sea.due_in(step)

  rectangles = before.rectangles
  searches = @forecast.sea.due_in(step)
  moves = if step <= 0 {
    range_list(0, @forecast.particles)
      .map(id => hand_over(rectangles, start(@forecast, id), searches, id % @policy.nodes))
  } else {
    before.moves.map(
      move => hand_over(rectangles, move.particle.later(@forecast), searches, move.to)
    )
  }

  since_recut = if before.since_recut is some(steps) { some(steps + 1) } else { none }
  Layout { rectangles, moves, searches, since_recut }
}

// How many steps of a rest are left, counting the one in which these particles moved.
pub spec fn Job.rest_left(self, moved: Layout) -> Int {
  steps = moved.since_recut else return 0
  max(@policy.rest + 1 - steps, 0)
}

pub spec fn Job.calls_for_survey(self, moved: Layout) -> Bool {
  @rest_left(moved) == 0 and is_uneven(moved.loads(), @policy.threshold)
}

pub spec fn Job.calls_for_recut(self, moved: Layout) -> Bool {
  opaque

  @calls_for_survey(moved) and is_lighter(@recut(moved).loads(), moved.loads())
}

pub spec fn Job.recut(self, moved: Layout) -> Layout {
  opaque

  claim result.searches == []

  rectangles = bisection(@forecast.sea.area(), @policy.nodes, moved.afloat())
  Layout {
    rectangles,
    moves: moved.moves.map(move => hand_over(rectangles, move.particle, [], move.to)),
    since_recut: 0,
  }
}

pub spec fn Layout.particles(self) -> [Particle] { @moves.map(move => move.particle) }

// What a node should hold once the leavers have been handed over.
pub spec fn Layout.share(self, node: Int) -> [Particle] {
  @moves.filter(move => move.to == node).map(move => move.particle)
}

// What a node has before they're handed over.
pub spec fn Layout.brought_by(self, node: Int) -> [Particle] {
  @moves.filter(move => move.from == node).map(move => move.particle)
}

// The same particles, before the searches.
pub spec fn Layout.unsearched(self, node: Int) -> [Particle] {
  @moves.filter(move => move.from == node).map(move => move.unsearched)
}

// The weight that each search takes on one node, and from the whole cloud.
pub spec fn Layout.taken_by(self, node: Int) -> [Int] { takings(@unsearched(node), @searches) }

pub spec fn Layout.taken(self) -> [Int] { takings(@moves.map(move => move.unsearched), @searches) }

// What one node has for another, or for itself.
pub spec fn Layout.between(self, from: Int, to: Int) -> [Particle] {
  @moves.filter(move => move.from == from and move.to == to).map(move => move.particle)
}

pub spec fn Layout.afloat(self) -> [Point] {
  @moves.filter(move => move.particle.fate == :afloat).map(move => move.particle.at)
}

pub spec fn Layout.loads(self) -> [Int] { loads_in(@rectangles, @afloat()) }

pub spec fn Layout.passed(self) -> Int { @moves.count(move => move.from != move.to) }

// Whether a run may end with this cloud and this history.
pub spec fn Job.ends_with(self, cloud: [Particle], entries: [Entry]) -> Bool {
  opaque

  cloud.size == @forecast.particles
    and (every id, each in cloud { each == path(@forecast, id, @forecast.steps) })
    and entries.size == @forecast.steps + 1
    and @has_history(entries)
}

// Whether these are the history's first entries.
pub spec fn Job.has_history(self, entries: [Entry]) -> Bool {
  entries.size <= @forecast.steps + 1 and every step, entry in entries { @has_entry(step, entry) }
}

pub spec fn Job.has_entry(self, step: Int, entry: Entry) -> Bool {
  opaque

  moved = @moved(step)
  moved.is_counted_by(entry)
    and entry.rest_left == @rest_left(moved)
    and if @calls_for_recut(moved) {
      entry.recut is some(recut)
        and @has_recut(step, recut)
        and entry.moved == @recut(moved).passed()
    } else {
      entry.recut is none and entry.moved == 0
    }
}

pub spec fn Layout.is_counted_by(self, entry: Entry) -> Bool {
  entry.tally.is_of(@particles())
    and entry.loads == @loads()
    and entry.passed == @passed()
    and entry.taken == @taken()
}

pub spec fn Job.has_recut(self, step: Int, recut: Recut) -> Bool {
  layout = @recut(@moved(step))
  recut.territories.area == @forecast.sea.area()
    and recut.territories.rectangles == layout.rectangles
    and recut.loads == layout.loads()
}

// The rectangles tile the area, and each particle that's afloat goes to the one that it's in.
pub spec fn Job.is_sound(self, layout: Layout) -> Bool {
  layout.rectangles.size == @policy.nodes
    and tile(layout.rectangles, @forecast.sea.area())
    and every move in layout.moves {
      0 <= move.from < @policy.nodes
        and 0 <= move.to < @policy.nodes
        and move.particle == move.unsearched.searched_by(layout.searches)
        and if move.particle.fate == :afloat {
          layout.rectangles[move.to].has(move.particle.at)
        } else {
          move.to == move.from
        }
    }
}

// Whether it has every particle, just where one machine would after this step.
pub spec fn Job.is_at(self, layout: Layout, step: Int) -> Bool {
  layout.moves.size == @forecast.particles
    and every id, move in layout.moves { move.particle == path(@forecast, id, step) }
}

// Whatever the node count and the threshold, the model keeps every particle on its path and in the
// hands of the right node.
pub proof fn Job.keeps_to_paths(self, step: Int) {
  require step >= 0
  decreases step
  claim @is_sound(@moved(step)) and @is_at(@moved(step), step)
  claim @is_sound(@recut(@moved(step))) and @is_at(@recut(@moved(step)), step)
  claim @is_sound(@after(step + 1)) and @is_at(@after(step + 1), step)

  if step > 0 { @keeps_to_paths(step - 1) }
  advance_is_sound(self, @after(step), step)
  recut_is_sound(self, @moved(step), step)
}
