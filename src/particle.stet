// How one imaginary raft drifts. Its path depends only on the search and its own id, so it doesn't
// matter which node works it out, in what order, or how many times.
import random
import ./course { Course, lies_in }
import ./geometry { Point, cm_per_meter }
import ./sea { Cell, Ground, Sea, Sighting }

pub type Count = Int where 1 <= it <= 1_000_000_000
pub type Steps = Int where 0 <= it <= 1_000_000_000

// All that decides the map. Every node is started with the same one.
pub data Search { sea: Sea, particles: Count, steps: Steps, seed: Int }

pub type Fate = afloat | beached | out_of_area

// Only `release` and `drifted` make one of these, so no other code can put it off its path.
pub type Particle {
  pub readonly id: Int,
  pub readonly age: Int,  // the steps that it has drifted
  pub readonly at: Point,
  pub readonly fate: Fate,
  leeway: Leeway,
}

// How a raft sails, in thousandths of the wind's speed: along the wind, and to the left of it.
data Leeway { downwind: Int, crosswind: Int }

pub fn Particle.is_afloat(self) -> Bool { @fate == :afloat }

// Puts a particle somewhere within the radius of the last sighting, with a leeway of its own.
pub fn release(search: Search, id: Int) -> Particle {
  claim result.id == id and result.age == 0

  var dice = dice_for(search, id, age: 0)
  leeway = Leeway { downwind: dice.between(20, 40), crosswind: dice.between(-10, 10) }
  offset = offset_within(search.sea.last_seen, edit dice)
  (at, fate) = carry(search.sea, Course { from: search.sea.last_seen.center(), offset })
  Particle { id, age: 0, at, fate, leeway }
}

// The particle one step later, moved by its cell's current, the wind and a random eddy.
pub fn Particle.drifted(self, search: Search) -> Particle {
  claim result.id == @id
  claim if @fate == :afloat { result.age == @age + 1 } else { result == self }
  claim if @fate == :afloat { suits(result.fate, search.sea.ground_at(result.at)) }

  if not @is_afloat() { return self }

  sea = search.sea
  :water(current) = sea.ground_at(@at) else panic("a particle that's afloat is on water")
  push = @leeway.push(sea.wind_after(@age))
  var dice = dice_for(search, @id, @age + 1)
  east = current.0 + push.0 + dice.between(-sea.turbulence, sea.turbulence)
  north = current.1 + push.1 + dice.between(-sea.turbulence, sea.turbulence)
  offset = Point { x: east * sea.step_s, y: north * sea.step_s }
  (at, fate) = carry(sea, Course { from: @at, offset })
  Particle { ..self, age: @age + 1, at, fate }
}

// Each particle has a generator of its own for each step. A shared one would make its path depend
// on which other particles its node holds.
fn dice_for(search: Search, id: Int, age: Int) -> random.Rng {
  random.stream(i128(search.seed) * (1 << 32) + age, id)
}

fn offset_within(sighting: Sighting, edit dice: random.Rng) -> Point {
  radius = sighting.radius_m * cm_per_meter
  loop {
    x = dice.between(-radius, radius)
    y = dice.between(-radius, radius)
    if i128(x) * x + i128(y) * y <= i128(radius) * radius { return Point { x, y } }
  }
}

fn Leeway.push(self, wind: (Int, Int)) -> (Int, Int) {
  (east, north) = wind
  ((east * @downwind - north * @crosswind) / 1000, (north * @downwind + east * @crosswind) / 1000)
}

// Follows a course to its end, a cell at a time. A particle that's stopped on the way is put in the
// middle of the cell that stopped it.
fn carry(sea: Sea, course: Course) -> (Point, Fate) {
  spec starts_afloat = sea.ground_at(course.from) is :water(_)
  claim if starts_afloat { suits(result.1, sea.ground_at(result.0)) }

  // No course crosses land, and a particle beaches only on the first land that its course strikes.
  claim if starts_afloat {
    if result.1 == :beached {
      sea.cell_at(result.0) is some(shore)
        and course.meets(sea, shore)
        and course.strikes(sea, shore)
        and course.is_clear_before(sea, shore)
    } else {
      course.is_clear(sea)
    }
  }

  // One that stays afloat goes all the way, and none leaves the area unless its course does.
  claim if result.1 == :afloat { result.0 == course.end() }
  claim if result.1 == :out_of_area { not sea.area().has(course.end()) }

  var cell = sea.cell_at(course.from) else panic("a course starts in the grid")
  proof course.starts_clear(sea, cell)
  while not sea.bounds(cell).has(course.end()) {
    // The walk stays on the course, and has been over nothing but water.
    invariant course.meets(sea, cell) and course.is_in(sea, cell)
    invariant if starts_afloat {
      sea.ground_in(cell) is :water(_) and course.is_clear_before(sea, cell)
    }

    (east, north) = course.way_out(sea.bounds(cell))

    // Two land cells that meet at a corner close it. It beaches in the one to its east or west.
    is_pinched = east != 0
      and north != 0
      and sea.ground_in(cell.moved(east, 0)) is :land
      and sea.ground_in(cell.moved(0, north)) is :land
    next = cell.moved(east, if is_pinched { 0 } else { north })
    proof course.goes_on(sea, cell, east, north, next)
    cell = next
    if stopped_in(sea, cell) is some(fate) {
      middle = sea.bounds(cell).middle()
      proof lies_in(sea, cell, middle)
      proof course.leaves_clear(sea, cell)
      return (middle, fate)
    }
  }

  proof lies_in(sea, cell, course.end())
  proof course.ends_clear(sea, cell)
  (course.end(), :afloat)
}

spec fn suits(fate: Fate, ground: Ground) -> Bool {
  match fate {
    :afloat => ground is :water(_)
    :beached => ground is :land
    :out_of_area => ground is :outside
  }
}

fn stopped_in(sea: Sea, cell: Cell) -> Fate? {
  match sea.ground_in(cell) {
    :water(_) => none
    :land => :beached
    :outside => :out_of_area
  }
}
