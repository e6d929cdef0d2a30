// How one imaginary raft drifts. Its path depends only on the forecast and its own id, so it
// doesn't matter which node works it out, in what order, or how many times.
part proofs/particle

import random
import ./course { Course, lies_in }
import ./forecast { Forecast }
import ./geometry { Point, cm_per_meter }
import ./sea { Cell, Sea, Search, Sighting, StepSeconds, Velocity }

pub type Fate = afloat | beached | out_of_area

// How likely a particle still is to be the raft, given the searches that didn't find it. As a u32
// it fits beside the fate, and makes a particle no larger.
pub type Weight = u32 where it <= full_weight

pub const full_weight = 1_000_000

// How many spots a particle may draw, to find one that isn't on land.
const most_spots_drawn = 1000

// Only `release`, `drifted` and `searched` make one of these, so no other code can put it off its
// path.
pub type Particle {
  pub readonly id: Int,
  pub readonly age: Int,  // the steps that it has drifted
  pub readonly at: Point,
  pub readonly fate: Fate,
  pub readonly weight: Weight = full_weight,
  leeway: Leeway,
}

// How a raft sails, in thousandths of the wind's speed: along the wind, and to the left of it.
data Leeway { downwind: Downwind, crosswind: Crosswind }

type Downwind = Int where 20 <= it <= 40
type Crosswind = Int where -10 <= it <= 10

pub fn Particle.is_afloat(self) -> Bool { @fate == :afloat }

// Puts a particle somewhere within the radius of the last sighting, with a leeway of its own.
pub fn release(forecast: Forecast, id: Int) -> Particle {
  claim result.id == id and result.age == 0 and result.weight == 1_000_000
  claim is_within_radius(forecast.sea.last_seen, result.at)

  // The raft was seen afloat, so no particle starts on land.
  claim forecast.sea.ground_at(result.at) is not :land
  claim result.fate
    == if forecast.sea.area().has(result.at) { Fate.afloat } else { Fate.out_of_area }

  var dice = dice_for(forecast, id, age: 0)
  leeway = Leeway { downwind: dice.between(20, 40), crosswind: dice.between(-10, 10) }
  at = spot_off_land(forecast.sea, edit dice)
  fate: Fate = if forecast.sea.area().has(at) { :afloat } else { :out_of_area }
  Particle { id, age: 0, at, fate, leeway }
}

// The particle one step later.
pub fn Particle.drifted(self, forecast: Forecast) -> Particle {
  claim result.id == @id and result.leeway == @leeway and result.weight == @weight
  claim if @fate == :afloat { result.age == @age + 1 } else { result == self }
  claim if @fate == :afloat {
    is_end_of(forecast.sea, @next_course(forecast), result.at, result.fate)
  }

  if not @is_afloat() { return self }

  (at, fate) = carry(forecast.sea, @next_course(forecast))
  Particle { ..self, age: @age + 1, at, fate }
}

// The particle once a search has failed to find it.
pub fn Particle.searched(self, search: Search) -> Particle {
  // Only its weight changes, and only if it's in the box. That's rounded down, but a
  // fraction of 1 is kept as 1.
  spec is_seen = @fate != :out_of_area
    and search.west_m * 100 <= @at.x < search.east_m * 100
    and search.south_m * 100 <= @at.y < search.north_m * 100
  spec hundredths = Int(@weight) * (100 - if is_seen { search.detection } else { 0 })
  claim result == Particle { ..self, weight: result.weight }
  claim if 0 < hundredths < 100 {
    result.weight == 1
  } else {
    100 * Int(result.weight) <= hundredths < 100 * (Int(result.weight) + 1)
  }

  // Only a search that couldn't have missed it rules it out, and nothing brings it back.
  claim (result.weight == 0) == (@weight == 0 or (is_seen and search.detection == 100))

  if @fate == :out_of_area or not search.area().has(@at) { return self }
  left = Int(@weight) * (100 - search.detection)
  Particle { ..self, weight: if left == 0 { 0 } else { u32(max(left / 100, 1)) } }
}

// The particle after each of these searches in turn.
pub spec fn Particle.searched_by(self, searches: [Search]) -> Particle {
  decreases searches.size
  claim result == Particle { ..self, weight: result.weight }

  last = searches.last() else return self
  @searched_by(searches[..searches.size - 1]).searched(last)
}

// Where a particle is and what it weighs after so many steps, when it's followed by itself.
pub spec fn path(forecast: Forecast, id: Int, steps: Int) -> Particle {
  decreases steps
  claim if Int.min_value() <= id <= Int.max_value() { result.id == id }
  claim if result.fate == :afloat { forecast.sea.area().has(result.at) }

  moved = if steps > 0 {
    path(forecast, id, steps - 1).later(forecast)
  } else {
    start(forecast, id)
  }

  moved.searched_by(forecast.sea.due_in(steps))
}

// A particle as it's released. If that would panic, there's no run to compare it with, so any
// answer will do.
pub spec fn start(forecast: Forecast, id: Int) -> Particle {
  claim if Int.min_value() <= id <= Int.max_value() { result.id == id }
  claim if result.fate == :afloat { forecast.sea.area().has(result.at) }
  claim result.weight == full_weight and result.fate != :beached

  if release(forecast, id) returns _ { return release(forecast, id) }
  Particle {
    id,
    age: 0,
    at: Point { x: -1, y: -1 },
    fate: :out_of_area,
    leeway: Leeway { downwind: 20, crosswind: 0 },
  }
}

pub spec fn Particle.later(self, forecast: Forecast) -> Particle {
  opaque

  claim result.id == @id and result.weight == @weight
  claim if result.fate == :afloat { result == self or forecast.sea.area().has(result.at) }

  if @drifted(forecast) returns _ { @drifted(forecast) } else { self }
}

// Whether the two differ in nothing but weight.
pub spec fn Particle.is_like(self, other: Particle) -> Bool {
  self == Particle { ..other, weight: @weight }
}

// A particle's weight has no say in where it goes.
pub proof fn Particle.drifts_like(self, other: Particle, forecast: Forecast) {
  require @is_like(other)
  claim @later(forecast).is_like(other.later(forecast))
}

// Whether a particle that's carried along a course should end at this spot, with this fate.
spec fn is_end_of(sea: Sea, course: Course, at: Point, fate: Fate) -> Bool {
  match fate {
    :afloat => sea.ground_at(at) is :water(_) and course.is_clear(sea) and at == course.end()
    :beached => sea.ground_at(at) is :land
      and sea.cell_at(at) is some(shore)
      and course.lands_at(sea, shore, at)
      and course.meets(sea, shore)
      and course.strikes(sea, shore)
      and course.is_clear_before(sea, shore)
    :out_of_area =>
      sea.ground_at(at) is :outside and course.is_clear(sea) and not sea.area().has(course.end())
  }
}

spec fn is_within_radius(sighting: Sighting, spot: Point) -> Bool {
  (x, y) = (spot.x - sighting.east_m * 100, spot.y - sighting.north_m * 100)
  radius = sighting.radius_m * 100
  x * x + y * y <= radius * radius
}

// Where its cell's current, the wind and a random eddy carry it in a step.
fn Particle.next_course(self, forecast: Forecast) -> Course {
  spec step_s = forecast.sea.step_s
  spec wind = forecast.sea.wind_after(@age)
  spec swirl = @next_eddy(forecast)
  claim result.from == @at
  claim forecast.sea.ground_at(@at) is :water(flow) and {
    // This is what's left for the wind to have done.
    x = result.offset.x - (flow.0 + swirl.0) * step_s
    y = result.offset.y - (flow.1 + swirl.1) * step_s
    @leeway.is_share_of(wind, step_s, x, y) and is_how_a_raft_sails(wind, step_s, x, y)
  }

  sea = forecast.sea
  :water(current) = sea.ground_at(@at) else panic("a particle that's afloat is on water")
  eddy = @next_eddy(forecast)
  push = @leeway.push(sea.wind_after(@age), sea.step_s)
  x = (current.0 + eddy.0) * sea.step_s + push.x
  y = (current.1 + eddy.1) * sea.step_s + push.y
  proof @leeway.sails_like_a_raft(wind, step_s, push.x, push.y)
  Course { from: @at, offset: Point { x, y } }
}

fn Particle.next_eddy(self, forecast: Forecast) -> Velocity {
  claim result.0.abs() <= forecast.sea.turbulence and result.1.abs() <= forecast.sea.turbulence

  turbulence = forecast.sea.turbulence
  var dice = dice_for(forecast, @id, @age + 1)
  (dice.between(-turbulence, turbulence), dice.between(-turbulence, turbulence))
}

// Whether a move of x cm east and y cm north is this leeway's share of the wind over a whole step.
spec fn Leeway.is_share_of(self, wind: Velocity, step_s: Int, x: Int, y: Int) -> Bool {
  (east, north) = wind
  is_whole_part(x, (east * @downwind - north * @crosswind) * step_s)
    and is_whole_part(y, (north * @downwind + east * @crosswind) * step_s)
}

// Whether a move is 2 to 4% of the wind, and up to 1% across it, give or take 1 cm along each axis.
spec fn is_how_a_raft_sails(wind: Velocity, step_s: Int, x: Int, y: Int) -> Bool {
  (east, north) = wind

  // All of these are distances times the wind's speed.
  along = x * east + y * north
  across = y * east - x * north
  blown = (east * east + north * north) * step_s
  rounding = east.abs() + north.abs()
  100 * (along + rounding) >= 2 * blown
    and 100 * (along - rounding) <= 4 * blown
    and 100 * (across.abs() - rounding) <= blown
}

// Whether `cm` is within 1 cm of an exact distance, and no farther from zero.
spec fn is_whole_part(cm: Int, thousandths: Int) -> Bool {
  (cm * 1000 - thousandths).abs() < 1000 and (cm * 1000).abs() <= thousandths.abs()
}

// Each particle has a generator of its own for each step. A shared one would make its path depend
// on which other particles its node holds.
fn dice_for(forecast: Forecast, id: Int, age: Int) -> random.Rng {
  // The seed and the age share one number. An age fits in its low 32 bits, so the seed goes above
  // those. If they were just added, seed 2's first step would draw what seed 1's second does. The
  // generator ignores all but the low 64 bits, so seeds that are 2^32 apart give the same run.
  random.stream(i128(forecast.seed) * (1 << 32) + age, id)
}

// The first spot drawn that's on water or off the grid, or the sighting itself if none is.
fn spot_off_land(sea: Sea, edit dice: random.Rng) -> Point {
  for _ in 0..most_spots_drawn {
    spot = spot_within(sea.last_seen, edit dice)
    if sea.ground_at(spot) is not :land { return spot }
  }

  sea.last_seen.center()
}

fn spot_within(sighting: Sighting, edit dice: random.Rng) -> Point {
  center = sighting.center()
  radius = sighting.radius_m * cm_per_meter
  loop {
    x = dice.between(-radius, radius)
    y = dice.between(-radius, radius)
    if i128(x) * x + i128(y) * y <= i128(radius) * radius {
      return Point { x: center.x + x, y: center.y + y }
    }
  }
}

// How far the wind moves it in a step. Dividing comes last, so that less than 1 cm is lost.
fn Leeway.push(self, wind: Velocity, step_s: StepSeconds) -> Point {
  (east, north) = wind
  Point {
    x: (east * @downwind - north * @crosswind) * step_s / 1000,
    y: (north * @downwind + east * @crosswind) * step_s / 1000,
  }
}

// Follows a course a cell at a time, to its end or until it beaches.
fn carry(sea: Sea, course: Course) -> (Point, Fate) {
  proved require sea.ground_at(course.from) is :water(_)
  claim is_end_of(sea, course, result.0, result.1)

  var cell = sea.cell_at(course.from) else panic("a course starts in the grid")
  proof course.starts_clear(sea, cell)
  while not sea.bounds(cell).has(course.end()) {
    // The walk stays on the course, and has been over nothing but water.
    invariant course.meets(sea, cell) and course.is_in(sea, cell)
    invariant sea.ground_in(cell) is :water(_) and course.is_clear_before(sea, cell)

    (east, north) = course.way_out(sea.bounds(cell))

    // Two land cells that meet at a corner close it. It beaches in the one to its east or west.
    is_pinched = east != 0
      and north != 0
      and sea.ground_in(cell.moved(east, 0)) is :land
      and sea.ground_in(cell.moved(0, north)) is :land
    next = cell.moved(east, if is_pinched { 0 } else { north })
    proof course.goes_on(sea, cell, east, north, next)
    cell = next
    match sea.ground_in(cell) {
      :water(_) => {}
      :land => {
        spot = course.landing(sea, cell)
        proof lies_in(sea, cell, spot)
        return (spot, :beached)
      }
      :outside => {
        proof course.leaves_clear(sea, cell)
        return (course.end(), :out_of_area)
      }
    }
  }

  proof lies_in(sea, cell, course.end())  // It ends on this cell's water.
  proof course.ends_clear(sea, cell)      // No cell is left to cross.
  (course.end(), :afloat)
}
