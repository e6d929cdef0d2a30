import ./quantities { Count, Steps }
import ./samples { charted, flowing, on_one_machine, search_of, whirlpool }
import ./sea { Ground, Turbulence, Wind }

fn cloud(sea: Sea, steps: Steps, particles: Count = 1, seed: Int = 1) -> List<Particle> {
  on_one_machine(Forecast { sea, particles, steps, seed }, steps)
}

test "a particle follows the current of each cell that it comes to" {
  (steps, x, y) = each((0, 50, 50), (1, 150, 50), (2, 150, 150), (3, 50, 150), (4, 50, 50))
  [drifter] = cloud(charted(["v<", ">^"]), steps) else panic("there's one")
  expect drifter.at == Point { x: x * 100, y: y * 100 } and drifter.is_afloat()
}

test "a particle stays where it beached or left the area" {
  (row, fate, x) = each((">>#>", Fate.beached, 20_000), (">>", Fate.out_of_area, 25_000))
  drifter = cloud(charted([row]), steps: each(2, 9))[0]
  expect (drifter.fate, drifter.at.x, drifter.age) == (fate, x, 2)
}

test "a long step doesn't jump over land" {
  drifter = cloud(Sea { ..charted([">..#...."]), step_s: 600 }, steps: 1)[0]
  expect (drifter.fate, drifter.at.x) == (:beached, 30_000)
}

fn is_below_wall(spot: Point) -> Bool { spot.x / 10_000 + spot.y / 10_000 < 3 }

test "nothing gets through a diagonal wall" (seed: Int, step_s: u8) {
  sea = Sea {
    ..charted(["#...", ".#..", "..#.", "...#"]),
    step_s: 1 + Int(step_s),
    turbulence: 200,
    last_seen: Sighting { east_m: 150, north_m: 150, radius_m: 200 },
  }

  // Particles are released on both sides of it.
  released = cloud(sea, steps: 0, particles: 20, seed)
  for id, drifter in cloud(sea, steps: 5, particles: released.size, seed) {
    if drifter.is_afloat() {
      expect is_below_wall(drifter.at) == is_below_wall(released[id].at)
    }
  }
}

test "a raft sails at 2 to 4% of the wind, and up to 1% across it" {
  (east, north) = each((1000, 0), (0, -1000), (600, 800), (-800, 600), (-280, -960), (960, -280))
  sea = Sea { ..charted(["."]), winds: [Wind { from_hour: 0, toward: (east, north) }] }
  moves = cloud(sea, steps: 1, particles: 500).map(p => (p.at.x - 5000, p.at.y - 5000))
  along = moves.map(((x, y)) => (x * east + y * north) / 1000)
  across = moves.map(((x, y)) => (y * east - x * north) / 1000)
  expect (along.min(), along.max()) == (2000, 4000)
  expect (across.min(), across.max()) == (-1000, 1000)
}

// How far a steady wind carries each raft, over still water that has no shore within reach.
fn sailed(toward: Velocity, step_s: StepSeconds, steps: Steps) -> List<Point> {
  sea = Sea {
    ..charted(["."]),
    cell_m: 100_000_000,
    step_s,
    last_seen: Sighting { east_m: 50_000_000, north_m: 50_000_000, radius_m: 0 },
    winds: [Wind { from_hour: 0, toward }],
  }

  start = sea.last_seen.center()
  cloud(sea, steps, particles: 300).map(p => Point { x: p.at.x - start.x, y: p.at.y - start.y })
}

// The cloud has to reach each edge of that range, so one that isn't spread at all fails too.
test "rafts spread over 2 to 4% of any wind, and 1% to each side of it" (
  toward: Velocity,
  seconds: u16,
) {
  (east, north) = toward
  step_s = 1 + Int(seconds)
  moves = sailed(toward, step_s, steps: 1)

  // All of these are distances times the wind's speed.
  along = moves.map(move => move.x * east + move.y * north).sorted()
  across = moves.map(move => move.y * east - move.x * north).sorted()
  blown = (east * east + north * north) * step_s
  rounding = east.abs() + north.abs()
  last = moves.size - 1
  for (edge, percent) in [(along[0], 2), (along[last], 4), (across[0], -1), (across[last], 1)] {
    expect (100 * edge - percent * blown).abs() <= 100 * rounding
  }
}

test "in 48 hours, even a light wind carries rafts its full distance, and leaves no km empty" {
  (wind, nearest, farthest) =
    each((24, 82_944, 165_888), (99, 342_144, 684_288), (300, 1_036_800, 2_073_600))
  distances = sailed((wind, 0), step_s: 1200, steps: 144).map(move => move.x)

  // Each step may lose less than 1 cm.
  expect distances.min() is some(least) and nearest - 144 < least <= nearest
  expect distances.max() is some(most) and farthest - 144 < most <= farthest
  for km in nearest / 100_000..=farthest / 100_000 {
    expect distances.any(cm => cm / 100_000 == km)
  }
}

test "a wind adds each raft's own share of it to what the current and the eddy do" (
  toward: Velocity,
  current: Velocity,
  turbulence: Turbulence,
  step_s: StepSeconds,
  seed: Int,
) {
  sea = Sea { ..flowing(["."], current), step_s, turbulence }
  calm = Forecast { sea, particles: 20, steps: 1, seed }
  windy = Forecast { ..calm, sea: Sea { ..sea, winds: [Wind { from_hour: 0, toward }] } }
  for id in 0..calm.particles {
    raft = release(calm, id)
    expect release(windy, id) == raft

    (pushed, unpushed) = (raft.next_course(windy).offset, raft.next_course(calm).offset)
    (east, north) = toward
    Leeway { downwind, crosswind } = raft.leeway

    // These are in thousandths of a cm.
    x_error = (pushed.x - unpushed.x) * 1000 - (east * downwind - north * crosswind) * step_s
    y_error = (pushed.y - unpushed.y) * 1000 - (north * downwind + east * crosswind) * step_s
    expect x_error.abs() < 1000 and y_error.abs() < 1000
  }
}

test "particles are released evenly over the circle of the sighting" {
  sea = Sea { ..charted(["."]), last_seen: Sighting { east_m: 50, north_m: 50, radius_m: 40 } }
  squares =
    cloud(sea, steps: 0, particles: 4000).map(p => (p.at.x - 5000).pow(2) + (p.at.y - 5000).pow(2))
  expect squares.all(square => square <= 4000 * 4000)
  expect 900 < squares.count(square => square <= 2000 * 2000) < 1100
}

// Three cells by three, with water in the middle and a bit of `land` for each of the others.
fn ringed_by(land: Int) -> Sea {
  [a, b, c, d, e, f, g, h] =
    List.filled_by(8, bit => if (land >> bit) % 2 == 1 { "#" } else { "." }) else panic("eight")
  chart: List<Text> = ["{a}{b}{c}", "{d}.{e}", "{f}{g}{h}"]
  charted(chart.map(row => row[..]))
}

test "land changes no particle's release, unless its spot is on that land" (
  land: u8,
  radius_m: u8,
  seed: Int,
) {
  last_seen = Sighting { east_m: 120, north_m: 170, radius_m }
  open = cloud(Sea { ..ringed_by(0), last_seen }, steps: 0, particles: 50, seed)
  sea = Sea { ..ringed_by(land), last_seen }
  for id, drifter in cloud(sea, steps: 0, particles: open.size, seed) {
    expect sea.ground_at(drifter.at) is not :land and drifter.leeway == open[id].leeway
    if sea.ground_at(open[id].at) is not :land { expect drifter == open[id] }
  }
}

// The circle takes in the whole grid, and has the area of 15 cells.
test "among any land, all water in the circle gets an even share of the release" (land: u8) {
  sea = Sea { ..ringed_by(land), last_seen: Sighting { east_m: 150, north_m: 150, radius_m: 219 } }
  land_cells = sea.currents.sum(row => row.count(current => current is none))
  drifters = cloud(sea, steps: 0, particles: 300 * (15 - land_cells))
  for row, currents in sea.currents {
    for column, current in currents {
      count = drifters.count(drifter => sea.cell_at(drifter.at) == Cell { row, column })
      expect if current is none { count == 0 } else { 240 < count < 360 }
    }
  }
}

test "eddies are independent, so a cloud spreads as the root of the time" {
  sea = Sea { ..charted(["."]), step_s: 1, turbulence: 30 }
  drifters = cloud(sea, steps: 100, particles: 1000)

  // One step's variance is 310 along each axis.
  expect 27_000 < drifters.sum(p => (p.at.x - 5000).pow(2)) / 1000 < 35_000
  expect 27_000 < drifters.sum(p => (p.at.y - 5000).pow(2)) / 1000 < 35_000
}

test "a path depends on the seed, and not on how many particles there are" {
  few = cloud(whirlpool(), steps: 20, particles: 5)
  expect cloud(whirlpool(), steps: 20, particles: 50)[..5] == few
  expect cloud(whirlpool(), steps: 20, particles: 5, seed: 2) != few
}

test "no sea that a file can describe overflows a step" (given: Sea, seed: Int) {
  var sea = copy given
  sea.currents[sea.rows() - 1][0] = (100_000, -100_000)
  sea.last_seen = Sighting { ..sea.last_seen, east_m: 0, north_m: 0 }
  for drifter in cloud(sea, steps: 3, particles: 5, seed) {
    expect drifter.is_afloat() == (sea.ground_at(drifter.at) is :water(_))
  }
}

// What should become of a particle that's carried from one spot to another. It's slow and plain: it
// lists the cells that the whole line is in, and then looks for the first that isn't water.
fn expect_carried(sea: Sea, from: Point, to: Point, drifter: Particle) {
  cells = cells_along(from, to, sea.cell_cm())
  for i in 1..cells.size {
    (last, next) = (cells[i - 1], cells[i])

    // One of these is `last`, which is water, unless the line goes through a corner.
    beside = [(next.0, last.1), (last.0, next.1)]
    is_pinched = beside.all(cell => ground_in(sea, cell) is :land)
    (column, row) = if is_pinched { beside[0] } else { next }
    ground = ground_in(sea, (column, row))
    if ground is :water(_) { continue }

    expect drifter.fate == if ground is :land { Fate.beached } else { Fate.out_of_area }
    expect sea.cell_at(drifter.at) == sea.cell_at(corner_of(sea, (column, row)))
    if ground is :land {
      expect drifter.at == first_spot_in(sea, (column, row), from, to)
    }

    return
  }

  expect (drifter.fate, drifter.at) == (:afloat, to)
}

// The times at which a line starts, comes to a border and ends. They're fractions of the last, so
// that they're exact.
fn border_times(from: Point, to: Point, size: Int) -> List<i128> {
  whole = 2 * i128(max((to.x - from.x).abs(), 1)) * max((to.y - from.y).abs(), 1)
  var times: List<i128> = [0, whole]
  for (start, end) in [(from.x, to.x), (from.y, to.y)] {
    for line in min(start, end).floor_div(size) + 1..=max(start, end).floor_div(size) {
      times.push(whole / (end - start) * (line * size - start))
    }
  }

  times.sort()
  times.dedup()
  times
}

// The cell of each end of a line, and of a spot halfway between each two borders that it comes to.
// Cells are counted east and north.
fn cells_along(from: Point, to: Point, size: Int) -> List<(Int, Int)> {
  borders = border_times(from, to, size)
  whole = borders[borders.size - 1]
  var times: List<i128> = [0]
  for i in 1..borders.size { times.push((borders[i - 1] + borders[i]) / 2) }
  times.push(whole)
  times.map(
    time => (cell_then(from.x, to.x, time, whole, size), cell_then(from.y, to.y, time, whole, size))
  )
}

fn cell_then(start: Int, end: Int, time: i128, whole: i128, size: Int) -> Int {
  (place, width) = (whole * start + time * (end - start), whole * size)
  Int(place / width) - if place % width < 0 { 1 } else { 0 }
}

// Where a line first touches a cell, rounded down, and moved off its east and north borders.
fn first_spot_in(sea: Sea, cell: (Int, Int), from: Point, to: Point) -> Point? {
  (low, high) = (corner_of(sea, cell), corner_of(sea, (cell.0 + 1, cell.1 + 1)))
  times = border_times(from, to, sea.cell_cm())
  whole = times[times.size - 1]
  for time in times {
    (x, y) = (whole * from.x + time * (to.x - from.x), whole * from.y + time * (to.y - from.y))
    if whole * low.x <= x <= whole * high.x and whole * low.y <= y <= whole * high.y {
      return Point { x: min(Int(x / whole), high.x - 1), y: min(Int(y / whole), high.y - 1) }
    }
  }

  none
}

fn corner_of(sea: Sea, cell: (Int, Int)) -> Point {
  Point { x: cell.0 * sea.cell_cm(), y: cell.1 * sea.cell_cm() }
}

fn ground_in(sea: Sea, cell: (Int, Int)) -> Ground { sea.ground_at(corner_of(sea, cell)) }

// Courses go by half cells, so most of them start, end or run on a border, or meet a corner.
test "every short course, among any land, ends as its straight line does" {
  (east_m, north_m) = each((2, 2), (2, 3), (3, 2), (3, 3))
  last_seen = Sighting { east_m, north_m, radius_m: 0 }
  from = last_seen.center()
  for land in 0..256 {
    var sea = Sea { ..ringed_by(land), cell_m: 2, last_seen }
    for east in -4..=4 {
      for north in -4..=4 {
        sea.currents[1][1] = (east, north)
        to = Point { x: from.x + east * 100, y: from.y + north * 100 }
        expect_carried(sea, from, to, cloud(sea, steps: 1)[0])
      }
    }
  }
}

type Side = Int where 1 <= it <= 8
type Scale = Int where 1 <= it <= 1_000_000

// The same seed on a sea of one vast cell shows how far each particle is being carried.
test "in each step, a particle ends as its straight line does" (
  rows: Side,
  columns: Side,
  scale: Scale,
  seed: Int,
) {
  var dice = random.new(seed)
  current = (dice.between(-100, 100), dice.between(-100, 100))
  cell_m = 2 * scale
  east_m = dice.below(columns * cell_m)
  north_m = dice.below(rows * cell_m)
  var sea = Sea {
    cell_m,
    step_s: 2 * scale,
    turbulence: 200,
    last_seen: Sighting { east_m, north_m, radius_m: dice.below(2 * cell_m) },
    currents: List.filled_by(rows, _ => List.filled_by(columns, _ => {
      if dice.below(4) == 0 { none } else { some(current) }
    })),
  }

  sea.currents[rows - 1 - north_m / cell_m][east_m / cell_m] = current
  margin_m = 40_000_000
  open = Sea {
    ..sea,
    cell_m: 100_000_000,
    last_seen: Sighting { ..sea.last_seen, east_m: east_m + margin_m, north_m: north_m + margin_m },
    currents: [[current]],
  }

  for steps in 1..=3 {
    (before, after) = (cloud(sea, steps - 1, 30, seed), cloud(sea, steps, 30, seed))
    (open_before, open_after) = (cloud(open, steps - 1, 30, seed), cloud(open, steps, 30, seed))
    for id, drifter in before {
      if not drifter.is_afloat() { continue }
      x = drifter.at.x + open_after[id].at.x - open_before[id].at.x
      y = drifter.at.y + open_after[id].at.y - open_before[id].at.y
      expect_carried(sea, drifter.at, Point { x, y }, after[id])
    }
  }
}

test "a seed's particles end at the same spots from one version to the next" {
  sea = Sea {
    ..flowing(["....", "....", "....", "...."], current: (30, 40)),
    turbulence: 20,
    last_seen: Sighting { east_m: 90, north_m: 90, radius_m: 60 },
    winds: [Wind { from_hour: 0, toward: (300, -100) }],
  }

  expect cloud(sea, steps: 4, particles: 3).map(p => (p.at.x, p.at.y))
    == [(25_263, 29_120), (27_677, 22_399), (23_602, 28_243)]
}

test "with no wind, they end at the same spots from one version to the next too" {
  sea = Sea {
    ..flowing(["....", "....", "....", "...."], current: (30, 40)),
    turbulence: 20,
    last_seen: Sighting { east_m: 90, north_m: 90, radius_m: 60 },
  }

  expect cloud(sea, steps: 4, particles: 3).map(p => (p.at.x, p.at.y))
    == [(20_743, 29_560), (23_317, 24_119), (21_282, 29_283)]
}

// The two times that are compared at this corner are far too large for an Int.
test "the longest course on the largest cells tells a corner from the shore beside it" {
  (north, fate) = each((99_999, Fate.beached), (100_000, Fate.out_of_area))
  sea = Sea {
    ..flowing(["..", ".#"], current: (100_000, north)),
    cell_m: 100_000_000,
    step_s: 31_536_000,
  }

  expect cloud(sea, steps: 1)[0].fate == fate
}

// Its northward distance times its gap to the shore is far too large for an Int.
test "the longest course on the largest cells lands on the right centimeter" {
  sea = Sea {
    ..flowing([".#"], current: (100_000, 33_333)),
    cell_m: 100_000_000,
    step_s: 31_536_000,
  }

  expect cloud(sea, steps: 1)[0].at == Point { x: 10_000_000_000, y: 3_333_303_333 }
}

test "a search sees a particle on its box's west and south edges, but not on the others" {
  (edges, weight) = each(
    ((50, 50, 51, 51), 200_000),
    ((0, 0, 50, 100), 1_000_000),
    ((0, 0, 100, 50), 1_000_000),
    ((51, 0, 100, 100), 1_000_000),
    ((0, 51, 100, 100), 1_000_000),
  )

  drifter = cloud(charted(["."]), steps: 0)[0]
  expect drifter.searched(search_of(edges, detection: 80))
    == Particle { ..drifter, weight: u32(weight) }
}

test "each search rounds the weight down, but only one that can't miss takes it below 1" {
  var drifter = cloud(charted(["."]), steps: 0)[0]
  steps = [(99, 10_000), (99, 100), (67, 33), (1, 32), (97, 1), (1, 1), (99, 1), (100, 0), (1, 0)]
  for (detection, weight) in steps {
    drifter = drifter.searched(search_of((0, 0, 100, 100), detection))
    expect drifter.weight == weight
  }
}

test "a beached particle is seen where it landed, and not inland or just offshore" {
  sea = Sea { ..charted([">#"]), cell_m: 101 }
  drifter = cloud(sea, steps: 5)[0]
  expect drifter.searched(search_of((101, 50, 102, 51), detection: 100)).weight == 0
  expect drifter.searched(search_of(each((0, 0, 101, 101), (102, 0, 202, 101)), detection: 100))
    == drifter
}

test "a particle that's out of area is never seen" {
  drifter = cloud(charted([">"]), steps: 1)[0]
  expect drifter.searched(search_of((0, 0, 9000, 9000), detection: 100)) == drifter
}
