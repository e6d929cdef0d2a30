import ./samples { charted, on_one_machine, whirlpool }
import ./sea { Wind }

fn cloud(sea: Sea, steps: Steps, particles: Count = 1, seed: Int = 1) -> List<Particle> {
  on_one_machine(Search { sea, particles, steps, seed }, steps)
}

test "a particle follows the current of each cell that it comes to" {
  (steps, x, y) = each((0, 50, 50), (1, 150, 50), (2, 150, 150), (3, 50, 150), (4, 50, 50))
  [drifter] = cloud(charted(["v<", ">^"]), steps) else panic("there's one")
  expect drifter.at == Point { x: x * 100, y: y * 100 } and drifter.is_afloat()
}

test "a particle stays where it beached or left the area" {
  (row, fate) = each((">>#>", Fate.beached), (">>", Fate.out_of_area))
  drifter = cloud(charted([row]), steps: each(2, 9))[0]
  expect (drifter.fate, drifter.at.x, drifter.age) == (fate, 25_000, 2)
}

test "a long step doesn't jump over land" {
  drifter = cloud(Sea { ..charted([">..#...."]), step_s: 600 }, steps: 1)[0]
  expect (drifter.fate, drifter.at.x) == (:beached, 35_000)
}

test "nothing gets through a diagonal wall" (seed: Int, step_s: u8) {
  sea = Sea {
    ..charted(["#...", ".#..", "..#.", "...#"]),
    step_s: 1 + Int(step_s),
    turbulence: 200,
    last_seen: Sighting { east_m: 150, north_m: 150, radius_m: 200 },
  }

  for drifter in cloud(sea, steps: 5, particles: 20, seed) {
    if drifter.is_afloat() { expect drifter.at.x / 10_000 + drifter.at.y / 10_000 < 3 }
  }
}

test "a raft sails at 2 to 4% of the wind, and up to 1% across it" {
  (east, north) = each((1000, 0), (0, -1000))
  sea = Sea { ..charted(["."]), winds: [Wind { from_hour: 0, toward: (east, north) }] }
  moves = cloud(sea, steps: 1, particles: 500).map(p => (p.at.x - 5000, p.at.y - 5000))
  along = moves.map(((x, y)) => (x * east + y * north) / 1000)
  across = moves.map(((x, y)) => (y * east - x * north) / 1000)
  expect (along.min(), along.max()) == (2000, 4000)
  expect (across.min(), across.max()) == (-1000, 1000)
}

test "particles are released evenly over the circle of the sighting" {
  sea = Sea { ..charted(["."]), last_seen: Sighting { east_m: 50, north_m: 50, radius_m: 40 } }
  squares =
    cloud(sea, steps: 0, particles: 4000).map(p => (p.at.x - 5000).pow(2) + (p.at.y - 5000).pow(2))
  expect squares.all(square => square <= 4000 * 4000)
  expect 900 < squares.count(square => square <= 2000 * 2000) < 1100
}

test "eddies are independent, so a cloud spreads as the root of the time" {
  sea = Sea { ..charted(["."]), step_s: 1, turbulence: 30 }
  drifters = cloud(sea, steps: 100, particles: 1000)

  // One step's variance is 310 along each axis.
  expect 27_000 < drifters.sum(p => (p.at.x - 5000).pow(2)) / 1000 < 35_000
  expect 27_000 < drifters.sum(p => (p.at.y - 5000).pow(2)) / 1000 < 35_000
}

test "a path depends on the seed, and not on how many particles there are" {
  few = cloud(whirlpool(), steps: 20, particles: 5)
  expect cloud(whirlpool(), steps: 20, particles: 50)[..5] == few
  expect cloud(whirlpool(), steps: 20, particles: 5, seed: 2) != few
}

test "no sea that a file can describe overflows a step" (given: Sea, seed: Int) {
  var sea = copy given
  sea.currents[sea.rows() - 1][0] = (100_000, -100_000)
  sea.last_seen = Sighting { ..sea.last_seen, east_m: 0, north_m: 0 }
  for drifter in cloud(sea, steps: 3, particles: 5, seed) {
    expect drifter.is_afloat() == (sea.ground_at(drifter.at) is :water(_))
  }
}
