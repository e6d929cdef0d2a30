// Where the command releases particles when there's land near the sighting.
import server/scenarios
import /src/samples { charted, flowing, search_of }
import /src/sea { Sea, Sighting }
import ./command { drift }

test "particles are released on all the water among some islets" with scenarios {
  sea = Sea {
    ..flowing([".....", "..#..", ".#...", "...#.", "....."], current: (0, 0)),
    last_seen: Sighting { east_m: 240, north_m: 260, radius_m: 240 },
  }

  expect drift(sea, "sea.json --particles 400 --steps 0 --nodes 3").printed() == """
    step  afloat  beached  out  passed  imbalance  loads
       0     400        0    0     257        12%  128 123 149

    16731
    56#93
    8#766
    577#3
    1354.
    1-9 afloat, in ninths of the fullest cell's 39   x beached   # land

    After 0 steps and 0 recuts: 400 afloat, 0 beached, 0 out of area

    """
}

test "an islet beside the sighting catches none of the release, and shelters no water"
    with scenarios {
  var sea = Sea {
    ..charted(["............"; 12]),
    cell_m: 1000,
    step_s: 1200,
    last_seen: Sighting { east_m: 6500, north_m: 6000, radius_m: 5000 },
  }

  for row in [5, 6] { sea.currents[row][7] = none }
  expect drift(sea, "sea.json --particles 2000 --steps 0 --nodes 1 --box 1x2").printed() == """
    step  afloat  beached  out  passed  imbalance  loads
       0    2000        0    0       0         0%  2000

    ............
    ....46653...
    ..146895561.
    .1678778787.
    .27745788773
    .386688#6753
    .547757#8754
    .26768955693
    ..7777967761
    ..175569972.
    ...1485761..
    ............
    1-9 afloat, in ninths of the likeliest cell's 1.8%   x beached   # land

    After 0 steps and 0 recuts: 2000 afloat, 0 beached, 0 out of area
    Chances now: 100.0% afloat, 0.0% beached, 0.0% out of area
    Box 1: west 6000, south 3000, east 7000, north 5000: 3.5%

    """
}

// The pond is 0.08% of the circle, and the search sees just the particles at the sighting.
test "a particle that draws 1,000 spots on land is released at the sighting" with scenarios {
  var sea = Sea {
    ..charted(["."]),
    step_s: 1200,
    last_seen: Sighting { east_m: 2050, north_m: 2050, radius_m: 2000 },
    searches: [search_of((2050, 2050, 2051, 2051), detection: 100)],
    currents: List.filled(41, List.filled(41, none)),
  }

  sea.currents[20][20] = (0, 0)
  shore = "#".repeat(20)
  inland = "{shore}#{shore}\n".repeat(20)
  expect drift(sea, "sea.json --particles 200 --steps 0 --nodes 1").printed() == """
    step  afloat  beached  out  passed  imbalance  loads
       0     200        0    0       0         0%  200

    {inland}{shore}9{shore}
    {inland}1-9 afloat, in ninths of the likeliest cell's 100.0%   x beached   # land

    After 0 steps and 0 recuts: 200 afloat, 0 beached, 0 out of area
    Search 1 at step 0: 50.5% chance of success
    Chances now: 100.0% afloat, 0.0% beached, 0.0% out of area

    """
}
