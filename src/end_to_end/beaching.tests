// Which land stops a course, at corners too, and where a raft lies once it has beached.
import server/scenarios
import /src/samples { flowing, offshore, search_of }
import /src/sea { Sea, Sighting, Wind }
import ./command { drift }

test "a raft beaches on land that lies across its course" with scenarios {
  sea = Sea {
    ..flowing(["#.", ".."], current: (100, 100)),
    step_s: 95,
    last_seen: Sighting { east_m: 10, north_m: 60, radius_m: 0 },
  }

  expect drift(sea, "sea.json --particles 1 --steps 1 --nodes 1").printed() == """
    step  afloat  beached  out  passed  imbalance  loads
       0       1        0    0       0         0%  1
       1       0        1    0       0         0%  0

    x.
    ..
    1-9 afloat, in ninths of the fullest cell's 0   x beached   # land

    After 1 step and 0 recuts: 0 afloat, 1 beached, 0 out of area

    """
}

test "a raft stays afloat when land lies beside its course" with scenarios {
  sea = Sea {
    ..flowing(["..", ".#"], current: (100, 100)),
    step_s: 95,
    last_seen: Sighting { east_m: 10, north_m: 60, radius_m: 0 },
  }

  expect drift(sea, "sea.json --particles 1 --steps 1 --nodes 1").printed() == """
    step  afloat  beached  out  passed  imbalance  loads
       0       1        0    0       0         0%  1
       1       1        0    0       0         0%  1

    .9
    .#
    1-9 afloat, in ninths of the fullest cell's 1   x beached   # land

    After 1 step and 0 recuts: 1 afloat, 0 beached, 0 out of area

    """
}

test "a long course beaches on the first land that it enters" with scenarios {
  sea = Sea {
    ..flowing(["..#..", ".#...", "#.#.."], current: (-200, -100)),
    step_s: 240,
    last_seen: Sighting { east_m: 490, north_m: 280, radius_m: 0 },
  }

  expect drift(sea, "sea.json --particles 3 --steps 1 --nodes 2").printed() == """
    step  afloat  beached  out  passed  imbalance  loads
       0       3        0    0       2       100%  0 3
       1       0        3    0       0         0%  0 0

    ..#..
    .x...
    #.#..
    1-9 afloat, in ninths of the fullest cell's 0   x beached   # land

    After 1 step and 0 recuts: 0 afloat, 3 beached, 0 out of area

    """
}

test "a course isn't stopped by land that it touches only at corners" with scenarios {
  sea = Sea {
    ..flowing(["...", "#.#", "..."], current: (-100, 100)),
    step_s: 200,
    last_seen: Sighting { east_m: 250, north_m: 50, radius_m: 0 },
  }

  expect drift(sea, "sea.json --particles 1 --steps 1 --nodes 1").printed() == """
    step  afloat  beached  out  passed  imbalance  loads
       0       1        0    0       0         0%  1
       1       1        0    0       0         0%  1

    9..
    #.#
    ...
    1-9 afloat, in ninths of the fullest cell's 1   x beached   # land

    After 1 step and 0 recuts: 1 afloat, 0 beached, 0 out of area

    """
}

test "a course doesn't get between two land cells that meet at a corner" with scenarios {
  sea = Sea {
    ..flowing(["#.", ".#"], current: (-100, -100)),
    last_seen: Sighting { east_m: 150, north_m: 150, radius_m: 0 },
  }

  expect drift(sea, "sea.json --particles 1 --steps 1 --nodes 1").printed() == """
    step  afloat  beached  out  passed  imbalance  loads
       0       1        0    0       0         0%  1
       1       0        1    0       0         0%  0

    x.
    .#
    1-9 afloat, in ninths of the fullest cell's 0   x beached   # land

    After 1 step and 0 recuts: 0 afloat, 1 beached, 0 out of area

    """
}

test "a course that ends on a corner beaches on land to its north-east" with scenarios {
  sea = Sea {
    ..flowing([".#", ".."], current: (100, -100)),
    step_s: 50,
    last_seen: Sighting { east_m: 50, north_m: 150, radius_m: 0 },
  }

  expect drift(sea, "sea.json --particles 1 --steps 1 --nodes 1").printed() == """
    step  afloat  beached  out  passed  imbalance  loads
       0       1        0    0       0         0%  1
       1       0        1    0       0         0%  0

    .x
    ..
    1-9 afloat, in ninths of the fullest cell's 0   x beached   # land

    After 1 step and 0 recuts: 0 afloat, 1 beached, 0 out of area

    """
}

test "a course that ends on a corner stays afloat on water to its north-east" with scenarios {
  sea = Sea {
    ..flowing(["..", "##"], current: (100, -100)),
    step_s: 50,
    last_seen: Sighting { east_m: 50, north_m: 150, radius_m: 0 },
  }

  expect drift(sea, "sea.json --particles 1 --steps 1 --nodes 1").printed() == """
    step  afloat  beached  out  passed  imbalance  loads
       0       1        0    0       0         0%  1
       1       1        0    0       0         0%  1

    .9
    ##
    1-9 afloat, in ninths of the fullest cell's 1   x beached   # land

    After 1 step and 0 recuts: 1 afloat, 0 beached, 0 out of area

    """
}

test "a raft beaches on land that it meets before it leaves the grid" with scenarios {
  sea = Sea {
    ..flowing(["#", "."], current: (100, 100)),
    step_s: 95,
    last_seen: Sighting { east_m: 10, north_m: 60, radius_m: 0 },
  }

  expect drift(sea, "sea.json --particles 1 --steps 1 --nodes 1").printed() == """
    step  afloat  beached  out  passed  imbalance  loads
       0       1        0    0       0         0%  1
       1       0        1    0       0         0%  0

    x
    .
    1-9 afloat, in ninths of the fullest cell's 0   x beached   # land

    After 1 step and 0 recuts: 0 afloat, 1 beached, 0 out of area

    """
}

test "a troubled cluster follows straight courses too" with scenarios {
  sea = Sea {
    ..flowing(
      ["......#.", "..#.....", ".....#..", "...#....", ".#....#.", "........"],
      current: (45, 30),
    ),
    step_s: 200,
    turbulence: 40,
    last_seen: Sighting { east_m: 90, north_m: 60, radius_m: 80 },
    winds: [Wind { from_hour: 0, toward: (-300, 400) }],
  }

  arguments = "sea.json --particles 300 --steps 6 --nodes 5"
  expect drift(sea, "{arguments} --loss 20 --repeats 10 --crash 0@3 --crash 2@5").printed() == """
    step  afloat  beached  out  passed  imbalance  loads
       0     281        0   19     226       400%  281 0 0 0 0   recut to 2%, moving 225
       1     124      157   19      79       150%  0 25 7 30 62  recut to 1%, moving 81
       2      69      212   19      41       183%  5 14 3 8 39   recut to 2%, moving 50
       3      42      239   19      26       198%  1 4 2 10 25   recut to 8%, moving 27
       4      18      260   22      11        67%  0 5 2 5 6     recut to 12%, moving 14
       5      12      264   24       4       109%  0 3 0 5 4     recut to 25%, moving 9
       6       9      266   25       3       123%  1 1 2 1 4     recut to 12%, moving 5

    .55955#.
    .5x5....
    .....x..
    ...x.5..
    .x....x.
    ........
    1-9 afloat, in ninths of the fullest cell's 2   x beached   # land

    After 6 steps and 7 recuts: 9 afloat, 266 beached, 25 out of area

    """
}

test "a raft that beaches from the east lies just inside the land, rounded down" with scenarios {
  sea = Sea {
    ..offshore([".#."], current: (0, 0), east_m: 2500, north_m: 200),
    currents: [[(0, 0), none, (-30, 10)]],
    searches: [
      search_of((2000, 0, 3000, 1000), detection: 100, hour: 1),
      search_of((1400, 400, 1600, 600), detection: 100, hour: 1),
      search_of((1999, 367, 2000, 368), detection: 100, hour: 1),
      search_of((1999, 366, 2000, 367), detection: 50, hour: 1),
    ],
  }

  expect drift(sea, "sea.json --particles 1 --steps 1 --nodes 1").printed() == """
    step  afloat  beached  out  passed  imbalance  loads
       0       1        0    0       0         0%  1
       1       0        1    0       0         0%  0

    .x.
    1-9 afloat, in ninths of the likeliest cell's 0.0%   x beached   # land

    After 1 step and 0 recuts: 0 afloat, 1 beached, 0 out of area
    Search 1 at step 1: 0.0% chance of success
    Search 2 at step 1: 0.0% chance of success
    Search 3 at step 1: 0.0% chance of success
    Search 4 at step 1: 50.0% chance of success
    Chances now: 0.0% afloat, 100.0% beached, 0.0% out of area

    """
}

test "a raft that's stopped at a corner lies in that corner of its land cell" with scenarios {
  sea = Sea {
    ..offshore(["#.", ".#"], current: (20, 20), east_m: 500, north_m: 500),
    currents: [[none, (0, 0)], [(20, 20), none]],
    searches: [
      search_of((1000, 1000, 1001, 1001), detection: 100, hour: 1),
      search_of((999, 999, 1000, 1001), detection: 100, hour: 1),
      search_of((1000, 999, 1001, 1000), detection: 80, hour: 1),
    ],
  }

  expect drift(sea, "sea.json --particles 1 --steps 1 --nodes 1 --box 1x1").printed() == """
    step  afloat  beached  out  passed  imbalance  loads
       0       1        0    0       0         0%  1
       1       0        1    0       0         0%  0

    #.
    .x
    1-9 afloat, in ninths of the likeliest cell's 0.0%   x beached   # land

    After 1 step and 0 recuts: 0 afloat, 1 beached, 0 out of area
    Search 1 at step 1: 0.0% chance of success
    Search 2 at step 1: 0.0% chance of success
    Search 3 at step 1: 80.0% chance of success
    Chances now: 0.0% afloat, 100.0% beached, 0.0% out of area
    Box 1: west 1000, south 0, east 2000, north 1000: 100.0%

    """
}

test "a troubled cluster releases among islets, and searches their shores" with scenarios {
  chart: List<Str> = ["#....#.", ".....#.", ".#...#.", "....#..", ".#....."]
  sea = Sea {
    ..offshore(chart, current: (14, 4), east_m: 900, north_m: 1600),
    turbulence: 10,
    last_seen: Sighting { east_m: 900, north_m: 1600, radius_m: 1600 },
    winds: [Wind { from_hour: 0, toward: (200, 0) }],
    searches: [
      search_of((900, 1900, 2100, 2100), detection: 90, hour: 3),
      search_of((3800, 900, 4200, 2000), detection: 70, hour: 6),
      search_of((4800, 2000, 5200, 5000), detection: 100, hour: 8),
    ],
  }

  arguments = "sea.json --particles 400 --steps 8 --nodes 5 --threshold 20 --rest 1 --box 2x2"
  troubles = "--loss 20 --repeats 20 --late 10 --save-every 3 --crash 0@2 --crash 3@6"
  expect drift(sea, "{arguments} {troubles}").printed() == """
    step  afloat  beached  out  passed  imbalance  loads
       0     316        0   84     256       318%  264 52 0 0 0   recut to 2%, moving 253
       1     213      102   85     112       154%  5 52 7 41 108  resting
       2     174      141   85      45       283%  0 37 0 4 133   recut to 1%, moving 139
       3     141      174   85      73       110%  7 10 25 40 59  resting
       4     104      211   85      33       199%  0 3 16 23 62   recut to 1%, moving 83
       5      66      249   85      37        97%  1 14 8 17 26   resting
       6      34      281   85      12       150%  0 4 2 11 17    recut to 3%, moving 24
       7      10      304   86       3       100%  1 4 2 0 3      resting
       8       4      309   87       1       150%  0 2 2 0 0      recut to 25%, moving 3

    #....#.
    .....#.
    .x..9#.
    ....x..
    .x....9
    1-9 afloat, in ninths of the likeliest cell's 0.4%   x beached   # land

    After 8 steps and 5 recuts: 4 afloat, 309 beached, 87 out of area
    Search 1 at step 3: 9.0% chance of success
    Search 2 at step 6: 14.2% chance of success
    Search 3 at step 8: 19.8% chance of success
    Chances now: 0.9% afloat, 61.0% beached, 38.1% out of area
    Box 1: west 0, south 0, east 2000, north 2000: 24.1%

    """
}
