// Searches that found nothing, and the chances and boxes that the command prints.
import json
import server/scenarios
import /src/samples { channel, offshore, search_of, searched_creek, whirlpool }
import /src/sea { Sea, Search, Sighting, Wind }
import ./command { drift }

test "an empty list of searches changes nothing, and a box changes no workload" with scenarios {
  expect json.encode(whirlpool()).contains(`"searches":[]`)
  arguments = "sea.json --particles 50 --steps 12 --nodes 3"
  plain = drift(whirlpool(), "{arguments} --out plain")
  boxed = drift(whirlpool(), "{arguments} --box 2x2 --out boxed")
  expect not plain.printed().contains("Chances")
  expect boxed.printed().contains("Box 1")
  expect boxed.saved.get("workloads.csv") == (plain.saved.get("workloads.csv") else "none saved")
}

test "with a search, the results give chances and density.csv gives weights" with scenarios {
  finished = drift(searched_creek(), "sea.json --particles 7 --steps 1 --nodes 2 --out saved")
  expect finished.printed() == """
    step  afloat  beached  out  passed  imbalance  loads
       0       7        0    0       3       100%  7 0
       1       7        0    0       0       100%  7 0

    9..#
    ...#
    1-9 afloat, in ninths of the likeliest cell's 100.0%   x beached   # land

    After 1 step and 0 recuts: 7 afloat, 0 beached, 0 out of area
    Search 1 at step 0: 80.0% chance of success
    Chances now: 100.0% afloat, 0.0% beached, 0.0% out of area

    """
  expect finished.saved.get("density.csv") == """
    east_m,north_m,ground,particles,weight
    0,100,water,7,1400000
    100,100,water,0,0
    200,100,water,0,0
    300,100,land,0,0
    0,0,water,0,0
    100,0,water,0,0
    200,0,water,0,0
    300,0,land,0,0

    """
  expect (finished.saved.get("search.svg") else "").contains("afloat, up to 100.0% a cell")
}

test "searches are made in their steps, and listed in the file's order" with scenarios {
  sea = Sea {
    ..offshore(["......"], current: (40, 0), east_m: 1000, north_m: 500),
    step_s: 2500,
    searches: [
      search_of((4000, 0, 5000, 1000), detection: 50, hour: 2),
      search_of((1000, 500, 1001, 501), detection: 20, hour: 0),
      search_of((0, 0, 3000, 1000), detection: 100, hour: 1),
      search_of((3000, 0, 4000, 500), detection: 100, hour: 1),
      search_of((3000, 0, 4000, 1000), detection: 25, hour: 1),
      search_of((0, 0, 9000, 9000), detection: 10, hour: 1),
      search_of((0, 0, 6000, 1000), detection: 100, hour: 3),
    ],
  }

  expect drift(sea, "sea.json --particles 4 --steps 3 --nodes 2 --box 2x1").printed() == """
    step  afloat  beached  out  passed  imbalance  loads
       0       4        0    0       2       100%  4 0
       1       4        0    0       0       100%  4 0
       2       4        0    0       4       100%  0 4
       3       4        0    0       0       100%  0 4

    ....9.
    1-9 afloat, in ninths of the likeliest cell's 100.0%   x beached   # land

    After 3 steps and 0 recuts: 4 afloat, 0 beached, 0 out of area
    Search 1 at step 3: 27.0% chance of success
    Search 2 at step 0: 20.0% chance of success
    Search 3 at step 2: 0.0% chance of success
    Search 4 at step 2: 0.0% chance of success
    Search 5 at step 2: 20.0% chance of success
    Search 6 at step 2: 6.0% chance of success
    Search 7 comes after the last step
    Chances now: 100.0% afloat, 0.0% beached, 0.0% out of area
    Box 1: west 3000, south 0, east 5000, north 1000: 100.0%

    """
}

test "a search that comes after the last step still turns the counts into chances" with scenarios {
  var sea = Sea {
    ..channel(columns: 5),
    searches: [search_of((0, 0, 5000, 2000), detection: 100, hour: 9)],
  }

  sea.currents[0][3] = none
  expect drift(sea, "sea.json --steps 4").printed() == """
    step  afloat  beached  out  passed  imbalance  loads
       0    5000        0    0    4180       180%  409 2332 2259 0 0 0         recut to 1%, moving 3966
       1    5000        0    0    1455        50%  583 829 1093 441 811 1243
       2    4991        0    9    1358       102%  371 771 1363 144 667 1675   recut to 1%, moving 3700
       3    4864      111   25    1010        29%  659 646 493 1021 1000 1045
       4    4586      376   38     870        58%  504 489 222 1206 1032 1133  recut to 1%, moving 2043

    .39x.
    1681.
    1-9 afloat, in ninths of the likeliest cell's 32.2%   x beached   # land

    After 4 steps and 3 recuts: 4586 afloat, 376 beached, 38 out of area
    Search 1 comes after the last step
    Chances now: 91.7% afloat, 7.5% beached, 0.8% out of area

    """
}

test "boxes are proposed without searches too, and each counts only new cells" with scenarios {
  sea = offshore(["....."; 4], current: (0, 0), east_m: 2500, north_m: 1500)
  expect drift(sea, "sea.json --particles 10 --steps 1 --nodes 2 --box 2x2 --box 3x1 --box 5x4")
      .printed()
    == """
      step  afloat  beached  out  passed  imbalance  loads
         0      10        0    0       5       100%  0 10
         1      10        0    0       0       100%  0 10

      .....
      .....
      ..9..
      .....
      1-9 afloat, in ninths of the likeliest cell's 100.0%   x beached   # land

      After 1 step and 0 recuts: 10 afloat, 0 beached, 0 out of area
      Chances now: 100.0% afloat, 0.0% beached, 0.0% out of area
      Box 1: west 1000, south 1000, east 3000, north 3000: 100.0%
      Box 2: west 0, south 3000, east 3000, north 4000: 0.0%
      Box 3: west 0, south 0, east 5000, north 4000: 0.0%

      """
}

test "one node and a troubled five give the same chances and boxes" with scenarios {
  sea = Sea {
    cell_m: 1000,
    step_s: 3600,
    turbulence: 15,
    last_seen: Sighting { east_m: 2500, north_m: 2500, radius_m: 1500 },
    winds: [Wind { from_hour: 0, toward: (100, 50) }],
    searches: [
      search_of((3000, 2000, 6000, 4000), detection: 80, hour: 2),
      search_of((6000, 3000, 7000, 5000), detection: 60, hour: 6),
      search_of((6500, 0, 12_000, 2000), detection: 70, hour: 5),
    ],
    currents: [(6, (20, 4)), (6, (22, 2)), (7, (25, 0)), (8, (25, -2)), (8, (25, -4))].map(
      ((water, flow)) => List.filled_by(8, column => if column < water { some(flow) } else { none })
    ),
  }

  arguments = "sea.json --particles 400 --steps 6 --box 2x2 --box 2x2"
  expect drift(sea, "{arguments} --nodes 1").printed() == """
    step  afloat  beached  out  passed  imbalance  loads
       0     400        0    0       0         0%  400
       1     400        0    0       0         0%  400
       2     398        1    1       0         0%  398
       3     363       34    3       0         0%  363
       4     268      118   14       0         0%  268
       5     124      229   47       0         0%  124
       6      39      277   84       0         0%  39

    .....2x#
    ......x#
    ....229x
    .....266
    ......76
    1-9 afloat, in ninths of the likeliest cell's 3.5%   x beached   # land

    After 6 steps and 0 recuts: 39 afloat, 277 beached, 84 out of area
    Search 1 at step 2: 44.4% chance of success
    Search 2 at step 6: 9.5% chance of success
    Search 3 at step 5: 7.7% chance of success
    Chances now: 15.3% afloat, 50.5% beached, 34.2% out of area
    Box 1: west 6000, south 2000, east 8000, north 4000: 47.3%
    Box 2: west 6000, south 0, east 8000, north 2000: 9.0%

    """

  troubles = "--loss 30 --repeats 30 --late 20 --crash 0@2 --crash 3@5 --crash 1@6 --save-every 4"
  expect drift(sea, "{arguments} --nodes 5 --threshold 10 {troubles}").printed() == """
    step  afloat  beached  out  passed  imbalance  loads
       0     400        0    0     309       113%  170 153 7 70 0     recut to 0%, moving 201
       1     400        0    0     179        62%  14 20 123 114 129  recut to 0%, moving 323
       2     398        1    1     212       127%  22 123 20 53 180   recut to 1%, moving 205
       3     363       34    3     201        91%  30 127 19 49 138   recut to 1%, moving 260
       4     268      118   14     136        65%  11 19 88 81 69     recut to 1%, moving 162
       5     124      229   47      71       114%  19 53 10 18 24     recut to 1%, moving 57
       6      39      277   84      25        80%  9 14 4 7 5         recut to 3%, moving 21

    .....2x#
    ......x#
    ....229x
    .....266
    ......76
    1-9 afloat, in ninths of the likeliest cell's 3.5%   x beached   # land

    After 6 steps and 7 recuts: 39 afloat, 277 beached, 84 out of area
    Search 1 at step 2: 44.4% chance of success
    Search 2 at step 6: 9.5% chance of success
    Search 3 at step 5: 7.7% chance of success
    Chances now: 15.3% afloat, 50.5% beached, 34.2% out of area
    Box 1: west 6000, south 2000, east 8000, north 4000: 47.3%
    Box 2: west 6000, south 0, east 8000, north 2000: 9.0%

    """
}

test "searches of the shore may rule out every particle, and the run succeeds" with scenarios {
  sea = Sea {
    ..offshore([".#."], current: (30, 0), east_m: 500, north_m: 200),
    searches: [
      search_of((0, 0, 1500, 1000), detection: 100, hour: 2),
      search_of((1500, 500, 1501, 501), detection: 99, hour: 3),
      search_of((0, 0, 3000, 1000), detection: 99, hour: 4),
      search_of((0, 0, 3000, 1000), detection: 99, hour: 4),
      search_of((0, 0, 3000, 1000), detection: 1, hour: 4),
    ],
  }

  expect drift(sea, "sea.json --particles 3 --steps 4 --nodes 2 --box 1x1").printed() == """
    step  afloat  beached  out  passed  imbalance  loads
       0       3        0    0       1       100%  3 0
       1       0        3    0       0         0%  0 0
       2       0        3    0       0         0%  0 0
       3       0        3    0       0         0%  0 0
       4       0        3    0       0         0%  0 0

    .#.
    1-9 afloat, in ninths of the likeliest cell's 0.0%   x beached   # land

    After 4 steps and 0 recuts: 0 afloat, 3 beached, 0 out of area
    Search 1 at step 2: 100.0% chance of success
    Search 2 at step 3: 0.0% chance of success
    Search 3 at step 4: 0.0% chance of success
    Search 4 at step 4: 0.0% chance of success
    Search 5 at step 4: 0.0% chance of success
    The searches rule out every particle

    """
}

test "a search of the shoreline finds the rafts on it" with scenarios {
  sea = Sea {
    ..offshore([".#"], current: (100, 0), east_m: 1000, north_m: 1000),
    cell_m: 2000,
    step_s: 1200,
    searches: [search_of((1500, 0, 2500, 2000), detection: 100, hour: 1)],
  }

  expect drift(sea, "sea.json --particles 3 --steps 3 --nodes 1 --box 1x1").printed() == """
    step  afloat  beached  out  passed  imbalance  loads
       0       3        0    0       0         0%  3
       1       0        3    0       0         0%  0
       2       0        3    0       0         0%  0
       3       0        3    0       0         0%  0

    .#
    1-9 afloat, in ninths of the likeliest cell's 0.0%   x beached   # land

    After 3 steps and 0 recuts: 0 afloat, 3 beached, 0 out of area
    Search 1 at step 3: 100.0% chance of success
    The searches rule out every particle

    """
}

test "searches that can miss never rule out every particle" with scenarios {
  sea = Sea {
    ..offshore([".."], current: (0, 0), east_m: 500, north_m: 500),
    searches: List.filled(5, search_of((0, 0, 2000, 1000), detection: 95)),
  }

  expect drift(sea, "sea.json --particles 3 --steps 0 --nodes 1 --box 1x1").printed() == """
    step  afloat  beached  out  passed  imbalance  loads
       0       3        0    0       0         0%  3

    9.
    1-9 afloat, in ninths of the likeliest cell's 100.0%   x beached   # land

    After 0 steps and 0 recuts: 3 afloat, 0 beached, 0 out of area
    Search 1 at step 0: 95.0% chance of success
    Search 2 at step 0: 4.8% chance of success
    Search 3 at step 0: 0.2% chance of success
    Search 4 at step 0: 0.0% chance of success
    Search 5 at step 0: 0.0% chance of success
    Chances now: 100.0% afloat, 0.0% beached, 0.0% out of area
    Box 1: west 0, south 0, east 1000, north 1000: 100.0%

    """
}

test "among the least weights, a sure search still rules out, and none comes back" with scenarios {
  before: List<Search> = [search_of((0, 0, 2000, 3000), detection: 100)]
  near_misses = List.filled(5, search_of((0, 0, 3000, 3000), detection: 99, hour: 1))
  after: List<Search> = [search_of((2000, 1000, 3000, 2000), detection: 100, hour: 1)]
  sea = Sea {
    ..offshore(["..."; 3], current: (0, 0), east_m: 1500, north_m: 1500),
    last_seen: Sighting { east_m: 1500, north_m: 1500, radius_m: 1500 },
    searches: before + near_misses + after,
  }

  expect drift(sea, "sea.json --particles 40 --steps 1 --nodes 2 --box 1x1").printed() == """
    step  afloat  beached  out  passed  imbalance  loads
       0      40        0    0      17        25%  25 15
       1      40        0    0       0        25%  25 15

    ..9
    ...
    ..3
    1-9 afloat, in ninths of the likeliest cell's 75.0%   x beached   # land

    After 1 step and 0 recuts: 40 afloat, 0 beached, 0 out of area
    Search 1 at step 0: 82.5% chance of success
    Search 2 at step 1: 17.3% chance of success
    Search 3 at step 1: 0.2% chance of success
    Search 4 at step 1: 0.0% chance of success
    Search 5 at step 1: 0.0% chance of success
    Search 6 at step 1: 0.0% chance of success
    Search 7 at step 1: 0.0% chance of success
    Chances now: 100.0% afloat, 0.0% beached, 0.0% out of area
    Box 1: west 2000, south 2000, east 3000, north 3000: 75.0%

    """
}

test "particles that have left the area keep their weight" with scenarios {
  sea = Sea {
    ..offshore([".."], current: (30, 0), east_m: 1500, north_m: 500),
    searches: [
      search_of((0, 0, 2000, 1000), detection: 50, hour: 0),
      search_of((0, 0, 50_000, 50_000), detection: 100, hour: 1),
    ],
  }

  expect drift(sea, "sea.json --particles 3 --steps 2 --nodes 2 --box 1x1").printed() == """
    step  afloat  beached  out  passed  imbalance  loads
       0       3        0    0       2       100%  0 3
       1       0        0    3       0         0%  0 0
       2       0        0    3       0         0%  0 0

    ..
    1-9 afloat, in ninths of the likeliest cell's 0.0%   x beached   # land

    After 2 steps and 0 recuts: 0 afloat, 0 beached, 3 out of area
    Search 1 at step 0: 50.0% chance of success
    Search 2 at step 1: 0.0% chance of success
    Chances now: 0.0% afloat, 0.0% beached, 100.0% out of area
    Box 1: west 0, south 0, east 1000, north 1000: 0.0%

    """
}
