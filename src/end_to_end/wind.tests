// How the wind moves and spreads the cloud that the command prints.
import server/scenarios
import /src/samples { charted, flowing, offshore }
import /src/sea { Sea, Sighting, Velocity, Wind }
import ./command { drift }

// Still water, with a steady wind.
fn windy(rows: Size, columns: Size, toward: Velocity) -> Sea {
  Sea {
    ..charted(["."]),
    winds: [Wind { from_hour: 0, toward }],
    currents: List.filled(rows, List.filled(columns, some((0, 0)))),
  }
}

test "a light wind moves every raft" with scenarios {
  sea = Sea {
    ..windy(rows: 5, columns: 10, toward: (24, 0)),
    cell_m: 200,
    step_s: 86_400,
    last_seen: Sighting { east_m: 0, north_m: 500, radius_m: 0 },
  }

  expect drift(sea, "sea.json --particles 500 --steps 2 --nodes 1").printed() == """
    step  afloat  beached  out  passed  imbalance  loads
       0     500        0    0       0         0%  500
       1     500        0    0       0         0%  500
       2     500        0    0       0         0%  500

    ....36442.
    ....75793.
    ....65763.
    ....85842.
    ....33332.
    1-9 afloat, in ninths of the fullest cell's 43   x beached   # land

    After 2 steps and 0 recuts: 500 afloat, 0 beached, 0 out of area

    """
}

test "a wind spreads rafts over all of their speeds" with scenarios {
  sea = Sea {
    ..windy(rows: 8, columns: 15, toward: (99, 0)),
    cell_m: 500,
    step_s: 43_200,
    last_seen: Sighting { east_m: 0, north_m: 2000, radius_m: 0 },
  }

  expect drift(sea, "sea.json --particles 1000 --steps 4 --nodes 3").printed() == """
    step  afloat  beached  out  passed  imbalance  loads
       0    1000        0    0     666       200%  1000 0 0
       1    1000        0    0       0       200%  1000 0 0     recut to 5%, moving 683
       2    1000        0    0     187        33%  409 148 443
       3    1000        0    0       0        33%  409 148 443
       4    1000        0    0     101        49%  459 47 494

    ......23665335.
    ......46766646.
    ......26658947.
    ......36768654.
    ......24545523.
    ......29776524.
    ......37566656.
    ......24433624.
    1-9 afloat, in ninths of the fullest cell's 32   x beached   # land

    After 4 steps and 1 recut: 1000 afloat, 0 beached, 0 out of area

    """
}

test "the wind's push is rounded just once, toward zero" with scenarios {
  sea = Sea {
    ..windy(rows: 3, columns: 3, toward: (231, -373)),
    cell_m: 1,
    step_s: 9,
    last_seen: Sighting { east_m: 1, north_m: 2, radius_m: 0 },
  }

  expect drift(sea, "sea.json --particles 1 --steps 1 --nodes 1").printed() == """
    step  afloat  beached  out  passed  imbalance  loads
       0       1        0    0       0         0%  1
       1       1        0    0       0         0%  1

    ...
    .9.
    ...
    1-9 afloat, in ninths of the fullest cell's 1   x beached   # land

    After 1 step and 0 recuts: 1 afloat, 0 beached, 0 out of area

    """
}

test "a wind between the axes spreads the cloud sideways too" with scenarios {
  sea = Sea {
    ..windy(rows: 11, columns: 11, toward: (700, 700)),
    cell_m: 500,
    step_s: 3600,
    last_seen: Sighting { east_m: 0, north_m: 0, radius_m: 0 },
  }

  expect drift(sea, "sea.json --particles 1000 --steps 4 --nodes 1").printed() == """
    step  afloat  beached  out  passed  imbalance  loads
       0    1000        0    0       0         0%  1000
       1    1000        0    0       0         0%  1000
       2    1000        0    0       0         0%  1000
       3    1000        0    0       0         0%  1000
       4    1000        0    0       0         0%  1000

    ......1....
    .....651...
    ....4684...
    ...7697741.
    ..577786651
    ..46666764.
    ...477875..
    ....4953...
    .....44....
    ...........
    ...........
    1-9 afloat, in ninths of the fullest cell's 41   x beached   # land

    After 4 steps and 0 recuts: 1000 afloat, 0 beached, 0 out of area

    """
}

test "a long step skips a wind that begins and ends within it" with scenarios {
  sea = Sea {
    ..offshore(["....."; 3], current: (0, 0), east_m: 500, north_m: 1500),
    step_s: 7200,
    winds: [Wind { from_hour: 1, toward: (0, 5000) }, Wind { from_hour: 2, toward: (1000, 0) }],
  }

  expect drift(sea, "sea.json --particles 100 --steps 2 --nodes 1").printed() == """
    step  afloat  beached  out  passed  imbalance  loads
       0     100        0    0       0         0%  100
       1     100        0    0       0         0%  100
       2     100        0    0       0         0%  100

    .143.
    .295.
    ..32.
    1-9 afloat, in ninths of the fullest cell's 35   x beached   # land

    After 2 steps and 0 recuts: 100 afloat, 0 beached, 0 out of area

    """
}

test "shifting winds add to the current and the eddies, on one node or a troubled five"
    with scenarios {
  sea = Sea {
    ..flowing(
      [".......#", "......##", ".......#", ".......#", "......##", ".......#", ".......#"],
      current: (3, -2),
    ),
    cell_m: 300,
    step_s: 7200,
    turbulence: 4,
    last_seen: Sighting { east_m: 450, north_m: 1350, radius_m: 250 },
    winds: [
      Wind { from_hour: 0, toward: (20, 5) },
      Wind { from_hour: 6, toward: (-15, -45) },
      Wind { from_hour: 10, toward: (130, 20) },
    ],
  }

  expect drift(sea, "sea.json --particles 300 --steps 6 --nodes 1").printed() == """
    step  afloat  beached  out  passed  imbalance  loads
       0     300        0    0       0         0%  300
       1     300        0    0       0         0%  300
       2     300        0    0       0         0%  300
       3     295        5    0       0         0%  295
       4     268       27    5       0         0%  268
       5     200       61   39       0         0%  200
       6     106      129   65       0         0%  106

    .......#
    ......x#
    ....2.1x
    ....433x
    ...165x#
    ...1379x
    ..11155x
    1-9 afloat, in ninths of the fullest cell's 19   x beached   # land

    After 6 steps and 0 recuts: 106 afloat, 129 beached, 65 out of area

    """

  troubles = "--loss 20 --late 10 --save-every 2 --crash 0@3 --crash 4@5"
  expect drift(sea, "sea.json --particles 300 --steps 6 --nodes 5 {troubles}").printed() == """
    step  afloat  beached  out  passed  imbalance  loads
       0     300        0    0     240       400%  0 300 0 0 0      recut to 0%, moving 240
       1     300        0    0     200       190%  19 12 174 42 53  recut to 0%, moving 182
       2     300        0    0     168       120%  35 17 132 29 87  recut to 0%, moving 134
       3     295        5    0     136        65%  39 20 97 80 59   recut to 0%, moving 210
       4     268       27    5     125       126%  55 121 20 32 40  recut to 1%, moving 121
       5     200       61   39      95        58%  40 63 27 45 25   recut to 0%, moving 128
       6     106      129   65      69        47%  6 7 31 31 31

    .......#
    ......x#
    ....2.1x
    ....433x
    ...165x#
    ...1379x
    ..11155x
    1-9 afloat, in ninths of the fullest cell's 19   x beached   # land

    After 6 steps and 6 recuts: 106 afloat, 129 beached, 65 out of area

    """
}
