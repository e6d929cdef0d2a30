// These tests run the real main on a simulated machine.
import json
import server/scenarios { CommandResult }
import ./balance
import ./end_to_end/command { drift }
import ./samples { charted, creek, on_one_machine, searched_creek, sweep_of, whirlpool }
import ./sea { Sighting }

fn bad_seas() -> List<(Text, Text)> {
  [
    ("flat.json", json.encode(searched_creek()).replace(`"west_m":0`, `"west_m":100`)),
    ("dry.json", json.encode(charted(["#."]))),
    ("empty.json", "\{}"),
  ]
}

test "it prints the workloads and the map" with scenarios {
  expect drift(creek(), "sea.json --particles 7 --steps 4 --nodes 2").result == CommandResult {
    stdout: """
      step  afloat  beached  out  passed  imbalance  loads
         0       7        0    0       3       100%  7 0
         1       7        0    0       0       100%  7 0
         2       7        0    0       0       100%  7 0
         3       7        0    0       7       100%  0 7
         4       0        7    0       0         0%  0 0

      ...x
      ...#
      1-9 afloat, in ninths of the fullest cell's 0   x beached   # land

      After 4 steps and 0 recuts: 0 afloat, 7 beached, 0 out of area

      """,
    stderr: "Simulated 222ms: 38 messages, 0 lost, 0 crashes, 0 restores\n",
  }
}

test "bad input exits with 2, and says what's wrong" with scenarios {
  (arguments, message) = each(
    ("missing.json", "no such file"),
    ("dry.json", "dry.json: last_seen is on land"),
    ("empty.json", "cell_m"),
    ("sea.json --particles 0", "--particles"),
    ("sea.json --steps -1", "--steps"),
    ("sea.json --nodes 0", "--nodes"),
    ("sea.json --threshold -1", "--threshold"),
    ("sea.json --rest=-1", "--rest"),
    ("sea.json --rest=1000000001", "--rest"),
    ("sea.json --rest 1.5", "--rest"),
    ("sea.json --loss 101", "--loss"),
    ("sea.json --crash 1", "NODE@STEP"),
    ("sea.json --nodes 2 --crash 2@0", "no such node"),
    ("sea.json --steps 4 --crash 0@5", "no such step"),
    ("sea.json --save-every 0", "--save-every"),
    ("flat.json", "searches"),
    ("sea.json --box 2", "WIDTHxHEIGHT"),
    ("sea.json --box 0x1", "--box"),
    ("sea.json --box 1x0", "--box"),
    ("sea.json --box 2x3", "--box 2x3 doesn't fit in the grid, which is 4x2"),
    ("sea.json --box 4x2 --box 5x1", "--box 5x1 doesn't fit"),
  )

  result = drift(creek(), arguments, bad_seas()).result
  expect (result.exit_code, result.stdout) == (2, "")
  expect result.stderr.contains(message)
}

test "a search that can't finish exits with 1, and prints no map" with scenarios {
  expect drift(creek(), "sea.json --particles 1 --nodes 2 --loss 100").result == CommandResult {
    exit_code: 1,
    stderr: "drift: gave up, after a simulated hour in which a node didn't answer\n",
  }
}

test "faults change only what's said on standard error" with scenarios {
  arguments = "sea.json --particles 50 --steps 12 --nodes 3"
  troubles = "--loss 20 --repeats 9 --late 9 --crash 0@3 --crash 2@12"
  troubled = drift(whirlpool(), "{arguments} {troubles}").result
  expect troubled.stderr.contains(" 2 crashes")
  expect CommandResult { ..troubled, stderr: "" }
    == CommandResult { stdout: drift(whirlpool(), arguments).printed() }
}

test "--out saves the map and the workloads as CSV" with scenarios {
  finished = drift(creek(), "sea.json --particles 7 --steps 1 --nodes 2 --out a/b")
  expect finished.result.exit_code == 0
  expect finished.saved.get("density.csv") == """
    east_m,north_m,ground,particles
    0,100,water,7
    100,100,water,0
    200,100,water,0
    300,100,land,0
    0,0,water,0
    100,0,water,0
    200,0,water,0
    300,0,land,0

    """
  expect finished.saved.get("workloads.csv") == """
    step,afloat,beached,out_of_area,passed,imbalance,recut,moved,node_0,node_1
    0,7,0,0,3,100,0,0,7,0
    1,7,0,0,0,100,0,0,7,0

    """
}

// No two options have the same value, and none has its default.
test "every option reaches the search, and every number reaches its own column" with scenarios {
  search = Search { sea: whirlpool(), particles: 60, steps: 14, seed: 7 }
  faults = Faults {
    flaws: Flaws { loss: 5, repeats: 30, late: 8 },
    crashes: [Crash { node: 1, step: 9 }],
    random_crashes: 2,
    seed: 11,
  }

  outcome = cluster.run(search, Policy { nodes: 3, threshold: 20, rest: 1, save_every: 4 }, faults)
  expect outcome.history.any(entry => entry.moved > 0 and entry.moved != entry.passed)
  expect outcome.history.any(entry => entry.tally.beached != entry.tally.out_of_area)

  paths = "--particles 60 --steps 14 --seed 7"
  sharing = "--nodes 3 --threshold 20 --rest 1 --save-every 4"
  troubles = "--loss 5 --repeats 30 --late 8 --crash 1@9 --crashes 2 --fault-seed 11"
  finished = drift(whirlpool(), "sea.json {paths} {sharing} {troubles} --out saved")
  expect finished.result == CommandResult {
    stdout: printout.results(outcome.history, Density.of(search.sea, on_one_machine(search, 14))),
    stderr: "{printout.effort(outcome.effort)}\n",
  }

  saved = finished.saved.get("workloads.csv") else panic("it was saved")
  rows = saved.lines()
  expect rows.size == 16
  for step, entry in outcome.history {
    fates = "{entry.tally.afloat},{entry.tally.beached},{entry.tally.out_of_area}"
    work = "{entry.passed},{balance.imbalance(entry.loads)}"
    recut = if entry.recut is none { "0,0" } else { "1,{entry.moved}" }
    loads = "{entry.loads[0]},{entry.loads[1]},{entry.loads[2]}"
    expect rows[step + 1] == "{step},{fates},{work},{recut},{loads}"
  }
}

test "results that can't be saved exit with 3" with scenarios {
  result = drift(creek(), "sea.json --particles 1 --steps 1 --out dry.json", bad_seas()).result
  expect (result.exit_code, result.stdout) == (3, "")
  expect result.stderr.contains("dry.json")
}

// Two rows of kilometer cells that flow east, the northern one faster.
fn channel(columns: Size = 10, east_m: Int = 1500) -> Sea {
  Sea {
    cell_m: 1000,
    step_s: 1000,
    turbulence: 10,
    last_seen: Sighting { east_m, north_m: 1000, radius_m: 900 },
    currents: [25, 15].map(speed => List.filled(columns, some((speed, 0)))),
  }
}

test "with a rest of 0, recuts may come in every step" with scenarios {
  arguments = "sea.json --particles 24 --steps 10 --seed 1 --nodes 3 --threshold 20 --rest 0"
  expect drift(channel(), arguments).printed() == """
    step  afloat  beached  out  passed  imbalance  loads
       0      24        0    0      16       200%  24 0 0   recut to 0%, moving 16
       1      24        0    0       6        63%  7 4 13   recut to 0%, moving 6
       2      24        0    0       7        63%  8 3 13   recut to 0%, moving 5
       3      24        0    0       5        50%  9 3 12   recut to 0%, moving 11
       4      24        0    0       5        25%  4 10 10  recut to 0%, moving 5
       5      24        0    0       3        13%  7 8 9
       6      24        0    0       5        63%  4 13 7   recut to 0%, moving 5
       7      24        0    0       3        38%  6 11 7   recut to 0%, moving 15
       8      24        0    0       6        50%  9 3 12   recut to 0%, moving 11
       9      24        0    0       1        13%  7 9 8
      10      24        0    0       3        50%  4 12 8   recut to 0%, moving 4

    ..396.....
    ..38......
    1-9 afloat, in ninths of the fullest cell's 8   x beached   # land

    After 10 steps and 9 recuts: 24 afloat, 0 beached, 0 out of area

    """
}

test "a recut is put off until after a rest, and isn't made if the run ends first" with scenarios {
  arguments = "sea.json --particles 24 --steps 10 --seed 1 --nodes 3 --threshold 20 --rest 3"
  expect drift(channel(), arguments).printed() == """
    step  afloat  beached  out  passed  imbalance  loads
       0      24        0    0      16       200%  24 0 0  recut to 0%, moving 16
       1      24        0    0       6        63%  7 4 13  resting
       2      24        0    0       2        75%  8 2 14  resting
       3      24        0    0       2        75%  9 1 14  resting
       4      24        0    0       0        75%  9 1 14  recut to 0%, moving 11
       5      24        0    0       3        13%  7 8 9   resting
       6      24        0    0       5        63%  4 13 7  resting
       7      24        0    0       2        75%  2 14 8  resting
       8      24        0    0       3       113%  0 17 7  recut to 0%, moving 9
       9      24        0    0       1        13%  7 9 8   resting
      10      24        0    0       3        50%  4 12 8  resting

    ..396.....
    ..38......
    1-9 afloat, in ninths of the fullest cell's 8   x beached   # land

    After 10 steps and 3 recuts: 24 afloat, 0 beached, 0 out of area

    """
}

test "there's no rest before the first recut, and no recut need follow a rest" with scenarios {
  arguments = "sea.json --particles 24 --steps 12 --seed 1 --nodes 2 --threshold 50 --rest 1"
  expect drift(channel(columns: 6, east_m: 3000), arguments).printed() == """
    step  afloat  beached  out  passed  imbalance  loads
       0      24        0    0      14        17%  14 10
       1      24        0    0       9        59%  5 19   recut to 0%, moving 11
       2      24        0    0       2         0%  12 12  resting
       3      24        0    0       0         0%  12 12
       4      24        0    0       1         9%  13 11
       5      24        0    0       0         9%  13 11
       6      24        0    0       1         0%  12 12
       7      24        0    0       0         0%  12 12
       8      24        0    0       2        17%  14 10
       9      24        0    0       1         9%  13 11
      10      23        0    1       3         5%  12 11
      11      22        0    2       1        19%  13 9
      12      17        0    7       2        42%  12 5

    ....39
    ....59
    1-9 afloat, in ninths of the fullest cell's 6   x beached   # land

    After 12 steps and 1 recut: 17 afloat, 0 beached, 7 out of area

    """
}

test "the longest rest outlasts the run" with scenarios {
  arguments =
    "sea.json --particles 24 --steps 8 --seed 1 --nodes 2 --threshold 50 --rest 1000000000"
  expect drift(channel(columns: 6, east_m: 3000), arguments).printed() == """
    step  afloat  beached  out  passed  imbalance  loads
       0      24        0    0      14        17%  14 10
       1      24        0    0       9        59%  5 19   recut to 0%, moving 11
       2      24        0    0       2         0%  12 12  resting
       3      24        0    0       0         0%  12 12  resting
       4      24        0    0       1         9%  13 11  resting
       5      24        0    0       0         9%  13 11  resting
       6      24        0    0       1         0%  12 12  resting
       7      24        0    0       0         0%  12 12  resting
       8      24        0    0       2        17%  14 10  resting

    ...396
    ...282
    1-9 afloat, in ninths of the fullest cell's 8   x beached   # land

    After 8 steps and 1 recut: 24 afloat, 0 beached, 0 out of area

    """
}

test "particles are searched and beach during a rest" with scenarios {
  sea = Sea {
    ..channel(),
    currents: [[(35, 0), (35, 0), (35, 0), (35, 0), none], List.filled(5, some((25, 0)))],
    searches: [sweep_of((2000, 0, 3000, 2000), detection: 60, hour: 1)],
  }

  arguments =
    "sea.json --particles 30 --steps 9 --seed 2 --nodes 4 --threshold 25 --rest 2 --box 2x1"
  expect drift(sea, arguments).printed() == """
    step  afloat  beached  out  passed  imbalance  loads
       0      30        0    0      19       167%  10 20 0 0  recut to 7%, moving 22
       1      30        0    0       5        47%  7 5 7 11   resting
       2      30        0    0       9       100%  5 1 9 15   resting
       3      30        0    0       3       114%  4 0 10 16  recut to 7%, moving 11
       4      30        0    0       3        20%  5 7 9 9    resting
       5      27        3    0       6        49%  5 2 10 10  resting
       6      25        5    0       4        76%  3 1 11 10  recut to 12%, moving 12
       7      24        6    0      10       100%  5 1 6 12   resting
       8      22        8    0       3       100%  4 1 6 11   resting
       9      19       11    0       2        90%  3 0 7 9    recut to 6%, moving 7

    ...1x
    ..439
    1-9 afloat, in ninths of the likeliest cell's 35.2%   x beached   # land

    After 9 steps and 4 recuts: 19 afloat, 11 beached, 0 out of area
    Search 1 at step 4: 30.0% chance of success
    Chances now: 61.9% afloat, 38.1% beached, 0.0% out of area
    Box 1: west 3000, south 0, east 5000, north 1000: 45.7%

    """
}

test "one node never recuts, so it never rests" with scenarios {
  arguments = "sea.json --particles 5 --steps 3 --seed 1 --nodes 1 --threshold 0 --rest 2"
  expect drift(channel(), arguments).printed() == """
    step  afloat  beached  out  passed  imbalance  loads
       0       5        0    0       0         0%  5
       1       5        0    0       0         0%  5
       2       5        0    0       0         0%  5
       3       5        0    0       0         0%  5

    ..9.......
    ..6.......
    1-9 afloat, in ninths of the fullest cell's 3   x beached   # land

    After 3 steps and 0 recuts: 5 afloat, 0 beached, 0 out of area

    """
}

fn history_in(printed: Str) -> Text { printed.cut_text("\n\n").0 }

test "a recut that was put off is dropped if the loads have evened out" with scenarios {
  arguments = "sea.json --particles 24 --steps 5 --seed 100 --nodes 3 --threshold 20 --rest 2"
  expect history_in(drift(channel(), arguments).printed()) == """
    step  afloat  beached  out  passed  imbalance  loads
       0      24        0    0      16       200%  24 0 0  recut to 0%, moving 16
       1      24        0    0       6        25%  7 7 10  resting
       2      24        0    0       2        38%  7 6 11  resting
       3      23        0    1       2        18%  9 6 8
       4      22        0    2       8       105%  7 0 15  recut to 10%, moving 11
       5      22        0    2       5        50%  2 9 11  resting
    """
}

test "a recut that was put off is skipped if it wouldn't lighten the busiest node" with scenarios {
  arguments = "sea.json --particles 4 --steps 5 --seed 62 --nodes 3 --threshold 20 --rest 2"
  expect history_in(drift(channel(), arguments).printed()) == """
    step  afloat  beached  out  passed  imbalance  loads
       0       4        0    0       2       200%  4 0 0  recut to 50%, moving 3
       1       4        0    0       1       125%  1 0 3  resting
       2       4        0    0       1       200%  0 0 4  resting
       3       4        0    0       2        50%  0 2 2
       4       4        0    0       1       125%  0 1 3  recut to 50%, moving 1
       5       4        0    0       0        50%  1 1 2  resting
    """
}
