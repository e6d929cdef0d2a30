// The command's options, output, saved files and exit codes. Its other cases are in end_to_end/.
import json
import server/scenarios { CommandResult }
import ./balance
import ./end_to_end/command { drift }
import ./samples { channel, charted, creek, on_one_machine, searched_creek, whirlpool }

fn bad_seas() -> List<(Text, Text)> {
  [
    ("flat.json", json.encode(searched_creek()).replace(`"west_m":0`, `"west_m":100`)),
    ("dry.json", json.encode(charted(["#."]))),
    ("empty.json", "\{}"),
  ]
}

test "it prints the workloads and the map" with scenarios {
  expect drift(creek(), "sea.json --particles 7 --steps 4 --nodes 2").result == CommandResult {
    stdout: """
      step  afloat  beached  out  passed  imbalance  loads
         0       7        0    0       3       100%  7 0
         1       7        0    0       0       100%  7 0
         2       7        0    0       0       100%  7 0
         3       7        0    0       7       100%  0 7
         4       0        7    0       0         0%  0 0

      ...x
      ...#
      1-9 afloat, in ninths of the fullest cell's 0   x beached   # land

      After 4 steps and 0 recuts: 0 afloat, 7 beached, 0 out of area

      """,
    stderr: "Simulated 222ms: 38 messages, 0 lost, 0 crashes, 0 restores\n",
  }
}

test "bad input exits with 2, and says what's wrong" with scenarios {
  (arguments, message) = each(
    ("missing.json", "no such file"),
    ("dry.json", "dry.json: last_seen is on land"),
    ("empty.json", "cell_m"),
    ("sea.json --particles 0", "--particles"),
    ("sea.json --steps -1", "--steps"),
    ("sea.json --nodes 0", "--nodes"),
    ("sea.json --threshold -1", "--threshold"),
    ("sea.json --rest=-1", "--rest"),
    ("sea.json --rest=1000000001", "--rest"),
    ("sea.json --rest 1.5", "--rest"),
    ("sea.json --loss 101", "--loss"),
    ("sea.json --crash 1", "NODE@STEP"),
    ("sea.json --nodes 2 --crash 2@0", "no such node"),
    ("sea.json --steps 4 --crash 0@5", "no such step"),
    ("sea.json --save-every 0", "--save-every"),
    ("flat.json", "searches"),
    ("sea.json --box 2", "WIDTHxHEIGHT"),
    ("sea.json --box 0x1", "--box"),
    ("sea.json --box 1x0", "--box"),
    ("sea.json --box 2x3", "--box 2x3 doesn't fit in the grid, which is 4x2"),
    ("sea.json --box 4x2 --box 5x1", "--box 5x1 doesn't fit"),
  )

  result = drift(creek(), arguments, bad_seas()).result
  expect (result.exit_code, result.stdout) == (2, "")
  expect result.stderr.contains(message)
}

test "a sighting on the grid's east edge is outside it" with scenarios {
  expect drift(channel(columns: 3, east_m: 3000), "sea.json").result
    == CommandResult { exit_code: 2, stderr: "drift: sea.json: last_seen is outside the grid\n" }
}

test "a run that can't finish exits with 1, and prints no map" with scenarios {
  (sea, size) = each((creek(), "--particles 1"), (channel(columns: 3), "--particles 3 --steps 1"))
  expect drift(sea, "sea.json {size} --nodes 2 --loss 100").result == CommandResult {
    exit_code: 1,
    stderr: "drift: gave up, after a simulated hour in which a node didn't answer\n",
  }
}

test "faults change only what's said on standard error" with scenarios {
  arguments = "sea.json --particles 50 --steps 12 --nodes 3"
  troubles = "--loss 20 --repeats 9 --late 9 --crash 0@3 --crash 2@12"
  troubled = drift(whirlpool(), "{arguments} {troubles}").result
  expect troubled.stderr.contains(" 2 crashes")
  expect CommandResult { ..troubled, stderr: "" }
    == CommandResult { stdout: drift(whirlpool(), arguments).printed() }
}

test "--out saves the map and the workloads as CSV" with scenarios {
  finished = drift(creek(), "sea.json --particles 7 --steps 1 --nodes 2 --out a/b")
  expect finished.result.exit_code == 0
  expect finished.saved.get("density.csv") == """
    east_m,north_m,ground,particles
    0,100,water,7
    100,100,water,0
    200,100,water,0
    300,100,land,0
    0,0,water,0
    100,0,water,0
    200,0,water,0
    300,0,land,0

    """
  expect finished.saved.get("workloads.csv") == """
    step,afloat,beached,out_of_area,passed,imbalance,recut,moved,node_0,node_1
    0,7,0,0,3,100,0,0,7,0
    1,7,0,0,0,100,0,0,7,0

    """
}

// No two options have the same value, and none has its default.
test "every option reaches the run, and every number reaches its own column" with scenarios {
  forecast = Forecast { sea: whirlpool(), particles: 60, steps: 14, seed: 7 }
  faults = Faults {
    flaws: Flaws { loss: 5, repeats: 30, late: 8 },
    crashes: [Crash { node: 1, step: 9 }],
    random_crashes: 2,
    seed: 11,
  }

  outcome =
    cluster.run(forecast, Policy { nodes: 3, threshold: 20, rest: 1, save_every: 4 }, faults)
  expect outcome.history.any(entry => entry.moved > 0 and entry.moved != entry.passed)
  expect outcome.history.any(entry => entry.tally.beached != entry.tally.out_of_area)

  paths = "--particles 60 --steps 14 --seed 7"
  sharing = "--nodes 3 --threshold 20 --rest 1 --save-every 4"
  troubles = "--loss 5 --repeats 30 --late 8 --crash 1@9 --crashes 2 --fault-seed 11"
  finished = drift(whirlpool(), "sea.json {paths} {sharing} {troubles} --out saved")
  expect finished.result == CommandResult {
    stdout: printout.text(Results.of(forecast, on_one_machine(forecast, 14), outcome.history)),
    stderr: "{printout.effort(outcome.effort)}\n",
  }

  saved = finished.saved.get("workloads.csv") else panic("it was saved")
  rows = saved.lines()
  expect rows.size == 16
  for step, entry in outcome.history {
    fates = "{entry.tally.afloat},{entry.tally.beached},{entry.tally.out_of_area}"
    work = "{entry.passed},{balance.imbalance(entry.loads)}"
    recut = if entry.recut is none { "0,0" } else { "1,{entry.moved}" }
    loads = "{entry.loads[0]},{entry.loads[1]},{entry.loads[2]}"
    expect rows[step + 1] == "{step},{fates},{work},{recut},{loads}"
  }
}

test "results that can't be saved exit with 3" with scenarios {
  result = drift(creek(), "sea.json --particles 1 --steps 1 --out dry.json", bad_seas()).result
  expect (result.exit_code, result.stdout) == (3, "")
  expect result.stderr.contains("dry.json")
}

test "a file that's in the way of the --out folder is named" with scenarios {
  arguments = "sea.json --particles 3 --steps 1 --out taken"
  finished = drift(channel(columns: 3), arguments, [("taken", "a file, not a folder\n")])
  expect finished.result
    == CommandResult { exit_code: 3, stderr: "drift: \"taken\": it isn't a folder\n" }
}
