// These tests run the real main on a simulated machine.
import json
import server/scenarios { CommandResult, read_file, run_command }
import ./samples { charted, whirlpool }

fn with_tool(scene: fn()) {
  files = [
    ("creek.json", json.encode(charted([">>>#", "^..#"]))),
    ("whirlpool.json", json.encode(whirlpool())),
    ("dry.json", json.encode(charted(["#."]))),
    ("empty.json", "\{}"),
  ]

  scenarios.run(
    main,
    autostart: false,
    files: files.map(((name, text)) => (name[..], text.bytes)),
    scene,
  )
}

test "it prints the workloads and the map" with scenarios {
  with_tool(() => {
    expect run_command("creek.json --particles 7 --steps 4 --nodes 2") == CommandResult {
      stdout: """
        step  afloat  beached  out  passed  imbalance  loads
           0       7        0    0       3       100%  7 0
           1       7        0    0       0       100%  7 0
           2       7        0    0       0       100%  7 0
           3       7        0    0       7       100%  0 7
           4       0        7    0       0         0%  0 0

        ...x
        ...#
        1-9 afloat, in ninths of the fullest cell's 0   x beached   # land

        After 4 steps and 0 recuts: 0 afloat, 7 beached, 0 out of area

        """,
      stderr: "Simulated 222ms: 38 messages, 0 lost, 0 crashes, 0 restores\n",
    }
  })
}

test "bad input exits with 2, and says what's wrong" with scenarios {
  (arguments, message) = each(
    ("missing.json", "no such file"),
    ("dry.json", "dry.json: last_seen is on land"),
    ("empty.json", "cell_m"),
    ("creek.json --particles 0", "--particles"),
    ("creek.json --steps -1", "--steps"),
    ("creek.json --nodes 0", "--nodes"),
    ("creek.json --threshold -1", "--threshold"),
    ("creek.json --loss 101", "--loss"),
    ("creek.json --crash 1", "NODE@STEP"),
    ("creek.json --nodes 2 --crash 2@0", "no such node"),
    ("creek.json --steps 4 --crash 0@5", "no such step"),
    ("creek.json --save-every 0", "--save-every"),
  )

  with_tool(() => {
    result = run_command(arguments)
    expect (result.exit_code, result.stdout) == (2, "")
    expect result.stderr.contains(message)
  })
}

test "a search that can't finish exits with 1, and prints no map" with scenarios {
  with_tool(() => {
    expect run_command("creek.json --particles 1 --nodes 2 --loss 100") == CommandResult {
      exit_code: 1,
      stderr: "drift: gave up, after a simulated hour in which a node didn't answer\n",
    }
  })
}

test "faults change only what's said on standard error" with scenarios {
  with_tool(() => {
    command = "whirlpool.json --particles 50 --steps 12 --nodes 3"
    troubled = run_command("{command} --loss 20 --repeats 9 --late 9 --crash 0@3 --crash 2@12")
    expect troubled.stderr.contains(" 2 crashes")
    expect CommandResult { ..troubled, stderr: "" }
      == CommandResult { stdout: run_command(command).stdout }
  })
}

test "--out saves the map and the workloads as CSV" with scenarios {
  with_tool(() => {
    expect run_command("creek.json --particles 7 --steps 1 --nodes 2 --out a/b").exit_code == 0
    expect read_file("a/b/density.csv") == """
      east_m,north_m,ground,particles
      0,100,water,7
      100,100,water,0
      200,100,water,0
      300,100,land,0
      0,0,water,0
      100,0,water,0
      200,0,water,0
      300,0,land,0

      """
    expect read_file("a/b/workloads.csv") == """
      step,afloat,beached,out_of_area,passed,imbalance,recut,moved,node_0,node_1
      0,7,0,0,3,100,0,0,7,0
      1,7,0,0,0,100,0,0,7,0

      """
  })
}

test "results that can't be saved exit with 3" with scenarios {
  with_tool(() => {
    result = run_command("creek.json --particles 1 --steps 1 --out dry.json")
    expect (result.exit_code, result.stdout) == (3, "")
    expect result.stderr.contains("dry.json")
  })
}
