// Runs the real main on a simulated machine, for main.tests and the tests in this folder.
import json
import server/scenarios { CommandResult, read_file, run_command }
import /src/main
import /src/sea { Sea }

// How the command ended, and the results that it left in its --out folder, by name.
pub data Finished { result: CommandResult, saved: Map<Text, Text> }

// The machine starts with the sea in sea.json, and with any other files that are given.
pub fn drift(sea: Sea, arguments: Str, other_files: [(Text, Text)] = []) -> Finished {
  var files = copy other_files
  files.push(("sea.json", json.encode(sea)))
  disk = files.map(((name, text)) => (name[..], text.bytes))
  var finished = Finished { result: CommandResult {}, saved: Map() }
  scenarios.run(main.main, autostart: false, files: disk, () => {
    finished.result = run_command(arguments)
    finished.saved = saved_by(arguments)
  })

  finished
}

// The standard output of a command that should have succeeded.
pub fn Finished.printed(self) -> Text {
  expect @result.exit_code == 0
  @result.stdout
}

fn saved_by(arguments: Str) -> Map<Text, Text> {
  var saved = Map<Text, Text>()
  (_, some(rest)) = arguments.cut_text("--out ") else return saved
  (folder, _) = rest.cut(' ')
  for name in ["density.csv", "workloads.csv", "search.svg"] {
    saved[name] = read_file("{folder}/{name}") else continue
  }

  saved
}
