// The command: it reads a sea, runs the forecast and writes the results.
import cli
import io
import json
import ./balance { Rest, Threshold }
import ./boxes { Shape }
import ./cluster { Faults }
import ./crashes { Crash, CrashCount }
import ./forecast { Forecast }
import ./network { Flaws, Percent }
import ./picture
import ./policy { Policy }
import ./printout
import ./quantities { Count, Steps }
import ./results { Results }
import ./sea { BadSighting, Sea }
import ./tables

// Maps where a raft may have drifted.
data Options {
  sea: cli.File,
  out: cli.File?,             // also save the results in this folder
  box: List<Shape>,           // propose the box of so many cells that's best to search next
  particles: Count = 5000,    // release N particles
  steps: Steps = 144,         // follow them for N steps
  seed: Int = 1,              // the seed of their paths
  nodes: Count = 6,           // share them among N nodes
  threshold: Threshold = 50,  // recut when the busiest node is over N% above an even share
  rest: Rest = 0,             // after a recut, keep the territories as they are for N steps
  save_every: Count = 10,     // save every Nth step
  loss: Percent = 0,          // lose N% of messages
  repeats: Percent = 0,       // deliver N% of messages twice
  late: Percent = 0,          // hold N% of messages up, for as long as 2 s
  crash: List<Crash>,         // crash a node during a step
  crashes: CrashCount = 0,    // crash N more times, at random
  fault_seed: Int = 1,        // the seed of the faults and the network's delays
}
  where crash.all(each => each.node < nodes), "--crash names no such node: they count from 0",
    crash.all(each => each.step <= steps), "--crash names no such step"

Options is cli.Cli {
  sea as "SEA", out as "--out FOLDER", box as "--box WIDTHxHEIGHT", crash as "--crash NODE@STEP"
}

const gave_up: u8 = 1
const bad_input: u8 = 2
const lost_output: u8 = 3

fn Options.forecast(self, take sea: Sea) -> Forecast {
  Forecast { sea, particles: @particles, steps: @steps, seed: @seed }
}

fn Options.policy(self) -> Policy {
  Policy { nodes: @nodes, threshold: @threshold, rest: @rest, save_every: @save_every }
}

fn Options.faults(self) -> Faults {
  flaws = Flaws { loss: @loss, repeats: @repeats, late: @late }
  Faults { flaws, crashes: @crash, random_crashes: @crashes, seed: @fault_seed }
}

fn write_results(results: Results, out: cli.File?) {
  if out is some(folder) {
    io.make_folders(folder.path())
    io.save("{folder.path()}/density.csv", tables.density_csv(results))
    io.save("{folder.path()}/workloads.csv", tables.workloads_csv(results.entries))
    io.save("{folder.path()}/search.svg", picture.svg(results))
  }

  io.write_stdout(printout.text(results))
}

pub fn main() -> u8 {
  options = cli.read<Options>("drift") catch e { return cli.report(e) }
  sea = Sea.parse(io.read(options.sea.path())) catch e {
    return match e {
      io.Error(problem) => io.report(bad_input, "drift: {problem}")
      json.Error(problem) => io.report(bad_input, "drift: {options.sea}: {problem}")
      BadSighting(problem) => io.report(bad_input, "drift: {options.sea}: {problem.message}")
    }
  }

  if options.box.first_where(shape => not shape.fits(sea)) is some(shape) {
    grid = Shape { width: sea.columns(), height: sea.rows() }
    return io.report(bad_input, "drift: --box {shape} doesn't fit in the grid, which is {grid}")
  }

  forecast = options.forecast(sea)
  outcome = cluster.run(forecast, options.policy(), options.faults()) catch _ {
    return io.report(
      gave_up,
      "drift: gave up, after a simulated hour in which a node didn't answer",
    )
  }

  results = Results.of(forecast, outcome.cloud, outcome.history, options.box)
  write_results(results, options.out) catch e { return io.report(lost_output, "drift: {e}") }

  io.print_error(printout.effort(outcome.effort))
  0
}
