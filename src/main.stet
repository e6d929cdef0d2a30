// The command: it reads a sea, runs the search and writes the results.
import cli
import io
import json
import ./density { Density }
import ./particle { Count, Search, Steps, release }
import ./sea { BadSighting, Sea }
import ./tally { Tally }

// Maps where a raft may have drifted.
data Options {
  sea: cli.File,
  particles: Count = 5000,  // release N particles
  steps: Steps = 144,       // follow them for N steps
  seed: Int = 1,            // the seed of their paths
}

Options is cli.Cli { sea as "SEA" }

const bad_input: u8 = 2
const lost_output: u8 = 3

fn main() -> u8 {
  options = cli.read<Options>("drift") catch e { return cli.report(e) }
  sea = Sea.parse(io.read(options.sea.path())) catch e {
    return match e {
      io.Error(problem) => io.report(bad_input, "drift: {problem}")
      json.Error(problem) => io.report(bad_input, "drift: {options.sea}: {problem}")
      BadSighting(problem) => io.report(bad_input, "drift: {options.sea}: {problem.message}")
    }
  }

  search = Search { sea, particles: options.particles, steps: options.steps, seed: options.seed }
  var cloud = List.filled_by(search.particles, id => release(search, id))
  for _ in 0..search.steps { cloud = cloud.map(each => each.drifted(search)) }

  counts = Tally.of(cloud)
  summary = "{counts.afloat} afloat, {counts.beached} beached, {counts.out_of_area} out of area\n"
  io.write_stdout(Density.of(search.sea, cloud).chart() + summary) catch e {
    return io.report(lost_output, "drift: {e}")
  }

  0
}
