// vwire FILE [--seed N]
//
// Reads the simulated gauges that FILE describes, and prints a table for each round.
import cli
import io
import ./board { Board }
import ./reader { Channel }
import ./report
import ./site
import ./survey

// Plucks the vibrating wire gauges of a simulated bridge, and prints their strain.
data Options {
  file: cli.File,  // a JSON file of gauges and rounds
  seed: Int = 1,   // chooses the simulated noise and timing
}

Options is cli.Cli { file as "FILE" }

const exit_incomplete: u8 = 1
const exit_bad_input: u8 = 2
const exit_output_lost: u8 = 3

// Nothing else switches gauges, drives the coil or takes an edge, so the claims of `Channel.read`
// cover every crossing.
claim never uses Board except [Channel.read, Board.thermistor]

fn main() -> u8 {
  options = cli.read<Options>("vwire") catch e { return cli.report(e) }
  source = io.read(options.file.path()) catch e { return io.report(exit_bad_input, "vwire: {e}") }
  bridge = site.parse(source) catch e { return io.report(exit_bad_input, "vwire: {e}") }

  var is_complete = true
  survey.run(bridge, options.seed, round => {
    if round.measurements.any(measurement => measurement.change is none) { is_complete = false }
    io.write_stdout(report.round_text(bridge.gauges, round))
  }) catch e {
    return io.report(exit_output_lost, "vwire: output was lost: {e}")
  }

  if is_complete { 0 } else { exit_incomplete }
}
