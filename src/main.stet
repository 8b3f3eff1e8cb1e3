// vwire FILE [--seed N] [--check] [--late-baseline]
//
// Reads the simulated gauges that FILE describes, and prints a table for each round.
import cli
import io
import ./board { Board }
import ./load_test { LoadTest, Tally }
import ./reader { Channel }
import ./report
import ./site { Site }
import ./survey

// Plucks the vibrating wire gauges of a simulated bridge, and prints their strain.
data Options {
  file: cli.File,  // a JSON file of gauges and rounds
  seed: Int = 1,   // chooses the simulated noise and timing
  check: Bool,     // checks the load test against its calculation

  // lets a gauge that missed round 1 take its baseline in a later round with no load on it
  late_baseline: Bool,
}

Options is cli.Cli { file as "FILE" }

const exit_incomplete: u8 = 1
const exit_bad_input: u8 = 2
const exit_output_lost: u8 = 3
const exit_check_failed: u8 = 4

// Nothing else switches gauges, drives the coil or takes an edge, so the claims of `Channel.read`
// cover every crossing.
claim never uses Board except [Channel.read, Board.thermistor]

// Returns the exit code, or fails if output was lost.
fn print_survey(bridge: Site, options: Options) -> u8 {
  var is_complete = true, checker = LoadTest.new(bridge), tally = Tally {}
  survey.run(bridge, options.seed, options.late_baseline, round => {
    if round.measurements.any(measurement => measurement.change is none) { is_complete = false }
    io.write_stdout(report.round_text(bridge.gauges, round))
    if options.check {
      checks = checker.check_round(round.measurements)
      tally.add(checks)
      is_recovery = bridge.rounds[round.number - 1].recovery
      io.write_stdout(report.checks_text(bridge.gauges, checks, is_recovery))
    }
  })

  if options.check { io.write_stdout(report.tally_text(tally)) }
  if tally.failed > 0 { return exit_check_failed }
  if is_complete { 0 } else { exit_incomplete }
}

fn main() -> u8 {
  options = cli.read<Options>("vwire") catch e { return cli.report(e) }
  source = io.read(options.file.path()) catch e { return io.report(exit_bad_input, "vwire: {e}") }
  bridge = site.parse(source) catch e { return io.report(exit_bad_input, "vwire: {e}") }
  if options.check and not bridge.has_checks() {
    return io.report(
      exit_bad_input,
      "vwire: nothing to check, since there's no calculated change or recovery round",
    )
  }

  print_survey(bridge, options) catch e {
    io.report(exit_output_lost, "vwire: output was lost: {e}")
  }
}
