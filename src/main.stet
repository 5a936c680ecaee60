import cli
import io
import system
import ./generator
import ./history
import ./report
import ./scenario { Mistake }
import ./simulation
import ./summary

// Simulates school servers that share rosters while their network splits. Prints what happened,
// each group's usable rosters and an equivalent serial history.
data Options {
  file: cli.File?,  // the scenario, which is otherwise read from standard input
  seed: u64 = 1,    // chooses the network's timing and faults, or the generated scenario
  generate: Bool,   // print a made-up scenario, and don't run one
  results: Bool,    // print only a line for each transaction, with its result
}
  where not generate or file is none, "--generate doesn't read a FILE",
    not (generate and results), "--generate doesn't run a scenario, so it has no --results"

Options is cli.Cli { file as "FILE" }

fn simulate_text(text: Str, seed: u64, only_results: Bool) -> Text {
  // Rule 4 of NOTES.md: whatever the scenario and the seed, the committed transactions have a
  // serial history.
  claim history.serial_history never returned none

  var parsed = scenario.parse(text)

  // The results have no sections for shows, so those aren't worked out.
  if only_results { parsed.schedule.retain(timed => timed.order is not :show) }
  run = simulation.play(parsed, seed)

  // This also checks the run, so it comes before either kind of report.
  checked = summary.summarize(parsed.district, run)
  if only_results { return report.render_results(parsed.district, run.results) }
  report.render(parsed.district, run.timeline, run.snapshots, checked)
}

fn complain(exit_code: u8, message: Str) -> u8 {
  io.report(exit_code, "rosters: {system.unquoted_line(message)}")
}

fn describe(mistake: Mistake) -> Text {
  if mistake.line_number is some(number) {
    "line {number}: {mistake.message}"
  } else {
    mistake.message
  }
}

fn print(output: Str) -> u8 {
  io.with_stdout(add => add(output)) catch e { return complain(3, "the output is incomplete: {e}") }
  0
}

fn main() -> u8 {
  options = cli.read<Options>("rosters") catch e { return cli.report(e) }
  if options.generate { return print(generator.generate(options.seed)) }

  input = io.reader_or_stdin(options.file?.path()).read_all() catch e { return complain(2, "{e}") }
  text = input.utf8() else return complain(1, "the scenario isn't UTF-8")
  output = simulate_text(text, options.seed, options.results) catch mistake {
    return complain(1, describe(mistake))
  }

  print(output)
}
