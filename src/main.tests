// Runs the real main on a simulated machine. The tests here are of its options, files and exit
// codes. Those in command/ use these helpers too, and have a file for each topic.
import server/scenarios { CommandResult, run_command, start_command }
import ./fixtures { booking_district }

const split_scenario: [u8] = embed "../scenarios/split.txt"
const split_report: [u8] = embed "../test/expected/split.txt"
const doubt_scenario: [u8] = embed "../scenarios/doubt.txt"
const doubt_report: [u8] = embed "../test/expected/doubt.txt"

pub fn with_tool(scene: fn()) {
  files: [(Str, [u8])] = [("split", split_scenario), ("doubt", doubt_scenario)]
  scenarios.run(main, autostart: false, files: files, scene)
}

pub fn expect_report(input: Str, stdout: Str, arguments: Str = "") {
  with_tool(() => {
    expect run_command(arguments, input: input) == CommandResult { stdout }
  })
}

pub fn expect_results(input: Str, lines: [Str]) {
  expect_report(input, lines.join("\n") + "\n", "--results")
}

pub fn expect_mistake(input: Str, message: Str, arguments: Str = "") {
  stderr = "rosters: {message}\n"
  with_tool(() => {
    expect run_command(arguments, input: input) == CommandResult { exit_code: 1, stderr }
  })
}

test "the sample scenarios" with scenarios {
  with_tool(() => {
    expect run_command("split") == CommandResult { stdout: split_report.utf8_lossy() }
    expect run_command("doubt") == CommandResult { stdout: doubt_report.utf8_lossy() }
    expect run_command("split --seed 2").stdout != split_report.utf8_lossy()
  })
}

test "a district of one, from standard input" with scenarios {
  expected = """
    Timeline
      (nothing)

    Group solo, in view 1
      math (1 of 1 vote): usable []

    Equivalent serial history
      (nothing)

    """
  with_tool(() => {
    expect run_command("", input: "servers solo\nroster math on solo").stdout == expected
  })
}

test "the results are in order of number, whatever the order of the times" with scenarios {
  lines = """
    at 400 on east: if art lacks Bo; add art Bo
    at 0 split north
    at 200 on south: add art Bo
    at 200 on north: add art Cy
    """
  stdout = """
    T1 declined: art has Bo
    T2 committed
    T3 failed: its view has no majority of art

    """
  with_tool(() => {
    expect run_command("--results", input: booking_district + lines) == CommandResult { stdout }
    expect run_command("--results", input: booking_district) == CommandResult {}
    expect run_command("--results --generate").exit_code == 2
  })
}

test "a generated scenario can be run" with scenarios {
  with_tool(() => {
    generated = run_command("--generate --seed 7").stdout
    expect run_command("", input: generated).stdout.contains("Equivalent serial history\n  T")
    expect run_command("--generate split").exit_code == 2
  })
}

test "each exit code" with scenarios {
  expect_mistake("servers a\nroster r on b", "line 2: there's no server `b`")
  expect_mistake("", "the scenario has no `servers` line")
  with_tool(() => {
    expect run_command("x")
      == CommandResult { exit_code: 2, stderr: "rosters: \"x\": no such file or folder\n" }
    expect run_command("split --seed -1").exit_code == 2
    expect run_command("--help").stdout.contains("usage")
  })
}

test "a reader that goes away ends the tool with 141" with scenarios {
  with_tool(() => {
    process = start_command("split")
    process.close_output()
    expect process.wait_for_exit(1m) == 141
  })
}
