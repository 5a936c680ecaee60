// Runs the real main on a simulated machine. The tests here are of its options, files and exit
// codes. Those in command/ use these helpers too, and have a file for each topic.
import server/scenarios { CommandResult, run_command, start_command, write_file }
import ./fixtures { booking_district }

const readme: [u8] = embed "../README.md"
const booking_scenario: [u8] = embed "../scenarios/booking.txt"
const split_scenario: [u8] = embed "../scenarios/split.txt"
const split_report: [u8] = embed "../test/expected/split.txt"
const doubt_scenario: [u8] = embed "../scenarios/doubt.txt"
const doubt_report: [u8] = embed "../test/expected/doubt.txt"

pub fn with_tool(scene: fn()) {
  files: [(Str, [u8])] = [
    ("booking", booking_scenario),
    ("split", split_scenario),
    ("doubt", doubt_scenario),
  ]
  scenarios.run(main, autostart: false, files: files, scene)
}

pub fn expect_report(input: Str, stdout: Str, arguments: Str = "") {
  with_tool(() => {
    expect run_command(arguments, input: input) == CommandResult { stdout }
  })
}

pub fn expect_results(input: Str, lines: [Str]) {
  expect_report(input, lines.join("\n") + "\n", "--results")
}

pub fn expect_mistake(input: Str, message: Str, arguments: Str = "") {
  stderr = "rosters: {message}\n"
  with_tool(() => {
    expect run_command(arguments, input: input) == CommandResult { exit_code: 1, stderr }
  })
}

// Whether README.md has this text as a whole indented block.
fn is_in_readme(text: Str) -> Bool {
  block = text.lines().map(line => if line.is_empty() { "\n" } else { "    {line}\n" }).join("")
  not block.is_empty() and readme.contains("\n\n{block}\n")
}

test "README.md's first run goes as it's shown" with scenarios {
  expect is_in_readme(booking_scenario.utf8_lossy())
  with_tool(() => {
    expect run_command("booking") is CommandResult { exit_code: 0, stdout, .. }
      and is_in_readme(stdout)
  })
}

test "the sample scenarios" with scenarios {
  with_tool(() => {
    expect run_command("split") == CommandResult { stdout: split_report.utf8_lossy() }
    expect run_command("doubt") == CommandResult { stdout: doubt_report.utf8_lossy() }
    expect run_command("split --seed 2").stdout != split_report.utf8_lossy()
  })
}

test "a district of one, from standard input" with scenarios {
  expected = """
    Timeline
      (nothing)

    Group solo, in view 1
      math (1 of 1 vote): usable []

    Equivalent serial history
      (nothing)

    """
  with_tool(() => {
    expect run_command("", input: "servers solo\nroster math on solo").stdout == expected
  })
}

test "a file from Windows, whose steps change nothing and then empty a roster" with scenarios {
  day = "\u{feff}servers solo\r\nroster math on solo: Ana Bo\r\n"
    + "at 100 on solo: add math Ana; remove math Cy\r\nat 200 on solo: write math\r\n"
  stdout = """
    Timeline
       100 ms  T1 begins on solo: add math Ana; remove math Cy
       110 ms  T1 commits in view 1
       200 ms  T2 begins on solo: write math []
       204 ms  T2 commits in view 1

    Group solo, in view 1
      math (1 of 1 vote): usable []

    Equivalent serial history
      T1 in view 1: read math [Ana Bo]; write math [Ana Bo]; read math [Ana Bo]; write math [Ana Bo]
      T2 in view 1: write math []

    """
  with_tool(() => {
    write_file("day.txt", day)
    expect run_command("day.txt") == CommandResult { stdout }
  })
}

test "the results are in order of number, whatever the order of the times" with scenarios {
  lines = """
    at 400 on east: if art lacks Bo; add art Bo
    at 0 split north
    at 200 on south: add art Bo
    at 200 on north: add art Cy
    """
  stdout = """
    T1 declined: art has Bo
    T2 committed
    T3 failed: its view has no majority of art

    """
  with_tool(() => {
    expect run_command("--results", input: booking_district + lines) == CommandResult { stdout }
    expect run_command("--results", input: booking_district) == CommandResult {}
  })
}

test "a generated scenario depends only on its seed, and can be run" with scenarios {
  generated = """
    servers north east south west annex hill
    roster math on hill north=3 east west annex: Eli Gus
    roster art on south=3 east north: Hal Cy
    network lose 14% repeat 4% delay 7%
    at 13 on annex: add art Di; write art Jo Ida; add math Bo
    at 53 on north: remove art Gus; write art Cy Jo; remove art Bo
    at 84 on annex: add math Jo; add art Jo; read art
    at 100 on annex: read art
    at 102 on west: add art Di; read math
    at 104 split west annex
    at 155 on north: remove math Bo
    at 165 on west: read art; remove art Flo
    at 208 on hill: add math Ida; write art Di Jo; read math
    at 223 on hill: add math Eli; read art
    at 226 on west: read math; read art
    at 237 split north annex

    """
  with_tool(() => {
    expect run_command("--generate --seed 7") == CommandResult { stdout: generated }
    expect run_command("", input: generated).stdout.contains("Equivalent serial history\n  T")
  })
}

test "--generate takes no file, and has no results" with scenarios {
  with_tool(() => {
    expect run_command("--generate split").exit_code == 2
    refusal = run_command(each("--generate --results", "--results --generate"))
    expect refusal.exit_code == 2 and refusal.stdout == "" and refusal.stderr.contains("--results")
  })
}

test "each exit code" with scenarios {
  expect_mistake("servers a\nroster r on b", "line 2: there's no server `b`")
  expect_mistake("", "the scenario has no `servers` line")
  with_tool(() => {
    expect run_command("x")
      == CommandResult { exit_code: 2, stderr: "rosters: \"x\": no such file or folder\n" }
    expect run_command("split --seed -1").exit_code == 2
    expect run_command("--help").stdout.contains("usage")
  })
}

test "a reader that goes away ends the tool with 141" with scenarios {
  with_tool(() => {
    process = start_command("split")
    process.close_output()
    expect process.wait_for_exit(1m) == 141
  })
}
