// These tests run the real main on a simulated machine.
import server/scenarios { CommandResult, run_command, start_command }

const split_scenario: [u8] = embed "../scenarios/split.txt"
const split_report: [u8] = embed "../test/expected/split.txt"
const doubt_scenario: [u8] = embed "../scenarios/doubt.txt"
const doubt_report: [u8] = embed "../test/expected/doubt.txt"

fn with_tool(scene: fn()) {
  files: [(Str, [u8])] = [("split", split_scenario), ("doubt", doubt_scenario)]
  scenarios.run(main, autostart: false, files: files, scene)
}

test "the sample scenarios" with scenarios {
  with_tool(() => {
    expect run_command("split") == CommandResult { stdout: split_report.utf8_lossy() }
    expect run_command("doubt") == CommandResult { stdout: doubt_report.utf8_lossy() }
    expect run_command("split --seed 2").stdout != split_report.utf8_lossy()
  })
}

test "a district of one, from standard input" with scenarios {
  expected = """
    Timeline
      (nothing)

    Group solo, in view 1
      math (1 of 1 vote): usable []

    Equivalent serial history
      (nothing)

    """
  with_tool(() => {
    expect run_command("", input: "servers solo\nroster math on solo").stdout == expected
  })
}

test "the timeline tells of a conflict and a heal" with scenarios {
  input = """
    servers a b
    roster math on a b
    at 50 on a: add math Ana
    at 50 on b: add math Bo
    at 200 split a
    at 300 heal
    """
  with_tool(() => {
    output = run_command("", input: input).stdout
    expect output.contains(" ms  T2 aborts: it gave way to T1\n")
    expect output.contains(" 300 ms  the district heals\n")
    expect output.contains("math (2 of 2 votes): usable [Ana]\n")
  })
}

test "a copy that missed two writes is refreshed once, to the later one" with scenarios {
  input = """
    servers a b c
    roster math on a=3 b c
    at 0 split c
    at 100 on a: write math Ana
    at 200 split b | c
    at 300 on a: write math Bo
    at 400 heal
    """
  with_tool(() => {
    output = run_command("--seed {each(1..9)}", input: input).stdout
    refreshes = output.lines().filter_map(line => line.cut_text("c's copy of math ").1)
    expect refreshes == ["is refreshed to [Bo]"]
  })
}

test "the timeline tells when a wait is cut short, and only then" with scenarios {
  with_tool(() => {
    expect run_command("", input: "servers a b\nnetwork lose 100%\nat 90000 heal").stdout
      .contains("30000 ms  the servers haven't settled, but the rest of the wait is skipped\n")
    expect not run_command("", input: "servers a b\nat 0 split a\nat 90000 heal").stdout
      .contains("wait")
  })
}

const booking_district = """
  servers north east south
  roster free on north east south: Ana
  roster art on north east south
  roster gym on north east south

  """

test "a second booking is declined, and has its place in the serial history" with scenarios {
  lines = """
    at 5 on north: if free has Ana; if art lacks Ana; remove free Ana; add art Ana
    at 200 on east until 900: if gym lacks Ana; if free has Ana; if art has Bo; remove free Ana; add gym Ana
    at 300 on south: if art has Ana
    """
  expected = """
    Timeline
         5 ms  T1 begins on north: if free has Ana; if art lacks Ana; remove free Ana; add art Ana
        45 ms  T1 commits in view 1
       200 ms  T2 begins on east: if gym lacks Ana; if free has Ana; if art has Bo; remove free Ana; add gym Ana
       204 ms  T2 is declined in view 1: free lacks Ana
       300 ms  T3 begins on south: if art has Ana
       302 ms  T3 commits in view 1

    Group north east south, in view 1
      free (3 of 3 votes): usable []
      art (3 of 3 votes): usable [Ana]
      gym (3 of 3 votes): usable []

    Equivalent serial history
      T1 in view 1: read free [Ana]; read art []; read free [Ana]; write free []; read art []; write art [Ana]
      T2 in view 1: read gym []; read free []; declined
      T3 in view 1: read art [Ana]

    """
  with_tool(() => {
    expect run_command("", input: booking_district + lines) == CommandResult { stdout: expected }
  })
}

test "a condition after another step is a mistake" with scenarios {
  input = booking_district + "at 5 on north: remove free Ana; if art lacks Ana; add art Ana\n"
  stderr = "rosters: line 5: a condition can't come after another kind of step\n"
  with_tool(() => {
    expect run_command("", input: input) == CommandResult { exit_code: 1, stderr }
  })
}

test "the message for an unknown step lists every kind" with scenarios {
  input = booking_district + "at 5 on north: book art Ana\n"
  stderr = "rosters: line 5: expected `read ROSTER`, `write ROSTER NAME...`, `add ROSTER NAME`, "
    + "`remove ROSTER NAME`, `if ROSTER has NAME` or `if ROSTER lacks NAME`\n"
  with_tool(() => {
    expect run_command("", input: input) == CommandResult { exit_code: 1, stderr }
  })
}

test "the results are in order of number, whatever the order of the times" with scenarios {
  lines = """
    at 400 on east: if art lacks Bo; add art Bo
    at 0 split north
    at 200 on south: add art Bo
    at 200 on north: add art Cy
    """
  stdout = """
    T1 declined: art has Bo
    T2 committed
    T3 failed: its view has no majority of art

    """
  with_tool(() => {
    expect run_command("--results", input: booking_district + lines) == CommandResult { stdout }
    expect run_command("--results", input: booking_district) == CommandResult {}
    expect run_command("--results --generate").exit_code == 2
  })
}

test "with no majority, a transaction is tried after its server's next view, and then gives up"
    with scenarios {
  input = """
    servers north east south
    roster art on east south: Cy
    at 0 split north
    at 200 on north until 5000: add art Bo
    at 300 split south
    """
  stdout = """
    Timeline
         0 ms  the district splits: north | east south
        62 ms  view 4 forms: north, with a majority of no roster
        67 ms  view 2 forms: east south, with a majority of art
       200 ms  T1 begins on north: add art Bo
       200 ms  T1 aborts: its view has no majority of art
       300 ms  the district splits: south | north east
       322 ms  view 7 forms: north east, with a majority of no roster
       352 ms  view 3 forms: south, with a majority of no roster
       372 ms  T1.2 begins on north: add art Bo
       372 ms  T1.2 aborts: its view has no majority of art
      5000 ms  T1 gives up

    Group south, in view 3
      art (1 of 2 votes): no majority

    Group north east, in view 7
      art (1 of 2 votes): no majority

    Equivalent serial history
      (nothing)

    """
  with_tool(() => {
    expect run_command("", input: input) == CommandResult { stdout }
  })
}

test "a later try has its own name in doubts and in the serial history" with scenarios {
  input = """
    servers office east west
    roster math on east west: Ana
    at 0 split office
    at 200 on office until 900: write math Bo
    at 300 heal
    at 390 split office
    """
  with_tool(() => {
    output = run_command("", input: input).stdout
    expect output.contains(" ms  T1.2 commits in view ")
    expect output.contains(" ms  east's copy of math needs the outcome of T1.2\n")
    expect output.contains("math (2 of 2 votes): waiting for the outcome of T1.2\n")
    expect output.contains("history\n  T1.2 in view ")
  })
}

fn expect_results(input: Str, lines: [Str]) {
  stdout = lines.join("\n") + "\n"
  with_tool(() => {
    expect run_command("--results", input: input) == CommandResult { stdout }
  })
}

test "only a distant deadline sees a transaction through an hour's outage" with scenarios {
  lines = """
    at 0 split north
    at 200 on north until 7200000: add art Bo
    at 200 on north until 1000: add art Cy
    at 200 on north: add art Di
    at 3600000 heal
    at 3700000 on east: if art lacks Cy; if art lacks Di; if art lacks Bo; add art Bo
    """
  expect_results(booking_district + lines, [
    "T1 committed",
    "T2 failed: its view has no majority of art",
    "T3 failed: its view has no majority of art",
    "T4 declined: art has Bo",
  ])
}

test "of two bookings at the same moment, the lower number gets the substitute" with scenarios {
  lines = """
    at 10 on north until 2000: if free has Ana; remove free Ana; add art Ana
    at 10 on east until 2000: if free has Ana; remove free Ana; add gym Ana
    """
  expect_results(booking_district + lines, ["T1 committed", "T2 declined: free lacks Ana"])
}

test "a booking that's cut off is declined after the heal, if another was made meanwhile"
    with scenarios {
  lines = """
    at 10 on north until 2000: if free has Ana; remove free Ana; add art Ana
    at 12 split north
    at 20 on east until 2000: if free has Ana; remove free Ana; add gym Ana
    at 1000 heal
    at 3000 on south: if gym has Ana; if art lacks Ana
    """
  expect_results(booking_district + lines, [
    "T1 declined: free lacks Ana",
    "T2 committed",
    "T3 committed",
  ])
}

test "a transaction that can never commit ends, however distant its deadline" with scenarios {
  input = """
    servers office east west
    roster math on east west: Ana
    at 50 on office: write math Bo
    at 64 split office
    at 200 on east until 9999999999999: if math has Ana; remove math Ana
    at 200 on office until 9999999999999: read math
    """
  expect_results(input, [
    "T1 committed",
    "T2 failed: it waited too long for a copy",
    "T3 failed: its view has no majority of math",
  ])
}

test "a deadline at its transaction's own time is a mistake" with scenarios {
  input = booking_district + "at 5 on north until 6: read art\nat 50 on north until 50: read art\n"
  stderr = "rosters: line 6: the deadline has to be later than 50\n"
  with_tool(() => {
    expect run_command("", input: input) == CommandResult { exit_code: 1, stderr }
  })
}

test "a generated scenario can be run" with scenarios {
  with_tool(() => {
    generated = run_command("--generate --seed 7").stdout
    expect run_command("", input: generated).stdout.contains("Equivalent serial history\n  T")
    expect run_command("--generate split").exit_code == 2
  })
}

test "each exit code" with scenarios {
  with_tool(() => {
    expect run_command("", input: "servers a\nroster r on b")
      == CommandResult { exit_code: 1, stderr: "rosters: line 2: there's no server `b`\n" }
    expect run_command("", input: "")
      == CommandResult { exit_code: 1, stderr: "rosters: the scenario has no `servers` line\n" }
    expect run_command("x")
      == CommandResult { exit_code: 2, stderr: "rosters: \"x\": no such file or folder\n" }
    expect run_command("split --seed -1").exit_code == 2
    expect run_command("--help").stdout.contains("usage")
  })
}

test "a reader that goes away ends the tool with 141" with scenarios {
  with_tool(() => {
    process = start_command("split")
    process.close_output()
    expect process.wait_for_exit(1m) == 141
  })
}
