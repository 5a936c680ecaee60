// The wording of the timeline and of the groups' rosters.
import server/scenarios { run_command }
import ../main { expect_report, with_tool }

test "the timeline tells of a conflict and a heal" with scenarios {
  input = """
    servers a b
    roster math on a b
    at 50 on a: add math Ana
    at 50 on b: add math Bo
    at 200 split a
    at 300 heal
    """
  with_tool(() => {
    output = run_command("", input: input).stdout
    expect output.contains(" ms  T2 aborts: it gave way to T1\n")
    expect output.contains(" 300 ms  the district heals\n")
    expect output.contains("math (2 of 2 votes): usable [Ana]\n")
  })
}

test "a copy that missed two writes is refreshed once, to the later one" with scenarios {
  input = """
    servers a b c
    roster math on a=3 b c
    at 0 split c
    at 100 on a: write math Ana
    at 200 split b | c
    at 300 on a: write math Bo
    at 400 heal
    """
  with_tool(() => {
    output = run_command("--seed {each(1..9)}", input: input).stdout
    refreshes = output.lines().filter_map(line => line.cut_text("c's copy of math ").1)
    expect refreshes == ["is refreshed to [Bo]"]
  })
}

test "the timeline tells when a wait is cut short, and only then" with scenarios {
  with_tool(() => {
    expect run_command("", input: "servers a b\nnetwork lose 100%\nat 90000 heal").stdout
      .contains("30000 ms  the servers haven't settled, but the rest of the wait is skipped\n")
    expect not run_command("", input: "servers a b\nat 0 split a\nat 90000 heal").stdout
      .contains("wait")
  })
}

test "large counts of votes have no commas" with scenarios {
  input = "servers a b\nroster m on a=1200 b=800: Ana\nroster big on a=4294967295 b\nat 50 show\n"
  stdout = """
    Timeline
      (nothing)

    At 50 ms, group a b
      m (2000 of 2000 votes): usable [Ana]
      big (4294967296 of 4294967296 votes): usable []

    Group a b, in view 1
      m (2000 of 2000 votes): usable [Ana]
      big (4294967296 of 4294967296 votes): usable []

    Equivalent serial history
      (nothing)

    """
  expect_report(input, stdout)
}
