// Conditions, deadlines and later tries, as the command reports them.
import server/scenarios { run_command }
import ../fixtures { booking_district, math_in_doubt }
import ../main { expect_report, expect_results, with_tool }

test "a second booking is declined, and has its place in the serial history" with scenarios {
  lines = """
    at 5 on north: if free has Ana; if art lacks Ana; remove free Ana; add art Ana
    at 200 on east until 900: if gym lacks Ana; if free has Ana; if art has Bo; remove free Ana; add gym Ana
    at 300 on south: if art has Ana
    """
  expected = """
    Timeline
         5 ms  T1 begins on north: if free has Ana; if art lacks Ana; remove free Ana; add art Ana
        45 ms  T1 commits in view 1
       200 ms  T2 begins on east: if gym lacks Ana; if free has Ana; if art has Bo; remove free Ana; add gym Ana
       204 ms  T2 is declined in view 1: free lacks Ana
       300 ms  T3 begins on south: if art has Ana
       302 ms  T3 commits in view 1

    Group north east south, in view 1
      free (3 of 3 votes): usable []
      art (3 of 3 votes): usable [Ana]
      gym (3 of 3 votes): usable []

    Equivalent serial history
      T1 in view 1: read free [Ana]; read art []; read free [Ana]; write free []; read art []; write art [Ana]
      T2 in view 1: read gym []; read free []; declined
      T3 in view 1: read art [Ana]

    """
  expect_report(booking_district + lines, expected)
}

test "a decline needs no majority of later rosters, and an abort undoes the earlier steps"
    with scenarios {
  input = """
    servers north east south
    roster own on north: Ana
    roster math on north=2 east south
    at 0 split north
    at 300 on north: if own has Bo; add math Bo
    at 400 on north: if own has Ana; remove own Ana; add math Ana
    at 500 on east: read math
    at 600 on north: if own has Ana
    """
  expect_results(input, [
    "T1 declined: own lacks Bo",
    "T2 failed: its view has no majority of math",
    "T3 failed: its view has no majority of math",
    "T4 committed",
  ])
}

test "of two bookings at the same moment, the lower number gets the substitute" with scenarios {
  lines = """
    at 10 on north until 2000: if free has Ana; remove free Ana; add art Ana
    at 10 on east until 2000: if free has Ana; remove free Ana; add gym Ana
    """
  expect_results(booking_district + lines, ["T1 committed", "T2 declined: free lacks Ana"])
}

test "a booking that's cut off is declined after the heal, if another was made meanwhile"
    with scenarios {
  lines = """
    at 10 on north until 2000: if free has Ana; remove free Ana; add art Ana
    at 12 split north
    at 20 on east until 2000: if free has Ana; remove free Ana; add gym Ana
    at 1000 heal
    at 3000 on south: if gym has Ana; if art lacks Ana
    """
  expect_results(booking_district + lines, [
    "T1 declined: free lacks Ana",
    "T2 committed",
    "T3 committed",
  ])
}

test "with no majority, a transaction is tried after its server's next view, and then gives up"
    with scenarios {
  input = """
    servers north east south
    roster art on east south: Cy
    at 0 split north
    at 200 on north until 5000: add art Bo
    at 300 split south
    """
  stdout = """
    Timeline
         0 ms  the district splits: north | east south
        62 ms  view 4 forms: north, with a majority of no roster
        67 ms  view 2 forms: east south, with a majority of art
       200 ms  T1 begins on north: add art Bo
       200 ms  T1 aborts: its view has no majority of art
       300 ms  the district splits: south | north east
       322 ms  view 7 forms: north east, with a majority of no roster
       352 ms  view 3 forms: south, with a majority of no roster
       372 ms  T1.2 begins on north: add art Bo
       372 ms  T1.2 aborts: its view has no majority of art
      5000 ms  T1 gives up

    Group south, in view 3
      art (1 of 2 votes): no majority

    Group north east, in view 7
      art (1 of 2 votes): no majority

    Equivalent serial history
      (nothing)

    """
  expect_report(input, stdout)
}

test "a later try has its own name in doubts and in the serial history" with scenarios {
  input = """
    servers office east west
    roster math on east west: Ana
    at 0 split office
    at 200 on office until 900: write math Bo
    at 300 heal
    at 390 split office
    """
  with_tool(() => {
    output = run_command("", input: input).stdout
    expect output.contains(" ms  T1.2 commits in view ")
    expect output.contains(" ms  east's copy of math needs the outcome of T1.2\n")
    expect output.contains("math (2 of 2 votes): waiting for the outcome of T1.2\n")
    expect output.contains("history\n  T1.2 in view ")
  })
}

test "only a distant deadline sees a transaction through an hour's outage" with scenarios {
  lines = """
    at 0 split north
    at 200 on north until 7200000: add art Bo
    at 200 on north until 1000: add art Cy
    at 200 on north: add art Di
    at 3600000 heal
    at 3700000 on east: if art lacks Cy; if art lacks Di; if art lacks Bo; add art Bo
    """
  expect_results(booking_district + lines, [
    "T1 committed",
    "T2 failed: its view has no majority of art",
    "T3 failed: its view has no majority of art",
    "T4 declined: art has Bo",
  ])
}

test "a transaction that can never commit ends, however distant its deadline" with scenarios {
  input = math_in_doubt + """
    at 200 on east until 9999999999999: if math has Ana; remove math Ana
    at 200 on office until 9999999999999: read math
    """
  expect_results(input, [
    "T1 committed",
    "T2 failed: it waited too long for a copy",
    "T3 failed: its view has no majority of math",
  ])
}
