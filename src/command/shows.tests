// What the command prints for `show` lines.
import server/scenarios { run_command }
import ../fixtures { math_in_doubt, three_copies }
import ../main { expect_report, expect_results, with_tool }

const outage = """
  servers north east south
  roster math on north east south: Ana
  roster art on north east: Cy
  at 100 split north
  at 400 on east: add math Bo
  at 900 show
  at 1000 heal
  at 1500 on north: add art Di
  """

test "a show prints each group's rosters during an outage" with scenarios {
  stdout = """
    Timeline
       100 ms  the district splits: north | east south
       152 ms  view 4 forms: north, with a majority of no roster
       156 ms  view 2 forms: east south, with a majority of math
       400 ms  T1 begins on east: add math Bo
       414 ms  T1 commits in view 2
      1000 ms  the district heals
      1027 ms  view 7 forms: north east south, with a majority of math, art
      1035 ms  north's copy of math is refreshed to [Ana Bo]
      1500 ms  T2 begins on north: add art Di
      1513 ms  T2 commits in view 7

    At 900 ms, group north
      math (1 of 3 votes): no majority
      art (1 of 2 votes): no majority

    At 900 ms, group east south
      math (2 of 3 votes): usable [Ana Bo]
      art (1 of 2 votes): no majority

    Group north east south, in view 7
      math (3 of 3 votes): usable [Ana Bo]
      art (2 of 2 votes): usable [Cy Di]

    Equivalent serial history
      T1 in view 2: read math [Ana]; write math [Ana Bo]
      T2 in view 7: read art [Cy]; write art [Cy Di]

    """
  expect_report(outage, stdout)
}

test "with --results, a show prints nothing" with scenarios {
  expect_results(outage, ["T1 committed", "T2 committed"])
}

test "shows are in order of time, and take their turns among the lines of the same time"
    with scenarios {
  input = """
    servers north east south west
    roster math on north=3 east south: Ana
    roster gym on west
    at 3000 show
    at 0 show
    at 100 split west | north
    at 500 on north: write math Bo Cy
    at 500 on west: add gym Di
    at 1000 show
    at 1000 heal
    at 3500 on south: remove math Bo
    """
  stdout = """
    Timeline
       100 ms  the district splits: west | north | east south
       152 ms  view 5 forms: north, with a majority of math
       152 ms  view 4 forms: west, with a majority of gym
       154 ms  view 2 forms: east south, with a majority of no roster
       500 ms  T1 begins on north: write math [Bo Cy]
       500 ms  T2 begins on west: add gym Di
       504 ms  T1 commits in view 5
       506 ms  T2 commits in view 4
      1000 ms  the district heals
      1026 ms  view 9 forms: north east south west, with a majority of math, gym
      1035 ms  east's copy of math is refreshed to [Bo Cy]
      1036 ms  south's copy of math is refreshed to [Bo Cy]
      3500 ms  T3 begins on south: remove math Bo
      3515 ms  T3 commits in view 9

    At 0 ms, group north east south west
      math (5 of 5 votes): usable [Ana]
      gym (1 of 1 vote): usable []

    At 1000 ms, group west
      math (0 of 5 votes): no majority
      gym (1 of 1 vote): usable [Di]

    At 1000 ms, group north
      math (3 of 5 votes): usable [Bo Cy]
      gym (0 of 1 vote): no majority

    At 1000 ms, group east south
      math (2 of 5 votes): no majority
      gym (0 of 1 vote): no majority

    At 3000 ms, group north east south west
      math (5 of 5 votes): usable [Bo Cy]
      gym (1 of 1 vote): usable [Di]

    Group north east south west, in view 9
      math (5 of 5 votes): usable [Cy]
      gym (1 of 1 vote): usable [Di]

    Equivalent serial history
      T2 in view 4: read gym []; write gym [Di]
      T1 in view 5: write math [Bo Cy]
      T3 in view 9: read math [Bo Cy]; write math [Cy]

    """
  expect_report(input, stdout)
}

test "just after a split, the group with a majority isn't ready" with scenarios {
  input = three_copies + "at 100 split a\nat 100 show"
  sections = """
    At 100 ms, group a
      math (1 of 3 votes): no majority

    At 100 ms, group b c
      math (2 of 3 votes): not ready

    """
  with_tool(() => {
    expect run_command("", input: input).stdout.contains(sections)
  })
}

test "a show tells of a doubt that's over by the end" with scenarios {
  input = math_in_doubt + """
    at 5000 show
    at 9000 heal
    """
  stdout = """
    Timeline
        50 ms  T1 begins on office: write math [Bo]
        64 ms  T1 commits in view 1
        64 ms  the district splits: office | east west
       122 ms  view 4 forms: office, with a majority of no roster
       124 ms  view 2 forms: east west, with a majority of math
       124 ms  east's copy of math needs the outcome of T1
       127 ms  west's copy of math needs the outcome of T1
      9000 ms  the district heals
      9028 ms  view 7 forms: office east west, with a majority of math
      9030 ms  east's copy of math needs the outcome of T1
      9031 ms  west's copy of math needs the outcome of T1
      9035 ms  west's copy of math learns that T1 committed
      9035 ms  east's copy of math learns that T1 committed

    At 5000 ms, group office
      math (0 of 2 votes): no majority

    At 5000 ms, group east west
      math (2 of 2 votes): waiting for the outcome of T1

    Group office east west, in view 7
      math (2 of 2 votes): usable [Bo]

    Equivalent serial history
      T1 in view 1: write math [Bo]

    """
  expect_report(input, stdout)
}

test "a show ends no wait, and doesn't keep the run or its faults going" with scenarios {
  input = """
    servers north east south
    roster free on north east south: Ana Bo
    network lose 10% repeat 5% delay 5%
    at 10 on north until 5000: if free has Ana; remove free Ana
    at 20007 show
    at 60000 on east until 65000: if free has Bo; remove free Bo
    at 9999999999999 show
    """
  stdout = """
    Timeline
        10 ms  T1 begins on north: if free has Ana; remove free Ana
        55 ms  T1 commits in view 1
      60000 ms  T2 begins on east: if free has Bo; remove free Bo
      60026 ms  T2 commits in view 1
      60026 ms  the network stops losing, repeating and delaying messages

    At 20007 ms, group north east south
      free (3 of 3 votes): usable [Bo]

    At 9999999999999 ms, group north east south
      free (3 of 3 votes): usable []

    Group north east south, in view 1
      free (3 of 3 votes): usable []

    Equivalent serial history
      T1 in view 1: read free [Ana Bo]; read free [Ana Bo]; write free [Bo]
      T2 in view 1: read free [Bo]; read free [Bo]; write free []

    """
  expect_report(input, stdout, "--seed 3")
}

test "a show in a wait that's cut short finds its roster not ready" with scenarios {
  input = """
    servers a b
    roster m on a b: Ana
    network lose 100%
    at 50000 show
    at 90000 heal
    """
  stdout = """
    Timeline
        62 ms  view 3 forms: a, with a majority of no roster
        62 ms  view 2 forms: b, with a majority of no roster
      30000 ms  the servers haven't settled, but the rest of the wait is skipped
      90000 ms  the district heals
      90000 ms  the network stops losing, repeating and delaying messages
      90026 ms  view 5 forms: a b, with a majority of m

    At 50000 ms, group a b
      m (2 of 2 votes): not ready

    Group a b, in view 5
      m (2 of 2 votes): usable [Ana]

    Equivalent serial history
      (nothing)

    """
  expect_report(input, stdout)
}
