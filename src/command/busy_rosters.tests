// What becomes of transactions that all want the same roster.
import server/scenarios { run_command }
import ../fixtures { lone_server, math_in_doubt }
import ../main { expect_report, expect_results, with_tool }

const math_district = "servers north east south\nroster math on north east south"

// Returns the results of T1 to T`last`, if they all commit.
fn all_committed(last: Int) -> Text {
  List.filled_by(last, index => "T{index + 1} committed\n").join("")
}

test "a short burst of bookings all commit" with scenarios {
  times = each(List.filled_by(30, index => 100 + 7 * index), [
    105, 106, 110, 118, 126, 127, 129, 137, 140, 142, 142, 144, 151, 168, 173,
  ])

  lines = times.map(time => "at {time} on north until 3600000: add math N{time}\n")
  check = "at 3700000 on east: if math has N{times[2]}; if math has N{times[times.size - 1]}"
  expect_report(
    "{math_district}\n{lines.join("")}{check}",
    all_committed(times.size + 1),
    "--results",
  )
}

test "a burst of plain writes from several servers all commit" with scenarios {
  homes = ["north", "east", "south"]
  lines = List.filled_by(50, index => {
    "at {100 + 10 * index} on {homes[index % 3]} until 3600000: write math N{index}\n"
  })

  expect_report("{math_district}\n{lines.join("")}", all_committed(50), "--results --seed 2")
}

test "later readers don't keep out an earlier writer" with scenarios {
  reads = List.filled_by(101, index => "at {99 + 10 * index} on north until 60000: read math\n")
  input = "{math_district}: Ana\nat 100 on north: write math Bo\n{reads.join("")}"
    + "at 70000 on south: if math has Bo; if math has Ana\n"
  stdout = all_committed(102) + "T103 declined: math lacks Ana\n"
  expect_report(input, stdout, "--results")
}

test "a backlog of bookings all commit after the heal" with scenarios {
  lines = List.filled_by(150, index => {
    "at {1000 * (index + 1)} on north until 9000000: add math N{index + 1}\n"
  })

  input = "{math_district}\nat 100 split north\n{lines.join("")}at 3600000 heal\n"
    + "at 9100000 on east: if math has N1; if math has N100; if math has N150\n"
  expect_report(input, all_committed(151), "--results")
  with_tool(() => {
    expect run_command("", input: input).stdout.contains(" ms  T150.120 begins on north: ")
  })
}

test "a try that lower numbers have passed in line gives way, and needs a deadline to commit"
    with scenarios {
  reads = "; read art".repeat(300)
  input = lone_server + """
    at 50 on a: write math Ana{reads}
    at 50 on a: write math Bo{reads}
    at 50 on a: write math Cy
    at 50 on a until 5000: write math Di
    at 9000 on a: if math has Di
    """
  expect_results(input, [
    "T1 committed",
    "T2 committed",
    "T3 failed: it gave way to T2",
    "T4 committed",
    "T5 committed",
  ])
}

test "a try that one holder keeps out for a second has waited too long" with scenarios {
  input = lone_server + """
    at 50 on a: write math Ana{"; read art".repeat(600)}
    at 50 on a: write math Bo
    at 9000 on a: if math has Bo
    """
  expect_results(input, [
    "T1 committed",
    "T2 failed: it waited too long for a copy",
    "T3 declined: math lacks Bo",
  ])
}

test "bookings that give way to each other and can never commit still end" with scenarios {
  input = math_in_doubt + """
    roster art on east west
    at 210 on east until 9999999999999: add art Cy; add math Cy
    at 200 on west until 9999999999999: add art Di; add math Di
    """
  expect_results(input, [
    "T1 committed",
    "T2 failed: it waited too long for a copy",
    "T3 failed: it waited too long for a copy",
  ])
}
