// Which scenarios the command refuses, in what words, and which slips it accepts. scenario.tests
// has many more mistakes.
import server/scenarios
import ../fixtures { booking_district }
import ../main { expect_mistake, expect_results }

test "a condition after another step is a mistake" with scenarios {
  input = booking_district + "at 5 on north: remove free Ana; if art lacks Ana; add art Ana\n"
  expect_mistake(input, "line 5: a condition can't come after another kind of step")
}

test "the message for an unknown step lists every kind" with scenarios {
  kinds = "`read ROSTER`, `write ROSTER NAME...`, `add ROSTER NAME`, `remove ROSTER NAME`, "
    + "`if ROSTER has NAME` or `if ROSTER lacks NAME`"
  expect_mistake(booking_district + "at 5 on north: book art Ana\n", "line 5: expected {kinds}")
}

test "a deadline at its transaction's own time is a mistake" with scenarios {
  input = booking_district + "at 5 on north until 6: read art\nat 50 on north until 50: read art\n"
  expect_mistake(input, "line 6: the deadline has to be later than 50")
}

const two_copies = "servers north east\nroster math on north east\n"

test "a word after `show` is a mistake" with scenarios {
  input = two_copies + "at 5 show\nat 9 show math\n"
  expect_mistake(input, "line 4: expected nothing after `show`", each("", "--results"))
}

test "the message for an unknown `at` line lists every kind" with scenarios {
  kinds = "`heal`, `show`, `split SERVER... | SERVER...` or `on SERVER: STEP; ...`"
  expect_mistake(two_copies + "at 5 look\n", "line 3: expected {kinds}")
}

test "a `#` inside a word is a mistake" with scenarios {
  expect_mistake(
    "servers a b\nroster m on a b: Ana\nat 5 on a: add m Room#2; remove m Ana\n",
    "line 3: a `#` starts a comment only at the start of a line, or after a space or a tab",
  )
}

test "a comment starts a line, or follows a space or a tab" with scenarios {
  input = """
    #Two schools, and room#2
    servers a b\t# after a tab
      # indented
    roster m on a b: Ana #Bo#Cy
    at 5 on a: if m lacks Bo; add m Di # remove m Ana
    at 500 on b: if m has Ana; if m has Di #
    """
  expect_results(input, ["T1 committed", "T2 committed"])
}

test "two encodings of a name are two names, and every word after a `write`'s roster is one"
    with scenarios {
  (composed, decomposed) = ("Zo\u{eb}", "Zoe\u{308}")
  input = """
    servers a b
    roster m on a b: {composed}
    at 100 on a: if m has {decomposed}
    at 200 on a: if m has {composed}
    at 300 on b: write m Bo add m Cy
    at 400 on a: if m has add; if m has m; if m has Cy
    """
  expect_results(input, [
    "T1 declined: m lacks {decomposed}",
    "T2 committed",
    "T3 committed",
    "T4 committed",
  ])
}
