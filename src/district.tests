import ./fixtures { roster_with, servers }

test "a majority is counted in votes, and not in copies" {
  roster = roster_with([3, 1, 1])
  expect roster.has_majority(servers([0]))
  expect not roster.has_majority(servers([1, 2]))
}

test "in a tie, neither half has a majority" {
  roster = roster_with([1, 1, 1, 1])
  expect not roster.has_majority(servers([0, 1])) and not roster.has_majority(servers([2, 3]))
  expect roster.has_majority(servers([3, 0, 1]))
}

test "a server adds no votes if it has no copy, or by being listed twice" {
  roster = roster_with([1, 1, 1])
  expect not roster.has_majority(servers([0, 0, 7, 8])) and not roster.has_majority([])
  expect roster.holders_in(servers([2, 7, 0])) == servers([0, 2])
}

test "the largest votes add up" {
  roster = roster_with([4_294_967_295, 4_294_967_295, 1])
  expect roster.has_majority(servers([1, 2])) and not roster.has_majority(servers([0]))
}
