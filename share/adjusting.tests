test "earlier adjustments use up the cap in their own direction" {
  expect room(12, 0) == Room { least: -12, most: 12 }
  expect room(12, 9) == Room { least: -21, most: 3 }
  expect room(12, -12) == Room { least: 0, most: 24 }
}

test "the suggestion goes to the median, but no further than the cap" {
  expect suggestion(120, Median { doubled: 253 }, room(12, 0)) == 6
  expect suggestion(120, Median { doubled: 227 }, room(12, 0)) == -6
  expect suggestion(120, Median { doubled: 253 }, room(12, 9)) == 3
  expect suggestion(120, Median { doubled: 100 }, room(12, 0)) == -12
}

test "a figure wins as soon as most of the panel have named it" {
  expect verdict([6, 6], 3) == 6
  expect verdict([0, 6, 0], 4) is none
  expect verdict([0, 6, 0, 0], 5) == 0
  expect verdict([6, 3], 3) is none
  expect verdict([], each(0, 3)) is none
}

test "a panel that's split gets the largest change that most of it would accept" {
  expect verdict([9, 3, 6], 3) == 6
  expect verdict([-9, -3, -6, -1], 4) == -3
  expect verdict([6, 6, 0, 0], 4) == 0
  expect verdict([6, -6], 2) == 0
}

test "a full panel gets its middle vote, or the milder of the middle two" (votes: List<i8>) {
  if votes.is_empty() { return }
  in_order = votes.map(vote => Int(vote)).sorted()
  (low, high) = (in_order[(votes.size - 1) / 2], in_order[votes.size / 2])
  expected = if low > 0 { low } else if high < 0 { high } else { 0 }
  expect verdict(votes.map(vote => Int(vote)), votes.size) == expected
}

test "at the close, someone who hasn't voted counts against any change" {
  expect furthest([9, 6, 4], 4) == 4
  expect furthest([9, 6], 3) == 6
  expect furthest([-9, -6, -4], 5) == -4
  expect furthest([9, 6, -3], 4) == 0
  expect furthest([12, 12], 4) == 0
}

test "silence comes to the same as a vote for no change" (votes: List<i8>, silent: u8) {
  cast = votes.map(vote => Int(vote))
  in_order = (cast + List.filled(silent % 4 + 1, 0)).sorted()
  (low, high) = (in_order[(in_order.size - 1) / 2], in_order[in_order.size / 2])
  expect furthest(cast, in_order.size) == if low > 0 { low } else if high < 0 { high } else { 0 }
}
