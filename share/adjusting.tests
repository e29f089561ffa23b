test "earlier adjustments use up the cap in their own direction" {
  expect room(12, 0) == Room { least: -12, most: 12 }
  expect room(12, 9) == Room { least: -21, most: 3 }
  expect room(12, -12) == Room { least: 0, most: 24 }
}

test "the suggestion goes to the median, but no further than the cap" {
  expect suggestion(120, Median { doubled: 253 }, room(12, 0)) == 6
  expect suggestion(120, Median { doubled: 227 }, room(12, 0)) == -6
  expect suggestion(120, Median { doubled: 253 }, room(12, 9)) == 3
  expect suggestion(120, Median { doubled: 100 }, room(12, 0)) == -12
}

test "a figure wins as soon as most of the panel have named it" {
  expect verdict([6, 6], 3) == 6
  expect verdict([0, 6, 0], 4) is none
  expect verdict([0, 6, 0, 0], 5) == 0
  expect verdict([6, 3], 3) is none
  expect verdict([], each(0, 3)) is none
}

test "a panel that's split gets the largest change that most of it would accept" {
  expect verdict([9, 3, 6], 3) == 6
  expect verdict([-9, -3, -6, -1], 4) == -3
  expect verdict([6, 6, 0, 0], 4) == 0
  expect verdict([6, -6], 2) == 0
}

test "a full panel gets its middle vote, or the milder of the middle two" (votes: List<i8>) {
  if votes.is_empty() { return }
  in_order = votes.map(vote => Int(vote)).sorted()
  (low, high) = (in_order[(votes.size - 1) / 2], in_order[votes.size / 2])
  expected = if low > 0 { low } else if high < 0 { high } else { 0 }
  expect verdict(votes.map(vote => Int(vote)), votes.size) == expected
}
