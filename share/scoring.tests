test "corrected time takes off the allowance, to the nearest second" {
  expect corrected_time(3600, 120, 5) == 3000
  expect corrected_time(3600, -12, 5) == 3660
  expect corrected_time(3600, 123, 4.3) == 3071  // 3071.1
  expect corrected_time(3600, 121, 4.5) == 3056  // 3055.5
}

test "boats that tie share a place" {
  fleet = [3000, 2900, 3000, 3100]
  expect fleet.map(corrected => place(corrected, fleet)) == [2, 1, 2, 4]
}

test "the median is the middle value, or halfway between the middle two" {
  expect median([]) is none
  expect median([7])?.doubled == 14
  expect median([900, 1, 5])?.doubled == 10
  expect median([8, -4, 100, 3])?.doubled == 11
}

test "a half is rounded toward the target" {
  expect [120, 126, 127, 130].map(target => Median { doubled: 253 }.rounded_toward(target))
    == [126, 126, 127, 127]
  expect Median { doubled: -5 }.rounded_toward(0) == -2
}

test "a boat a minute behind the middle over five miles needs 12 more seconds a mile" {
  expect corrected_time(3660, 120, 5) == 3060
  expect implied_handicap(3660, 5, Median { doubled: 6000 }) == 132
}

test "an implied handicap is rounded to the nearest, even below zero" {
  middle = Median { doubled: 6000 }
  expect [3001, 3002, 2998, 2997].map(elapsed => implied_handicap(elapsed, 4, middle))
    == [0, 1, 0, -1]
}

test "no neighboring handicap is closer to level" (
  elapsed: Elapsed,
  distance: Distance,
  middle: Elapsed,
) {
  implied = implied_handicap(elapsed, distance, Median { doubled: 2 * middle })
  misses = [implied - 1, implied, implied + 1].map(
    handicap => (100 * (elapsed - middle) - handicap * distance.units).abs()
  )
  expect misses.min() == misses[1]
}
