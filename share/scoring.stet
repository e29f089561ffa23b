// Time-on-distance scoring, and the handicap that a race implies. The arithmetic is all in whole
// numbers, so that anyone can check a figure from a results sheet.
import fields
import ./measures { Distance, Elapsed }

// Elapsed time less handicap × distance, to the nearest second.
pub fn corrected_time(elapsed: Elapsed, handicap: Int, distance: Distance) -> Int {
  spec hundredths = 100 * elapsed - handicap * distance.units
  claim hundredths - 50 < 100 * result <= hundredths + 50

  (100 * elapsed - handicap * distance.units + 50).floor_div(100)
}

// Boats that tie share a place, and the next place is skipped.
pub fn place(corrected: Int, fleet: [Int]) -> Int { 1 + fleet.count(other => other < corrected) }

// The median of whole numbers may end in a half, so it's kept doubled.
pub data Median { doubled: Int }

pub Median is fields.Fields

pub fn median(values: [Int]) -> Median? {
  claim (result is none) == values.is_empty()
  claim if result is some(middle) {
    2 * values.count(value => 2 * value < middle.doubled) <= values.size
      and 2 * values.count(value => 2 * value > middle.doubled) <= values.size
  }

  if values.is_empty() { return none }
  in_order = values.sorted()
  Median { doubled: in_order[(values.size - 1) / 2] + in_order[values.size / 2] }
}

// Rounds a half toward `target`.
pub fn Median.rounded_toward(self, target: Int) -> Int {
  claim (2 * result - @doubled).abs() <= 1
  claim (2 * result - 2 * target).abs() <= (@doubled - 2 * target).abs()

  below = @doubled.floor_div(2)
  if below < target { @doubled - below } else { below }
}

// The whole handicap that brings a boat's corrected time closest to `middle`.
pub fn implied_handicap(elapsed: Elapsed, distance: Distance, middle: Median) -> Int {
  // With this handicap, the boat misses the middle by no more than half a second per mile. The
  // terms are in two-hundredths of a second.
  claim (200 * elapsed - 2 * result * distance.units - 100 * middle.doubled).abs() <= distance.units

  behind = 200 * elapsed - 100 * middle.doubled
  (behind + distance.units).floor_div(2 * distance.units)
}
