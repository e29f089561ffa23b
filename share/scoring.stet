// Time-on-distance scoring, and the handicap that a race implies. The arithmetic is all in whole
// numbers, so that anyone can check a figure from a results sheet.
import fields
import ./measures { Distance, Elapsed }

// Elapsed time less handicap × distance, to the nearest second.
pub fn corrected_time(elapsed: Elapsed, handicap: Int, distance: Distance) -> Int {
  spec hundredths = 100 * elapsed - handicap * distance.units
  claim hundredths - 50 < 100 * result <= hundredths + 50

  (100 * elapsed - handicap * distance.units + 50).floor_div(100)
}

// Boats that tie share a place, and the next place is skipped.
pub fn place(corrected: Int, fleet: [Int]) -> Int { 1 + fleet.count(other => other < corrected) }

// The median of whole numbers may end in a half, so it's kept doubled.
pub data Median { doubled: Int }

pub Median is fields.Fields

pub fn median(values: [Int]) -> Median? {
  claim (result is none) == values.is_empty()
  claim if result is some(middle) { is_median(middle, values) }

  if values.is_empty() { return none }
  in_order = values.sorted()
  proof sorted_by_rank(in_order, (values.size - 1) / 2)
  proof sorted_by_rank(in_order, values.size / 2)
  prove has_rank(in_order[(values.size - 1) / 2], (values.size - 1) / 2, values)
  prove has_rank(in_order[values.size / 2], values.size / 2, values)
  Median { doubled: in_order[(values.size - 1) / 2] + in_order[values.size / 2] }
}

// A median is halfway between the middle two values, which are the same if there's an odd number.
pub spec fn is_median(middle: Median, values: [Int]) -> Bool {
  any low in values {
    any high in values {
      middle.doubled == low + high
        and has_rank(low, (values.size - 1) / 2, values)
        and has_rank(high, values.size / 2, values)
    }
  }
}

// Whether `value` would be at this position if the values were put in order.
spec fn has_rank(value: Int, rank: Int, values: [Int]) -> Bool {
  values.count(other => other < value) <= rank < values.count(other => other <= value)
}

proof fn sorted_by_rank(in_order: [Int], rank: Int) {
  require 0 <= rank < in_order.size
  require every i in 0..in_order.size {
    every j in i..in_order.size { in_order[i] <= in_order[j] }
  }

  claim has_rank(in_order[rank], rank, in_order)

  // Nothing from this rank on is less than it, and nothing up to it is more.
  prove in_order[rank..].count(other => other < in_order[rank]) == 0
  prove in_order[..rank + 1].count(other => other <= in_order[rank]) == rank + 1
}

// Rounds a half toward `target`.
pub fn Median.rounded_toward(self, target: Int) -> Int {
  claim (2 * result - @doubled).abs() <= 1
  claim (2 * result - 2 * target).abs() <= (@doubled - 2 * target).abs()

  below = @doubled.floor_div(2)
  if below < target { @doubled - below } else { below }
}

// The whole handicap that brings a boat's corrected time closest to `middle`.
pub fn implied_handicap(elapsed: Elapsed, distance: Distance, middle: Median) -> Int {
  claim is_level(result, elapsed, distance, middle)

  behind = 200 * elapsed - 100 * middle.doubled
  (behind + distance.units).floor_div(2 * distance.units)
}

// Whether a boat with this handicap misses the middle by no more than half a second per mile, where
// a half goes to the higher handicap. The terms are in two-hundredths of a second.
pub spec fn is_level(handicap: Int, elapsed: Elapsed, distance: Distance, middle: Median) -> Bool {
  miss = 200 * elapsed - 2 * handicap * distance.units - 100 * middle.doubled
  -distance.units <= miss < distance.units
}
