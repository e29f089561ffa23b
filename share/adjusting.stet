// How far a handicap may move, what the races suggest, and what a panel's votes come to.
import ./scoring { Median }

// How long after its appeal's lodging an adjustment can be made to wait.
pub const most_days_deferred = 90

// The adjustments that a boat may still have this season.
pub data Room { least: Int, most: Int } where least <= 0 <= most

// `moved` is the sum of the boat's adjustments so far.
pub fn room(cap: Int, moved: Int) -> Room {
  claim if moved.abs() <= cap {
    every change: Int { result.has(change) == ((moved + change).abs() <= cap) }
  }

  Room { least: min(0, -cap - moved), most: max(0, cap - moved) }
}

pub fn Room.has(self, change: Int) -> Bool { @least <= change <= @most }

// The change that takes a handicap to the median, or as near to it as there's room for.
pub fn suggestion(current: Int, middle: Median, allowed: Room) -> Int {
  claim is_nearest(result, current, middle, allowed)

  (middle.rounded_toward(current) - current).clamp(allowed.least, allowed.most)
}

// Whether no change that there's room for comes nearer to the median, or as near with less of a
// move.
pub spec fn is_nearest(change: Int, current: Int, middle: Median, allowed: Room) -> Bool {
  miss = (2 * (current + change) - middle.doubled).abs()
  allowed.least <= change <= allowed.most and every other in allowed.least..=allowed.most {
    other_miss = (2 * (current + other) - middle.doubled).abs()
    miss < other_miss or (miss == other_miss and change.abs() <= other.abs())
  }
}

// What a panel has decided, or none if it hasn't yet. Until everyone has voted, that takes a figure
// that more than half of the panel have named. After that, it's the largest change that more than
// half went at least as far as.
pub fn verdict(votes: [Int], panel_size: Size) -> Int? {
  claim if votes.size <= panel_size { is_verdict(result, votes, panel_size) }

  // A handicap never moves further than most of the panel wanted.
  claim if result is some(change) and change > 0 {
    2 * votes.count(vote => vote >= change) > panel_size
  }

  claim if result is some(change) and change < 0 {
    2 * votes.count(vote => vote <= change) > panel_size
  }

  claim if result is some(change) { change == 0 or votes.has(change) }

  // A minority never decides, and a panel that has all voted always does.
  claim if 2 * votes.size <= panel_size { result is none }
  claim if votes.size == panel_size and panel_size > 0 { result is not none }

  agreed = votes.first_where(change => 2 * votes.count(vote => vote == change) > panel_size)
  if agreed is some(change) { return change }
  if votes.is_empty() or votes.size < panel_size { return none }
  furthest(votes, panel_size)
}

// The largest change that more than half of the whole panel went at least as far as, or else no
// change. Someone who hasn't voted backs nothing.
pub fn furthest(votes: [Int], panel_size: Size) -> Int {
  claim if votes.size <= panel_size { is_furthest(result, votes, panel_size) }
  claim result <= 0 or 2 * votes.count(vote => vote >= result) > panel_size
  claim result >= 0 or 2 * votes.count(vote => vote <= result) > panel_size
  claim result == 0 or votes.has(result)

  backed = votes.filter(change => 2 * backers(votes, change) > panel_size)
  largest = backed.max_by(change => change.abs()) else 0
  proof next_above(votes, max(largest, 0))
  proof next_below(votes, min(largest, 0))
  largest
}

// The rule as NOTES.md gives it, for a panel whose members each have at most one of `votes`.
pub spec fn is_verdict(decided: Int?, votes: [Int], panel_size: Int) -> Bool {
  change = decided else return not is_settled(votes, panel_size)
  if votes.size < panel_size { return 2 * votes.count(vote => vote == change) > panel_size }
  is_furthest(change, votes, panel_size) and panel_size > 0
}

// Whether most of the panel went as far as this, and no further.
pub spec fn is_furthest(change: Int, votes: [Int], panel_size: Int) -> Bool {
  (change <= 0 or 2 * votes.count(vote => vote >= change) > panel_size)
    and (change >= 0 or 2 * votes.count(vote => vote <= change) > panel_size)
    and 2 * votes.count(vote => vote > max(change, 0)) <= panel_size
    and 2 * votes.count(vote => vote < min(change, 0)) <= panel_size
}

spec fn is_settled(votes: [Int], panel_size: Int) -> Bool {
  0 < votes.size == panel_size
    or any change in votes { 2 * votes.count(vote => vote == change) > panel_size }
}

// How many voted for this change, or for a larger one in the same direction.
fn backers(votes: [Int], change: Int) -> Int {
  if change > 0 { votes.count(vote => vote >= change) } else { votes.count(vote => vote <= change) }
}

// Those who went past a figure all went at least as far as the mildest of them.
proof fn next_above(votes: [Int], figure: Int) {
  spec past = votes.count(vote => vote > figure)
  claim past == 0
    or any next in votes { next > figure and votes.count(vote => vote >= next) == past }

  if votes.filter(vote => vote > figure).min() is some(next) {
    count_same(votes, vote => vote >= next, vote => vote > figure)
  }
}

proof fn next_below(votes: [Int], figure: Int) {
  spec past = votes.count(vote => vote < figure)
  claim past == 0
    or any next in votes { next < figure and votes.count(vote => vote <= next) == past }

  if votes.filter(vote => vote < figure).max() is some(next) {
    count_same(votes, vote => vote <= next, vote => vote < figure)
  }
}
