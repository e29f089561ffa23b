// An appeal's "Applies from" date, and the adjustment that waits for it.
part of state

pub data Deferral { until: Moment, set_by: Named }

// The rules and the mutations both call the next two, so only their claims would notice a slip.
pub fn Appeal.may_wait_until(self, date: Moment) -> Bool {
  claim result == (0 < date.micros() - @lodged_at.micros() <= 90 * 86_400_000_000)

  @lodged_at < date <= @lodged_at + 24h * adjusting.most_days_deferred
}

// A decision's adjustment is for races that start after this. That's never before the decision,
// since a finished race keeps the handicaps that it was sailed under.
pub fn Appeal.applies_after(self, change: Int, decided_at: Moment) -> Moment {
  claim if change != 0 and @deferral is some(date) and date.until > decided_at {
    result == date.until
  } else {
    result == decided_at
  }

  if change == 0 { return decided_at }
  max(@deferral?.until else decided_at, decided_at)
}

// One that wasn't deferred never waits, even if the clock is set back to before its decision.
fn Adjustment.waits_at(self, now: Moment) -> Bool { @is_deferred and now < @at }

// The date that a decided adjustment is still waiting for, if there is one.
pub fn Boat.waits_until(self, now: Moment) -> Moment? {
  @adjustments.last_where(it => it.waits_at(now))?.at
}

pub fn Boat.handicap_in_force(self, now: Moment) -> Int {
  @first_handicap + @adjustments.sum(it => if it.waits_at(now) { 0 } else { it.change })
}
