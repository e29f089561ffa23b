// An appeal's "Applies from" date, and the adjustment that waits for it.
part of state

pub data Deferral { until: Moment, set_by: Named }

pub fn Appeal.may_wait_until(self, date: Moment) -> Bool {
  @lodged_at < date <= @lodged_at + 24h * adjusting.most_days_deferred
}
