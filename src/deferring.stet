// How an admin has an appeal's adjustment wait for a date, such as the start of the next series.
import calls { Edit }
import server/backend { Tx, User }
import ../share/adjusting { most_days_deferred }
import ./access
import ./state { Appeal, Deferral, State }

// None clears the date.
export mutation set_date(
  _user: User,
  edit db: State,
  edit tx: Tx,
  id: Text,
  change: Edit<Moment?>,
) -> Moment? {
  // The rules would let it refuse everyone, save another date, or upset the vote.
  claim if is_valid(old db, tx.user_id, tx.role, id, change, tx.now) { succeeds }
  claim if succeeds {
    (old db).appeals.row(id) is some(was)
      and change.over(was.deferral?.until) == result
      and db.appeals.row(id) is some(saved)
      and saved.deferral?.until == result
      and saved == Appeal { ..was, deferral: saved.deferral }
      and identical(db, State { ..old db, appeals: db.appeals })
  }

  var appeal = access.appeal_for(db, tx.user_id, id, :set_date(tx.role), tx.now)
  date = change.over(appeal.deferral?.until)
  if date == appeal.deferral?.until { return date }
  if date is some(until) and not appeal.may_wait_until(until) {
    fail calls.invalid(
      "Choose a time after the appeal was lodged, by {most_days_deferred} days at most."
    )
  }

  appeal.deferral = date.map(until => Deferral { until, set_by: db.named_person(tx.user_id) })
  db.appeals.put(id, appeal)
  date
}

// Whether an admin who may set the date has seen it as it stands, and names one within the limits.
spec fn is_valid(
  db: State,
  user_id: Str,
  rank: Int,
  id: Str,
  change: Edit<Moment?>,
  now: Moment,
) -> Bool {
  appeal = db.appeals.row(id) else return false
  access.may_set_date(db, user_id, rank, appeal, now) and any date: Moment? {
    change == Edit.of(appeal.deferral?.until, date)
      and if date is some(until) { appeal.may_wait_until(until) }
  }
}
