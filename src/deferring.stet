// How an admin has an appeal's adjustment wait for a date, such as the start of the next series.
import calls { Edit }
import server/backend { Tx, User }
import ../share/adjusting { most_days_deferred }
import ./access
import ./state { Deferral, State }

// None clears the date.
export mutation set_date(
  _user: User,
  edit db: State,
  edit tx: Tx,
  id: Text,
  change: Edit<Moment?>,
) -> Moment? {
  access.check_admin(tx.role)
  var appeal = access.appeal_for(db, tx.user_id, id, :set_date, tx.now)
  date = change.over(appeal.deferral?.until)
  if date == appeal.deferral?.until { return date }
  if date is some(until) and not appeal.may_wait_until(until) {
    fail calls.invalid(
      "Choose a time after the appeal was lodged, by {most_days_deferred} days at most."
    )
  }

  appeal.deferral = date.map(until => Deferral { until, set_by: db.named_person(tx.user_id) })
  db.appeals.put(id, appeal)
  date
}
