// Moves each open appeal through its timetable, with nobody signed in. An appeal has one alarm, for
// the next thing that's due. Requests go by the clock and not by these, since one can ring late.
import server/jobs
import server/saved_state { Tx }
import ./notices
import ./state { Alarm, Appeal, database, Event, State }
import ./votes

// Runs until the server stops.
pub fn keep_time() {
  jobs.when_due(database, db => db.alarms.times(it => it.due), ring)
}

// This sets none for something that will never happen.
pub fn set(edit db: State, id: Str, appeal: Appeal, event: Event) {
  (opens, closes) = (db.voting_opens(appeal), db.voting_closes(appeal))
  due = match event {
    :opening => some(opens)
    :halfway => closes.map(end => opens + (end - opens) / 2)
    :close => closes
  }

  if due is some(at) { db.alarms.put(id, Alarm { at, event }) } else { db.alarms.remove(id) }
}

fn ring(edit db: State, edit tx: Tx, id: Str) {
  // The rules would let it leave an appeal open.
  claim if (old db).appeals.row(id) is some(was)
      and (old db).is_open(was)
      and (old db).seasons.row(was.season) is some(season)
      and was.is_past_close(season.rules, tx.now) {
    succeeds and db.appeals.row(id)?.outcome is some(:decided(_) | :expired(_))
  }

  appeal = db.appeals.get(id) else panic("an appeal is kept for good")
  if not db.is_open(appeal) {
    db.alarms.remove(id)
  } else if db.stage(appeal, tx.now) is :closed {
    votes.close(edit db, id, appeal, tx.now)
    db.alarms.remove(id)
    notices.tell_of_ending(db, edit tx, id, appeal)
  } else if db.alarms.get(id)?.event is some(:opening) {
    notices.tell_of_opening(db, edit tx, id, appeal)
    set(edit db, id, appeal, :halfway)
  } else {
    notices.remind(db, edit tx, id, appeal)
    set(edit db, id, appeal, :close)
  }
}
