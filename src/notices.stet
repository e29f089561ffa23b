// Who is told what about an appeal. Each notice is queued in the change that it tells of, and
// appeal_mail.stet sends it afterwards, so mail never holds a change up.
import json { Json }
import server/jobs
import server/saved_state { Tx }
import ./access
import ./state { Appeal, PanelChange, State }

pub type Topic = lodging | voting | reminder | ending | short_panel
pub data Notice { appeal_id: Text, person_id: Text, topic: Topic }
pub Notice is Json { is_saved = true }

pub data Notices {}

pub Notices is jobs.Queue {
  name = "appeal notices"
  Value = Notice
}

pub fn tell_of_lodging(edit tx: Tx, id: Str, appeal: Appeal) {
  tell(edit tx, id, :lodging, appeal.owners_when_lodged.filter(it => it != appeal.appellant_id))
}

pub fn tell_of_opening(db: State, edit tx: Tx, id: Str, appeal: Appeal) {
  var people = db.panel(appeal)
  if people.size < db.season(appeal.season).rules.smallest_panel { people += admins(tx) }
  tell(edit tx, id, :voting, people)
}

// For those whom this change has put on a panel, and for the admins if it has made one short. Until
// the opening, they're left to hear of that.
pub fn tell_of_panel_changes(before: State, db: State, edit tx: Tx) {
  if db.panel_changes.size() == before.panel_changes.size() { return }
  for (id, appeal) in db.open_appeals() {
    change = db.panel_changes.get((id, before.panel_changes.count_under(id))) else continue
    if db.alarms.get(id)?.event is some(:opening) { continue }
    newcomers = change.joined.map(it => it.id)
    tell(edit tx, id, :voting, newcomers)

    // A newcomer's own mail says that the panel is short.
    if is_made_short(db, appeal, change) {
      tell(edit tx, id, :short_panel, admins(tx).filter(it => not newcomers.has(it)))
    }
  }
}

fn is_made_short(db: State, appeal: Appeal, change: PanelChange) -> Bool {
  (size, smallest) = (db.panel(appeal).size, db.season(appeal.season).rules.smallest_panel)
  size < smallest <= size + change.left.size - change.joined.size
}

fn admins(tx: Tx) -> List<Text> {
  tx.members.list().items.filter(it => access.is_admin(it.role)).map(it => it.id)
}

pub fn remind(db: State, edit tx: Tx, id: Str, appeal: Appeal) {
  tell(
    edit tx,
    id,
    :reminder,
    db.panel(appeal).filter(voter_id => not db.votes.has((id, voter_id))),
  )
}

pub fn tell_of_ending(db: State, edit tx: Tx, id: Str, appeal: Appeal) {
  tell(edit tx, id, :ending, db.boat(appeal.boat_id).owner_ids + [appeal.appellant_id])
}

// Someone who is listed twice is told once.
fn tell(edit tx: Tx, appeal_id: Str, topic: Topic, people: [Text]) {
  for person_id in Set.of(people) {
    Notices {}.add(edit tx, person_id, Notice { appeal_id, person_id, topic })
  }
}
