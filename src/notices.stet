// Who is told what about an appeal. Each notice is queued in the change that it tells of, and
// appeal_mail.stet sends it afterwards, so mail never holds a change up.
import json { Json }
import server/jobs
import server/saved_state { Tx }
import ./access
import ./state { Appeal, Decision, Expiry, PanelChange, Shortage, Stage, State }

// What happened. `voting` is that the vote opened, or that someone joined the panel afterwards, and
// `short_panel` is that a change then made the panel short.
pub type Topic = lodging | voting | reminder | ending | short_panel
pub data Notice { appeal_id: Text, person_id: Text, topic: Topic }
pub Notice is Json { is_saved = true }

pub data Notices {}

pub Notices is jobs.Queue {
  name = "appeal notices"
  Value = Notice
}

// ## Queuing a notice

pub fn tell_of_lodging(edit tx: Tx, id: Str, appeal: Appeal) {
  tell(edit tx, id, :lodging, appeal.owners_when_lodged.filter(it => it != appeal.appellant_id))
}

pub fn tell_of_opening(db: State, edit tx: Tx, id: Str, appeal: Appeal) {
  var people = db.panel(appeal)
  if db.shortage(appeal, people.size) is not none { people += admins(tx) }
  tell(edit tx, id, :voting, people)
}

// For those whom this change has put on a panel, and for the admins if it has made one short. Until
// the opening, they're left to hear of that.
pub fn tell_of_panel_changes(before: State, db: State, edit tx: Tx) {
  if db.panel_changes.size() == before.panel_changes.size() { return }
  for (id, appeal) in db.open_appeals() {
    change = db.panel_changes.get((id, before.panel_changes.count_under(id))) else continue
    if db.alarms.get(id)?.event is some(:opening) { continue }
    newcomers = change.joined.map(it => it.id)
    tell(edit tx, id, :voting, newcomers)

    // A newcomer's own mail says that the panel is short.
    if is_made_short(db, appeal, change) {
      tell(edit tx, id, :short_panel, admins(tx).filter(it => not newcomers.has(it)))
    }
  }
}

fn is_made_short(db: State, appeal: Appeal, change: PanelChange) -> Bool {
  size = db.panel(appeal).size
  earlier_size = size + change.left.size - change.joined.size
  db.shortage(appeal, size) is not none and db.shortage(appeal, earlier_size) is none
}

fn admins(tx: Tx) -> List<Text> {
  tx.members.list().items.filter(it => access.is_admin(it.role)).map(it => it.id)
}

pub fn remind(db: State, edit tx: Tx, id: Str, appeal: Appeal) {
  tell(
    edit tx,
    id,
    :reminder,
    db.panel(appeal).filter(voter_id => not db.votes.has((id, voter_id))),
  )
}

pub fn tell_of_ending(db: State, edit tx: Tx, id: Str, appeal: Appeal) {
  tell(edit tx, id, :ending, db.boat(appeal.boat_id).owner_ids + [appeal.appellant_id])
}

// Someone who is listed twice is told once.
fn tell(edit tx: Tx, appeal_id: Str, topic: Topic, people: [Text]) {
  for person_id in Set.of(people) {
    Notices {}.add(edit tx, person_id, Notice { appeal_id, person_id, topic })
  }
}

// ## What it says by the time that it's sent
// That may be days later, so it goes by the appeal as it then stands.

// An open appeal's next deadline, and whether its panel is short.
pub data Outlook { stage: Stage, shortage: Shortage? }

// There's one kind of mail for each of these.
pub type News =
  | lodged(Stage)
  | on_panel(Outlook)
  | not_voted(Outlook)
  | needs_people(Outlook)
  | decided(read Decision)
  | expired(Expiry)

// This is none if the notice is out of date. `rank` is its person's.
pub fn Notice.news(self, db: State, appeal: Appeal, rank: Int, now: Moment) -> News? {
  from appeal

  match db.progress(appeal) {
    :open => @news_while_open(db, appeal, rank, db.stage(appeal, now))
    :decided(decision) if @topic is :ending => some(:decided(decision))
    :expired(expiry) if @topic is :ending => some(:expired(expiry))
    else => none
  }
}

fn Notice.news_while_open(self, db: State, appeal: Appeal, rank: Int, stage: Stage) -> News? {
  from appeal

  if stage is :closed { return none }
  if @topic is :lodging { return some(:lodged(stage)) }

  panel = db.panel(appeal)
  is_on_panel = panel.has(@person_id)
  outlook = Outlook { stage, shortage: db.shortage(appeal, panel.size) }
  match @topic {
    :reminder if is_on_panel and not db.votes.has((@appeal_id, @person_id)) =>
      some(:not_voted(outlook))
    :voting if is_on_panel => some(:on_panel(outlook))

    // An admin who is told of the opening may have joined the panel or left it since, so which of
    // the two mails they get can't be settled when it's queued.
    :voting | :short_panel if outlook.shortage is not none and access.is_admin(rank) =>
      some(:needs_people(outlook))
    else => none
  }
}
