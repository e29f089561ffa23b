// The first screen: what's waiting for this member, and what the committee has lately decided.
import server/backend { Now, User }
import ./access
import ./appeals { Summary }
import ./boats { Standing }
import ./state { State }
import ./votes

const most_decisions = 5

// What a new club has to do, in order.
pub type SetUpStep = season | committee | divisions | boats | races

// An open appeal is in `to_answer` or `to_vote` if it's waiting for this member, and otherwise in
// `open`.
pub data Desk {
  to_answer: List<Summary> = [],  // with "Ready for the vote"
  to_vote: List<Summary> = [],
  open: List<Summary> = [],
  decided: List<Summary> = [],
  my_boats: List<Standing> = [],
  steps_left: List<SetUpStep> = [],
}

export query overview(user: User, db: State, now: Now) -> Desk {
  claim before access.vote_reader(_, reading_id, _) { reading_id == user.id }

  var desk = Desk { steps_left: SetUpStep.all.filter(step => not is_done(db, step)) }
  for row in db.appeals.all_with_key(it => it.season, db.current_season) {
    saved = row.value()
    appeal = appeals.summary(db, row.key(), saved, now)
    if access.refusal(db, user.id, appeal.id, saved, :say_ready, now) is none {
      desk.to_answer.push(appeal)
    } else if appeal.status is :open {
      edit list = if awaits_vote(db, user.id, appeal.id, now) { desk.to_vote } else { desk.open }
      list.push(appeal)
    } else if appeal.ruling is not none {
      desk.decided.push(appeal)
    }
  }

  desk.decided.sort_by(appeal => -(appeal.ruling?.at.ms() else 0))
  desk.decided.truncate(most_decisions)
  for row in db.boats.all() {
    boat = row.value()
    if boat.has_aboard(user.id) and not boat.is_retired {
      desk.my_boats.push(boats.standing(db, row.key(), boat, now))
    }
  }

  desk
}

fn awaits_vote(db: State, user_id: Str, appeal_id: Str, now: Moment) -> Bool {
  ballot = votes.ballot_for(db, user_id, appeal_id, now) else return false
  ballot.may_vote and (ballot.question.my_vote is none or ballot.is_settled)
}

fn is_done(db: State, step: SetUpStep) -> Bool {
  match step {
    :season => db.current_season > 0
    :divisions => db.divisions.size() > 0
    :boats => db.boats.size() > 0
    :committee => db.committee.size() > 0
    :races => db.races.size() > 0
  }
}
