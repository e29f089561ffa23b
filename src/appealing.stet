// How an owner lodges an appeal, replies to one, says that they're ready or withdraws their own.
import calls { Edit }
import server/backend { Now, Tx, User }
import ./access
import ./alarms
import ./notices
import ./state { Appeal, Ready, State }

pub type Grounds = state.Grounds
pub type Reply = state.Reply

// Why the user can't appeal this boat's handicap now, or none if they can.
export query obstacle(user: User, db: State, now: Now, boat_id: Text) -> Text? {
  access.appeal_refusal(db, user.id, boat_id, access.boat(db, boat_id), now)
}

export mutation lodge(
  _user: User,
  edit db: State,
  edit tx: Tx,
  boat_id: Text,
  grounds: Grounds,
) -> Text {
  // The rules would let it refuse everyone, or appeal the wrong boat.
  claim succeeds
    == ((old db).boats.has(boat_id) and access.may_appeal(old db, tx.user_id, boat_id, tx.now))
  claim if succeeds {
    db.appeals.row(result) is some(saved)
      and saved.boat_id == boat_id
      and saved.grounds == grounds
      and saved.lodged_at == tx.now
  }

  boat = access.boat(db, boat_id)
  if access.appeal_refusal(db, tx.user_id, boat_id, boat, tx.now) is some(reason) {
    fail calls.forbidden(reason)
  }

  id = tx.new_id()
  appeal = Appeal {
    boat_id,
    season: db.current_season,
    appellant_id: tx.user_id,
    lodged_at: tx.now,
    grounds,
    rivals_when_lodged: db.sailors_in(boat.division_id),
    seats_given: db.seats_given,
    owners_when_lodged: boat.owner_ids,
    division_when_lodged: db.division_name(boat),
  }

  db.appeals.insert(id, appeal)
  alarms.set(edit db, id, appeal, :opening)
  notices.tell_of_lodging(edit tx, id, appeal)
  id
}

export mutation reply(
  _user: User,
  edit db: State,
  edit tx: Tx,
  id: Text,
  change: Edit<Reply>,
) -> Reply {
  var appeal = access.appeal_for(db, tx.user_id, id, :reply, tx.now)
  appeal.reply = change.over(appeal.reply)
  db.appeals.put(id, appeal)
  appeal.reply
}

export mutation say_ready(_user: User, edit db: State, edit tx: Tx, id: Text) {
  // The rules would let it refuse everyone, or save nothing.
  claim succeeds
    == ((old db).appeals.row(id) is some(was)
      and access.may_say_ready(old db, tx.user_id, was, tx.now))
  claim if succeeds {
    db.appeals.row(id)?.ready.last() == Ready { person_id: tx.user_id, at: tx.now }
  }

  var appeal = access.appeal_for(db, tx.user_id, id, :say_ready, tx.now)
  appeal.ready.push(Ready { person_id: tx.user_id, at: tx.now })
  db.appeals.put(id, appeal)
  alarms.set(edit db, id, appeal, :opening)
}

export mutation withdraw(_user: User, edit db: State, edit tx: Tx, id: Text) {
  var appeal = access.appeal_for(db, tx.user_id, id, :withdraw, tx.now)
  appeal.outcome = :withdrawn
  db.appeals.put(id, appeal)
}
