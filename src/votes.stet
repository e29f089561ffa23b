// How a panel votes. The vote that settles an appeal also decides it, in the same change. If none
// has by the close, the appeal's alarm ends it.
import calls { Seen }
import server/backend { Now, Tx, User }
import server/private_rows { Private }
import ../share/adjusting
import ../share/measures { signed }
import ../share/scoring { Median }
import ./access
import ./account
import ./notices
import ./state { Adjustment, Appeal, Decision, Expiry, State, Vote }

pub type Note = state.Note

// What a vote depends on. If any of it has changed since the voter saw it, they're asked to look
// again.
pub data Question { appeal_id: Text, races: Int, median: Median?, my_vote: Int? }

pub data ShownVote { key voter_id: Text, voter: Text, change: Int, note: Text, is_mine: Bool }

// `is_settled` is true if the panel has shrunk, so that the votes already cast would decide it.
pub data Ballot { question: Question, votes: List<ShownVote>, may_vote: Bool, is_settled: Bool }

// This is none for anyone who isn't on the appeal's panel.
export query ballot(user: User, db: State, now: Now, id: Text) -> Ballot? {
  claim before access.vote_reader(_, reading_id, _) { reading_id == user.id }

  ballot_for(db, user.id, id, now)
}

pub fn ballot_for(db: State, user_id: Str, id: Str, now: Moment) -> Ballot? {
  appeal = access.appeal(db, id)
  reader = try access.vote_reader(db, user_id, id)
  panel = db.deciders(appeal)
  votes = panel.filter_map(voter_id => {
    Vote { change, note } = try state.vote_of(db.votes, reader, voter_id)
    ShownVote {
      voter_id,
      voter: account.name_of(db, voter_id),
      change,
      note,
      is_mine: voter_id == user_id,
    }
  })

  may_vote = access.refusal(db, user_id, id, appeal, :vote, now) is none
  Ballot {
    question: question(db, appeal, reader, user_id),
    votes,
    may_vote,
    is_settled: may_vote and state.verdict(db.votes, reader, panel) is not none,
  }
}

fn question(db: State, appeal: Appeal, reader: private_rows.Reader, user_id: Str) -> Question {
  implied = db.findings(appeal.boat_id).map(finding => finding.implied)
  Question {
    appeal_id: reader.owner,
    races: implied.size,
    median: scoring.median(implied),
    my_vote: state.vote_of(db.votes, reader, user_id)?.change,
  }
}

export mutation cast(
  _user: User,
  edit db: State,
  edit tx: Tx,
  seen: Seen<Question>,
  change: Int,
  note: Note = "",
) {
  claim before access.vote_reader(_, reading_id, _) { reading_id == old tx.user_id }

  // The rules would let it refuse everyone, save another figure, or never decide.
  spec asked = seen.value.appeal_id
  claim if is_valid_vote(old db, tx.user_id, seen.value, change, tx.now) { succeeds }
  claim if succeeds {
    db.votes.row((asked, tx.user_id)) == Private(asked, Vote { change, note })
  }

  claim if succeeds { is_decided_if_settled(old db, db, asked, tx.user_id) }
  claim if succeeds { is_up_to_date(old db, tx.user_id, seen.value) }

  id = seen.value.appeal_id
  appeal = access.appeal_for(db, tx.user_id, id, :vote, tx.now)
  reader = access.vote_reader(db, tx.user_id, id) else panic("a voter is on the panel")
  seen.check_unchanged(
    question(db, appeal, reader, tx.user_id),
    message: "The races or your vote have changed since you looked. Check them, and vote again.",
  )
  check_cap(db, appeal, change)

  // The rules judge a decision by the club as it was before this change, so it's made from that.
  unvoted = copy db
  db.votes.put((id, tx.user_id), Private(id, Vote { change, note }))
  if state.verdict(db.votes, reader, unvoted.panel(appeal)) is some(agreed) {
    prove every voter_id in unvoted.panel(appeal) {
      state.figure_from(db.votes, reader, voter_id)
        == if voter_id == tx.user_id {
          some(change)
        } else {
          state.figure_from(unvoted.votes, reader, voter_id)
        }
    }

    prove if is_valid_vote(old db, tx.user_id, seen.value, change, tx.now) {
      fits_cap(unvoted, appeal, agreed)
    }

    check_cap(unvoted, appeal, agreed)
    record(edit db, id, appeal, decision(unvoted, appeal, agreed, tx.now))
    prove db.appeals.row(id)?.outcome is some(:decided(_))
    notices.tell_of_ending(db, edit tx, id, appeal)
  }
}

// Ends an appeal whose voting has closed.
pub fn close(edit db: State, id: Str, appeal: Appeal, now: Moment) {
  if db.shortfall(id, appeal) is some(reason) {
    db.appeals.put(id, Appeal { ..appeal, outcome: :expired(Expiry { at: now, reason }) })
    return
  }

  agreed = state.verdict_at_close(db.votes, private_rows.read_as(id), db.panel(appeal))
  check_cap(db, appeal, agreed) catch _ {
    panic("each vote was within the cap, which can't change")
  }

  record(edit db, id, appeal, Decision { ..decision(db, appeal, agreed, now), is_at_close: true })
}

fn check_cap(db: State, appeal: Appeal, change: Int) {
  claim succeeds == fits_cap(db, appeal, change)

  cap = db.season(appeal.season).rules.cap
  moved = db.boat(appeal.boat_id).moved_in(appeal.season)
  if -cap - moved <= change <= cap - moved { return }

  room = adjusting.room(cap, moved)
  fail calls.invalid(
    "This season's cap leaves room for {signed(room.least)} to {signed(room.most)}.",
    field: "change",
  )
}

fn decision(db: State, appeal: Appeal, change: Int, now: Moment) -> Decision {
  boat = db.boat(appeal.boat_id)
  Decision {
    at: now,
    change,
    handicap: boat.handicap(),
    moved: boat.moved_in(appeal.season),
    findings: db.findings(appeal.boat_id),
    panel: db.panel(appeal),
    stood_aside: db.standing_aside(appeal),
    division: db.division_name(boat),
  }
}

fn record(edit db: State, id: Str, appeal: Appeal, decided: Decision) {
  var boat = db.boat(appeal.boat_id)
  at = appeal.applies_after(decided.change, decided.at)
  boat.adjustments.push(Adjustment {
    appeal_id: id,
    season: appeal.season,
    at,
    change: decided.change,
    is_deferred: at > decided.at,
  })

  db.boats.put(appeal.boat_id, boat)
  db.appeals.put(id, Appeal { ..appeal, outcome: :decided(decided) })
}

// Whether someone who may vote is answering the question as it stands, and the cap leaves room for
// their figure and for each that's already been named.
spec fn is_valid_vote(db: State, voter_id: Str, asked: Question, change: Int, now: Moment) -> Bool {
  appeal = db.appeals.row(asked.appeal_id) else return false
  reader = access.vote_reader(db, voter_id, asked.appeal_id) else return false
  access.may_vote(db, voter_id, appeal, now)
    and asked == question(db, appeal, reader, voter_id)
    and fits_cap(db, appeal, change)
    and fits_cap(db, appeal, 0)
    and every id in db.panel(appeal) {
      if state.figure_from(db.votes, reader, id) is some(named) { fits_cap(db, appeal, named) }
    }
}

// Whether this has the boat's races and their median as they stand, and the voter's own vote. It
// doesn't call `question`, which the screen and the vote both rely on.
spec fn is_up_to_date(db: State, voter_id: Str, asked: Question) -> Bool {
  appeal = db.appeals.row(asked.appeal_id) else return false
  reader = access.vote_reader(db, voter_id, asked.appeal_id) else return false
  implied = db.findings(appeal.boat_id).map(finding => finding.implied)
  asked.races == implied.size
    and asked.median is some(middle)
    and scoring.is_median(middle, implied)
    and asked.my_vote == state.figure_from(db.votes, reader, voter_id)
}

spec fn fits_cap(db: State, appeal: Appeal, change: Int) -> Bool {
  (db.boat(appeal.boat_id).moved_in(appeal.season) + change).abs()
    <= db.season(appeal.season).rules.cap
}

spec fn is_decided_if_settled(before: State, after: State, id: Str, voter_id: Str) -> Bool {
  appeal = before.appeals.row(id) else return false
  reader = access.vote_reader(before, voter_id, id) else return false
  after.appeals.row(id)?.outcome is some(:decided(_))
    or state.verdict(after.votes, reader, before.panel(appeal)) is none
}
