// The handicap committee, from which each appeal's panel is drawn.
import calls
import server/backend { Tx, User }
import ./access
import ./account
import ./panel_changes
import ./state { Rivalries, Seat, State }

// `divisions` are those that they've been in this season, and so can't vote on. `boats` are their
// rivals that are now in some other division.
pub data CommitteeMember { key id: Text, name: Text, divisions: List<Text>, boats: List<Text> }

export query list(_user: User, db: State) -> List<CommitteeMember> {
  fleet = db.boats.all().to_list()
  db.committee.all().keys().map(id => {
    Rivalries { division_ids, other_boat_ids } = db.rivalries_of(id, fleet)
    divisions = division_ids.filter_map(division_id => db.divisions.get(division_id)?.name)
    CommitteeMember {
      id,
      name: account.name_of(db, id),
      divisions: Set.of(divisions.sorted()).keys(),
      boats: other_boat_ids.map(boat_id => db.boat(boat_id).name).sorted(),
    }
  })
}

export mutation set_seat(_user: User, edit db: State, edit tx: Tx, id: Text, is_seated: Bool) {
  access.check_admin(tx.role)
  if not is_seated { return unseat(edit db, edit tx, id) }

  // Someone who can't sign in would count toward each panel, and never vote.
  member = tx.members.get(id) else fail calls.not_found("That person is no longer a member.")
  if member.invited or member.disabled {
    fail calls.invalid("Only someone who can sign in can join the committee.")
  }

  if db.committee.has(id) { return }
  before = copy db
  db.seats_given += 1
  db.committee.insert(id, Seat {
    since: tx.now,
    number: db.seats_given,
    is_self_given: id == tx.user_id,
  })

  panel_changes.review(before, edit db, edit tx)
}

pub fn unseat(edit db: State, edit tx: Tx, id: Str) {
  before = copy db
  db.committee.remove(id)
  panel_changes.review(before, edit db, edit tx)
}
