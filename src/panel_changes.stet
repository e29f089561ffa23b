// What a change to the committee or the fleet does to the panels of open appeals.
import server/backend { Tx }
import ./access
import ./account
import ./notices
import ./state { State }

pub data Move { person: Text, has_joined: Bool, made_by: Text, made_at: Moment }

// Every mutation that changes a seat or a boat calls this afterwards. It puts what the change did
// on each appeal's record, unless it refuses the change, and then nothing is saved.
pub fn review(before: State, edit db: State, edit tx: Tx) {
  db.record_panel_changes(before, tx.user_id, tx.now)
  access.check_panels_kept(before, db, tx.user_id)
  notices.tell_of_panel_changes(before, db, edit tx)
}

// Earliest first. Those who left come before those who took their places.
pub fn moves(db: State, appeal_id: Str) -> List<Move> {
  var found = List<Move>()
  for change in db.panel_changes.all().under(appeal_id).values() {
    made_by = account.name_on_record(db, change.made_by)
    for (people, has_joined) in [(change.left, false), (change.joined, true)] {
      for person in people {
        found.push(Move {
          person: account.name_on_record(db, person),
          has_joined,
          made_by,
          made_at: change.made_at,
        })
      }
    }
  }

  found
}
