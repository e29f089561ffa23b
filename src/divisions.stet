// The divisions that the fleet is split into. Boats in the same one are rivals.
import calls { Edit, Seen }
import server/backend { Tx, User }
import ./access
import ./state { State }

pub type Name = state.Name

pub data Division { key id: Text, name: Name }

export query list(_user: User, db: State) -> List<Division> {
  db.divisions.all().map(row => Division { id: row.key(), name: row.value().name })
}

export mutation add(_user: User, edit db: State, edit tx: Tx, name: Name) -> Text {
  access.check_officer(tx.role)
  id = tx.new_id()
  check_name_is_free(db, id, name)
  db.divisions.insert(id, state.Division { name })
  id
}

export mutation rename(
  _user: User,
  edit db: State,
  edit tx: Tx,
  id: Text,
  change: Edit<Name>,
) -> Name {
  access.check_officer(tx.role)
  name = change.over(access.division(db, id).name)
  check_name_is_free(db, id, name)
  db.divisions.put(id, state.Division { name })
  name
}

export mutation delete(_user: User, edit db: State, edit tx: Tx, seen: Seen<Division>) {
  access.check_officer(tx.role)
  id = seen.value.id
  name = access.division(db, id).name
  seen.check_unchanged(Division { id, name })
  if db.boats.count_by(it => it.division, id) > 0 {
    fail calls.invalid("{name} still has boats. Move them to another division first.")
  }

  db.divisions.remove(id)
}

fn check_name_is_free(db: State, id: Str, name: Str) {
  (holder_id, holder) = db.divisions.find(it => it.name, state.unique_key(name)) else return
  if holder_id != id {
    fail calls.invalid("There's already a division called {holder.name}.")
  }
}
