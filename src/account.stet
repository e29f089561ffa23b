// Signing in, and a user's own account.
import calls { Edit }
import server/backend { Password, Session, User }
import ./access
import ./state { database, Named, State }

pub type UserName = state.UserName

pub fn name_of(db: State, user_id: Str) -> Text { db.names.get(user_id) else "" }

pub fn names_of(db: State, user_ids: [Text]) -> List<Text> { user_ids.map(id => name_of(db, id)) }

pub fn name_on_record(db: State, person: Named) -> Text { person.shown(db.names.get(person.id)) }

pub data Me { name: UserName, is_officer: Bool, is_admin: Bool }

export query me(user: User, db: State) -> Me {
  Me {
    name: own_name(db, user),
    is_officer: access.is_officer(user.role),
    is_admin: access.is_admin(user.role),
  }
}

export mutation rename(user: User, edit db: State, change: Edit<UserName>) -> UserName {
  name = change.over(own_name(db, user))
  db.names.put(user.id, name)
  name
}

fn own_name(db: State, user: User) -> UserName {
  db.names.get(user.id) else panic("an account is made with a name")
}

// Nobody joins by themselves, or they could pose as an owner. The page doesn't call this, and it's
// here to tell anyone who does that they need an invitation.
export mutation join(
  edit _session: Session,
  name: UserName,
  email: Text,
  password: Password,
  code: Text?,
) by anyone {
  safe to repeat

  _ = (name, email, password, code)  // A request has these names, so they can't begin with _.
  fail calls.forbidden("You need an invitation to join.")
}

export mutation sign_in(edit session: Session, email: Text, password: Password) by anyone {
  safe to repeat

  backend.sign_in(edit session, email, password, database)
}

export mutation change_password(
  edit session: Session,
  user: User,
  old_password: Password,
  new_password: Password,
) {
  backend.change_password(edit session, user, old_password, new_password, database, (_, _) => {})
}
