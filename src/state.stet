// What the server saves. Rows are held in memory, and each change is synced to a log on disk before
// the reply is sent. rules.stet has the rules that every change has to follow.
part rules

import unicode
import server/members
import server/saved_state
import server/store
import ./roles { Role }

// A form shows the message that follows each `where`.
pub type UserName = Text
  where not it.is_blank() and it.char_count() <= 100, "Enter a name of up to 100 characters."

pub type Name = Text
  where not it.is_blank() and it.char_count() <= 60, "Enter a name of up to 60 characters."

// Two names or sail numbers are the same if they differ only in case or spaces.
pub fn unique_key(name: Str) -> Text { unicode.name_key(name).replace(" ", "") }

// ## Divisions

pub data Division { name: Name }
pub data DivisionIndexes { name: store.Index<Text> }

pub DivisionIndexes is store.Indexes<Text, Division> {
  fn add_keys(edit self, _id: Text, division: Division) {
    @name.add_unique(unique_key(division.name))
  }
}

// ## The store

pub type State {
  // By user id. Show these to others, and not email addresses.
  pub names: store.Table<Text, UserName> = store.Table(),
  pub divisions: store.Table<Text, Division, store.InMemory, DivisionIndexes> = store.Table(),
}

pub State is store.Tables

pub const database = saved_state.Database<State>.new()

// Users sign in with an email address that they've shown is theirs. Their session is in a cookie.
pub const store_options: saved_state.Options = saved_state.Options {
  members: members.Options {
    token_transport: :cookie,
    names: :confirmed_emails,
    top_role: Role.admin.rank(),  // So that an admin who leaves can be removed by another.
  },
}
