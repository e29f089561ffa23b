// The people in a scene, and what they do. Start with `first_admin()`, or `sailor("ann")` for
// anyone else. Each one's address is their name at example.com.
import calls { CallError, Edit, ExportCall, Seen }
import test_tabs { BrowserTab }
import server/scenarios {
  Checkpoint, Reply, TestClient, anonymous, as_user, becomes_true, checkpoint, last_as_reply,
}
import ./account
import ./appealing
import ./appeals { Hearing }
import ./boats { Details }
import ./committee
import ./divisions
import ./people
import ./race_sheets { Sheet }
import ./reset
import ./roles { Role }
import ./seasons { Settings }
import ./votes { Question }

// ## Accounts

// Someone who is signed in, whatever their role. `login` is their address up to the @.
pub data Sailor { client: TestClient, id: Text, login: Text }

// Someone who hasn't accepted their invitation yet. `code` is the one in their link.
pub data Invitee { id: Text, login: Text, code: Text }

// The admin whom the settings in `play` add.
pub fn first_admin() -> Sailor {
  client = sign_in("admin")
  Sailor { id: id_of(client, "admin"), client, login: "admin" }
}

// Someone new, who has accepted the first admin's invitation.
pub fn sailor(name: Str, role: Role = :member) -> Sailor {
  first_admin().invite(name, role).accept()
}

pub fn Sailor.invite(self, name: Str, role: Role = :member) -> Invitee {
  (login, since) = (name.lower_ascii(), checkpoint())
  @send(Server.people.invite(name, "{login}@example.com", role))
  Invitee { id: id_of(@client, login), code: mailed_code(login, since), login }
}

pub fn Invitee.accept(self) -> Sailor {
  anonymous().send(Server.reset.set_password(@code, "a-password"))
  Sailor { client: sign_in(@login), id: @id, login: @login }
}

// For when their session has ended.
pub fn Sailor.signed_in_again(self) -> Sailor { Sailor { ..self, client: sign_in(@login) } }

fn sign_in(login: Str) -> TestClient {
  signing_in = Server.account.sign_in("{login}@example.com", "a-password")
  as_user(login).with_login(anonymous().post_call(signing_in))
}

pub fn sign_in_by_form(tab: BrowserTab, login: Str, password: Str) {
  tab.type("Email", "{login}@example.com")
  tab.type("Password", password)
  tab.click("Sign in")
}

fn id_of(staff: TestClient, login: Str) -> Text {
  everyone = staff.send(Server.people.list())
  everyone.first_where(it => it.email == "{login}@example.com")?.id else panic("they're listed")
}

// The code at the end of the link in the newest mail to them.
pub fn mailed_code(login: Str, since: Checkpoint) -> Text {
  to_them: Text = "MAIL {login}@example.com"
  expect becomes_true(20s, () => not since.outgoing_calls(to_them).is_empty())
  link = copy last_as_reply(since.outgoing_calls(to_them)).body.lines()[0]
  Text(link.cut('#').1 else panic("the link has a code"))
}

// ## Any call
// `Server.FILE.NAME(…)` makes the call that the page would.

// Returns the call's result, or fails as it would on the page.
pub fn Sailor.send<T: Owned>(self, call: ExportCall<T>) -> T fails CallError { @client.send(call) }

// Returns the whole reply.
pub fn Sailor.post_call<T: Owned>(self, call: ExportCall<T>) -> Reply { @client.post_call(call) }

pub fn Sailor.open_tab(self, address: Str) -> BrowserTab { @client.open_tab(address) }

// ## Running the club
// A change or a deletion starts from what a fresh screen would show. To test a stale one, write the
// call out.

pub fn Sailor.start_season(self, settings: Settings) {
  ending = @send(Server.seasons.current())?.number else 0
  @send(Server.seasons.start(Seen.of(ending), settings))
}

pub fn Sailor.seat(self, member: Sailor) { @send(Server.committee.set_seat(member.id, true)) }
pub fn Sailor.unseat(self, member: Sailor) { @send(Server.committee.set_seat(member.id, false)) }

pub fn Sailor.delete_division(self, id: Str) {
  listed = @send(Server.divisions.list()).first_where(it => it.id == id) else panic("it's listed")
  @send(Server.divisions.delete(Seen.of(listed)))
}

pub fn Sailor.add_boat(self, details: Details) -> Text { @send(Server.boats.add(details)) }

pub fn Sailor.change_boat(self, id: Str, make_edit: fn(edit Details)) {
  before = @send(Server.boats.to_edit(id)).details
  var after = copy before
  make_edit(edit after)
  _ = @send(Server.boats.update(id, Edit.of(before, after)))
}

pub fn Sailor.delete_boat(self, id: Str) {
  @send(Server.boats.delete(Seen.of(@send(Server.boats.to_edit(id)))))
}

pub fn Sailor.enter_race(self, sheet: Sheet) -> Text { @send(Server.race_sheets.add(sheet)) }

pub fn Sailor.change_race(self, id: Str, make_edit: fn(edit Sheet)) {
  before = @send(Server.race_sheets.to_edit(id)).sheet
  var after = copy before
  make_edit(edit after)
  _ = @send(Server.race_sheets.update(id, Edit.of(before, after)))
}

pub fn Sailor.delete_race(self, id: Str) {
  @send(Server.race_sheets.delete(Seen.of(@send(Server.race_sheets.to_edit(id)))))
}

// ## Appeals

pub fn Sailor.lodge(self, boat_id: Str) -> Text {
  @send(Server.appealing.lodge(boat_id, "The results speak for themselves."))
}

pub fn Sailor.withdraw(self, appeal_id: Str) { @send(Server.appealing.withdraw(appeal_id)) }
pub fn Sailor.say_ready(self, appeal_id: Str) { @send(Server.appealing.say_ready(appeal_id)) }

pub fn Sailor.vote(self, appeal_id: Str, change: Int, note: Str = "") {
  @send(Server.votes.cast(@question(appeal_id), change, note))
}

// ## What they're shown

pub fn Sailor.handicap_of(self, boat_id: Str) -> Int { @send(Server.boats.one(boat_id)).handicap }
pub fn Sailor.hearing(self, appeal_id: Str) -> Hearing { @send(Server.appeals.hearing(appeal_id)) }

// Someone who isn't shown the ballot makes the question up, as anyone could.
pub fn Sailor.question(self, appeal_id: Str) -> Seen<Question> {
  Seen.of(@send(Server.votes.ballot(appeal_id))?.question
    else Question { appeal_id, races: 3, median: none, my_vote: none })
}
