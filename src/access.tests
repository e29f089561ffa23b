import calls { Edit, Seen }
import server/access_test { Customer }
import server/request_search
import server/scenarios
import ../share/measures { TypedFinish }
import ./boats { Details }
import ./calendar { server_time }
import ./club { details, february, summer }
import ./main { play }
import ./race_sheets { Line, Sheet }
import ./sailors { Sailor, first_admin, sailor }
import ./seasons { Settings }
import ./deferring
import ./divisions
import ./appealing
import ./people

// The whole club shares its boats, races and appeals, so this tests the roles. It finds each export
// by itself, and fails if one lets in a visitor, or someone whose role is too low.
test "each route refuses those who may not use it" with scenarios {
  set_time_limit(5m)
  access_test.run(play_in_season, set_up_users, [:shared("/*")])
}

test "no request breaks a rule" (seed: request_search.Seed) with scenarios {
  set_time_limit(10m)

  // A request to join is always refused, as account.tests shows.
  request_search.run(play_in_season, seed, set_up_users, except: ["POST /_calls/account/join"])
}

// What each kind of person may use follows `except`, so a route that's added later is refused too.
const only_for_members = """
  /_calls/* except /_calls/account/join /_calls/account/sign_in /_calls/reset/* /_calls/session
  /_calls/sign_out
  """

const only_for_officers = """
  /_calls/* except /_calls/account/* /_calls/reset/* /_calls/session /_calls/sign_out
  /_calls/appealing/* /_calls/appeals/* /_calls/boats/list /_calls/boats/one
  /_calls/boats/standings /_calls/committee/list /_calls/desk/* /_calls/divisions/list
  /_calls/evidence/* /_calls/races/* /_calls/seasons/current /_calls/votes/*
  """

const only_for_admins = """
  /_calls/committee/* /_calls/deferring/* /_calls/people/* /_calls/seasons/* except
  /_calls/committee/list /_calls/people/list /_calls/people/invite /_calls/people/withdraw
  /_calls/people/set_disabled /_calls/seasons/current
  """

// This is called twice on one server, with different names.
fn set_up_users(name: Str) -> Customer {
  (user, signed_out, admin) = (sailor(name), sailor("old-{name}"), first_admin())
  expect signed_out.client.post("/_calls/sign_out", "").status() == 204
  (clerk, leaver) = (sailor("clerk-{name}", :officer), sailor("left-{name}", :officer))
  admin.send(Server.people.set_disabled(leaver.id, true))
  mate = sailor("mate-{name}")
  voter = hold_appeals(admin, name, user, mate)
  take_back_mistakes(admin, name)
  Customer {
    people: [admin, clerk, user, voter, mate].map(it => it.client),
    refused: [
      (signed_out.client, only_for_members),
      (leaver.client, only_for_members),
      (user.client, only_for_officers),
      (voter.client, only_for_officers),
      (clerk.client, only_for_admins),
    ],
  }
}

const one_race = Settings {
  ..summer,
  min_races: 1,
  opening: Moment.epoch(),
  days_to_reply: 7,
  days_to_vote: 14,
}

fn play_in_season(scene: fn()) {
  play(() => {
    admin = first_admin()
    admin.start_season(one_race)
    for i in 0..5 {
      admin.send(Server.people.invite("Guest", "guest{i}@example.com", :member))
    }

    scene()
  })
}

// Takes two boats through a race and three appeals, so that the tests above see each kind of call
// work. The last is left open, with one vote. Returns the voter who could decide it.
fn hold_appeals(admin: Sailor, name: Str, owner: Sailor, mate: Sailor) -> Sailor {
  _ = admin.send(Server.seasons.update(1, Edit.of(one_race, one_race)))

  // The committee is the whole club's, and is mailed about every boat. So its members don't have
  // the customer's name in theirs, which the test would take for a leak.
  (first, second) = (sailor("first-{name[..2]}"), sailor("second-{name[..2]}"))
  for voter in [first, second] { admin.seat(voter) }
  (own, rival) = race_two_boats(admin, name, owner, mate)

  owner.withdraw(owner.lodge(rival))
  again = owner.lodge(rival)
  mate.say_ready(again)
  for voter in [first, second] { voter.vote(again, 0) }

  open = mate.lodge(own)
  owner.say_ready(open)
  _ = owner.send(Server.appealing.reply(open, Edit.of("", "From {name}.")))
  first.vote(open, 3)
  _ = admin.send(Server.deferring.set_date(open, Edit.of(none, some(server_time() + 240h))))
  second
}

fn race_two_boats(admin: Sailor, name: Str, owner: Sailor, mate: Sailor) -> (Text, Text) {
  division = admin.send(Server.divisions.add(name))
  own = admin.add_boat(Details { ..details(name, division, 120), owner_ids: [owner.id, mate.id] })

  entered = Details {
    ..details("rival-{name}", division, 90),
    owner_ids: [mate.id],
    crew_ids: [owner.id],
  }

  rival = admin.add_boat(entered)
  _ = admin.send(Server.boats.update(rival, Edit.of(entered, Details { ..entered, design: name })))

  // A boat that hasn't raced is the only kind that can be deleted.
  spare = admin.add_boat(details("spare-{name}", division, 150))
  admin.delete_boat(spare)

  lines = [own, rival].map(boat_id => Line { boat_id, finish: TypedFinish(:finished(3600)) })
  admin.delete_race(admin.enter_race(Sheet { name, start: february(5), distance: 4, lines }))

  race = admin.enter_race(Sheet { name, start: february(6), distance: 4, lines })
  admin.change_race(race, sheet => sheet.distance = 5)

  // A sheet has a line for each boat that isn't retired, and the next correction has to be like
  // this.
  for id in [own, rival] { admin.change_boat(id, boat => boat.is_retired = true) }

  (own, rival)
}

// Only an empty division can be deleted, and only an invitation that's still open withdrawn.
fn take_back_mistakes(admin: Sailor, name: Str) {
  spare = "spare-{name}"
  id = admin.send(Server.divisions.add(spare))
  admin.send(Server.divisions.delete(Seen.of(divisions.Division { id, name: spare })))

  // The search follows an id by its place in a reply, and a guest is always next after the admin.
  admin.send(Server.people.withdraw(admin.send(Server.people.list())[1].id))
}
