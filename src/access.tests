import server/access_test { Customer }
import server/scenarios { anonymous }
import server/two_worlds
import ./account { joined, signed_in }
import ./main { play }
import ./people { invited }

// The whole club shares its boats, races and appeals, so this tests the roles. It finds each export
// by itself, and fails if one lets in a visitor, or someone whose role is too low.
test "each route refuses those who may not use it" with scenarios {
  set_time_limit(5m)
  access_test.run(play, set_up_users, [:shared("/*")])
}

// The test above lets a `:shared` route send anything. This one plays a scene twice, changing only
// a secret, and fails if any route then sends an outsider something different.
test "only a race officer can tell what a member's email address is" with scenarios {
  set_time_limit(5m)
  two_worlds.run(play, worlds => {
    (admin, (bo, _)) = (signed_in("admin"), invited("bo"))
    _ = worlds.secretly_either(
      owner: admin,
      outsiders: [bo, anonymous()],
      () => admin.post_call(Server.people.invite("Ann", "ann@example.com", :member)),
      () => admin.post_call(Server.people.invite("Ann", "amy@example.com", :member)),
    )
  })
}

// What each kind of person may use follows `except`, so a route that's added later is refused too.
const only_for_members = """
  /_calls/* except /_calls/account/join /_calls/account/sign_in /_calls/reset/* /_calls/session
  /_calls/sign_out
  """

const only_for_officers = """
  /_calls/* except /_calls/account/* /_calls/reset/* /_calls/session /_calls/sign_out
  /_calls/boats/list /_calls/boats/one /_calls/divisions/list /_calls/seasons/current
  /_calls/desk/* /_calls/votes/* /_calls/appeals/* /_calls/appealing/* /_calls/races/* /_calls/boats/standings /_calls/evidence/* /_calls/committee/list
  """

const only_for_admins = """
  /_calls/committee/* /_calls/people/* /_calls/seasons/* except /_calls/committee/list
  /_calls/people/list /_calls/people/invite /_calls/people/withdraw /_calls/people/set_disabled
  /_calls/seasons/current
  """

// This is called for each of two users, on one server. If the test can't make an export work, it
// prints a line to add here, and a release waits for that.
fn set_up_users(name: Str) -> Customer {
  (user, signed_out, admin) = (joined(name), joined("old-{name}"), signed_in("admin"))
  expect signed_out.post("/_calls/sign_out", "").status() == 204
  ((clerk, _), (leaver, leaver_id)) =
    (invited("clerk-{name}", :officer), invited("left-{name}", :officer))
  admin.send(Server.people.set_disabled(leaver_id, true))
  Customer {
    people: [admin, copy clerk, copy user],
    refused: [
      (signed_out, only_for_members),
      (leaver, only_for_members),
      (user, only_for_officers),
      (clerk, only_for_admins),
    ],
  }
}
