// Who is mailed, when, and what it says.
import test_tabs { css, open_tab }
import server/scenarios { Checkpoint, checkpoint, kill, set_peer, start, wait }
import ./calendar { is_just_after, Lodged, open_for_voting, wait_until, with_votes }
import ./main { play }
import ./sailors { sign_in_by_form }
import ./two_boats { set_up_two_boats, spring, timed }
import ./people

with scenarios

const everyone: List<Text> = ["admin", "ann", "bo", "cy", "di", "ed", "flo", "gus", "oz", "rex"]

// Reads the mail that has gone out since it was last read.
pub type Post { since: Checkpoint }

pub fn Post.new() -> Post {
  wait(2s)
  Post { since: checkpoint() }
}

// Each mail as "name: text", by name. Every one has to end in the appeal's link, which is cut off.
pub fn Post.read(edit self, appeal: Lodged) -> List<Text> {
  wait(2s)
  link = "https://app.example/appeals/{appeal.id}"
  var found = List<Text>()
  for name in everyone {
    for mail in @since.outgoing_calls("MAIL {name}@example.com") {
      expect mail.header("to") == "{name}@example.com"
      text = mail.body.trim().strip_suffix(link) else panic("a mail ends in the link")
      found.push("{name}: {text.trim()}")
    }
  }

  expect found.size == @since.outgoing_calls("MAIL").size
  @since = checkpoint()
  found
}

fn to(names: [Str], text: Str) -> List<Text> { names.map(name => "{name}: {text}") }
fn march(day: Int) -> Text { "{day} March 2027 at 09:00 UTC" }

fn appealed(opens: Int) -> Text {
  "Tern's handicap has been appealed, and its owners can reply. Voting opens on {march(opens)}, or sooner if every owner says \"Ready for the vote\"."
}

fn on_panel(closes: Int) -> Text {
  "You're on the panel for the appeal of Tern's handicap. Voting closes on {march(closes)}."
}

fn reminder(closes: Int) -> Text {
  "You haven't voted on the appeal of Tern's handicap. Voting closes on {march(closes)}."
}

fn panel_has(people: Int) -> Text {
  "The panel has {people} of the 3 people that it needs, so nobody can vote until an admin adds to the committee."
}

fn short_panel(people: Int) -> Text {
  "Voting has opened on the appeal of Tern's handicap. Voting closes on {march(15)}. {panel_has(people)}"
}

fn adjusted(change: Int, on: Int) -> Text {
  "Tern's handicap is adjusted by +{change}, from 100 to {100 + change}, for races that start after {march(on)}."
}

test "the owner hears of an appeal at once, and the panel when voting opens" {
  play(() => {
    club = set_up_two_boats(timed)
    var post = Post()
    appeal = Lodged(club, by: club.rex)
    expect post.read(appeal) == to(["ann"], appealed(opens: 8))
    wait_until(appeal.day(7) - 1m)
    expect post.read(appeal) == []
    wait_until(appeal.day(7))
    expect post.read(appeal) == to(["bo", "cy", "di", "ed"], on_panel(closes: 22))
  })
}

test "the result goes to whoever owns the boat then, and whoever lodged the appeal" {
  play(() => {
    club = set_up_two_boats(timed)
    club.admin.change_boat(club.tern, boat => boat.owner_ids.push(club.flo.id))
    var post = Post()
    appeal = Lodged(club, by: club.rex)
    wait_until(appeal.day(1))
    club.ann.say_ready(appeal.id)
    club.admin.change_boat(club.tern, boat => boat.owner_ids = [club.ann.id])
    expect post.read(appeal) == to(["ann", "flo"], appealed(opens: 8))

    wait_until(appeal.day(2))
    club.flo.say_ready(appeal.id)
    expect post.read(appeal) == to(["bo", "cy", "di", "ed"], on_panel(closes: 17))
    wait_until(appeal.day(3))
    for voter in [club.bo, club.cy, club.di] { voter.vote(appeal.id, 6, "A secret.") }
    expect post.read(appeal) == to(["ann", "rex"], adjusted(6, on: 4))
    wait_until(appeal.day(20))
    expect post.read(appeal) == []
  })
}

test "only those who haven't voted are reminded, and an owner who appealed gets one result" {
  (third, outcome) =
    each((4, adjusted(4, on: 15)), (-3, "No change: Tern's handicap stays at 100."))
  play(() => {
    club = set_up_two_boats(timed)
    var post = Post()
    appeal = Lodged(club, by: club.ann)
    expect post.read(appeal) == to(["bo", "cy", "di", "ed"], on_panel(closes: 15))
    for (voter, change) in [(club.bo, 9), (club.cy, 6), (club.di, third)] {
      voter.vote(appeal.id, change)
    }

    wait_until(appeal.day(7) - 1m)
    expect post.read(appeal) == []
    wait_until(appeal.day(7))
    expect post.read(appeal) == to(["ed"], reminder(closes: 15))
    wait_until(appeal.day(14))
    expect post.read(appeal) == to(["ann"], outcome)
  })
}

test "an expiry is mailed with its reason" {
  play(() => {
    appeal = with_votes([6, 6])
    wait_until(appeal.day(13))
    var post = Post()
    wait_until(appeal.day(14))
    expect post.read(appeal) == [
      "ann: The appeal of Tern's handicap has expired, since 2 of the 4 on the panel had voted by the close, and it needed more than half. That's no decision, so it changed nothing.",
    ]
  })
}

test "an appeal that has lapsed sends no reminder or result" {
  play(() => {
    appeal = with_votes([9, 6, 4])
    var post = Post()
    wait_until(appeal.day(5))
    appeal.club.admin.start_season(timed)
    for day in [7, 14, 20] {
      wait_until(appeal.day(day))
      expect post.read(appeal) == []
    }
  })
}

test "someone who joins the panel is told then, and not when they're seated" {
  play(() => {
    appeal = with_votes([9, 6, 4])
    club = appeal.club
    wait_until(appeal.day(8))
    var post = Post()
    club.admin.seat(club.flo)
    wait_until(appeal.day(10))
    club.admin.change_boat(club.gull, boat => boat.crew_ids.push(club.di.id))
    expect post.read(appeal) == []
    wait_until(appeal.day(11))
    club.admin.unseat(club.ed)
    expect post.read(appeal) == to(["flo"], on_panel(closes: 15))
    club.admin.seat(club.gus)
    wait_until(appeal.day(14))
    expect post.read(appeal) == to(["ann"], adjusted(6, on: 15))
  })
}

test "the admins are told of a short panel, and nobody is told twice or before the opening" {
  play(() => {
    club = set_up_two_boats(timed)
    for member in [club.cy, club.di, club.ed] { club.admin.unseat(member) }
    appeal = Lodged(club, by: club.rex)
    var post = Post()
    club.rex.seat(club.admin)
    expect post.read(appeal) == []

    club.ann.say_ready(appeal.id)
    expect post.read(appeal)
      == to(["admin", "bo"], "{on_panel(closes: 15)} {panel_has(2)}") + ["rex: {short_panel(2)}"]
  })
}

test "the admins are told when a change makes a panel short, and not while it stays short" {
  play(() => {
    appeal = open_for_voting()
    club = appeal.club
    var post = Post()
    wait_until(appeal.day(1))
    club.admin.unseat(club.ed)
    expect post.read(appeal) == []
    wait_until(appeal.day(2))
    club.admin.unseat(club.di)
    expect post.read(appeal) == to(["admin", "rex"], short_panel(2))
    wait_until(appeal.day(3))
    club.admin.unseat(club.cy)
    expect post.read(appeal) == []

    // Once it has been made up, it can become short again.
    for member in [club.flo, club.gus] { club.admin.seat(member) }
    expect post.read(appeal).map(mail => Text(mail.cut(':').0)) == ["flo", "gus"]
    club.admin.change_boat(club.gull, boat => boat.crew_ids += [club.flo.id, club.gus.id])
    expect post.read(appeal) == to(["admin", "rex"], short_panel(1))
  })
}

test "an admin who joins a panel as it becomes short gets one mail" {
  play(() => {
    appeal = open_for_voting()
    club = appeal.club
    club.rex.seat(club.admin)
    var post = Post()
    leaving = [club.cy.id, club.di.id, club.ed.id]
    club.admin.change_boat(club.gull, boat => boat.crew_ids += leaving)
    expect post.read(appeal)
      == ["admin: {on_panel(closes: 15)} {panel_has(2)}", "rex: {short_panel(2)}"]
  })
}

test "a panel that becomes short before the opening is told of at the opening, once" {
  play(() => {
    club = set_up_two_boats(timed)
    appeal = Lodged(club, by: club.rex)
    var post = Post()
    for member in [club.cy, club.di, club.ed] { club.admin.unseat(member) }
    expect post.read(appeal) == []
    club.ann.say_ready(appeal.id)
    expect post.read(appeal).map(mail => Text(mail.cut(':').0)) == ["admin", "bo", "rex"]
  })
}

test "a late mail about a short panel is dropped if that has been made up, even to one on it" {
  play(() => {
    club = set_up_two_boats(timed)
    club.admin.seat(club.admin)
    appeal = Lodged(club, by: club.ann)
    var post = Post()
    set_peer("smtp", :down)
    for member in [club.cy, club.di, club.ed] { club.admin.unseat(member) }
    club.admin.seat(club.flo)
    set_peer("smtp", :ok)
    wait(5m)
    expect post.read(appeal) == to(["flo"], on_panel(closes: 15))
  })
}

test "a late mail to an admin about the opening goes by whether they're on the panel by then" {
  play(() => {
    club = set_up_two_boats(timed)
    for member in [club.cy, club.di, club.ed] { club.admin.unseat(member) }
    appeal = Lodged(club, by: club.rex)
    var post = Post()
    set_peer("smtp", :down)
    club.ann.say_ready(appeal.id)
    wait(2s)
    club.rex.seat(club.admin)
    kill()
    start([])
    set_peer("smtp", :ok)
    wait(5m)

    // Admin has one notice from the opening, and one from joining.
    expect post.read(appeal)
      == to(["admin", "admin", "bo"], "{on_panel(closes: 15)} {panel_has(2)}")
        + ["rex: {short_panel(2)}"]
  })
}

test "an admin who is on a panel as it becomes short is told of that, and not of their place" {
  play(() => {
    club = set_up_two_boats(timed)
    club.admin.seat(club.admin)
    appeal = Lodged(club, by: club.ann)
    var post = Post()
    for member in [club.cy, club.di, club.ed] { club.admin.unseat(member) }
    expect post.read(appeal) == to(["admin", "rex"], short_panel(2))
  })
}

test "each kind of mail has its own subject" {
  (figure, ending) = each((some(6), "been decided"), (none, "expired"))
  play(() => {
    club = set_up_two_boats(timed)
    club.admin.seat(club.admin)
    wait(2s)
    since = checkpoint()
    appeal = Lodged(club, by: club.rex)
    wait_until(appeal.day(7) + 1m)
    for member in [club.cy, club.di, club.ed] { club.admin.unseat(member) }
    wait_until(appeal.day(14) + 1m)
    club.admin.seat(club.cy)
    if figure is some(change) {
      for voter in [club.bo, club.cy] { voter.vote(appeal.id, change) }
    }

    wait_until(appeal.day(21) + 1m)
    expect since.outgoing_calls("MAIL ann@").map(mail => mail.header("subject"))
      == ["Tern's handicap has been appealed", "The appeal of Tern's handicap has {ending}"]
    expect since.outgoing_calls("MAIL admin@").map(mail => mail.header("subject")) == [
      "Voting has opened on Tern's handicap",
      "The panel for Tern's appeal is short",
      "You haven't voted on Tern's handicap",
    ]
  })
}

test "nobody who is disabled is mailed, even if the mail was already waiting" {
  play(() => {
    club = set_up_two_boats(timed)
    club.admin.change_boat(club.tern, boat => boat.owner_ids += [club.flo.id, club.gus.id])
    club.admin.send(Server.people.set_disabled(club.flo.id, true))
    var post = Post()
    set_peer("smtp", :down)
    appeal = Lodged(club, by: club.rex)
    club.admin.send(Server.people.set_disabled(club.gus.id, true))
    set_peer("smtp", :ok)
    wait(5m)
    expect post.read(appeal) == to(["ann"], appealed(opens: 8))
  })
}

test "mail that's down or not set up holds nothing up, and only what's still true is sent later" {
  is_down = each(true, false)
  play(() => {
    club = set_up_two_boats(timed)
    var post = Post()
    if is_down { set_peer("smtp", :down) } else { start(["MAIL_FROM="]) }
    appeal = Lodged(club, by: club.ann)
    for (voter, change) in [(club.bo, 9), (club.cy, 6), (club.di, 4)] {
      voter.vote(appeal.id, change)
    }

    wait_until(appeal.day(7))
    wait_until(appeal.day(14) + 1s)
    expect appeal.handicap() == 104
    expect is_just_after(appeal.hearing().summary.ruling?.at, appeal.day(14))

    if is_down { set_peer("smtp", :ok) } else { start(["MAIL_FROM=app@example.com"]) }
    wait(30m)
    expect post.read(appeal) == to(["ann"], adjusted(4, on: 15))
  })
}

test "a server that was down over the reminder and the close sends just the result, once" {
  play(() => {
    appeal = with_votes([9, 6, 4])
    var post = Post()
    kill()
    wait_until(appeal.day(16))
    for _ in 0..2 {
      start([])
      wait(10s)
    }

    expect post.read(appeal) == to(["ann"], adjusted(4, on: 17))
  })
}

test "with no close, the mail says so, and nobody is reminded" {
  play(() => {
    club = set_up_two_boats(spring)
    var post = Post()
    appeal = Lodged(club, by: club.rex)
    no_close = "Voting stays open until the panel decides."
    expect post.read(appeal)
      == ["ann: Tern's handicap has been appealed, and its owners can reply. {no_close}"] + to(
        ["bo", "cy", "di", "ed"],
        "You're on the panel for the appeal of Tern's handicap. {no_close}",
      )
    wait_until(appeal.day(100))
    expect post.read(appeal) == []
  })
}

test "a boat's name can't stop its owner from being told" {
  play(() => {
    club = set_up_two_boats(timed)
    club.oz.change_boat(club.tern, boat => boat.name = "Térn\r\nBcc:\u{0}\t\u{7f}2")
    since = checkpoint()
    _ = club.rex.lodge(club.tern)
    wait(2s)
    expect since.outgoing_calls("MAIL ann@example.com").map(mail => mail.header("subject"))
      == ["Térn  Bcc:   2's handicap has been appealed"]
  })
}

test "a mail's link leads through signing in to the appeal, and hides no working on a phone"
    with test_tabs {
  play(() => {
    appeal = with_votes([9, 6, 4])
    tab = open_tab("/appeals/{appeal.id}")
    tab.resize(390, 800)
    sign_in_by_form(tab, "ed", "a-password")
    expect tab.texts(css("tbody :is(td, th)"))
      == ["Opener Feb 6, 2027", "2 of 2", "5.00", "100", "0:52:40", "0:51:40", "112"]
    tab.click("Go to your vote")
    expect tab.address() == "/appeals/{appeal.id}#ballot" and tab.is_visible("Cast vote")
  })
}
