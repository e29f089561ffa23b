// The owners' time to reply, before voting opens.
import calls { Edit }
import tasks
import test_tabs { css }
import server/scenarios { becomes_true, move_clock }
import ./calendar { is_just_after, Lodged, wait_until }
import ./main { play }
import ./sailors { Sailor }
import ./two_boats { set_up_two_boats, timed }
import ./appealing
import ./desk

with scenarios

const too_early = "Voting hasn't opened, since the owners still have time to reply."

const not_an_owner =
  "Only those who owned the boat when this was lodged can say that they're ready."

// How many appeals on their desk are waiting for their "Ready", and how many for their vote.
fn waiting_for(member: Sailor) -> (Int, Int) {
  overview = member.send(Server.desk.overview())
  (overview.to_answer.size, overview.to_vote.size)
}

test "an owner who replies, but doesn't say that she's ready, has her full days" {
  play(() => {
    club = set_up_two_boats(timed)
    appeal = Lodged(club, by: club.rex)
    expect [club.ann, club.rex, club.bo].map(waiting_for) == [(1, 0), (0, 0), (0, 0)]
    _ = club.ann.send(Server.appealing.reply(appeal.id, Edit.of("", "We were lucky.")))

    wait_until(appeal.day(7) - 1m)
    expect club.bo.vote(appeal.id, 6) fails e and e.message == too_early
    expect waiting_for(club.bo) == (0, 0)
    expect appeal.hearing().summary.stage == some(:reply(appeal.day(7)))

    wait_until(appeal.day(7))
    expect [club.ann, club.bo].map(waiting_for) == [(0, 0), (0, 1)]
    club.bo.vote(appeal.id, 6)
    expect appeal.hearing().summary.stage == some(:voting(appeal.day(21)))
    expect club.ann.say_ready(appeal.id) fails e and e.message == "Voting has already opened."
    _ = club.ann.send(Server.appealing.reply(appeal.id, Edit.of("We were lucky.", "Very.")))
  })
}

test "voting opens once everyone who owned the boat at the lodging is ready" {
  play(() => {
    club = set_up_two_boats(timed)
    club.admin.change_boat(club.tern, boat => boat.owner_ids.push(club.flo.id))
    appeal = Lodged(club, by: club.rex)

    wait_until(appeal.day(1))
    club.ann.say_ready(appeal.id)
    expect club.ann.say_ready(appeal.id) fails e and e.message == "You already count as ready."
    club.admin.change_boat(club.tern, boat => boat.owner_ids = [club.ann.id, club.gus.id])
    for other in [club.rex, club.gus, club.admin] {
      expect other.say_ready(appeal.id) fails e and e.message == not_an_owner
    }

    expect club.bo.vote(appeal.id, 6) fails e and e.message == too_early
    expect [club.ann, club.flo, club.gus].map(waiting_for) == [(0, 0), (1, 0), (0, 0)]

    wait_until(appeal.day(2))
    club.flo.say_ready(appeal.id)
    expect appeal.hearing().summary.stage is some(:voting(some(closes)))
      and is_just_after(closes, appeal.day(16))
    wait_until(appeal.day(3))
    for voter in [club.bo, club.cy, club.di] { voter.vote(appeal.id, 6) }
    expect appeal.handicap() == 106
  })
}

test "whoever lodges an appeal counts as ready, and a boat with no owner waits the full time" {
  play(() => {
    club = set_up_two_boats(timed)
    club.admin.change_boat(club.gull, boat => boat.owner_ids = [])
    (own, unowned) = (Lodged(club, by: club.ann), club.ann.lodge(club.gull))
    move_clock(-1h)
    club.bo.vote(own.id, 6)

    wait_until(own.day(7) - 1m)
    expect club.bo.vote(unowned, 6) fails e and e.message == too_early
    wait_until(own.day(7) + 1m)
    club.bo.vote(unowned, 6)
  })
}

test "an appeal can be withdrawn while the owners have time to reply" {
  play(() => {
    club = set_up_two_boats(timed)
    id = club.rex.lodge(club.tern)
    club.rex.withdraw(id)
    expect waiting_for(club.ann) == (0, 0)
    expect club.ann.say_ready(id) fails e and e.message == "That appeal has been withdrawn."
  })
}

test "two owners who say at once that they're ready open the vote" {
  play(() => {
    club = set_up_two_boats(timed)
    owners = [club.ann, club.flo, club.gus]
    club.admin.change_boat(club.tern, boat => boat.owner_ids = owners.map(it => it.id))
    id = club.ann.lodge(club.tern)
    expect club.bo.vote(id, 6) fails e and e.message == too_early
    simulate(only: [], () => {
      _ = tasks.all(() => club.flo.say_ready(id), () => club.gus.say_ready(id))
    })

    club.bo.vote(id, 6)
  })
}

test "an owner finds an appeal on her desk, and says that she's ready" with test_tabs {
  play(() => {
    club = set_up_two_boats(timed)
    club.admin.change_boat(club.tern, boat => boat.owner_ids.push(club.flo.id))
    id = club.rex.lodge(club.tern)
    (ann, bo) = (club.ann.open_tab("/"), club.bo.open_tab("/appeals/{id}"))
    deadline = "Owners' reply: voting opens on Mar 8, 2027, 9:00 AM"
    expect ann.texts(css(`[aria-label="Waiting for you to be ready"] .deadline`)) == [deadline]
    expect bo.texts(css(".stage .titled > *"))
      == [deadline, "It opens sooner once ann and flo are ready."]
    expect not bo.is_visible("Cast vote") and not bo.is_visible("Ready for the vote")

    ann.click("Reply about Tern")
    ann.click("Ready for the vote")
    ann.click("I'm ready")
    expect ann.is_visible("It opens sooner once flo is ready.")
    expect not ann.is_visible("Ready for the vote")
    ann.visit("/")
    expect ann.texts(css(`[aria-label="Open appeals"] .deadline`)) == [deadline]

    club.flo.say_ready(id)
    expect becomes_true(15s, () => bo.is_visible("Cast vote"))
  })
}
