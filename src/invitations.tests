// What can be done with the invitation of someone who has been listed aboard a boat.
import random
import test_tabs { css }
import server/scenarios { checkpoint, wait }
import ./club { february }
import ./main { play }
import ./sailors { Invitee, Sailor }
import ./two_boats { TwoBoats, set_up_two_boats, timed }
import ./people
import ./boats

with scenarios, test_tabs

const was_listed = "They've been listed aboard a boat since this season's first race was entered, so their account has to stay, to keep them from voting on their rivals. Disabling them ends their link."

fn Invitee.withdraw(self, by: Sailor) { by.send(Server.people.withdraw(@id)) }

fn Invitee.set_disabled(self, is_disabled: Bool, by: Sailor) {
  by.send(Server.people.set_disabled(@id, is_disabled))
}

test "someone who was crew before they accepted stays a rival, whoever invites them again" {
  play(() => {
    club = set_up_two_boats(timed)
    first = club.oz.invite("Pat")
    club.oz.change_boat(club.gull, boat => boat.crew_ids.push(first.id))
    club.oz.change_boat(club.gull, boat => boat.crew_ids = [club.oz.id])
    for staff in [club.oz, club.admin] {
      expect first.withdraw(by: staff) fails e and e.message == was_listed
    }

    for is_disabled in [true, false] {
      first.set_disabled(is_disabled, by: club.oz)
      expect first.accept() fails e and e.code == "bad-link"
    }

    pat = club.oz.invite("Pat").accept()
    club.admin.seat(pat)
    id = club.ann.lodge(club.tern)
    expect pat.vote(id, -12) fails e and e.message.starts_with("You've been in a division")
    for voter in [club.bo, club.cy] { voter.vote(id, -12) }
    hearing = club.ann.hearing(id)
    expect hearing.summary.status is :open and hearing.votes_cast == 2
    expect club.panel(id) == ["bo", "cy", "di", "ed"]
  })
}

test "an invited owner whom an appeal waits for keeps their name until the season ends" {
  play(() => {
    club = set_up_two_boats(timed)
    club.oz.invite("Kim").withdraw(by: club.oz)
    pat = club.oz.invite("Pat")
    club.admin.change_boat(club.tern, boat => boat.owner_ids.push(pat.id))
    id = club.rex.lodge(club.tern)
    club.admin.change_boat(club.tern, boat => boat.owner_ids = [club.ann.id])
    office = club.admin.open_tab("/people")
    office.click("Change pat@example.com")
    office.click("Withdraw invitation")
    expect office.is_visible(was_listed)

    ann = club.ann.open_tab("/appeals/{id}")
    ann.click("Ready for the vote")
    ann.click("I'm ready")
    expect ann.texts(css(".stage small")) == ["It opens sooner once Pat is ready."]

    club.admin.start_season(timed)
    pat.withdraw(by: club.oz)
    expect not club.oz.send(Server.people.list()).any(it => it.is_invited)
  })
}

test "inviting an address again gives its account the new name and role, and keeps it aboard" {
  play(() => {
    club = set_up_two_boats(timed)
    pat = club.admin.invite("Pat", :officer)
    club.admin.change_boat(club.tern, boat => boat.owner_ids.push(pat.id))
    club.admin.send(Server.people.invite("Sam", "pat@example.com", :member))
    invited = club.admin.send(Server.people.list()).filter(it => it.is_invited)
    expect invited.map(it => "{it.name}, {it.role.name}") == ["Sam, member"]
    expect club.ann.send(Server.boats.one(club.tern)).owners == "ann, Sam"

    wait(2s)
    since = checkpoint()
    id = club.rex.lodge(club.tern)
    wait(2s)
    expect since.outgoing_calls("MAIL").map(mail => mail.header("to")).sorted()
      == ["ann@example.com", "pat@example.com"]
    expect club.flo.open_tab("/appeals/{id}")
      .is_visible("It opens sooner once ann and Sam are ready.")
  })
}

// ## Drawn steps
// The app goes by accounts, and this model by Pat's address, however many accounts that has had.

type Step =
  | invite
  | withdraw
  | disable
  | list_as_crew
  | list_as_owner
  | take_off
  | race
  | new_season

data Model {
  pat: Invitee? = none,
  is_aboard: Bool = false,
  has_had_race: Bool = true,
  is_rival: Bool = false,
}

fn Model.take_step(edit self, club: TwoBoats, step: Step, number: Int) {
  match (step, copy @pat) {
    (:race, _) => {
      _ = club.sail_race(february(7) + 1h * number)
      @has_had_race = true
    }
    (:new_season, _) => {
      club.admin.start_season(timed)
      (@has_had_race, @is_rival) = (false, false)
    }
    (:invite, _) | (_, none) => @pat = club.oz.invite("Pat")
    (:withdraw, some(pat)) => if @is_rival {
      expect pat.withdraw(by: club.oz) fails e and e.message == was_listed
    } else if @is_aboard {
      expect pat.withdraw(by: club.oz) fails e and e.message.ends_with("Take them off it first.")
    } else {
      pat.withdraw(by: club.oz)
      @pat = none
    }
    (:disable, some(pat)) => for is_disabled in [true, false] {
      pat.set_disabled(is_disabled, by: club.oz)
    }
    (:list_as_crew | :list_as_owner | :take_off, some(pat)) => {
      club.admin.change_boat(club.gull, (edit boat) => {
        boat.crew_ids = if step is :list_as_crew { [copy pat.id] } else { [] }
        boat.owner_ids = if step is :list_as_owner { [copy pat.id] } else { [] }
      })

      @is_aboard = step is not :take_off
    }
  }

  if @has_had_race and @is_aboard { @is_rival = true }
}

test "Pat votes just if they've been no rival, whatever is done with their invitation" (seed: u32) {
  set_time_limit(5m)
  play(() => {
    club = set_up_two_boats(timed)
    var model = Model {}, rng = random.new(seed)

    // Taking off and withdrawing are drawn twice as often, since it takes both to lose an account.
    steps = Step.all[..] + [Step.take_off, :withdraw]
    for number in 0..24 { model.take_step(club, steps[rng.below(steps.size)], number) }
    model.take_step(club, :race, 24)

    pat = club.oz.invite("Pat").accept()
    club.admin.seat(pat)
    id = club.ann.lodge(club.tern)
    expect club.panel(id).has("Pat") == not model.is_rival
  })
}
