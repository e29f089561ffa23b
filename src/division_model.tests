// Draws changes to the divisions, the races and Tern's appeals, and compares the division that each
// race and appeal shows with a slow model, and what the committee's list says of Flo. The model is
// written from the rules in NOTES.md.
import calls { Edit }
import random
import server/scenarios
import ../share/measures { TypedFinish }
import ./calendar { server_time, wait_until }
import ./club { details, february }
import ./main { play }
import ./seasons { Settings }
import ./two_boats { TwoBoats, set_up_two_boats, spring }
import ./appeals
import ./committee
import ./divisions
import ./races

with scenarios

const season = Settings { ..spring, days_to_vote: 1 }

// `replace` merges a division into a new one. `correct` takes Puffin off the season's latest race,
// or puts it on. `appeal` lodges one, or ends the one that's open. `crew` lists Flo aboard a boat,
// or takes her off the one that she's on.
type Step = move | rename | replace | enter | correct | appeal | new_season | crew
type Ending = withdrawal | vote | votes_at_close | expiry

data ModelDivision { id: Text, name: Text }
data ModelBoat { id: Text, name: Text, division: Int }
data ModelRace { id: Text, divisions: List<Text?>, has_puffin: Bool = false }  // by boat
data ModelAppeal { id: Text, division: Text }

data Model {
  club: TwoBoats,
  divisions: List<ModelDivision>,
  boats: List<ModelBoat>,
  races: List<ModelRace>,
  ended: List<ModelAppeal> = [],
  open: ModelAppeal? = none,  // with its division at the lodging
  withdrawals: Int = 0,
  flos_boat: Int? = none,
  been_in: List<(Text, Text)> = [],  // this season, by Flo's or a boat's name, and division id
}

fn Model.new() -> Model {
  club = set_up_two_boats(season)
  club.admin.seat(club.flo)
  puffin = club.admin.add_boat(details("Puffin", club.cruiser, 100))
  Model {
    divisions: [
      ModelDivision { id: club.sport, name: "Sport" },
      ModelDivision { id: club.cruiser, name: "Cruiser" },
    ],
    boats: [
      ModelBoat { id: club.tern, name: "Tern", division: 0 },
      ModelBoat { id: club.gull, name: "Gull", division: 0 },
      ModelBoat { id: puffin, name: "Puffin", division: 1 },
    ],
    races: [ModelRace { id: club.race, divisions: ["Sport", "Sport", none] }],
    club,
  }
}

fn Model.division_of(self, boat: Int) -> Text { @divisions[@boats[boat].division].name }

fn Model.take_step(edit self, edit rng: random.Rng, number: Int) {
  @mark_divisions()
  (office, boat, division) = (copy @club.admin, rng.below(3), rng.below(2))
  steps = Step.all[..] + [Step.move, :correct, :appeal, :appeal]
  match steps[rng.below(steps.size)] {
    :move => {
      @boats[boat].division = 1 - @boats[boat].division
      @save_division(@boats[boat])
    }
    :rename => {
      ModelDivision { id, name } = @divisions[division]
      @divisions[division].name =
        office.send(Server.divisions.rename(id, Edit.of(name, "Renamed {number}")))
    }
    :replace => {
      (emptied, name) = (copy @divisions[division].id, "New {number}")
      @divisions[division] = ModelDivision { id: office.send(Server.divisions.add(name)), name }

      for moved in @boats { @save_division(moved) }
      office.delete_division(emptied)
    }
    :enter => @sail_race(number)
    :correct => @correct_race()
    :appeal => if @open.take() is some(appeal) {
      @end(appeal, Ending.all[rng.below(4)])
    } else {
      @open = ModelAppeal { id: @club.ann.lodge(@club.tern), division: @division_of(0) }
    }
    :new_season => {
      office.start_season(season)
      if @open.take() is some(lapsed) { @ended.push(lapsed) }
      (@withdrawals, @been_in) = (0, [])
      @sail_race(number)
    }
    :crew => if @flos_boat.take() is some(aboard) {
      office.change_boat(@boats[aboard].id, it => it.crew_ids = [])
    } else {
      office.change_boat(@boats[boat].id, it => it.crew_ids = [@club.flo.id])
      @flos_boat = boat
    }
  }

  @mark_divisions()
}

fn Model.mark_divisions(edit self) {
  for i, boat in @boats {
    division_id = @divisions[boat.division].id
    @been_in.push((boat.name, division_id))
    if @flos_boat == i { @been_in.push(("Flo", division_id)) }
  }
}

// Her divisions, and her rivals that are in none of them.
fn Model.barred_for_flo(self) -> (List<Text>, List<Text>) {
  hers = @divisions.filter(it => @been_in.has(("Flo", it.id))).map(it => it.name)
  rivals = @boats.filter(boat => {
    not hers.has(@divisions[boat.division].name)
      and @been_in.any(((name, id)) => name == "Flo" and @been_in.has((boat.name, id)))
  })

  (hers.sorted(), rivals.map(it => it.name).sorted())
}

fn Model.save_division(self, boat: ModelBoat) {
  @club.admin.change_boat(boat.id, it => it.division_id = @divisions[boat.division].id)
}

fn Model.sail_race(edit self, number: Int) {
  id = @club.sail_race(february(7) + 1h * number)
  @races.push(ModelRace { id, divisions: [@division_of(0), @division_of(1), none] })
}

fn Model.correct_race(edit self) {
  var race = @races.pop() else panic("each season has a race")
  race.has_puffin = not race.has_puffin
  if race.divisions[2] is none { race.divisions[2] = @division_of(2) }
  @club.oz.change_race(race.id, (edit sheet) => {
    for edit line in sheet.lines {
      if line.boat_id != @boats[2].id { continue }
      line.finish = TypedFinish.read(if race.has_puffin { "DNF" } else { "" })
    }
  })

  @races.push(race)
}

// Every decision is for no change, so that neither the cap nor a handicap comes into it.
fn Model.end(edit self, appeal: ModelAppeal, drawn: Ending) {
  ending = if drawn is :withdrawal and @withdrawals == 3 { Ending.expiry } else { drawn }
  if ending is :withdrawal {
    @club.ann.withdraw(appeal.id)
    @withdrawals += 1
  }

  is_decided = ending is :vote | :votes_at_close
  if is_decided {
    for i, voter in [@club.bo, @club.cy, @club.di] {
      voter.vote(appeal.id, if ending is :vote { 0 } else { i - 1 })
    }
  }

  if ending is :votes_at_close | :expiry { wait_until(server_time() + 25h) }
  @ended.push(if is_decided { ModelAppeal { ..appeal, division: @division_of(0) } } else { appeal })
}

fn Model.compare(self) {
  ann = @club.ann
  for race in @races {
    placings = ann.send(Server.races.results(race.id)).placings
    for i, boat in @boats {
      shown = placings.first_where(it => it.boat == boat.name)?.division
      expect shown == if i < 2 or race.has_puffin { race.divisions[i] } else { none }
    }
  }

  var expected = copy @ended
  if @open is some(appeal) {
    expected.push(ModelAppeal { ..appeal, division: @division_of(0) })
  }

  for listed in [ann.send(Server.appeals.list()), ann.send(Server.appeals.for_boat(@club.tern))] {
    expect listed.reversed().map(it => ModelAppeal { id: it.id, division: it.division }) == expected
  }

  for appeal in expected {
    expect ann.hearing(appeal.id).summary.division == appeal.division
  }

  flo = ann.send(Server.committee.list()).first_where(it => it.name == "flo")
    else panic("she's seated")
  expect (flo.divisions, flo.boats) == @barred_for_flo()
}

test "the divisions that are shown are the model's, whatever is changed and whenever" (seed: u32) {
  set_time_limit(5m)
  play(() => {
    var model = Model(), rng = random.new(seed)
    for number in 0..30 {
      model.take_step(edit rng, number)
      model.compare()
    }
  })
}
