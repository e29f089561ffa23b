// Draws changes to the committee and the fleet, and compares an appeal's panel and its record with
// a slow model. The model is written from the rules in NOTES.md, and keeps the panel as a list that
// it edits.
import random
import server/scenarios
import ./club { details, february }
import ./main { play }
import ./sailors { Sailor }
import ./two_boats { TwoBoats, set_up_two_boats, spring }
import ./divisions
import ./people

with scenarios

type Person = admin | rex | oz | bo | cy | di | ed | flo | gus

// The boats are Tern, Gull and Puffin, and the divisions are Sport, Cruiser and Dinghy.
type Change =
  | seat(Person)
  | unseat(Person)
  | disable(Person)
  | set_crew(boat: Int, crew: Person?)
  | move(boat: Int, division: Int)

data Step { by: Person, change: Change }

// Seats are drawn most often, or everyone would soon be a rival. Only the first three people may
// change anything, and they aren't disabled.
fn draw_step(edit rng: random.Rng) -> Step {
  (person, admin, officer) =
    (Person.all[rng.below(9)], Person.all[rng.below(2)], Person.all[rng.below(3)])
  match rng.below(12) {
    0..=4 => Step { by: admin, change: :seat(person) }
    5..=7 => Step { by: admin, change: :unseat(person) }
    8 => Step { by: admin, change: :disable(Person.all[3 + rng.below(6)]) }
    9 | 10 => Step {
      by: officer,
      change: :set_crew(rng.below(3), if rng.below(3) > 0 { some(person) } else { none }),
    }
    else => Step { by: officer, change: :move(rng.below(3), rng.below(3)) }
  }
}

data ModelSeat { person: Person, by: Person }
data ModelBoat { division: Int, owner: Person? = none, crew: Person? = none }

// Ann, who owns Tern and appeals it, is never seated and changes nothing.
data Model {
  seats: List<ModelSeat>,  // earliest first
  boats: List<ModelBoat>,
  has_had_race: Bool = false,
  terns_divisions: List<Int> = [],
  sailed_in: List<(Person, Int)> = [],
  panel: List<Person>? = none,
  record: List<Text> = [],
}

fn Model.new() -> Model {
  Model {
    seats: [Person.bo, :cy, :di, :ed].map(person => ModelSeat { person, by: :admin }),
    boats: [
      ModelBoat { division: 0 },
      ModelBoat { division: 0, owner: some(:rex), crew: some(:oz) },
      ModelBoat { division: 1 },
    ],
  }
}

fn Model.has_stake(self, person: Person) -> Bool {
  @terns_divisions.any(division => @sailed_in.has((person, division)))
}

fn Model.is_seated(self, person: Person) -> Bool { @seats.any(it => it.person == person) }

fn Model.apply(edit self, step: Step) {
  match step.change {
    :seat(person) => if not @is_seated(person) { @seats.push(ModelSeat { person, by: step.by }) }
    :unseat(person) | :disable(person) => @seats.retain(it => it.person != person)
    :set_crew(boat, crew) => @boats[boat].crew = crew
    :move(boat, division) => @boats[boat].division = division
  }

  if @has_had_race { @mark_divisions() }
  earlier = @panel else return
  var panel = earlier.filter(person => @is_seated(person) and not @has_stake(person))
  for ModelSeat { person, by } in @seats {
    if panel.size < 3 and not panel.has(person) and not @has_stake(person) and by != person {
      panel.push(person)
    }
  }

  by = names([step.by])[0]
  @record += names(earlier.filter(person => not panel.has(person)))
    .map(name => "{name} left, by {by}")
  @record += names(panel.filter(person => not earlier.has(person)))
    .map(name => "{name} joined, by {by}")
  @panel = panel
}

fn Model.mark_divisions(edit self) {
  @terns_divisions.push(@boats[0].division)
  for boat in @boats {
    for aboard in [boat.owner, boat.crew] {
      if aboard is some(person) { @sailed_in.push((person, boat.division)) }
    }
  }
}

data Played { club: TwoBoats, boat_ids: List<Text>, division_ids: List<Text> }

fn Played.new() -> Played {
  club = set_up_two_boats()
  club.admin.start_season(spring)
  puffin = club.admin.add_boat(details("Puffin", club.cruiser, 100))
  dinghy = club.admin.send(Server.divisions.add("Dinghy"))
  Played {
    boat_ids: [club.tern, club.gull, puffin],
    division_ids: [club.sport, club.cruiser, dinghy],
    club,
  }
}

fn Played.sailor(self, person: Person) -> Sailor {
  TwoBoats { admin, rex, oz, bo, cy, di, ed, flo, gus, .. } = @club
  [admin, rex, oz, bo, cy, di, ed, flo, gus][Int(person)]
}

fn Played.apply(self, step: Step) {
  by = @sailor(step.by)
  match step.change {
    :seat(person) => by.seat(@sailor(person))
    :unseat(person) => by.unseat(@sailor(person))
    :disable(person) => for is_disabled in [true, false] {
      by.send(Server.people.set_disabled(@sailor(person).id, is_disabled))
    }
    :set_crew(boat, crew) => by.change_boat(@boat_ids[boat], (edit it) => {
      it.crew_ids = []
      if crew is some(person) and not it.owner_ids.has(@sailor(person).id) {
        it.crew_ids.push(@sailor(person).id)
      }
    })
    :move(boat, division) =>
      by.change_boat(@boat_ids[boat], it => it.division_id = @division_ids[division])
  }
}

fn Played.record(self, appeal_id: Str) -> List<Text> {
  moves = @club.ann.hearing(appeal_id).moves
  moves.map(it => "{it.person} {if it.has_joined { "joined" } else { "left" }}, by {it.made_by}")
}

fn Played.take_step(self, edit model: Model, step: Step) {
  var next = copy model
  next.apply(step)
  if model.has_stake(step.by)
      and model.panel is some(panel)
      and panel.any(person => not (next.panel else []).has(person)) {
    expect @apply(step) fails e and e.message.contains("Someone with no stake must do it.")
  } else {
    @apply(step)
    model = next
  }
}

fn names(people: [Person]) -> List<Text> {
  people.map(person => if person is :admin { "Admin" } else { "{person.name}" }).sorted()
}

test "an appeal's panel is the model's, whatever is changed and whenever" (seed: u32) {
  set_time_limit(5m)
  play(() => {
    played = Played()
    var model = Model(), rng = random.new(seed)
    for _ in 0..4 { played.take_step(edit model, draw_step(edit rng)) }
    _ = played.club.sail_race(february(13))
    model.has_had_race = true
    model.mark_divisions()
    for _ in 0..4 { played.take_step(edit model, draw_step(edit rng)) }

    id = played.club.ann.lodge(played.club.tern)
    model.panel = model.seats.map(it => it.person).filter(person => not model.has_stake(person))
    for _ in 0..30 {
      played.take_step(edit model, draw_step(edit rng))
      expect played.club.panel(id) == names(model.panel else [])
      expect played.record(id).sorted() == model.record.sorted()
    }
  })
}
