// Who decides an appeal, and who has to stand aside.
part of state

// Why someone on the committee has no say in an appeal.
pub type Conflict =
  | aboard
  | in_division
  | was_in_division
  | appellant
  | shared_division
  | seated_late
  | seated_themselves

pub data Recusal { person_id: Text, conflict: Conflict }

// The rules and the mutations both call the next two, so only their claims would notice a slip.
pub fn State.is_on_panel(self, appeal: Appeal, person_id: Str) -> Bool {
  claim if @committee.row(person_id) is some(seat) {
    if seat.number <= appeal.seats_given {
      result == not @has_stake(appeal, person_id)
    } else {
      result == @panel(appeal).has(person_id)
    }
  } else {
    not result
  }

  seat = @committee.get(person_id) else return false
  if seat.number > appeal.seats_given { return @panel(appeal).has(person_id) }
  @stake(appeal, person_id) is none
}

pub fn State.panel(self, appeal: Appeal) -> List<Text> {
  spec smallest = @season(appeal.season).rules.smallest_panel

  claim result == @panel_of(appeal)

  // Whoever was seated before the lodging is on it just if they have no stake.
  claim every id: Text {
    if @committee.row(id) is some(seat) and seat.number <= appeal.seats_given {
      result.has(id) == not @has_stake(appeal, id)
    }
  }

  // Anyone else only makes up the smallest panel, and didn't seat themselves.
  claim every id in result {
    @committee.row(id) is some(seat)
      and not @has_stake(appeal, id)
      and (seat.number <= appeal.seats_given
        or (not seat.is_self_given and result.size <= smallest))
  }

  // Nobody waits while it's short, or is passed over for someone who was seated later.
  claim every id: Text {
    if @committee.row(id) is some(seat)
        and not seat.is_self_given
        and not @has_stake(appeal, id)
        and not result.has(id) {
      result.size >= smallest and every other in result {
        @committee.row(other) is some(taken) and taken.number <= seat.number
      }
    }
  }

  // Nobody's vote counts twice.
  claim every id in result { result.count(other => other == id) == 1 }

  drawn =
    draw_panel(@free_seats(appeal), appeal.seats_given, @season(appeal.season).rules.smallest_panel)
  ids = drawn.map(it => it.0)
  prove every id: Text {
    ids.count(other => other == id) == drawn.count(it => it.0 == id)
  }

  ids
}

// The panel as the claims about changes see it, which unlike `panel` is defined for any rows.
pub spec fn State.panel_of(self, appeal: Appeal) -> [Text] {
  season = @seasons.row(appeal.season) else return []
  free = @seats_without_stake(appeal)
  if free.size > Size.max_items() { return [] }  // No table is that large.
  draw_panel(free, appeal.seats_given, season.rules.smallest_panel).map(it => it.0)
}

spec fn State.seats_without_stake(self, appeal: Appeal) -> [(Text, Seat)] {
  @committee.entries().filter(it => not @has_stake(appeal, it.0))
}

// A panel depends only on the seats, the rivals and its season's rules.
proof fn panels_stay(before: State, after: State) {
  spec is_untouched = identical(before.committee, after.committee) and every id: Text {
    every division_id: Text {
      before.sailor_has_been_in(id, division_id) == after.sailor_has_been_in(id, division_id)
        and before.boat_has_been_in(id, division_id) == after.boat_has_been_in(id, division_id)
    }
  }

  claim if is_untouched {
    every appeal: Appeal {
      if before.seasons.row(appeal.season)?.rules == after.seasons.row(appeal.season)?.rules {
        identical(before.panel_of(appeal), after.panel_of(appeal))
      }
    }
  }

  if not is_untouched { return }
  prove every appeal: Appeal {
    identical(before.seats_without_stake(appeal), after.seats_without_stake(appeal))
  } by {
    filter_same(
      before.committee.entries(),
      it => not before.has_stake(appeal, it.0),
      it => not after.has_stake(appeal, it.0),
    )
  }
}

// The seats of those who have no stake.
fn State.free_seats(self, appeal: Appeal) -> List<(Text, Seat)> {
  claim every id: Text {
    every seat: Seat {
      result.has((id, seat)) == (@committee.row(id) == seat and not @has_stake(appeal, id))
    }
  }

  claim every id: Text { result.count(it => it.0 == id) <= 1 }
  claim identical(result, @seats_without_stake(appeal))

  @committee.all().to_list().filter(((id, _)) => @stake(appeal, id) is none)
}

fn draw_panel(seats: [(Text, Seat)], seats_given: Int, smallest: PanelSize) -> List<(Text, Seat)> {
  claim never panics
  claim every id: Text {
    result.count(it => it.0 == id) <= seats.count(it => it.0 == id)
  }

  claim every drawn in result {
    seats.has(drawn)
      and (drawn.1.number <= seats_given or (not drawn.1.is_self_given and result.size <= smallest))
  }

  claim every waiting in seats {
    result.has(waiting)
      or (waiting.1.number > seats_given
        and (waiting.1.is_self_given
          or (result.size >= smallest
            and every drawn in result { drawn.1.number <= waiting.1.number })))
  }

  early = seats.filter(it => it.1.number <= seats_given)
  late = seats
    .filter(it => it.1.number > seats_given and not it.1.is_self_given)
    .sorted_by(it => it.1.number)
  needed = min(max(smallest - early.size, 0), late.size)
  prove identical(late[..needed] + late[needed..], late)
  prove every id: Text {
    early.count(it => it.0 == id) + late.count(it => it.0 == id) <= seats.count(it => it.0 == id)
  }

  early + late[..needed]
}

// A panel that has too few people to vote.
pub data Shortage { people: Int, needed: PanelSize }

// This is none if a panel of this size is enough for the appeal.
pub fn State.shortage(self, appeal: Appeal, people: Int) -> Shortage? {
  needed = @season(appeal.season).rules.smallest_panel
  if people < needed { Shortage { people, needed } } else { none }
}

// For someone on the committee who isn't on the panel.
pub fn State.why_aside(self, appeal: Appeal, person_id: Str) -> Conflict {
  @stake(appeal, person_id)
    else if @committee.get(person_id)?.is_self_given == true {
      :seated_themselves
    } else {
      :seated_late
    }
}

pub fn State.standing_aside(self, appeal: Appeal) -> List<Recusal> {
  claim every id: Text {
    result.any(it => it.person_id == id) == (@committee.has(id) and not @panel_of(appeal).has(id))
  }

  claim every recusal in result {
    @stake(appeal, recusal.person_id) == recusal.conflict
      or (@committee.row(recusal.person_id) is some(seat)
        and seat.number > appeal.seats_given
        and recusal.conflict == if seat.is_self_given { :seated_themselves } else { :seated_late })
  }

  panel = @panel(appeal)
  @committee.all()
    .keys()
    .filter(id => not panel.has(id))
    .map(id => Recusal { person_id: id, conflict: @why_aside(appeal, id) })
}

// The panel as it stands, or as it was when it decided. An appeal that ended undecided has none.
pub fn State.deciders(self, appeal: Appeal) -> List<Text> {
  match @progress(appeal) {
    :open => @panel(appeal)
    :decided(decision) => decision.panel
    :lapsed | :withdrawn | :expired(_) => []
  }
}
