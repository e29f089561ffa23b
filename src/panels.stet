// Who decides an appeal, and who has to stand aside.
part of state

// Why someone on the committee has no say in an appeal.
pub type Conflict = aboard | in_division | was_in_division | appellant | shared_division
pub data Recusal { person_id: Text, conflict: Conflict }

// The owners and crew of every boat in a division. Someone on two of them is listed twice.
pub fn State.sailors_in(self, division_id: Str) -> List<Text> {
  claim every id: Text {
    if @boats.row(id) is some(boat) and boat.division_id == division_id {
      every sailor in boat.owner_ids + boat.crew_ids { result.has(sailor) }
    }
  }

  claim every sailor in result { @sails_in(sailor, division_id) }

  @boats
    .all_with_key(it => it.division, division_id)
    .values()
    .flat_map(boat => boat.owner_ids + boat.crew_ids)
}

fn State.sails_in(self, person_id: Str, division_id: Str) -> Bool {
  claim result == (any id: Text {
    @boats.row(id) is some(boat)
      and boat.division_id == division_id
      and (boat.owner_ids.has(person_id) or boat.crew_ids.has(person_id))
  })

  @boats
    .all_with_key(it => it.division, division_id)
    .values()
    .any(boat => boat.has_aboard(person_id))
}

pub fn State.conflict(self, appeal: Appeal, person_id: Str) -> Conflict? {
  // The reason that's given for standing aside is a true one.
  claim match result {
    some(:aboard) =>
      (@boat(appeal.boat_id).owner_ids + @boat(appeal.boat_id).crew_ids).has(person_id)
    some(:in_division) => @sails_in(person_id, @boat(appeal.boat_id).division_id)
    some(:was_in_division) => appeal.rivals_when_lodged.has(person_id)
    some(:shared_division) => @have_shared_division(person_id, appeal.boat_id)
    some(:appellant) => appeal.appellant_id == person_id
    none => true
  }

  boat = @boat(appeal.boat_id)
  if @sails_in(person_id, boat.division_id) {
    return some(if boat.has_aboard(person_id) { :aboard } else { :in_division })
  }

  if appeal.rivals_when_lodged.has(person_id) { return some(:was_in_division) }
  if @is_rival(person_id, appeal.boat_id) { return some(:shared_division) }
  if appeal.appellant_id == person_id { some(:appellant) } else { none }
}

pub fn State.is_on_panel(self, appeal: Appeal, person_id: Str) -> Bool {
  // The rules and the mutations both call this, so only this claim would notice a mistake in it.
  claim result
    == (@committee.has(person_id)
      and person_id != appeal.appellant_id
      and not appeal.rivals_when_lodged.has(person_id)
      and not @sails_in(person_id, @boat(appeal.boat_id).division_id)
      and not @have_shared_division(person_id, appeal.boat_id))

  conflict = @conflict(appeal, person_id)
  @committee.has(person_id) and conflict is none
}

pub fn State.panel(self, appeal: Appeal) -> List<Text> {
  claim every id: Text {
    result.has(id) == (@committee.has(id) and @is_on_panel(appeal, id))
  }

  // Nobody's vote counts twice.
  claim every id in result { result.count(other => other == id) == 1 }

  @committee.all().keys().filter(id => @is_on_panel(appeal, id))
}

pub fn State.standing_aside(self, appeal: Appeal) -> List<Recusal> {
  claim every id: Text {
    result.any(it => it.person_id == id) == (@committee.has(id) and not @is_on_panel(appeal, id))
  }

  claim every recusal in result { @conflict(appeal, recusal.person_id) == recusal.conflict }

  @committee.all()
    .keys()
    .filter_map(id => Recusal { person_id: id, conflict: try @conflict(appeal, id) })
}

// The panel as it stands, or as it was when it decided. An appeal that ended undecided has none.
pub fn State.deciders(self, appeal: Appeal) -> List<Text> {
  if appeal.outcome is :decided(decision) { return decision.panel }
  if @is_open(appeal) { @panel(appeal) } else { [] }
}

// `reader` says which appeal the vote is on.
pub fn vote_of(votes: Votes, reader: Reader, voter_id: Str) -> Vote? {
  claim result?.change == figure_from(votes, reader, voter_id)

  stored = try votes.get((reader.owner, voter_id))
  copy (try stored.read(reader))
}

// Only the panel's votes count, so one is set aside if its voter has since become a rival.
pub fn verdict(votes: Votes, reader: Reader, panel: [Text]) -> Int? {
  claim adjusting.is_verdict(
    result,
    panel.filter_map(id => figure_from(votes, reader, id)),
    panel.size,
  )

  claim if result is some(change) {
    change == 0 or any id in panel { figure_from(votes, reader, id) == change }
  }

  adjusting.verdict(panel.filter_map(id => vote_of(votes, reader, id)?.change), panel.size)
}

// The figure in the row that's saved under this appeal and this voter.
pub spec fn figure_from(votes: Votes, reader: Reader, voter_id: Str) -> Int? {
  stored = votes.row((reader.owner, voter_id)) else return none
  stored.read(reader)?.change
}
