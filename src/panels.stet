// Who decides an appeal, and who has to stand aside.
part of state

// Why someone on the committee has no say in an appeal.
pub type Conflict = aboard | in_division | was_in_division | appellant
pub data Recusal { person_id: Text, conflict: Conflict }

// The owners and crew of every boat in a division. Someone on two of them is listed twice.
pub fn State.sailors_in(self, division_id: Str) -> List<Text> {
  claim every id: Text {
    if @boats.row(id) is some(boat) and boat.division_id == division_id {
      every sailor in boat.owner_ids + boat.crew_ids { result.has(sailor) }
    }
  }

  @boats
    .all_with_key(it => it.division, division_id)
    .values()
    .flat_map(boat => boat.owner_ids + boat.crew_ids)
}

fn State.sails_in(self, person_id: Str, division_id: Str) -> Bool {
  claim result == (any id: Text {
    @boats.row(id) is some(boat)
      and boat.division_id == division_id
      and (boat.owner_ids.has(person_id) or boat.crew_ids.has(person_id))
  })

  @boats
    .all_with_key(it => it.division, division_id)
    .values()
    .any(boat => boat.has_aboard(person_id))
}

pub fn State.conflict(self, appeal: Appeal, person_id: Str) -> Conflict? {
  boat = @boat(appeal.boat_id)
  if @sails_in(person_id, boat.division_id) {
    return some(if boat.has_aboard(person_id) { :aboard } else { :in_division })
  }

  if appeal.rivals_when_lodged.has(person_id) { return some(:was_in_division) }
  if appeal.appellant_id == person_id { some(:appellant) } else { none }
}

pub fn State.is_on_panel(self, appeal: Appeal, person_id: Str) -> Bool {
  // The rules and the mutations both call this, so only this claim would notice a mistake in it.
  claim result
    == (@committee.has(person_id)
      and person_id != appeal.appellant_id
      and not appeal.rivals_when_lodged.has(person_id)
      and not @sails_in(person_id, @boat(appeal.boat_id).division_id))

  conflict = @conflict(appeal, person_id)
  @committee.has(person_id) and conflict is none
}

pub fn State.panel(self, appeal: Appeal) -> List<Text> {
  claim every id: Text {
    result.has(id) == (@committee.has(id) and @is_on_panel(appeal, id))
  }

  @committee.all().keys().filter(id => @is_on_panel(appeal, id))
}

pub fn State.standing_aside(self, appeal: Appeal) -> List<Recusal> {
  @committee.all()
    .keys()
    .filter_map(id => Recusal { person_id: id, conflict: try @conflict(appeal, id) })
}

// The panel as it stands, or as it was when it decided. An appeal that ended undecided has none.
pub fn State.deciders(self, appeal: Appeal) -> List<Text> {
  if appeal.outcome is :decided(decision) { return decision.panel }
  if @is_open(appeal) { @panel(appeal) } else { [] }
}

// `reader` says which appeal the vote is on.
pub fn vote_of(votes: Votes, reader: Reader, voter_id: Str) -> Vote? {
  stored = try votes.get((reader.owner, voter_id))
  copy (try stored.read(reader))
}

// Only the panel's votes count, so one is set aside if its voter has since become a rival.
pub fn verdict(votes: Votes, reader: Reader, panel: [Text]) -> Int? {
  adjusting.verdict(panel.filter_map(id => vote_of(votes, reader, id)?.change), panel.size)
}
