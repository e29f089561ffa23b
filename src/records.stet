// The records that every member can read, and nobody can alter.
part of state

// A person or a boat, under the name that it had at the time, since both can be renamed.
pub data Named { id: Text, name: Text }

// `today` is the name that it has now, or none if it's gone.
pub fn Named.shown(self, today: Text?) -> Text {
  if today is some(renamed) and renamed != @name { "{@name} (now {renamed})" } else { @name }
}

pub fn State.named_person(self, id: Str) -> Named { Named { id, name: @names.get(id) else "" } }

// ## Panels

// What one change to the committee or the fleet did to an open appeal's panel.
pub data PanelChange { left: List<Named>, joined: List<Named>, made_by: Named, made_at: Moment }

// By appeal, and then numbered from 0.
pub type PanelChanges = store.Table<(Text, Int), PanelChange>

// This is none if the appeal has the same panel before and after.
fn panel_change(
  before: State,
  after: State,
  appeal: Appeal,
  user_id: Text,
  now: Moment,
) -> PanelChange? {
  claim if result is some(change) {
    change.tells(before.panel_of(appeal), after.panel_of(appeal), user_id, now)
  } else {
    has_same_people(before.panel_of(appeal), after.panel_of(appeal))
  }

  (earlier, later) = (before.panel(appeal), after.panel(appeal))
  left = earlier.filter(id => not later.has(id)).map(id => before.named_person(id))
  joined = later.filter(id => not earlier.has(id)).map(id => before.named_person(id))
  if left.is_empty() and joined.is_empty() { return none }
  PanelChange { left, joined, made_by: before.named_person(user_id), made_at: now }
}

pub fn State.record_panel_changes(edit self, before: State, user_id: Text, now: Moment) {
  claim identical(self, State { ..old self, panel_changes: @panel_changes })
  claim keeps_all(old @panel_changes, @panel_changes)
  claim if identical(old @panel_changes, before.panel_changes) {
    changes_no_panel_unseen(before, self, user_id, now)
  }

  (after, open) = (copy self, before.open_appeals())
  for done, (id, appeal) in open {
    invariant keeps_all(after.panel_changes, @panel_changes)
    invariant every (seen_id, seen) in open[..done] {
      has_same_people(before.panel_of(seen), after.panel_of(seen)) or any key: (Text, Int) {
        key.0 == seen_id
          and after.panel_changes.row(key) is none
          and @panel_changes.row(key) is some(added)
          and added.tells(before.panel_of(seen), after.panel_of(seen), user_id, now)
      }
    }

    change = panel_change(before, after, appeal, user_id, now) else continue
    @panel_changes.insert((id, @panel_changes.count_under(id)), change)
  }

  proof panels_stay(after, self)
}

pub spec fn has_same_people(earlier: [Text], later: [Text]) -> Bool {
  every id: Text { earlier.has(id) == later.has(id) }
}

// Whether this says just who left and joined between these two panels, and whose change that was.
spec fn PanelChange.tells(
  self,
  earlier: [Text],
  later: [Text],
  user_id: Text,
  now: Moment,
) -> Bool {
  @made_by.id == user_id and @made_at == now and every id: Text {
    @left.any(it => it.id == id) == (earlier.has(id) and not later.has(id))
      and @joined.any(it => it.id == id) == (later.has(id) and not earlier.has(id))
  }
}

// ## Deleted races

pub data Starter { boat: Named, handicap: Int }

// `taken_off` has the boats that corrections had removed, so that a race can't be emptied first.
pub data DeletedRace {
  season: Int,
  name: Text,
  start: Moment,
  starters: List<Starter>,
  taken_off: List<Starter>,
  deleted_by: Named,
  deleted_at: Moment,
}

pub fn State.record_of_deleting(self, race: Race, user_id: Str, now: Moment) -> DeletedRace {
  DeletedRace {
    season: race.season,
    name: race.name,
    start: race.start,
    starters: race.entries.map(entry => @starter(entry)),
    taken_off: race.taken_off.map(entry => @starter(entry)),
    deleted_by: @named_person(user_id),
    deleted_at: now,
  }
}

// A boat that was taken off its only race may have been deleted since.
pub fn State.starter(self, entry: Entry) -> Starter {
  name = @boats.get(entry.boat_id)?.name else "A deleted boat"
  Starter { boat: Named { id: entry.boat_id, name }, handicap: entry.handicap }
}
