// Seasons, each with its own rules for adjustments. The latest one is under way.
import calls { Edit, Seen }
import server/backend { Tx, User }
import ./access
import ./state { Cap, DaysToReply, DaysToVote, Name, NewRaces, PanelSize, RaceCount, State }

pub data Settings {
  name: Name,
  cap: Cap = 12,
  min_races: RaceCount = 5,
  smallest_panel: PanelSize = 3,
  opening: Moment? = none,
  days_to_reply: DaysToReply = 7,
  days_to_vote: DaysToVote? = 14,
  new_races: NewRaces = 2,
}

pub data Season { number: Int, settings: Settings, has_fixed_rules: Bool }

fn Settings.new(saved: state.Season) -> Settings {
  state.SeasonRules {
    cap,
    min_races,
    smallest_panel,
    opening,
    days_to_reply,
    days_to_vote,
    new_races,
  } = saved.rules

  Settings {
    name: saved.name,
    cap,
    min_races,
    smallest_panel,
    opening,
    days_to_reply,
    days_to_vote,
    new_races,
  }
}

fn Settings.to_save(self) -> state.Season {
  rules = state.SeasonRules {
    cap: @cap,
    min_races: @min_races,
    smallest_panel: @smallest_panel,
    opening: @opening,
    days_to_reply: @days_to_reply,
    days_to_vote: @days_to_vote,
    new_races: @new_races,
  }

  state.Season { name: @name, rules }
}

export query current(_user: User, db: State) -> Season? {
  saved = try db.seasons.get(db.current_season)
  Season {
    number: db.current_season,
    settings: Settings(saved),
    has_fixed_rules: db.has_had_appeal(db.current_season),
  }
}

// `ending` is the number of the season that the admin means to end, or 0 if there's none. With it,
// two admins who act at once don't start two seasons.
export mutation start(
  _user: User,
  edit db: State,
  edit tx: Tx,
  ending: Seen<Int>,
  settings: Settings,
) {
  access.check_admin(tx.role)
  ending.check_unchanged(db.current_season, message: "Someone has just started a new season.")
  db.current_season += 1
  db.seasons.insert(db.current_season, settings.to_save())
}

export mutation update(
  _user: User,
  edit db: State,
  edit tx: Tx,
  number: Int,
  change: Edit<Settings>,
) -> Settings {
  access.check_admin(tx.role)
  if number != db.current_season { fail calls.invalid("That season is over.") }
  saved = access.current_season(db)
  settings = change.over(Settings(saved))
  if settings.to_save().rules != saved.rules and db.has_had_appeal(number) {
    fail calls.invalid("This season has had an appeal, so only its name can change.")
  }

  if db.race_before_opening(number, settings.to_save()) is some(race) {
    fail calls.invalid(
      "{race.name} started before that, and it's one of this season's races.",
      field: "opening",
    )
  }

  db.seasons.put(number, settings.to_save())
  settings
}
