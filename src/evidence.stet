// The case that a boat's races make for changing its handicap.
import server/backend { User }
import ../share/adjusting { Room }
import ../share/scoring { Median }
import ./access
import ./state { SeasonRules, State }

pub type Finding = state.Finding

// `moved` is the sum of the season's adjustments that `handicap` includes. There's no suggestion
// until there are enough races.
pub data Evidence {
  handicap: Int,
  findings: List<Finding>,
  median: Median?,
  suggestion: Int?,
  min_races: Int,
  cap: Int,
  moved: Int,
  room: Room,
}

pub fn weigh(findings: List<Finding>, handicap: Int, moved: Int, rules: SeasonRules) -> Evidence {
  claim (result.suggestion is not none) == (findings.size >= rules.min_races)

  median = scoring.median(findings.map(finding => finding.implied))
  room = adjusting.room(rules.cap, moved)
  suggestion = if median is some(middle) and findings.size >= rules.min_races {
    some(adjusting.suggestion(handicap, middle, room))
  } else {
    none
  }

  Evidence {
    handicap,
    findings,
    median,
    suggestion,
    min_races: rules.min_races,
    cap: rules.cap,
    moved,
    room,
  }
}

// The evidence as it stands, or none if no season has begun.
pub fn current(db: State, boat_id: Str, boat: state.Boat) -> Evidence? {
  season = try db.seasons.get(db.current_season)
  weigh(db.findings(boat_id), boat.handicap(), boat.moved_in(db.current_season), season.rules)
}

export query for_boat(_user: User, db: State, id: Text) -> Evidence? {
  current(db, id, access.boat(db, id))
}
