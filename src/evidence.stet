// The case that a boat's races make for changing its handicap.
import server/backend { User }
import ../share/adjusting { Room }
import ../share/scoring { Median }
import ./access
import ./state { SeasonRules, State }

pub type Finding = state.Finding

// `moved` is the sum of the season's adjustments that `handicap` includes. There's no suggestion
// until there are enough races.
pub data Evidence {
  handicap: Int,
  findings: List<Finding>,
  median: Median?,
  suggestion: Int?,
  min_races: Int,
  cap: Int,
  moved: Int,
  room: Room,
}

pub fn weigh(findings: List<Finding>, handicap: Int, moved: Int, rules: SeasonRules) -> Evidence {
  claim (result.suggestion is not none) == (findings.size >= rules.min_races)
  claim result.is_drawn_from(findings, handicap, moved, rules)

  median = scoring.median(findings.map(finding => finding.implied))
  room = adjusting.room(rules.cap, moved)
  suggestion = if median is some(middle) and findings.size >= rules.min_races {
    some(adjusting.suggestion(handicap, middle, room))
  } else {
    none
  }

  Evidence {
    handicap,
    findings,
    median,
    suggestion,
    min_races: rules.min_races,
    cap: rules.cap,
    moved,
    room,
  }
}

// Whether the evidence shows these figures, the median of what the races imply, and a suggestion
// that goes as near to that as the cap allows.
spec fn Evidence.is_drawn_from(
  self,
  findings: [Finding],
  handicap: Int,
  moved: Int,
  rules: SeasonRules,
) -> Bool {
  @findings == findings
    and (@handicap, @moved) == (handicap, moved)
    and @min_races == rules.min_races
    and @cap == rules.cap
    and (moved.abs() > @cap or (@room.least == -@cap - moved and @room.most == @cap - moved))
    and if @median is some(middle) {
      scoring.is_median(middle, findings.map(finding => finding.implied))
        and if @suggestion is some(change) { adjusting.is_nearest(change, handicap, middle, @room) }
    } else {
      findings.is_empty() and @suggestion is none
    }
}

// The evidence as it stands, or none if no season has begun. While an adjustment waits, it's
// weighed against the coming handicap.
pub fn current(db: State, boat_id: Str, boat: state.Boat) -> Evidence? {
  claim (result is none) == (db.seasons.row(db.current_season) is none)
  claim if result is some(shown) and db.seasons.row(db.current_season) is some(saved) {
    moved = boat.moved_in(db.current_season)
    shown.is_drawn_from(db.findings(boat_id), boat.handicap(), moved, saved.rules)
  }

  season = try db.seasons.get(db.current_season)
  weigh(db.findings(boat_id), boat.handicap(), boat.moved_in(db.current_season), season.rules)
}

export query for_boat(_user: User, db: State, id: Text) -> Evidence? {
  current(db, id, access.boat(db, id))
}
