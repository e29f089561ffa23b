// What each race says about a boat's handicap.
part of state

// `middle` is the median corrected time of the other finishers, and `implied` is the handicap that
// would have put the boat level with that.
pub data Finding {
  key race_id: Text,
  race: Text,
  start: Moment,
  distance: Distance,
  sailed_under: Int,
  corrected: Int,
  place: Int,
  finishers: Int,
  middle: Median,
  implied: Int,
}

pub Finding is fields.Fields

// This is none unless the boat and at least one other finished.
fn Race.finding(self, race_id: Str, boat_id: Str) -> Finding? {
  entry = try @entry_of(boat_id)
  (elapsed, corrected) = (try entry.finish.elapsed(), try @corrected_time(entry))
  others = @entries.filter(it => it.boat_id != boat_id).filter_map(it => @corrected_time(it))
  middle = try scoring.median(others)
  Finding {
    race_id,
    race: @name,
    start: @start,
    distance: @distance,
    sailed_under: entry.handicap,
    corrected,
    place: scoring.place(corrected, others),
    finishers: others.size + 1,
    middle,
    implied: scoring.implied_handicap(elapsed, @distance, middle),
  }
}

// One for each of this season's races that counts for the boat, earliest first.
pub fn State.findings(self, boat_id: Str) -> List<Finding> {
  var found = List<Finding>()
  for row in @races.all_with_key(it => it.boat, boat_id) {
    if row.read(race => race.season) != @current_season { continue }
    if row.value().finding(row.key(), boat_id) is some(finding) { found.push(finding) }
  }

  found.sort_by(finding => finding.start)
  found
}
