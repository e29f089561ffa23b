// What each race says about a boat's handicap.
part of state

// `middle` is the median corrected time of the other finishers, and `implied` is the handicap that
// would have put the boat level with that.
pub data Finding {
  key race_id: Text,
  race: Text,
  start: Moment,
  distance: Distance,
  sailed_under: Int,
  corrected: Int,
  place: Int,
  finishers: Int,
  middle: Median,
  implied: Int,
}

pub Finding is fields.Fields

// This is none unless the boat and at least one other finished.
fn Race.finding(self, race_id: Str, boat_id: Str) -> Finding? {
  claim (result is not none) == @counts_for(boat_id)
  claim if result is some(found) { found.race_id == race_id and @shows(found, boat_id) }

  entry = try @entry_of(boat_id)
  (elapsed, corrected) = (try entry.finish.elapsed(), try @corrected_time(entry))
  others = @entries.filter(it => it.boat_id != boat_id).filter_map(it => @corrected_time(it))
  prove others == @times_of_others(boat_id)
  middle = try scoring.median(others)
  Finding {
    race_id,
    race: @name,
    start: @start,
    distance: @distance,
    sailed_under: entry.handicap,
    corrected,
    place: scoring.place(corrected, others),
    finishers: others.size + 1,
    middle,
    implied: scoring.implied_handicap(elapsed, @distance, middle),
  }
}

// One for each of this season's races that counts for the boat, earliest first.
pub fn State.findings(self, boat_id: Str) -> List<Finding> {
  // The rule about the minimum and the mutations both call this, so only its claims would notice a
  // race that was missed, or counted twice.
  claim every id: Text {
    result.count(finding => finding.race_id == id) == Int(@race_counts(id, boat_id))
  }

  claim every finding in result {
    @races.row(finding.race_id) is some(race) and race.shows(finding, boat_id)
  }

  claim every i in 1..result.size { result[i - 1].start <= result[i].start }

  var found = List<Finding>()
  for row in @races.all_with_key(it => it.boat, boat_id) {
    invariant every id: Text {
      found.count(finding => finding.race_id == id)
        == Int(@race_counts(id, boat_id) and not _rest.rows_left().has(id))
    }

    if row.read(race => race.season) != @current_season { continue }
    if row.value().finding(row.key(), boat_id) is some(finding) { found.push(finding) }
  }

  found.sort_by(finding => finding.start)
  found
}

// ## What the claims mean
// These are written from NOTES.md, and call none of the code above.

spec fn State.race_counts(self, race_id: Str, boat_id: Str) -> Bool {
  @races.row(race_id) is some(race) and race.season == @current_season and race.counts_for(boat_id)
}

spec fn Race.counts_for(self, boat_id: Str) -> Bool {
  @entries.first_where(it => it.boat_id == boat_id)?.finish is some(:finished(_))
    and any other in @entries { other.boat_id != boat_id and other.finish is :finished(_) }
}

// Whether each figure in a finding is what this race gives for the boat.
spec fn Race.shows(self, finding: Finding, boat_id: Str) -> Bool {
  own = @entries.first_where(it => it.boat_id == boat_id) else return false
  :finished(elapsed) = own.finish else return false
  others = @times_of_others(boat_id)
  finding.race == @name
    and finding.start == @start
    and finding.distance == @distance
    and finding.sailed_under == own.handicap
    and finding.corrected == @time_of(own)
    and finding.place == 1 + others.count(time => time < finding.corrected)
    and finding.finishers == others.size + 1
    and scoring.is_median(finding.middle, others)
    and scoring.is_level(finding.implied, elapsed, @distance, finding.middle)
}

spec fn Race.times_of_others(self, boat_id: Str) -> [Int] {
  @entries.filter(it => it.boat_id != boat_id).filter_map(it => @time_of(it))
}

// A finisher's corrected time, under the handicap that it sailed with.
spec fn Race.time_of(self, entry: Entry) -> Int? {
  :finished(elapsed) = entry.finish else return none
  (100 * elapsed - entry.handicap * @distance.units + 50).floor_div(100)
}
