// The lists of races and of deleted ones, and one race's results.
import icons { Icon }
import locale
import extra/data_table { DataTable }
import ../../share/measures { clock_text, figure, finish_text, Miles }
import ../../src/account
import ../../src/races { Deleted, Placing }
import ./layout { Shell }

view RacesScreen() at "/races" in Shell {
  live me = await Server.account.me()
  live all_races = await Server.races.list()
  live deleted = await Server.races.deleted()
  live columns = [
    data_table.column("name", "Race"),
    data_table.column("start", "Start"),
    data_table.column("season", "Season", filter: true),
    data_table.column("winners", "Winner", cell_class: "wrap"),
    data_table.column("distance", "Miles"),
    data_table.column("starters", "Boats"),
  ]
  live table = data_table.table(@all_races, race => race.id, @columns, default_sort: "-start")

  <title>"Races"</title>
  <header>
    <hgroup>
      <h1>"Races"</h1>
      <p>"Each keeps the handicaps that it was sailed under."</p>
    </hgroup>
    if @me.is_officer {
      <a class="button primary" href="/races/new"><Icon name={icons.plus}/>"Enter a race"</a>
    }
  </header>
  <DataTable table={@table} label="Races" empty="No races have been entered yet.">
    view cell(race, field) {
      match field {
        "name" => <a class="row-link" href="/races/{race.id}">{race.name}</a>
        "start" => "{locale.date_time(race.start)}"
        else => "{@table.cell_text(race, field)}"
      }
    }
  </DataTable>
  if not @deleted.is_empty() { <DeletedRaces deleted={@deleted}/> }
}

view DeletedRaces(deleted: List<Deleted>) {
  live columns = [
    data_table.column("name", "Race"),
    data_table.column("start", "Start"),
    data_table.column("boats", "Boats and handicaps", sortable: false, cell_class: "wrap"),
    data_table.column("deleted_by", "Deleted by"),
    data_table.column("deleted_at", "Deleted on"),
  ]
  live table = data_table.table(deleted, race => race.id, @columns, default_sort: "-deleted_at")

  <section>
    <hgroup>
      <h2>"Deleted races"</h2>
      <p>"These count for nothing, and stay on this list for good."</p>
    </hgroup>
    <data_table.Table table={@table} label="Deleted races">
      view cell(race, field) {
        match field {
          "start" => "{locale.date_time(race.start)}"
          "deleted_at" => "{locale.date_time(race.deleted_at)}"
          else => "{@table.cell_text(race, field)}"
        }
      }
    </data_table.Table>
    if @table.page_count > 1 { <data_table.Footer table={@table}/> }
  </section>
}

view RaceScreen(id: Text) at "/races/{id}" in Shell {
  live results = await Server.races.results(id)
  live race = @results.summary

  <title>{@race.name}</title>
  <header>
    <hgroup>
      <h1>{@race.name}</h1>
      <p>"{locale.date_time(@race.start)} · {miles_text(@race.distance)} · {@race.season}"</p>
    </hgroup>
    if @results.may_edit { <a class="button" href="/races/{id}/edit">"Edit results"</a> }
  </header>
  <Placings placings={@results.placings}/>
  if not @results.taken_off.is_empty() {
    <p class="footnote">
      "Taken off by a correction, with their handicaps: {@results.taken_off.join(", ")}."
    </p>
  }
  <p class="footnote">
    "Corrected time is elapsed time less handicap × distance. The handicaps are those in force at the start, whatever has been decided since."
  </p>
}

view Placings(placings: List<Placing>) {
  live best = placings.first()?.corrected else 0
  live columns = [
    data_table.column("boat", "Boat"),
    data_table.column("division", "Division", cell_class: "wide-only"),
    data_table.column("handicap", "Sailed under"),
    data_table.column("elapsed", "Elapsed", numeric: true, has_data: false),
    data_table.column("corrected", "Corrected", cell_class: "card-top"),
    data_table.column("behind", "Behind", numeric: true, cell_class: "wide-only", has_data: false),
  ]
  live table = data_table.table(placings, placing => placing.boat_id, @columns)

  <data_table.Table table={@table} label="Results">
    view cell(placing, field) {
      match field {
        "boat" => <PlacedBoat placing={placing}/>
        "handicap" => "{figure(placing.handicap)}"
        "elapsed" => "{finish_text(placing.finish)}"
        "corrected" => "{placing.corrected.map(clock_text) else "–"}"
        "behind" => "{behind_text(placing.corrected, @best)}"
        else => "{placing.division}"
      }
    }
  </data_table.Table>
  if @table.page_count > 1 { <data_table.Footer table={@table}/> }
}

view PlacedBoat(placing: Placing) {
  <span class="place" class.first={placing.place == 1}>
    if placing.place is some(place) { "{place}" } else { "–" }
  </span>
  " "
  <a class="row-link" href="/boats/{placing.boat_id}">{placing.boat}</a>
}

fn behind_text(corrected: Int?, best: Int) -> Text {
  if corrected is some(time) and time > best { "+{clock_text(time - best)}" } else { "–" }
}

pub fn miles_text(distance: Miles) -> Text {
  if distance == 1 { "1 mile" } else { "{distance.text().without_trailing_zeros()} miles" }
}
