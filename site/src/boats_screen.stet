// The fleet, as a table.
import icons { Icon }
import locale
import extra/data_table { DataTable }
import ../../share/measures { figure, signed }
import ../../src/account
import ../../src/boats { Boat, Coming }
import ./layout { Shell }

view BoatsScreen() at "/boats" in Shell {
  live me = await Server.account.me()
  live fleet = await Server.boats.standings()
  live columns = [
    data_table.column("boat.name", "Boat", also_shows: ["boat.sail_number", "boat.design"]),
    data_table.column("boat.division", "Division", filter: true),
    data_table.column("boat.owners", "Owners", cell_class: "wrap"),
    data_table.column("races", "Races", cell_class: "wide-only"),
    data_table.column("boat.handicap", "Handicap", cell_class: "card-top"),
    data_table.column("suggestion", "Suggested"),
  ]
  live table =
    data_table.table(@fleet, it => it.boat.id, @columns, default_sort: "boat.division,boat.name")

  <title>"Boats"</title>
  <header>
    <hgroup>
      <h1>"Boats"</h1>
      <p>"Handicaps are in seconds per mile. A slower boat gets a higher one."</p>
    </hgroup>
    if @me.is_officer {
      <a class="button primary" href="/boats/new"><Icon name={icons.plus}/>"Add a boat"</a>
    }
  </header>
  <DataTable table={@table} label="Boats" empty="No boats have been entered yet.">
    view cell(standing, field) {
      match field {
        "boat.name" => <BoatName boat={standing.boat}/>
        "boat.handicap" => <BoatHandicap boat={standing.boat}/>
        "suggestion" => "{standing.suggestion.map(signed) else "–"}"
        else => "{@table.cell_text(standing, field)}"
      }
    }
  </DataTable>
}

view BoatName(boat: Boat) {
  <div class="titled">
    <span>
      <a class="row-link" href="/boats/{boat.id}">{boat.name}</a>
      if boat.is_retired { <span class="badge">"Retired"</span> }
    </span>
    " "
    <small>{boat_line(boat)}</small>
  </div>
}

view BoatHandicap(boat: Boat) {
  <div class="boat-handicap">
    <strong>{figure(boat.handicap)}</strong>
    if boat.coming is some(coming) { " " <small class="coming">{coming_text(coming)}</small> }
  </div>
}

pub fn coming_text(coming: Coming) -> Text {
  "{figure(coming.handicap)} from {locale.date_time(coming.from)}"
}

pub fn boat_line(boat: Boat) -> Text {
  if boat.design.is_blank() { boat.sail_number } else { "{boat.sail_number} · {boat.design}" }
}
