// The screens on which a race officer enters a race and corrects one.
import calls
import drafts
import editing { Draft }
import locale
import router
import widgets/dialog
import ../../src/race_sheets { Boat, Line, Sheet }
import ./layout { Field, Shell }

view NewRace() at "/races/new" in Shell {
  live lines = await Server.race_sheets.blank_lines()
  live fleet = await Server.race_sheets.fleet(none)
  var draft = Draft<Sheet>.blank().preset((edit new) => new.lines.set(@lines))

  <title>"Enter a race"</title>
  <h1>"Enter a race"</h1>
  <form
    class="card long-form"
    edits={edit @draft}
    key={1}
    on.submit={
      id = await Server.race_sheets.add(form)
      form.reset()
      router.push("/races/{id}")
    }
  >
    <drafts.Autosave name="new race"/>
    <SheetFields sheet={edit @draft} fleet={@fleet}/>
    <footer>
      <button
        type="button"
        on.click={
          form.reset()
          router.push("/races")
        }
      >
        "Cancel"
      </button>
      <button class="primary">"Save results"</button>
    </footer>
  </form>
}

view EditRace(id: Text) at "/races/{id}/edit" in Shell {
  live race = await Server.race_sheets.to_edit(id)
  live fleet = await Server.race_sheets.fleet(id)
  live decision = calls.deciding_on(@race)
  var draft = Draft.of(@race.sheet)

  action delete() {
    skip if running

    detail =
      "It will no longer count toward any open appeal. Every member will see that you deleted it."
    if await dialog.confirm(
      "Delete {@race.sheet.name}?",
      detail: detail,
      accept: "Delete",
      is_destructive: true,
    ) {
      await Server.race_sheets.delete(@decision.seen)
      router.replace("/races")
    }
  }

  <title>"Edit {@race.sheet.name}"</title>
  <header class="long-form">
    <h1>"Edit {@race.sheet.name}"</h1>
    <button class="ghost" on.click={delete()}>"Delete race"</button>
  </header>
  <form
    class="card long-form"
    edits={edit @draft}
    key={id}
    on.submit={
      await Server.race_sheets.update(id, form)
      router.push("/races/{id}")
    }
  >
    <SheetFields sheet={edit @draft} fleet={@fleet}/>
    <footer>
      <button type="button" on.click={router.push("/races/{id}")}>"Cancel"</button>
      <button class="primary">"Save results"</button>
    </footer>
  </form>
}

view SheetFields(edit sheet: Draft<Sheet>, fleet: List<Boat>) {
  live on_sheet = by_name(fleet.filter(boat => position_of(@sheet.lines, boat.id) is not none))
  live division_names = Set.of(@on_sheet.map(boat => boat.division).sorted())

  <div class="fields three">
    <Field label="Race" placeholder="Wednesday Series 4" value={edit @sheet.name} required/>
    <Field label="Start" type="datetime-local" value={edit @sheet.start} required/>
    <Field label="Distance, in miles" inputmode="decimal" value={edit @sheet.distance} required/>
  </div>
  <p class="muted">
    "Give each boat's elapsed time, as 1:23:45, or DNF or DSQ. Leave it blank if the boat didn't start. Boats are compared with everyone on this sheet, so enter a separate race for each start or course."
  </p>
  if @on_sheet.is_empty() {
    <p class="empty">"There are no boats to enter times for yet."</p>
  }
  for division in @division_names {
    <fieldset class="finishes">
      <legend>{division}</legend>
      for boat in @on_sheet if boat.division == division {
        position = position_of(@sheet.lines, boat.id) else continue
        <div>
          <label>
            <span class="titled">{boat.name}<small>{boat.sail_number}</small></span>
            <input
              aria-label="{boat.name}'s time"
              placeholder="h:mm:ss"
              autocomplete="off"
              value={edit @sheet.lines[position].finish}
            />
          </label>
        </div>
      }
    </fieldset>
  }
  <FleetChanges lines={edit @sheet.lines} fleet={fleet}/>
}

// Once typing has begun, a new race's draft keeps its lines, whatever happens to the fleet.
view FleetChanges(edit lines: Draft<List<Line>>, fleet: List<Boat>) {
  live missing = fleet.filter(boat => not boat.is_retired and position_of(@lines, boat.id) is none)

  if @lines.any(line => not is_in(fleet, line) and not line.finish.text().is_empty()) {
    <div class="alert warning row">
      <span>"A boat that has a time on this sheet has since been deleted."</span>
      <button type="button" on.click={@lines.retain(line => is_in(fleet, line))}>
        "Leave out the deleted boat"
      </button>
    </div>
  }
  if not @missing.is_empty() {
    <div class="row">
      for boat in @missing {
        <button type="button" on.click={@lines.add().boat_id.set(boat.id)}>
          "Add {boat.name} to this sheet"
        </button>
      }
    </div>
  }
}

fn is_in(fleet: [Boat], line: Draft<Line>) -> Bool {
  fleet.any(boat => boat.id == line.boat_id.text())
}

fn position_of(lines: Draft<List<Line>>, boat_id: Str) -> Int? {
  lines.find_where(line => line.boat_id.text() == boat_id)
}

fn by_name(take fleet: List<Boat>) -> List<Boat> {
  locale.sort_by(edit fleet, boat => boat.name)
  fleet
}
