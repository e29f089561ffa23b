// The screens on which a race officer adds a boat and edits one.
import calls
import editing { Draft }
import router
import text_search
import widgets/combobox { MultiSelect, Option }
import widgets/dialog
import ../../src/boats { Details }
import ../../src/divisions { Division }
import ../../src/people { Person }
import ./layout { Field, Shell }

view NewBoat() at "/boats/new" in Shell {
  live all_divisions = await Server.divisions.list()
  live everyone = await Server.people.list()
  var draft = Draft<Details>.blank()

  <title>"Add a boat"</title>
  <h1>"Add a boat"</h1>
  if @all_divisions.is_empty() {
    <p class="empty">
      <span>
        "Every boat is in a division, so " <a href="/club">"add one of those"</a> " first."
      </span>
    </p>
  } else {
    <form
      class="card long-form"
      edits={edit @draft}
      key={1}
      on.submit={
        id = await Server.boats.add(form)
        form.reset()
        router.push("/boats/{id}")
      }
    >
      <BoatFields boat={edit @draft} all_divisions={@all_divisions} everyone={@everyone}/>
      <footer>
        <button type="button" on.click={router.push("/boats")}>"Cancel"</button>
        <button class="primary">"Add boat"</button>
      </footer>
    </form>
  }
}

view EditBoat(id: Text) at "/boats/{id}/edit" in Shell {
  live boat = await Server.boats.to_edit(id)
  live all_divisions = await Server.divisions.list()
  live everyone = await Server.people.list()
  live decision = calls.deciding_on(@boat)
  var draft = Draft.of(@boat.details)

  action delete() {
    skip if running

    if await dialog.confirm(
      "Delete {@boat.details.name}?",
      accept: "Delete",
      is_destructive: true,
    ) {
      await Server.boats.delete(@decision.seen)
      router.replace("/boats")
    }
  }

  <title>"Edit {@boat.details.name}"</title>
  <header class="long-form">
    <h1>"Edit {@boat.details.name}"</h1>
    if not @boat.has_raced {
      <button class="ghost" on.click={delete()}>"Delete boat"</button>
    }
  </header>
  <form
    class="card long-form"
    edits={edit @draft}
    key={id}
    on.submit={
      await Server.boats.update(id, form)
      router.push("/boats/{id}")
    }
  >
    <BoatFields
      boat={edit @draft}
      all_divisions={@all_divisions}
      everyone={@everyone}
      has_raced={@boat.has_raced}
    />
    <label>
      <input type="checkbox" checked={edit @draft.is_retired}/>
      "Retired, so left off new race sheets"
    </label>
    <footer>
      <button type="button" on.click={router.push("/boats/{id}")}>"Cancel"</button>
      <button class="primary">"Save"</button>
    </footer>
  </form>
}

view BoatFields(
  edit boat: Draft<Details>,
  all_divisions: List<Division>,
  everyone: List<Person>,
  has_raced: Bool = false,
) {
  <div class="fields">
    <Field label="Name" value={edit @boat.name} required/>
    <Field label="Sail number" placeholder="GBR 4471" value={edit @boat.sail_number} required/>
    <Field label="Design" placeholder="J/105" value={edit @boat.design}/>
    <div>
      <label>
        "Division"
        <select value={edit @boat.division_id} required>
          <option value="">"Choose…"</option>
          for division in all_divisions { <option value={division.id}>{division.name}</option> }
        </select>
      </label>
    </div>
    <div>
      <label>
        "First handicap, in seconds per mile"
        <input type="number" value={edit @boat.first_handicap} disabled={has_raced} required/>
      </label>
      <small class="muted">"Once a boat has raced, only an appeal changes its handicap."</small>
    </div>
  </div>
  <PeoplePicker
    label="Owners"
    everyone={everyone}
    chosen={@boat.owner_ids.value() else []}
    on.change={@boat.owner_ids.set(value)}
  />
  <PeoplePicker
    label="Crew"
    everyone={everyone}
    chosen={@boat.crew_ids.value() else []}
    on.change={@boat.crew_ids.set(value)}
  />
  <p class="muted">
    "Owners can appeal. Neither owners nor crew can vote on a boat in this division, so list any committee member who sails aboard. Once the season's first race has been entered, a listing counts for the rest of the season, even if it's a mistake."
  </p>
}

view PeoplePicker(
  label: Literal,
  everyone: List<Person>,
  chosen: List<Text>,
  on.change: List<Text>,
) {
  var typed = ""
  live matches = everyone.filter(person => text_search.contains(person.name, @typed))
  live picked = chosen.map(id => {
    everyone.first_where(it => it.id == id).map(option_for)
      else Option { value: id, label: "No longer a member" }
  })

  <div class="picker">
    <label for={label}>{label}</label>
    <MultiSelect
      id={label}
      placeholder="Type a member's name"
      chosen={@picked}
      options={@matches.map(option_for)}
      on.search={@typed = value}
      on.change={on.change(value.map(option => option.value))}
    />
  </div>
}

// Names can look alike, and listing the wrong person would give a rival a vote.
fn option_for(person: Person) -> Option {
  Option { value: person.id, label: "{person.name} ({person.email})" }
}
