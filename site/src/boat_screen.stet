// One boat.
import ../../share/measures { figure }
import ../../src/account
import ../../src/boats { Boat }
import ./boats_screen { boat_line }
import ./evidence_views { ImpliedHandicaps, KeyFigures }
import ./layout { Shell }
import ../../src/evidence

view BoatScreen(id: Text) at "/boats/{id}" in Shell {
  live me = await Server.account.me()
  live boat = await Server.boats.one(id)
  live found = await Server.evidence.for_boat(id)

  <title>{@boat.name}</title>
  <header>
    <hgroup>
      <h1>{@boat.name}</h1>
      <p>
        "{boat_line(@boat)} · {@boat.division}" if @boat.is_retired { " · Retired" }
      </p>
    </hgroup>
    if @me.is_officer { <a class="button" href="/boats/{id}/edit">"Edit"</a> }
  </header>
  if @found is some(evidence) {
    <KeyFigures evidence={evidence}/>
    <ImpliedHandicaps evidence={evidence}/>
  } else {
    <dl class="stats">
      <div><dt>"Handicap"</dt><dd>{figure(@boat.handicap)}</dd><dd>"seconds per mile"</dd></div>
    </dl>
  }
  <Aboard boat={@boat}/>
}

view Aboard(boat: Boat) {
  <section aria-label="Aboard">
    <h2>"Aboard"</h2>
    <ul class="list">
      <li><div>{or_nobody(boat.owners)}<small>"Owners"</small></div></li>
      <li><div>{or_nobody(boat.crew)}<small>"Crew"</small></div></li>
    </ul>
  </section>
}

fn or_nobody(names: Str) -> Text {
  if names.is_empty() { "Nobody listed" } else { names }
}
