// One boat: what its races say about its handicap, and where an owner appeals it.
import icons { Icon }
import router
import widgets/dialog
import ../../share/measures { figure }
import ../../src/account
import ../../src/appealing
import ../../src/appeals
import ../../src/boats { Boat }
import ../../src/evidence
import ./appeal_lists { AppealList }
import ./boats_screen { boat_line }
import ./evidence_views { ImpliedHandicaps, KeyFigures }
import ./layout { Shell }

view BoatScreen(id: Text) at "/boats/{id}" in Shell {
  live me = await Server.account.me()
  live boat = await Server.boats.one(id)
  live found = await Server.evidence.for_boat(id)
  live history = await Server.appeals.for_boat(id)
  live obstacle = await Server.appealing.obstacle(id)
  var is_appealing = false

  <title>{@boat.name}</title>
  <header>
    <hgroup>
      <h1>
        {@boat.name} if @boat.is_retired { " " <span class="badge">"Retired"</span> }
      </h1>
      <p>"{boat_line(@boat)} · {@boat.division}"</p>
    </hgroup>
    if @me.is_officer { <a class="button" href="/boats/{id}/edit">"Edit"</a> }
    if @obstacle is none {
      <button class="primary" on.click={@is_appealing = true}>
        <Icon name={icons.scale}/>
        "Appeal this handicap"
      </button>
    }
  </header>
  if @found is some(shown) {
    <KeyFigures evidence={shown} handicap={@boat.handicap} coming={@boat.coming}/>
  } else {
    <dl class="stats">
      <div><dt>"Handicap"</dt><dd>{figure(@boat.handicap)}</dd><dd>"seconds per mile"</dd></div>
    </dl>
  }
  <div class="with-side">
    <div>
      if @found is some(shown) {
        <ImpliedHandicaps evidence={shown} is_coming={@boat.coming is not none}/>
      }
    </div>
    <div class="stack">
      <section class="card stack" aria-label="Appeals">
        <h2>"Appeals"</h2>
        <AppealList shown={@history} empty="This handicap has never been appealed."/>
        if @obstacle is some(reason) { <small class="muted">{reason}</small> }
      </section>
      <Aboard boat={@boat}/>
    </div>
  </div>
  if @is_appealing {
    <LodgeDialog boat={@boat} on.close={@is_appealing = false}/>
  }
}

view Aboard(boat: Boat) {
  <section class="card stack aboard" aria-label="Aboard">
    <h2>"Aboard"</h2>
    <div class="titled"><small>"Owners"</small><span>{or_nobody(boat.owners)}</span></div>
    <div class="titled"><small>"Crew"</small><span>{or_nobody(boat.crew)}</span></div>
  </section>
}

fn or_nobody(names: Str) -> Text {
  if names.is_empty() { "Nobody listed" } else { names }
}

view LodgeDialog(boat: Boat, on.close) {
  <dialog.Dialog aria-label="Appeal this handicap" on.close={on.close()}>
    <form
      on.submit={
        id = await Server.appealing.lodge(boat.id, form)
        router.push("/appeals/{id}")
      }
    >
      <h2>"Appeal {boat.name}'s handicap"</h2>
      <p class="muted">
        "The committee members who don't sail in {boat.division} will decide. They may move the handicap either way, or leave it. Every member can read what you write."
      </p>
      <label>"Your grounds" <textarea name="grounds" rows="4" required autofocus></textarea></label>
      <footer>
        <button type="button" on.click={on.close()}>"Cancel"</button>
        <button class="primary">"Lodge appeal"</button>
      </footer>
    </form>
  </dialog.Dialog>
}
