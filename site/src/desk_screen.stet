// The first screen.
import icons { Icon }
import ../../share/measures { figure, signed }
import ../../src/account
import ../../src/boats { Standing }
import ../../src/desk { SetUpStep }
import ../../src/seasons { Settings }
import ./appeal_lists { AppealList }
import ./boats_screen { boat_line, coming_text }
import ./layout { Shell }

view DeskScreen() at "/" in Shell {
  live me = await Server.account.me()
  live season = await Server.seasons.current()
  live overview = await Server.desk.overview()

  <Masthead settings={@season?.settings}/>
  if @me.is_officer and not @overview.steps_left.is_empty() {
    <SetUpSteps left={@overview.steps_left} is_admin={@me.is_admin}/>
  }
  if not @overview.to_answer.is_empty() {
    <section class="card stack ballot" aria-label="Waiting for you to be ready">
      <h2>"Waiting for you to be ready"</h2>
      <AppealList shown={@overview.to_answer} asks_for={some(:answer)}/>
    </section>
  }
  if not @overview.to_vote.is_empty() {
    <section class="card stack ballot" aria-label="Waiting for your vote">
      <h2>"Waiting for your vote"</h2>
      <AppealList shown={@overview.to_vote} asks_for={some(:vote)}/>
    </section>
  }
  if not @overview.my_boats.is_empty() {
    <section aria-label="Your boats">
      <h2>"Your boats"</h2>
      <div class="boat-cards">
        for standing in @overview.my_boats key standing.boat.id { <BoatCard standing={standing}/> }
      </div>
    </section>
  }
  <div class="columns">
    <section aria-label="Open appeals">
      <h2>
        if @overview.to_answer.is_empty() and @overview.to_vote.is_empty() {
          "Open appeals"
        } else {
          "Other open appeals"
        }
      </h2>
      <AppealList shown={@overview.open} empty="There are none at the moment."/>
    </section>
    <section aria-label="Latest decisions">
      <h2>"Latest decisions"</h2>
      <AppealList shown={@overview.decided} empty="Nothing has been decided this season."/>
    </section>
  </div>
}

view Masthead(settings: Settings?) {
  <div class="masthead">
    <div>
      <h1>"The appeal desk"</h1>
      if settings is some(season) {
        <p>
          "{season.name}. A handicap can be appealed after {season.min_races.with_noun("race", "races")}, and can move by up to {season.cap.with_noun("second", "seconds")} a mile this season."
        </p>
      } else {
        <p>"No season has been started yet."</p>
      }
    </div>
    <Icon name={icons.sailboat}/>
  </div>
}

view BoatCard(standing: Standing) {
  live boat = standing.boat

  <a class="card boat-card" href="/boats/{@boat.id}" aria-label={@boat.name}>
    <div class="titled">
      <strong>{@boat.name}</strong>
      <small>"{boat_line(@boat)} · {@boat.division}"</small>
    </div>
    <b>{figure(@boat.handicap)}</b>
    if @boat.coming is some(coming) { <small class="coming">{coming_text(coming)}</small> }
    <p>
      match standing.suggestion {
        none => "{standing.races.with_noun("race", "races")} so far, too few for an appeal"
        some(0) => "After {standing.races.with_noun("race", "races")}, no change is suggested"
        some(
          change
        ) => "After {standing.races.with_noun("race", "races")}, {signed(change)} is suggested"
      }
    </p>
  </a>
}

view SetUpSteps(left: List<SetUpStep>, is_admin: Bool) {
  <section class="card stack" aria-label="Getting started">
    <h2>"Getting started"</h2>
    <ul class="people steps">
      for step in SetUpStep.all {
        <li>
          if not left.has(step) {
            <Icon name={icons.circle_check} class="success"/>
            <s class="muted">{step_label(step)}</s>
          } else if is_admin or step is not (:season | :committee) {
            <Icon name={icons.circle}/>
            <a href={step_address(step)}>{step_label(step)}</a>
          } else {
            <Icon name={icons.circle}/>
            <span>"{step_label(step)} (an admin's job)"</span>
          }
        </li>
      }
    </ul>
  </section>
}

table step_label(step: SetUpStep) -> Str {
  :season    => "Start a season"
  :divisions => "Add the divisions"
  :boats     => "Add the boats"
  :committee => "Invite people and choose the committee"
  :races     => "Enter the first race"
}

table step_address(step: SetUpStep) -> Href {
  :season or :divisions => "/club"
  :boats                => "/boats/new"
  :committee            => "/people"
  :races                => "/races/new"
}
