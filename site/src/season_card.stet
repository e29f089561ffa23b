// The season's rules, and the forms with which an admin changes them or starts the next season.
import calls
import editing { Draft }
import locale
import time
import widgets/dialog
import ../../src/seasons { Season, Settings }
import ./layout { Field }

pub view SeasonCard(season: Season?, may_edit: Bool) {
  var is_editing = false
  var is_starting = false

  <section aria-label="Season">
    <header>
      <h2>{season?.settings.name else "Season"}</h2>
      if may_edit {
        if season is not none {
          <button on.click={@is_editing = true}>"Edit the rules"</button>
        }
        <button class.primary={season is none} on.click={@is_starting = true}>
          "Start a season"
        </button>
      }
    </header>
    if season is some(current) {
      <SeasonRules settings={current.settings}/>
      if current.settings.opening is some(opening) {
        <p class="footnote">"It takes races that start from {locale.date_time(opening)}."</p>
      }
      if @is_editing {
        <EditSeason season={current} on.close={@is_editing = false}/>
      }
    } else {
      <p class="empty">"No season has been started yet."</p>
    }
    if @is_starting {
      <StartSeason ending={season} on.close={@is_starting = false}/>
    }
  </section>
}

view SeasonRules(settings: Settings) {
  <dl class="stats">
    <div>
      <dt>"Cap"</dt>
      <dd>"±{settings.cap}"</dd>
      <dd>"seconds a mile, for all of a boat's adjustments together"</dd>
    </div>
    <div>
      <dt>"Minimum races"</dt>
      <dd>{settings.min_races}</dd>
      <dd>"finished this season, before a handicap can be appealed"</dd>
    </div>
    <div>
      <dt>"Smallest panel"</dt>
      <dd>{settings.smallest_panel}</dd>
      <dd>"committee members left, once the rivals stand aside"</dd>
    </div>
  </dl>
  <dl class="stats">
    <div>
      <dt>"Days to reply"</dt>
      <dd>{settings.days_to_reply}</dd>
      <dd>"before voting opens, unless the owners are ready sooner"</dd>
    </div>
    <div>
      <dt>"Days to vote"</dt>
      if settings.days_to_vote is some(days) {
        <dd>{days}</dd>
        <dd>"from when voting opens until it closes"</dd>
      } else {
        <dd>"No close"</dd>
        <dd>"voting stays open until the panel decides"</dd>
      }
    </div>
    <div>
      <dt>"New races between appeals"</dt>
      <dd>{settings.new_races}</dd>
      <dd>"after a decision, before that boat can be appealed again"</dd>
    </div>
  </dl>
}

view EditSeason(season: Season, on.close) {
  var draft = Draft.of(season.settings)

  <dialog.Dialog aria-label="Edit the rules" on.close={on.close()}>
    <form
      edits={edit @draft}
      key={season.number}
      on.submit={
        await Server.seasons.update(season.number, form)
        on.close()
      }
    >
      <h2>"Edit the rules"</h2>
      <SeasonFields settings={edit @draft} is_fixed={season.has_fixed_rules}/>
      <footer>
        <button type="button" on.click={on.close()}>"Cancel"</button>
        <button class="primary">"Save"</button>
      </footer>
    </form>
  </dialog.Dialog>
}

view StartSeason(ending: Season?, on.close) {
  live decision = calls.deciding_on(ending?.number else 0)
  var opening = start_of_day(Clock.now())
  var draft = Draft<Settings>.blank().preset((edit new) => new.opening.set(@opening))

  <dialog.Dialog aria-label="Start a season" on.close={on.close()}>
    <form
      edits={edit @draft}
      key={1}
      on.submit={
        await Server.seasons.start(@decision.seen, form)
        on.close()
      }
    >
      <h2>"Start a season"</h2>
      if ending is some(current) {
        <p class="alert warning">
          "This ends {current.settings.name} for good. Its races close and its open appeals lapse. Handicaps carry over."
        </p>
      }
      <SeasonFields settings={edit @draft}/>
      <footer>
        <button type="button" on.click={on.close()}>"Cancel"</button>
        <button class="primary">"Start"</button>
      </footer>
    </form>
  </dialog.Dialog>
}

fn start_of_day(now: Moment) -> Moment? {
  locale.moment_at(try locale.local_date(now), time.TimeOfDay.from_ms_since_midnight(0))
}

view SeasonFields(edit settings: Draft<Settings>, is_fixed: Bool = false) {
  <Field label="Season's name" placeholder="Summer 2027" value={edit @settings.name} required/>
  <Field label="Opening" type="datetime-local" value={edit @settings.opening} disabled={is_fixed}/>
  <Field
    label="Cap, in seconds per mile"
    type="number"
    value={edit @settings.cap}
    disabled={is_fixed}
    required
  />
  <Field
    label="Minimum races"
    type="number"
    value={edit @settings.min_races}
    disabled={is_fixed}
    required
  />
  <Field
    label="Smallest panel"
    type="number"
    value={edit @settings.smallest_panel}
    disabled={is_fixed}
    required
  />
  <Field
    label="Days to reply"
    type="number"
    value={edit @settings.days_to_reply}
    disabled={is_fixed}
    required
  />
  <Field
    label="Days to vote"
    type="number"
    placeholder="No close"
    value={edit @settings.days_to_vote}
    disabled={is_fixed}
  />
  <Field
    label="New races between appeals"
    type="number"
    value={edit @settings.new_races}
    disabled={is_fixed}
    required
  />
  <p class="muted">
    "A race that starts before the opening is refused. Leave the days to vote blank for no close. All but the name are fixed once the season has had its first appeal."
  </p>
}
