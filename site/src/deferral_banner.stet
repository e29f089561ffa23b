// An appeal's "Applies from" date, and where an admin sets it.
import editing { Draft }
import icons { Icon }
import locale
import widgets/dialog
import ../../share/adjusting { most_days_deferred }
import ../../src/appeals { Hearing, Summary }
import ../../src/deferring
import ./layout { Field }

pub view DeferralBanner(hearing: Hearing) {
  var is_editing = false

  if hearing.deferral is not none or hearing.may_set_date {
    <div class="card deferral">
      <Icon name={icons.hourglass}/>
      <div class="titled">
        if hearing.deferral is some(date) {
          <strong>"Applies from {locale.date_time(date.until)}"</strong>
          <small>"Set by {date.set_by}. {effect_text(hearing.summary, date.until)}"</small>
        } else {
          <strong>"Applies from the decision"</strong>
          <small>"You can have any adjustment wait, as for the next series."</small>
        }
      </div>
      if hearing.may_set_date {
        <button on.click={@is_editing = true}>
          if hearing.deferral is none { "Set a date" } else { "Change the date" }
        </button>
      }
    </div>
  }
  if @is_editing and hearing.may_set_date {
    <DateDialog hearing={hearing} on.close={@is_editing = false}/>
  }
}

fn effect_text(appeal: Summary, date: Moment) -> Str {
  match appeal.status {
    :open =>
      "Any adjustment is for races that start after that, or after the decision if it's later."
    :adjusted if appeal.ruling?.applies_after == date => "Races up to then keep the old handicap."
    :adjusted => "That had passed by the decision, and finished races keep their handicaps."
    else => "It had no effect, since nothing was adjusted."
  }
}

view DateDialog(hearing: Hearing, on.close) {
  var draft = Draft.of(hearing.deferral?.until)

  <dialog.Dialog aria-label="When the adjustment applies" on.close={on.close()}>
    <form
      edits={edit @draft}
      key={hearing.summary.id}
      on.submit={
        await Server.deferring.set_date(hearing.summary.id, form)
        on.close()
      }
    >
      <h2>"When the adjustment applies"</h2>
      <Field label="Applies from" type="datetime-local" value={edit @draft}/>
      <p class="muted">
        "It can be up to {most_days_deferred} days after the lodging, which was on {locale.date_time(hearing.summary.lodged_at)}. Leave it blank for races after the decision. The votes and the timetable stand."
      </p>
      <footer>
        <button type="button" class="ghost" on.click={@draft.set(none)}>"Clear"</button>
        <button type="button" on.click={on.close()}>"Cancel"</button>
        <button class="primary">"Save"</button>
      </footer>
    </form>
  </dialog.Dialog>
}
