// How far an open appeal has got, and where an owner says that they're ready for the vote.
import icons { Icon }
import locale
import widgets/dialog
import ../../src/appealing
import ../../src/appeals { Hearing, Stage }

pub fn stage_text(stage: Stage) -> Text {
  match stage {
    :reply(until) => "The owners have until {locale.date_time(until)} to reply"
    :voting(some(until)) => "Voting closes on {locale.date_time(until)}"
    :voting(none) => "Voting is open"
    :closed => "Voting has closed"
  }
}

pub view StageBanner(hearing: Hearing, stage: Stage) {
  action say_ready() {
    skip if running

    question = "Say that you're ready for the vote? You can't take it back."
    if await dialog.confirm(question, accept: "I'm ready", decline: "Not yet") {
      await Server.appealing.say_ready(hearing.summary.id)
    }
  }

  <div class="card stage">
    <Icon name={icons.calendar_clock}/>
    <div class="titled" role="status">
      <strong>{stage_text(stage)}</strong>
      if stage is :reply(_) { <small>{wait_text(hearing.awaited)}</small> }
    </div>
    if hearing.may_say_ready {
      <button class="primary" on.click={say_ready()}>"Ready for the vote"</button>
    }
  </div>
}

fn wait_text(awaited: [Text]) -> Text {
  if awaited.is_empty() {
    return "Voting opens then, since the boat had no owner to be ready sooner."
  }

  "Voting opens then, or as soon as {locale.list(awaited)} {if awaited.size == 1 { "is" } else { "are" }} ready."
}
