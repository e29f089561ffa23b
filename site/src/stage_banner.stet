// How far an open appeal has got, and where an owner says that they're ready for the vote.
import icons { Icon }
import locale
import widgets/dialog
import ../../src/appealing
import ../../src/appeals { Hearing, Stage }

pub fn stage_text(stage: Stage) -> Text {
  match stage {
    :reply(until) => "Owners' reply: voting opens on {locale.date_time(until)}"
    :voting(some(until)) => "Panel's vote: voting closes on {locale.date_time(until)}"
    :voting(none) => "Panel's vote: no deadline"
    :closed => "Voting has closed"
  }
}

pub view StageBanner(hearing: Hearing, stage: Stage, may_vote: Bool) {
  action say_ready() {
    skip if running

    question = "Say that you're ready for the vote? You can't take it back."
    if await dialog.confirm(question, accept: "I'm ready", decline: "Not yet") {
      await Server.appealing.say_ready(hearing.summary.id)
    }
  }

  <div class="card stage">
    <Icon name={icons.calendar_clock}/>
    <div class="titled" role="status">
      <strong>{stage_text(stage)}</strong>
      if stage is :reply(_) { <small>{wait_text(hearing.awaited)}</small> }
    </div>
    if hearing.may_say_ready {
      <button class="primary" on.click={say_ready()}>"Ready for the vote"</button>
    }

    // On a phone, the ballot comes after every race's working.
    if may_vote {
      <a class="button narrow-only" href="#ballot">"Go to your vote"</a>
    }
  </div>
}

fn wait_text(awaited: [Text]) -> Text {
  if awaited.is_empty() {
    return "It waits the full time, since the boat had no owner."
  }

  "It opens sooner once {locale.list(awaited)} {if awaited.size == 1 { "is" } else { "are" }} ready."
}
