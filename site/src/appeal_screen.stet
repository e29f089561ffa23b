// One appeal: the evidence, what each side has said, and who decides.
import icons { Icon }
import locale
import widgets/dialog
import ../../share/measures { figure, signed }
import ../../src/appealing
import ../../src/appeals { Hearing, Ruling }
import ../../src/votes
import ./appeal_lists { StatusBadge }
import ./ballot_card { BallotCard }
import ./boats_screen { boat_line }
import ./deferral_banner { DeferralBanner }
import ./evidence_views { ImpliedHandicaps, KeyFigures }
import ./layout { Shell }
import ./panel_card { PanelCard, PanelChanges }
import ./stage_banner { StageBanner }
import ./statements { Statements }

view AppealScreen(id: Text) at "/appeals/{id}" in Shell {
  live hearing = await Server.appeals.hearing(id)
  live ballot = await Server.votes.ballot(id)

  <title>"{@hearing.boat.name}'s handicap"</title>
  <Heading hearing={@hearing}/>
  if @hearing.summary.ruling is some(ruling) { <RulingBanner ruling={ruling}/> }
  if @hearing.summary.stage is some(stage) {
    <StageBanner hearing={@hearing} stage={stage} may_vote={@ballot?.may_vote == true}/>
  }
  <DeferralBanner hearing={@hearing}/>
  if @hearing.pause is some(reason) { <p class="alert warning">{reason}</p> }
  if @hearing.evidence is some(evidence) {
    <KeyFigures evidence={evidence} handicap={evidence.handicap}/>
    <div class="with-side">
      <div class="stack">
        <Statements hearing={@hearing}/>
        <ImpliedHandicaps evidence={evidence}/>
      </div>
      <div class="stack">
        if @ballot is some(mine) { <BallotCard ballot={mine} evidence={evidence}/> }
        <PanelCard hearing={@hearing}/>
        <PanelChanges moves={@hearing.moves}/>
      </div>
    </div>
  } else {
    if @hearing.expiry is some(expiry) {
      <p class="alert">
        "This appeal expired on {locale.date_time(expiry.at)}, since {expiry.reason}. That's no decision, so it changed nothing."
      </p>
    } else {
      <p class="alert">"This appeal ended without a decision, so it changed nothing."</p>
    }
    <Statements hearing={@hearing}/>
    <PanelChanges moves={@hearing.moves}/>
  }
}

view Heading(hearing: Hearing) {
  live appeal = hearing.summary

  action withdraw() {
    skip if running

    if await dialog.confirm("Withdraw your appeal?", accept: "Withdraw", decline: "Keep it") {
      await Server.appealing.withdraw(@appeal.id)
    }
  }

  <header>
    <hgroup>
      <h1>"{@appeal.boat}'s handicap " <StatusBadge appeal={@appeal}/></h1>
      <p>
        <a href="/boats/{@appeal.boat_id}">{boat_line(hearing.boat)}</a>
        " · {@appeal.division} · Lodged on {locale.moment_date(@appeal.lodged_at)}"
      </p>
    </hgroup>
    if hearing.may_withdraw { <button on.click={withdraw()}>"Withdraw appeal"</button> }
  </header>
}

view RulingBanner(ruling: Ruling) {
  <div class="ruling" role="status">
    <Icon name={icons.gavel}/>
    <div>
      <strong>
        if ruling.change == 0 {
          "No change: the handicap stays at {figure(ruling.from)}"
        } else {
          "Adjusted by {signed(ruling.change)}, from {figure(ruling.from)} to {figure(ruling.from + ruling.change)}"
        }
      </strong>
      if ruling.is_at_close {
        <p>"Decided at the close of voting, on the votes that had been cast."</p>
      }
      <p>
        if ruling.applies_after > ruling.at {
          "Decided on {locale.date_time(ruling.at)}, for races that start after {locale.date_time(ruling.applies_after)}. The figures below are as they stood at the decision."
        } else {
          if ruling.change == 0 { "Decided on " } else { "For races that start after " }
          "{locale.date_time(ruling.at)}. The figures below are as they stood then."
        }
      </p>
    </div>
  </div>
}
