// One appeal: the evidence, what each side has said, and who decides.
import locale
import widgets/dialog
import ../../src/appealing
import ../../src/appeals { Hearing }
import ./appeal_lists { StatusBadge }
import ./boats_screen { boat_line }
import ./evidence_views { ImpliedHandicaps, KeyFigures }
import ./layout { Shell }
import ./panel_card { PanelCard }
import ./statements { Statements }

view AppealScreen(id: Text) at "/appeals/{id}" in Shell {
  live hearing = await Server.appeals.hearing(id)

  <title>"{@hearing.boat.name}'s handicap"</title>
  <Heading hearing={@hearing}/>
  if @hearing.evidence is some(evidence) {
    <KeyFigures evidence={evidence}/>
    <div class="with-side">
      <div class="stack">
        <Statements hearing={@hearing}/>
        <ImpliedHandicaps evidence={evidence}/>
      </div>
      <div class="stack"><PanelCard hearing={@hearing}/></div>
    </div>
  } else {
    <p class="alert">"This appeal ended without a decision, so it changed nothing."</p>
    <Statements hearing={@hearing}/>
  }
}

view Heading(hearing: Hearing) {
  live appeal = hearing.summary

  action withdraw() {
    skip if running

    if await dialog.confirm("Withdraw your appeal?", accept: "Withdraw", decline: "Keep it") {
      await Server.appealing.withdraw(@appeal.id)
    }
  }

  <header>
    <hgroup>
      <h1>"{@appeal.boat}'s handicap " <StatusBadge appeal={@appeal}/></h1>
      <p>
        <a href="/boats/{@appeal.boat_id}">{boat_line(hearing.boat)}</a>
        " · {@appeal.division} · Lodged on {locale.moment_date(@appeal.lodged_at)}"
      </p>
    </hgroup>
    if hearing.may_withdraw { <button on.click={withdraw()}>"Withdraw appeal"</button> }
  </header>
}
