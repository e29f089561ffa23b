// How the club is set up.
import avatar { Avatar }
import locale
import ../../src/account
import ../../src/committee { CommitteeMember }
import ../../src/divisions
import ../../src/seasons
import ./division_list { DivisionList }
import ./layout { Shell }
import ./season_card { SeasonCard }

view ClubScreen() at "/club" in Shell {
  live me = await Server.account.me()
  live season = await Server.seasons.current()
  live seated = await Server.committee.list()
  live all_divisions = await Server.divisions.list()

  <title>"The club"</title>
  <h1>"The club"</h1>
  <SeasonCard season={@season} may_edit={@me.is_admin}/>
  <div class="columns">
    <Committee seated={@seated} may_edit={@me.is_admin}/>
    <DivisionList all={@all_divisions} may_edit={@me.is_officer}/>
  </div>
}

view Committee(seated: List<CommitteeMember>, may_edit: Bool) {
  <section aria-label="Handicap committee">
    <header>
      <h2>"Handicap committee"</h2>
      if may_edit { <a href="/people">"Choose who sits"</a> }
    </header>
    if seated.is_empty() { <p class="empty">"Nobody is on the committee yet."</p> }
    <ul class="list committee">
      for member in seated {
        barred = member.divisions + member.boats
        <li>
          <Avatar name={member.name}/>
          <div>
            <strong>{member.name}</strong>
            <small>
              if barred.is_empty() {
                "Votes on every division"
              } else {
                "Stands aside for {locale.list(barred)}"
              }
            </small>
          </div>
        </li>
      }
    </ul>
  </section>
}
