// How the club is set up.
import ../../src/account
import ../../src/divisions
import ../../src/seasons
import ./division_list { DivisionList }
import ./layout { Shell }
import ./season_card { SeasonCard }

view ClubScreen() at "/" in Shell {
  live me = await Server.account.me()
  live season = await Server.seasons.current()
  live all_divisions = await Server.divisions.list()

  <title>"The club"</title>
  <h1>"The club"</h1>
  <SeasonCard season={@season} may_edit={@me.is_admin}/>
  <DivisionList all={@all_divisions} may_edit={@me.is_officer}/>
}
