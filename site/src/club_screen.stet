// How the club is set up.
import ../../src/account
import ../../src/divisions
import ./division_list { DivisionList }
import ./layout { Shell }

view ClubScreen() at "/" in Shell {
  live me = await Server.account.me()
  live all_divisions = await Server.divisions.list()

  <title>"The club"</title>
  <h1>"The club"</h1>
  <DivisionList all={@all_divisions} may_edit={@me.is_officer}/>
}
