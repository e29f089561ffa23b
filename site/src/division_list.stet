// The club's divisions, which a race officer can add, rename and delete.
import calls
import editing { Draft }
import ../../src/divisions { Division }

pub view DivisionList(all: List<Division>, may_edit: Bool) {
  <section aria-label="Divisions">
    <h2>"Divisions"</h2>
    if all.is_empty() { <p class="empty">"There are no divisions yet."</p> }
    <ul class="list divisions">
      for division in all { <DivisionRow division={division} may_edit={may_edit}/> }
    </ul>
    if may_edit {
      <form
        class="row"
        on.submit={
          _ = await Server.divisions.add(form)
          form.reset()
        }
      >
        <div>
          <input name="name" aria-label="New division" placeholder="New division" required/>
        </div>
        <button>"Add division"</button>
      </form>
    }
  </section>
}

view DivisionRow(division: Division, may_edit: Bool) {
  live decision = calls.deciding_on(division)
  var is_renaming = false

  <li tabindex="-1">
    if @is_renaming {
      <RenameForm division={division} on.close={@is_renaming = false}/>
    } else {
      <div>{division.name}</div>
      if may_edit {
        <button
          class="ghost small"
          aria-label="Rename {division.name}"
          on.click={@is_renaming = true}
        >
          "Rename"
        </button>
        <button
          class="ghost small"
          aria-label="Delete {division.name}"
          on.click={await Server.divisions.delete(@decision.seen)}
        >
          "Delete"
        </button>
      }
    }
  </li>
}

view RenameForm(division: Division, on.close) {
  var draft = Draft.of(division.name)

  <form
    class="row"
    edits={edit @draft}
    key={division.id}
    on.submit={
      await Server.divisions.rename(division.id, form)
      on.close()
    }
  >
    <div><input aria-label="Division name" value={edit @draft} required autofocus/></div>
    <button>"Save"</button>
    <button type="button" class="ghost" on.click={on.close()}>"Cancel"</button>
  </form>
}
