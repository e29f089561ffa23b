// Who decides an appeal, who stands aside, and how that has changed.
import avatar { Avatar }
import locale
import ../../src/appeals { Conflict, Hearing }
import ../../src/panel_changes { Move }

pub view PanelCard(hearing: Hearing) {
  live panel = hearing.committee.filter(sitter => sitter.conflict is none)

  <section class="card stack" aria-label="The panel">
    <h2>"The panel"</h2>
    if hearing.votes_cast is some(cast) and not @panel.is_empty() {
      <label class="turnout">
        "{cast} of {@panel.size} have voted"
        <progress value={cast} max={@panel.size}></progress>
      </label>
    }
    if @panel.is_empty() {
      <p class="muted">"Nobody on the committee is free to vote."</p>
    }
    <ul class="people panel">
      for sitter in @panel {
        <li><Avatar name={sitter.name}/><strong>{sitter.name}</strong></li>
      }
    </ul>
    if @panel.size < hearing.committee.size { <h3>"Standing aside"</h3> }
    <ul class="people aside">
      for sitter in hearing.committee {
        conflict = sitter.conflict else continue
        <li>
          <Avatar name={sitter.name}/>
          <div class="titled">
            <strong>{sitter.name}</strong>
            <small>{conflict_label(conflict)}</small>
          </div>
        </li>
      }
    </ul>
    if hearing.votes_cast is not none {
      <small class="muted">
        "It's decided as soon as more than half of the panel name the same figure. If all vote and they differ, the middle figure stands, or the milder of the middle two. If those two point opposite ways, nothing changes."
        if hearing.has_close {
          " At the close, anyone who hasn't voted counts as no change. It expires instead if half or more haven't, or voting is paused."
        }
      </small>
    }
  </section>
}

pub view PanelChanges(moves: List<Move>) {
  if not moves.is_empty() {
    <section class="card stack" aria-label="Changes to the panel">
      <h2>"Changes to the panel"</h2>
      <ol class="people panel-changes">
        for i, move in moves key i {
          <li>
            <div class="titled">
              <strong>"{move.person} {if move.has_joined { "joined" } else { "left" }}"</strong>
              <small>"{locale.date_time(move.made_at)}, by {move.made_by}'s change"</small>
            </div>
          </li>
        }
      </ol>
    </section>
  }
}

table conflict_label(conflict: Conflict) -> Str {
  :aboard            => "Sails on this boat"
  :in_division       => "Sails in the same division"
  :was_in_division   => "Was in the division when this was lodged"
  :shared_division   => "Has been in a division that this boat has been in this season"
  :appellant         => "Lodged this appeal"
  :seated_late       => "Seated after this was lodged"
  :seated_themselves => "Seated themselves after this was lodged"
}
