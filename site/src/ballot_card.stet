// What only an appeal's panel sees: the form for voting, and each other's votes.
import calls
import icons { Icon }
import widgets/toasts
import ../../share/measures { figure, signed }
import ../../src/evidence { Evidence }
import ../../src/votes { Ballot, Note, ShownVote }

pub view BallotCard(ballot: Ballot, evidence: Evidence) {
  <section id="ballot" class="card stack ballot" aria-label="Votes">
    <h2>
      if ballot.may_vote { "Your vote" } else { "The votes" }
    </h2>
    if ballot.is_settled {
      <p class="alert warning">
        "The panel has changed, and the votes so far now settle this. Save your vote to close it."
      </p>
    }
    if ballot.may_vote { <VoteForm ballot={ballot} evidence={evidence}/> }
    <ul class="list votes">
      for vote in ballot.votes { <VoteRow vote={vote}/> }
    </ul>
    <small class="muted private">
      <Icon name={icons.lock}/>"Only the panel sees votes and notes."
    </small>
  </section>
}

view VoteRow(vote: ShownVote) {
  <li>
    <div>
      if vote.is_mine { "You" } else { "{vote.voter}" }
      if not vote.note.is_blank() { <small>{vote.note}</small> }
    </div>
    <strong>{change_text(vote.change)}</strong>
  </li>
}

view VoteForm(ballot: Ballot, evidence: Evidence) {
  live decision = calls.deciding_on(ballot.question)
  live suggested = evidence.suggestion else 0
  var change: Int? = ballot.question.my_vote else evidence.suggestion
  var note = ballot.votes.first_where(vote => vote.is_mine)?.note else ""

  <form
    on.submit={
      await Server.votes.cast(@decision.seen, form)
      toasts.show("Your vote has been saved.", kind: :success)
    }
  >
    <div class="segmented">
      if @suggested != 0 {
        <button type="button" aria-pressed={@change == @suggested} on.click={@change = @suggested}>
          "Suggested, {signed(@suggested)}"
        </button>
      }
      <button type="button" aria-pressed={@change == 0} on.click={@change = 0}>"No change"</button>
    </div>
    <div class="adjustment">
      <div>
        <label>
          "Seconds per mile" <input name="change" type="number" value={edit @change} required/>
        </label>
      </div>
      if @change is some(typed) and evidence.room.has(typed) {
        <output>"{figure(evidence.handicap)} → {figure(evidence.handicap + typed)}"</output>
      }
    </div>
    <label>
      "Note for the panel"
      <textarea
        name="note"
        rows="2"
        placeholder="Optional"
        data-never-store=""
        value={edit @note}
      ></textarea>
    </label>
    <button class="primary">
      if ballot.question.my_vote is none { "Cast vote" } else { "Save vote" }
    </button>
  </form>
}

fn change_text(change: Int) -> Text {
  if change == 0 { "No change" } else { signed(change) }
}
