// The grounds of an appeal, and the reply from the boat's owners.
import editing { Draft }
import ../../src/appealing
import ../../src/appeals { Hearing }

pub view Statements(hearing: Hearing) {
  var is_replying = false

  <section class="statements" aria-label="Statements">
    <blockquote>
      <p>{hearing.grounds}</p>
      <cite>"{hearing.summary.appellant}, who appealed"</cite>
    </blockquote>
    if @is_replying and hearing.may_reply {
      <ReplyForm hearing={hearing} on.close={@is_replying = false}/>
    } else {
      if not hearing.reply.is_blank() {
        <blockquote>
          <p>{hearing.reply}</p><cite>"{hearing.boat.name}'s owners, in reply"</cite>
        </blockquote>
      }
      if hearing.may_reply {
        <button class="small" on.click={@is_replying = true}>
          if hearing.reply.is_blank() { "Reply as the owner" } else { "Edit your reply" }
        </button>
      }
    }
  </section>
}

view ReplyForm(hearing: Hearing, on.close) {
  var draft = Draft.of(hearing.reply)

  <form
    edits={edit @draft}
    key={hearing.summary.id}
    on.submit={
      await Server.appealing.reply(hearing.summary.id, form)
      on.close()
    }
  >
    <label>
      "Your reply"
      <textarea rows="3" value={edit @draft} autofocus></textarea>
    </label>
    <footer>
      <button type="button" on.click={on.close()}>"Cancel"</button>
      <button class="primary">"Save reply"</button>
    </footer>
  </form>
}
