// The office's buttons for a vote, which depend on its stage.
import calls
import widgets/dialog
import ../../src/polls
import ../../src/votes { Overview }
import ./details_forms { EditDetailsDialog }
import ./layout { Field }

pub view OfficeActions(vote: Overview) {
  <div class="row">
    if vote.stage is :draft { <DraftActions vote={vote}/> }
  </div>
}

view DraftActions(vote: Overview) {
  live decision = calls.deciding_on(vote.schemes)
  var is_editing = false
  var is_opening = false

  <button on.click={@is_editing = true}>"Edit details"</button>
  <button class="primary" on.click={@is_opening = true}>"Open voting"</button>
  if @is_editing {
    <EditDetailsDialog key={vote.id} vote={vote} on.close={@is_editing = false}/>
  }
  if @is_opening {
    <dialog.Dialog aria-label="Opening" on.close={@is_opening = false}>
      <form on.submit={await Server.polls.open(vote.id, @decision.seen, form)}>
        <h2>"Ready to open?"</h2>
        <p>
          "{vote.household_count.with_noun("household", "households")} will rank "
          "{vote.schemes.size.with_noun("scheme", "schemes")}. "
          "The tie order is drawn first, and after that the schemes can't be changed."
        </p>
        <Field label="Voting closes" name="closes_at" type="datetime-local" required/>
        <footer>
          <button class="primary">"Draw and open"</button>
          <button type="button" on.click={@is_opening = false}>"Cancel"</button>
        </footer>
      </form>
    </dialog.Dialog>
  }
}
