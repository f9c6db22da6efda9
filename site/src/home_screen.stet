// The first screen, which lists the votes that this person may see.
import widgets/dialog
import ../../src/account
import ../../src/drafts
import ../../src/votes
import ./layout { Field, Shell }

view HomeScreen() at "/" in Shell {
  live all_votes = await Server.votes.list()
  live is_office = await Server.account.is_staff()
  var is_creating = false

  <header>
    <h1>"Votes"</h1>
    if @is_office {
      <button class="primary" on.click={@is_creating = true}>"New vote"</button>
    }
  </header>
  for vote in @all_votes { <h2>{vote.details.building}</h2> }
  if @is_creating {
    <dialog.Dialog aria-label="Start a vote" on.close={@is_creating = false}>
      <form
        on.submit={
          _ = await Server.drafts.create(form)
          @is_creating = false
        }
      >
        <Field label="Building" name="building" required autofocus/>
        <label>"Message to residents" <textarea name="message"></textarea></label>
        <footer><button class="primary">"Create draft"</button></footer>
      </form>
    </dialog.Dialog>
  }
}
