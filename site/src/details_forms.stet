// The forms for a vote's building and message.
import editing { Draft }
import router
import widgets/dialog
import ../../src/drafts
import ../../src/vote { Details }
import ../../src/votes { Overview }
import ./layout { Field }

pub view NewVoteDialog(on.close) {
  var draft = Draft<Details>.blank()

  <dialog.Dialog aria-label="Start a vote" on.close={on.close()}>
    <form
      edits={edit @draft}
      key={1}
      on.submit={
        id = await Server.drafts.create(form)
        router.push("/votes/{id}")
      }
    >
      <h2>"Start a vote"</h2>
      <DetailsFields details={edit @draft} accept="Create draft" on.cancel={on.close()}/>
    </form>
  </dialog.Dialog>
}

pub view EditDetailsDialog(vote: Overview, on.close) {
  var draft = Draft.of(vote.details)

  <dialog.Dialog aria-label="Details" on.close={on.close()}>
    <form
      edits={edit @draft}
      key={vote.id}
      on.submit={
        await Server.drafts.describe(vote.id, form)
        await on.close()
      }
    >
      <h2>"Details"</h2>
      <DetailsFields details={edit @draft} accept="Save" on.cancel={on.close()}/>
    </form>
  </dialog.Dialog>
}

view DetailsFields(edit details: Draft<Details>, accept: Str, on.cancel) {
  <Field label="Building" value={edit @details.building} required autofocus/>
  <label>
    "Message to residents"
    <textarea
      rows="3"
      placeholder="When the painters come, where to see samples…"
      value={edit @details.message}
    ></textarea>
  </label>
  <footer>
    <button class="primary">{accept}</button>
    <button type="button" on.click={on.cancel()}>"Cancel"</button>
  </footer>
}
