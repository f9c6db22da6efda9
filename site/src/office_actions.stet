// The office's buttons for a vote, which depend on its stage.
import calls
import locale
import widgets/dialog
import ../../share/turnout
import ../../src/closing
import ../../src/polls { Terms }
import ../../src/roll { Entry }
import ../../src/votes { Overview }
import ./details_forms { EditDetailsDialog }
import ./layout { Field }

pub view OfficeActions(vote: Overview) {
  <div class="row">
    if vote.stage is :draft { <DraftActions vote={vote}/> }
    if vote.stage is :open { <OpenActions vote={vote}/> }
  </div>
}

view DraftActions(vote: Overview) {
  live entries = Server.roll.list(vote.id)
  var is_editing = false

  <button on.click={@is_editing = true}>"Edit details"</button>
  if @entries is some(entries) { <OpenButton vote={vote} entries={entries}/> }
  if @is_editing {
    <EditDetailsDialog key={vote.id} vote={vote} on.close={@is_editing = false}/>
  }
}

view OpenButton(vote: Overview, entries: List<Entry>) {
  live households = entries.map(entry => entry.name)
  live decision = calls.deciding_on(Terms {
    details: vote.details,
    schemes: vote.schemes,
    households: @households,
  })

  var is_opening = false

  <button class="primary" on.click={@is_opening = true}>"Open voting"</button>
  if @is_opening {
    <dialog.Dialog aria-label="Opening" on.close={@is_opening = false}>
      <form on.submit={await Server.polls.open(vote.id, @decision.seen, form)}>
        <h2>"Ready to open?"</h2>
        <p>
          "{entries.size.with_noun("household", "households")} will rank "
          "{vote.schemes.size.with_noun("scheme", "schemes")}. "
          "The tie order is drawn first, and after that the schemes can't be changed."
        </p>
        <Field label="Voting closes" name="closes_at" type="datetime-local" required/>
        <footer>
          <button class="primary">"Draw and open"</button>
          <button type="button" on.click={@is_opening = false}>"Cancel"</button>
        </footer>
      </form>
    </dialog.Dialog>
  }
}

view OpenActions(vote: Overview) {
  live decision = calls.deciding_on(vote.deed_count)
  var is_postponing = false
  var now = Clock.now()

  task follow_grace {
    restart on vote.grace_ends_at

    @now = Clock.now()
    while vote.grace_ends_at is some(end) and @now < end {
      await sleep(min(end - @now, 10m))  // A long timer falls behind while the device sleeps.
      @now = Clock.now()
    }
  }

  action close() {
    skip if running

    missing = vote.household_count - vote.ranked_count
    who = if missing == 0 {
      "Every household has ranked."
    } else {
      "{missing.with_noun("household", "households")} will lose the chance to rank."
    }

    if await dialog.confirm(
      "Close voting now?",
      detail: "{who} This can't be undone.",
      accept: "Close and count",
    ) {
      await Server.closing.close_early(vote.id, @decision.seen)
    }
  }

  <button on.click={@is_postponing = true}>"Postpone closing"</button>
  if vote.grace_ends_at is some(end) and @now < end {
    <small class="muted">
      "Households have time to rank, so you can't close early until {locale.date_time(end, time_style: :medium)}."
    </small>
  } else if turnout.allows_closing_early(vote.ranked_count, vote.household_count) {
    <button class="primary" on.click={close()}>"Close now"</button>
  } else {
    <small class="muted">"You can close early once half have ranked."</small>
  }
  if @is_postponing and vote.poll is some(poll) {
    <dialog.Dialog aria-label="Postponing" on.close={@is_postponing = false}>
      <form
        on.submit={
          await Server.polls.postpone(vote.id, form)
          @is_postponing = false
        }
      >
        <h2>"Give everyone longer"</h2>
        <p>"Voting now closes {locale.date_time(poll.closes_at)}. This can't be taken back."</p>
        <Field label="New closing time" name="closes_at" type="datetime-local" required/>
        <footer>
          <button class="primary">"Postpone"</button>
          <button type="button" on.click={@is_postponing = false}>"Cancel"</button>
        </footer>
      </form>
    </dialog.Dialog>
  }
}
