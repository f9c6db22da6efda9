// The office's list of a vote's households.
import calls
import icons { Icon }
import extra/data_table { DataTable }
import widgets/dialog
import ../../src/roll { Entry }
import ../../src/votes { Overview }
import ./grace_warning
import ./letters_screen

pub view RollTable(vote: Overview) {
  live entries = Server.roll.list(vote.id)
  live columns = [
    data_table.column("name", "Household"),
    data_table.column("code", "Code", sortable: false),
    data_table.column("residents", "Residents", cell_class: "wrap"),
    data_table.column("progress", "Progress", filter: true),
    data_table.actions_column("Actions", width: 170),
  ]
  live table =
    data_table.table(@entries, entry => entry.id, @columns, selectable: vote.stage is :open)
  var is_adding = false

  if vote.stage is :open {
    <LetterLinks vote_id={vote.id} picked={@table.selected}/>
  }
  <DataTable table={@table} label="List of households" empty="There are no households yet.">
    view buttons() {
      if vote.stage is not :closed {
        <button on.click={@is_adding = true}><Icon name={icons.plus}/>"Add households"</button>
      }
    }
    view cell(entry, field) {
      match field {
        "code" => <code>{entry.code}</code>
        "progress" => match entry.progress {
          :not_joined => <span class="status">"Not joined"</span>
          :joined => <span class="status warning">"Joined"</span>
          :ranked => <span class="status success">"Ranked"</span>
        }
        "actions" => <EntryActions vote={vote} entry={entry}/>
        else => "{@table.cell_text(entry, field)}"
      }
    }
  </DataTable>
  if @is_adding { <AddDialog vote={vote} on.close={@is_adding = false}/> }
}

view LetterLinks(vote_id: Text, picked: Set<Text>) {
  <div class="row" role="group" aria-label="Print letters">
    <Icon name={icons.printer}/>"Print letters for"
    <a class="button" href="/votes/{vote_id}/letters">"All households"</a>
    <a class="button" href="/votes/{vote_id}/letters?to=unranked">"Those that haven't ranked"</a>
    if picked.is_empty() {
      <small class="muted">"or tick some below"</small>
    } else {
      <a class="button" href={letters_screen.address_for(vote_id, picked.keys())}>
        "The {picked.size.with_commas()} that you've ticked"
      </a>
    }
  </div>
}

view EntryActions(vote: Overview, entry: Entry) {
  live decision = calls.deciding_on(entry)

  action reset() {
    skip if running

    detail = "Its people and its ranking will be removed, and it will need a new letter. Residents will see that you did this. {grace_warning.text()}"
    if await dialog.confirm(
      "Reset {entry.name}?",
      detail: detail,
      accept: "Reset it",
      is_destructive: true,
    ) {
      await Server.roll.reset(vote.id, @decision.seen)
    }
  }

  action remove() {
    skip if running

    if await dialog.confirm("Remove {entry.name}?", accept: "Remove it", is_destructive: true) {
      await Server.roll.remove(vote.id, entry.id)
    }
  }

  if vote.stage is :open {
    <button class="small ghost" aria-label="Reset {entry.name}" on.click={reset()}>"Reset"</button>
  }
  if vote.stage is :draft {
    <button class="small ghost" aria-label="Remove {entry.name}" on.click={remove()}>
      "Remove"
    </button>
  }
}

view AddDialog(vote: Overview, on.close) {
  <dialog.Dialog aria-label="New households" on.close={on.close()}>
    <form
      on.submit={
        await Server.roll.add(vote.id, form)
        await on.close()
      }
    >
      <h2>"New households"</h2>
      <label>
        "One to a line"
        <textarea
          name="names"
          rows="6"
          placeholder="Flat 1..24\nCaretaker's lodge"
          required
          autofocus
        ></textarea>
      </label>
      <p class="muted">
        "A line such as “Flat 1..24” adds all 24. Each household gets one ranking."
      </p>
      if vote.stage is :open { <p class="alert warning">{grace_warning.text()}</p> }
      <footer>
        <button class="primary">"Add to the list"</button>
        <button type="button" on.click={on.close()}>"Cancel"</button>
      </footer>
    </form>
  </dialog.Dialog>
}
