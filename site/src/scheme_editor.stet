// A draft's schemes, which the office adds, edits and removes.
import calls
import editing { Draft }
import icons { Icon }
import widgets/dialog
import ../../share/scheme { Design, Paints, Scheme, max_schemes, min_schemes }
import ../../src/drafts
import ../../src/votes { Overview }
import ./facade { Facade, SchemeCard }
import ./layout { Field }

const primer = Paints { walls: "#e8e2d4", base: "#a39b8b", trim: "#ffffff", doors: "#5b6770" }

pub view SchemeEditor(vote: Overview) {
  var is_adding = false

  <div class="row">
    <p class="muted">
      "Offer {min_schemes} to {max_schemes} schemes. They're fixed once voting opens."
    </p>
    if vote.schemes.size < max_schemes {
      <button class="end" on.click={@is_adding = true}>
        <Icon name={icons.plus}/>"Add a scheme"
      </button>
    }
  </div>
  if vote.schemes.is_empty() { <p class="empty">"There are no schemes yet."</p> }
  <ul class="gallery">
    for scheme in vote.schemes { <EditableScheme vote_id={vote.id} scheme={scheme}/> }
  </ul>
  if @is_adding {
    <NewSchemeDialog vote_id={vote.id} on.close={@is_adding = false}/>
  }
}

view EditableScheme(vote_id: Text, scheme: Scheme) {
  live name = scheme.design.name
  live decision = calls.deciding_on(scheme)
  var is_editing = false

  action remove() {
    skip if running

    if await dialog.confirm("Remove {@name}?", accept: "Remove it", is_destructive: true) {
      await Server.drafts.remove_scheme(vote_id, @decision.seen)
    }
  }

  <SchemeCard design={scheme.design}>
    <div class="row">
      <button class="small" aria-label="Edit {@name}" on.click={@is_editing = true}>"Edit"</button>
      <button class="small ghost" aria-label="Remove {@name}" on.click={remove()}>"Remove"</button>
    </div>
    if @is_editing {
      <EditSchemeDialog
        key={scheme.id}
        vote_id={vote_id}
        scheme={scheme}
        on.close={@is_editing = false}
      />
    }
  </SchemeCard>
}

view NewSchemeDialog(vote_id: Text, on.close) {
  var draft = Draft<Design>.blank().preset((edit new) => new.paints.set(primer))

  <dialog.Dialog class="roomy" aria-label="New scheme" on.close={on.close()}>
    <form
      edits={edit @draft}
      key={vote_id}
      on.submit={
        await Server.drafts.add_scheme(vote_id, form)
        await on.close()
      }
    >
      <h2>"New scheme"</h2>
      <DesignFields design={edit @draft} on.cancel={on.close()}/>
    </form>
  </dialog.Dialog>
}

view EditSchemeDialog(vote_id: Text, scheme: Scheme, on.close) {
  var draft = Draft.of(scheme.design)

  <dialog.Dialog class="roomy" aria-label="Edit scheme" on.close={on.close()}>
    <form
      edits={edit @draft}
      key={scheme.id}
      on.submit={
        await Server.drafts.change_scheme(vote_id, scheme.id, form)
        await on.close()
      }
    >
      <h2>"Edit scheme"</h2>
      <DesignFields design={edit @draft} on.cancel={on.close()}/>
    </form>
  </dialog.Dialog>
}

view DesignFields(edit design: Draft<Design>, on.cancel) {
  <div class="design">
    <div class="stack">
      <Field label="Name" value={edit @design.name} required autofocus/>
      <label>
        "Description"
        <textarea rows="4" value={edit @design.description}></textarea>
        <small>"Name the colors in words too, since not everyone sees them alike."</small>
      </label>
    </div>
    <div class="stack">
      <Facade paints={@design.paints.value() else primer}/>
      <div class="pickers">
        <Field label="Walls" type="color" value={edit @design.paints.walls}/>
        <Field label="Base" type="color" value={edit @design.paints.base}/>
        <Field label="Trim" type="color" value={edit @design.paints.trim}/>
        <Field label="Doors" type="color" value={edit @design.paints.doors}/>
      </div>
    </div>
  </div>
  <footer>
    <button class="primary">"Save scheme"</button>
    <button type="button" on.click={on.cancel()}>"Cancel"</button>
  </footer>
}
