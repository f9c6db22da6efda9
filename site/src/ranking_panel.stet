// Where a household ranks the schemes. They start with none placed and pick the worst each time,
// so there's no default order to sway them, and no mistaking which end is which.
import icons { Icon }
import locale
import extra/sortable { Sortable }
import ../../share/scheme { Design, Scheme }
import ../../share/turnout
import ../../share/veto
import ../../src/rankings { OwnRanking }
import ../../src/votes { Overview }
import ./facade { Facade, SchemeCard }
import ./saving { SaveState }

pub view RankingPanel(vote: Overview, saved: OwnRanking?) {
  live draft = saving.ranking_draft(vote.id, saved)
  live order = @draft.order
  live unplaced = veto.positions(vote.schemes.size).filter(scheme => not @order.has(scheme))

  // Once only one would be left, that's the best.
  fn pick(scheme: Size) {
    rest = @unplaced.filter(other => other != scheme)
    @draft.arrange(if rest.size == 1 { @order + [scheme] + rest } else { @order + [scheme] })
  }

  action save() {
    overlap if running

    await @draft.save() catch refusal {
      // On a phone, what a housemate has saved may be far from the button.
      if saving.is_overtaken(refusal) { Window.scroll_into_view("last-saved") }
      fail refusal
    }
  }

  <div class="ranking">
    <div class="stack choices">
      <div class="prompt">
        <hgroup>
          <h2>{question(@order.size, @unplaced.size)}</h2>
          <p>
            if @unplaced.is_empty() {
              "None left to place"
            } else {
              "{@unplaced.size} left to place"
            }
          </p>
        </hgroup>
        <button
          class="primary"
          disabled={not @unplaced.is_empty() or not @draft.state.offers_save}
          on.click={save()}
        >
          "Save ranking"
        </button>
        <SaveStateLine state={@draft.state}/>
      </div>
      <small class="muted">
        <Icon name={icons.lock}/>
        " Neither the office nor your neighbors can see your ranking. "
        "{turnout.warning_of_no_timeline(vote.schemes.size)} "
        "A result names nobody, but it can still give something away, as when few rank or all agree."
      </small>
      <ul class="gallery">
        for position, scheme in vote.schemes key scheme.id {
          <Choice
            design={scheme.design}
            place={@order.find(Size(position))}
            placed={@order.size}
            total={vote.schemes.size}
            on.pick={pick(position)}
          />
        }
      </ul>
    </div>
    <aside class="card stack" aria-label="Your ranking">
      <h2>"Your ranking"</h2>
      <p class="end-label">"Worst: your veto starts here"</p>
      <PlacedSchemes schemes={vote.schemes} order={@order} on.reorder={@draft.arrange(value)}/>
      if not @unplaced.is_empty() { <p class="gap">"{@unplaced.size} still to place"</p> }
      <p class="end-label">"Best: your veto never touches it"</p>
      if not @order.is_empty() {
        <div><button class="ghost" on.click={@draft.arrange([])}>"Start over"</button></div>
      }
      <LastSaved
        schemes={vote.schemes}
        saved={saved}
        state={@draft.state}
        on.go_back={@draft.go_back_to_saved()}
      />
    </aside>
  </div>
}

table question(placed: Int, unplaced: Int) -> Str {
  0 | _ => "Which could you least live with?"
  _ | 0 => "All placed. Drag your ranking to adjust it."
  _ | _ => "And the worst of the rest?"
}

view Choice(design: Design, place: Size?, placed: Int, total: Int, on.pick) {
  <SchemeCard design={design} tabindex="-1">
    if place is some(at) {
      <p class="place">{place_name(at, total)}</p>
    } else {
      words = if placed == 0 { "This is the worst" } else { "Next worst" }
      <button aria-label="{words}: {design.name}" on.click={on.pick()}>{words}</button>
    }
  </SchemeCard>
}

fn place_name(place: Size, total: Int) -> Text {
  if place + 1 == total { return "Best" }
  match place {
    0 => "Worst"
    1 => "2nd worst"
    2 => "3rd worst"
    else => "{place + 1}th worst"
  }
}

view PlacedSchemes(schemes: List<Scheme>, order: List<Size>, on.reorder: List<Size>) {
  fn reorder(move: sortable.Move<Size>) {
    var moved = copy order
    move.apply(edit moved, scheme => scheme)
    on.reorder(moved)
  }

  if order.is_empty() { return }
  <Sortable
    items={order}
    id={scheme => scheme}
    name={scheme => schemes[scheme].design.name}
    label="Schemes, from worst to best"
    on.move={reorder(value)}
  >
    view row(scheme) {
      <span class="placed">
        <Facade paints={schemes[scheme].design.paints}/>{schemes[scheme].design.name}
      </span>
    }
  </Sortable>
}

// What has become of the order on screen. This is beside Save, so it's always in view.
view SaveStateLine(state: SaveState) {
  <div class="save-state" role="status">
    match state {
      :blank | :saved => {}
      :changed => <p class="status warning">"Not saved yet"</p>
      :on_its_way => <p class="status warning">
        "Your save is on its way, and can't be taken back."
      </p>
      :behind_a_save => <p class="status warning">
        "Not saved yet. An earlier save is on its way, and can't be taken back."
      </p>
      :in_doubt => <p class="status danger">"Your save got no answer. Save again to be sure."</p>
      :just_saved => <p class="status success">"Your ranking is saved."</p>
    }
  </div>
}

// Who saved the household's ranking, and when. While there are changes, this spells it out too,
// since a housemate may have just replaced it. It says nothing while a save could still do so.
view LastSaved(schemes: List<Scheme>, saved: OwnRanking?, state: SaveState, on.go_back) {
  <div id="last-saved" class="last-saved" role="status">
    if saved is some(ranking) and (state.is_saved or state is :changed) {
      if state.is_saved {
        <p class="status success">"Saved. You can change it until closing."</p>
      }
      <p class="muted">"Last saved by {ranking.saved_by}, {locale.date_time(ranking.saved_at)}."</p>
      if state is :changed {
        names = ranking.worst_first.map(scheme => schemes[scheme].design.name).join(", ")
        <p class="muted">"That goes, from worst to best: {names}."</p>
        <button class="link" on.click={on.go_back()}>"Go back to that"</button>
      }
    }
  </div>
}
