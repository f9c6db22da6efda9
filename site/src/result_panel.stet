// A closed vote's winner and runner-up, and the timeline of how the others left.
import ../../share/scheme { Design, Scheme }
import ../../share/turnout
import ../../share/veto { Tally, full_stock }
import ../../src/votes { Overview }
import ./facade { Chip, Facade, Swatches }
import ./replay { Replay }
import ./runner_up_panel { RunnerUpPanel }
import ./timeline { Elimination }

// `tally` is none if too few ranked for it to be shown.
pub view ResultPanel(vote: Overview, tally: Tally?) {
  var is_exact = false

  if vote.winner is some(position) {
    <Winner
      schemes={vote.schemes}
      winner={vote.schemes[position].design}
      tally={tally}
      is_exact={@is_exact}
    />
  } else {
    <p class="card verdict">{turnout.nobody_ranked}</p>
  }
  <RunnerUpPanel class="card runner-up" vote={vote}/>
  if tally is some(counted) {
    <Timeline schemes={vote.schemes} tally={counted} is_exact={edit @is_exact}/>
  }
}

view Winner(schemes: List<Scheme>, winner: Design, tally: Tally?, is_exact: Bool) {
  <div class="winner">
    <Facade paints={winner.paints}/>
    <div class="stack">
      <p class="eyebrow">"The block will be painted in"</p>
      <h2>{winner.name}</h2>
      <p class="muted">{winner.description}</p>
      <Swatches paints={winner.paints}/>
      <p class="verdict">
        if tally is some(counted) {
          {verdict(schemes, counted, is_exact)}
        } else {
          {turnout.why_no_timeline(schemes.size)}
        }
      </p>
    </div>
  </div>
}

view Timeline(schemes: List<Scheme>, tally: Tally, edit is_exact: Bool) {
  <section class="stack">
    <h2>"How the others were worn away"</h2>
    <p class="muted method">
      "Each scheme began with {full_stock} points. "
      "{tally.ballot_count.with_noun("household", "households")} wore away their worst survivor, all at the same rate."
    </p>
    <div class="row">
      <label>
        <input type="checkbox" role="switch" checked={edit @is_exact}/> "Show exact figures"
      </label>
      <small class="muted rounding">
        if @is_exact {
          "Points are shown exactly."
        } else {
          "Points are rounded to one decimal place. The count itself is exact."
        }
      </small>
    </div>
    <div class="count">
      <Replay schemes={schemes} tally={tally} is_exact={@is_exact}/>
      <ol class="eliminations">
        for index, elimination in timeline.eliminations(tally) key index {
          <EliminationStep schemes={schemes} elimination={elimination} is_exact={@is_exact}/>
        }
        <li class="last"><strong><Chip design={schemes[tally.winner].design}/> " wins"</strong></li>
      </ol>
    </div>
  </section>
}

fn verdict(schemes: [Scheme], tally: Tally, is_exact: Bool) -> Text {
  if tally.finalists.size > 1 {
    return "{timeline.names(schemes, tally.finalists)} ran out together at the very end, so the order drawn before voting decided."
  }

  left = timeline.left(timeline.last_standing(tally), tally.winner)
  "It outlasted the rest, with {left.written(is_exact)} of its {full_stock} points left."
}

view EliminationStep(schemes: List<Scheme>, elimination: Elimination, is_exact: Bool) {
  <li>
    <strong>{timeline.ran_out(schemes, elimination)}</strong>
    <small>
      "Vetoed by {elimination.households.with_noun("household", "households")}. "
      "Everyone had spent {elimination.spent.written(is_exact)} points."
    </small>
  </li>
}
