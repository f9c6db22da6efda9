// A closed vote's winner and runner-up, and the timeline of how the others left.
import locale
import ../../share/scheme { Design, Scheme }
import ../../share/turnout
import ../../share/veto { Tally, full_stock }
import ../../src/votes { Overview }
import ./facade { Chip, Facade, Swatches }
import ./replay { Replay }
import ./timeline { Elimination }

// `tally` is none if too few ranked for it to be shown.
pub view ResultPanel(vote: Overview, tally: Tally?) {
  var is_exact = false

  if vote.winner is some(position) {
    <Winner
      schemes={vote.schemes}
      winner={vote.schemes[position].design}
      tally={tally}
      is_exact={@is_exact}
    />
  } else {
    <p class="card verdict">{turnout.nobody_ranked}</p>
  }
  if vote.runner_up is some(second) {
    <RunnerUpCard design={vote.schemes[second.scheme].design} is_tied={second.is_tied}/>
  }
  if tally is some(counted) {
    <Timeline schemes={vote.schemes} tally={counted} is_exact={edit @is_exact}/>
  }
}

view Winner(schemes: List<Scheme>, winner: Design, tally: Tally?, is_exact: Bool) {
  <div class="winner">
    <Facade paints={winner.paints}/>
    <div class="stack">
      <p class="eyebrow">"The block will be painted in"</p>
      <h2>{winner.name}</h2>
      <p class="muted">{winner.description}</p>
      <Swatches paints={winner.paints}/>
      <p class="verdict">
        if tally is some(counted) {
          {verdict(schemes, counted, is_exact)}
        } else {
          verb = if schemes.size == 2 { "are" } else { "is" }
          "Fewer than {turnout.fewest_for_timeline} households ranked, so only {turnout.named_if_few(schemes.size)} {verb} shown, since anything more could give a ranking away."
        }
      </p>
    </div>
  </div>
}

pub const tied_for_runner_up =
  "The tie order picked the runner-up from schemes that lasted equally long."

view RunnerUpCard(design: Design, is_tied: Bool) {
  <div class="card runner-up">
    <div>
      <p>"The runner-up is " <strong>{design.name}</strong> "."</p>
      if is_tied { <p class="muted">{tied_for_runner_up}</p> }
    </div>
    <Swatches paints={design.paints}/>
  </div>
}

view Timeline(schemes: List<Scheme>, tally: Tally, edit is_exact: Bool) {
  <section class="stack">
    <h2>"How the others were worn away"</h2>
    <p class="muted method">
      "Each scheme began with {full_stock} points. "
      "{tally.ballot_count.with_noun("household", "households")} wore away their worst survivor, all at the same rate."
    </p>
    <div class="row">
      <label>
        <input type="checkbox" role="switch" checked={edit @is_exact}/> "Show exact figures"
      </label>
      <small class="muted rounding">
        if @is_exact {
          "Points are shown exactly."
        } else {
          "Points are rounded to one decimal place. The count itself is exact."
        }
      </small>
    </div>
    <div class="count">
      <Replay schemes={schemes} tally={tally} is_exact={@is_exact}/>
      <ol class="eliminations">
        for index, elimination in timeline.eliminations(tally) key index {
          <EliminationStep schemes={schemes} elimination={elimination} is_exact={@is_exact}/>
        }
        <li class="last"><strong><Chip design={schemes[tally.winner].design}/> " wins"</strong></li>
      </ol>
    </div>
  </section>
}

fn verdict(schemes: [Scheme], tally: Tally, is_exact: Bool) -> Text {
  if tally.finalists.size > 1 {
    return "{names(schemes, tally.finalists)} ran out together at the very end, so the order drawn before voting decided."
  }

  left = timeline.left(timeline.last_standing(tally), tally.winner)
  "It outlasted the rest, with {left.written(is_exact)} of its {full_stock} points left."
}

view EliminationStep(schemes: List<Scheme>, elimination: Elimination, is_exact: Bool) {
  <li>
    <strong>{ran_out(schemes, elimination)}</strong>
    <small>
      "Vetoed by {elimination.households.with_noun("household", "households")}. "
      "Everyone had spent {elimination.spent.written(is_exact)} points."
    </small>
  </li>
}

pub fn ran_out(schemes: [Scheme], elimination: Elimination) -> Text {
  who = names(schemes, elimination.schemes)
  if elimination.schemes.size == 1 { "{who} ran out" } else { "{who} ran out together" }
}

fn names(schemes: [Scheme], positions: [Size]) -> Text {
  locale.list(positions.map(position => Text(schemes[position].design.name)))
}
