// A closed vote's winner, and the timeline of how the others left.
import locale
import ../../share/scheme { Design, Scheme }
import ../../share/turnout
import ../../share/veto { Tally, full_stock }
import ../../src/votes { Overview }
import ./facade { Chip, Facade, Swatches }
import ./replay { Replay }
import ./timeline { Elimination }

// `tally` is none if too few ranked for it to be shown.
pub view ResultPanel(vote: Overview, tally: Tally?) {
  if vote.winner is some(position) {
    <Winner schemes={vote.schemes} winner={vote.schemes[position].design} tally={tally}/>
  } else {
    <p class="card verdict">"Nobody ranked, so no scheme was chosen."</p>
  }
  if tally is some(counted) { <Timeline schemes={vote.schemes} tally={counted}/> }
}

view Winner(schemes: List<Scheme>, winner: Design, tally: Tally?) {
  <div class="winner">
    <Facade paints={winner.paints}/>
    <div class="stack">
      <p class="eyebrow">"The block will be painted in"</p>
      <h2>{winner.name}</h2>
      <p class="muted">{winner.description}</p>
      <Swatches paints={winner.paints}/>
      <p class="verdict">
        if tally is some(counted) {
          {verdict(schemes, counted)}
        } else {
          "Fewer than {turnout.fewest_for_timeline} households ranked, so only the winner is shown, since anything more could give a ranking away."
        }
      </p>
    </div>
  </div>
}

view Timeline(schemes: List<Scheme>, tally: Tally) {
  <section class="stack">
    <h2>"How the others were worn away"</h2>
    <p class="muted method">
      "Each scheme began with {full_stock} points. "
      "{tally.ballot_count.with_noun("household", "households")} wore away their worst survivor, all at the same rate."
    </p>
    <div class="count">
      <Replay schemes={schemes} tally={tally}/>
      <ol class="eliminations">
        for index, elimination in timeline.eliminations(tally) key index {
          <EliminationStep schemes={schemes} elimination={elimination}/>
        }
        <li class="last"><strong><Chip design={schemes[tally.winner].design}/> " wins"</strong></li>
      </ol>
    </div>
  </section>
}

fn verdict(schemes: [Scheme], tally: Tally) -> Text {
  last = tally.rounds.last() else panic("a count of any rankings has a round")
  if tally.finalists.size > 1 {
    return "{names(schemes, tally.finalists)} ran out together at the very end, so the order drawn before voting decided."
  }

  "It outlasted the rest, with {timeline.left(last.end, tally.winner).exact()} of its {full_stock} points left."
}

view EliminationStep(schemes: List<Scheme>, elimination: Elimination) {
  is_alone = elimination.schemes.size == 1

  <li>
    <strong>
      {names(schemes, elimination.schemes)}
      if is_alone { " ran out" } else { " ran out together" }
    </strong>
    <small>
      "Vetoed by {elimination.households.with_noun("household", "households")}. "
      "Everyone had spent {elimination.spent.exact()} points."
    </small>
  </li>
}

fn names(schemes: [Scheme], positions: [Size]) -> Text {
  locale.list(positions.map(position => Text(schemes[position].design.name)))
}
