// A vote's result on one sheet, for the stairwell or the painter. It leaves out the office's
// message and the schemes' descriptions, which could name someone.
import ../../share/scheme { Scheme }
import ../../share/turnout
import ../../share/veto { Tally }
import ../../src/votes { Overview }
import ./facade { Facade, Swatches }
import ./paper { Desk, PrintBar, Sheet }
import ./runner_up_panel { RunnerUpPanel }
import ./timeline

view NoticeScreen(id: Text) at "/votes/{id}/notice" in Desk {
  live vote = await Server.votes.get(id)
  live outcome = await Server.votes.full_outcome(id)

  <title>"Notice for {@vote.details.building}"</title>
  <PrintBar title="Notice" back="/votes/{id}" is_empty={@vote.closed_at is none}/>
  if @vote.closed_at is some(closed_at) {
    <NoticeSheet vote={@vote} closed_at={closed_at} tally={@outcome?.tally}/>
  } else {
    <p class="empty">"There's no notice until voting has closed."</p>
  }
}

// `tally` is none if too few ranked for it to be shown.
view NoticeSheet(vote: Overview, closed_at: Moment, tally: Tally?) {
  <Sheet>
    <h2>{vote.details.building}</h2>
    if vote.winner is some(position) {
      winner = vote.schemes[position].design
      <p>"The block will be painted in " <strong class="chosen">{winner.name}</strong></p>
      <div class="paintwork" class.compact={has_long_list(vote.schemes)}>
        <Facade paints={winner.paints}/><Swatches paints={winner.paints}/>
      </div>
    } else {
      <p class="chosen">{turnout.nobody_ranked}</p>
    }
    <RunnerUpPanel class="runner-up" vote={vote}/>
    <p class="turnout">
      "{turnout.in_words(vote.ranked_count, vote.household_count)}. "
      "Voting closed on {paper.written(closed_at)}."
    </p>
    if tally is some(counted) { <RunningOut schemes={vote.schemes} tally={counted}/> }
  </Sheet>
}

fn has_long_list(schemes: [Scheme]) -> Bool { schemes.size > 6 }

view RunningOut(schemes: List<Scheme>, tally: Tally) {
  <h3>"The order in which the schemes ran out"</h3>
  <ol class="running-out" class.many={has_long_list(schemes)}>
    for index, elimination in timeline.eliminations(tally) key index {
      <li>{timeline.ran_out(schemes, elimination)}</li>
    }
  </ol>
  <p class="tie">
    if tally.finalists.size > 1 {
      "The last schemes ran out together, so the tie order, drawn before voting opened, decided which won."
    } else {
      "The winner outlasted the rest, so the tie order didn't decide which scheme won."
    }
  </p>
}
