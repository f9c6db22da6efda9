// What lets residents check that a vote is run fairly.
import locale
import ../../src/record { Deed }
import ../../src/vote { Poll }
import ../../src/votes { Overview }
import ./facade { Chip }

pub view TieOrderAndRecord(vote: Overview, poll: Poll, children: view()) {
  <div class="columns">
    children()
    <section class="stack">
      <h2>"Tie order"</h2>
      <p class="muted">
        "This was drawn at random on {locale.moment_date(poll.opened_at)}, before anyone could vote. "
        "If the last schemes run out together, the earliest of them here wins."
      </p>
      <ol class="tie-order">
        for position in poll.tie_order { <li><Chip design={vote.schemes[position].design}/></li> }
      </ol>
    </section>
    <Record vote={vote} poll={poll}/>
  </div>
}

view Record(vote: Overview, poll: Poll) {
  live deeds = Server.votes.deeds(vote.id)

  <section class="stack">
    <h2>"On the record"</h2>
    <ul class="list record">
      <Line at={poll.opened_at} text="Voting opened."/>
      for index, (at, deed) in @deeds else [] key index { <Line at={at} text={describe(deed)}/> }
      if vote.closed_at is some(at) {
        <Line
          at={at}
          text={
            if at < poll.closes_at {
              "The office closed voting early."
            } else {
              "Voting closed on time."
            }
          }
        />
      }
    </ul>
  </section>
}

view Line(at: Moment, text: Str) {
  <li><div><span>{text}</span> <small>{locale.date_time(at)}</small></div></li>
}

fn describe(deed: Deed) -> Text {
  match deed {
    :postponed(to) => "The office postponed closing to {locale.date_time(to)}."
    :added(household) => "The office added {household}."
    :reset(household) => "The office reset {household}, removing its people and any ranking."
    :disabled(household) => "The office disabled the account of someone in {household}."
    :enabled(household) => "The office restored the account of someone in {household}."
  }
}
