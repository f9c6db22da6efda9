// A vote's stage, closing time and turnout, for the home screen and the vote's own.
import locale
import widgets/relative_time { RelativeTime }
import ../../share/turnout
import ../../src/votes { Overview }

pub view StatusLine(vote: Overview) {
  <p class="status-line">
    if vote.closed_at is some(at) {
      <span class="badge">"Closed"</span>
      <span>{locale.date_time(at)}</span>
    } else if vote.poll is some(poll) {
      <span class="badge success">"Open"</span>
      <span>
        "Closes {locale.date_time(poll.closes_at)} (" <RelativeTime at={poll.closes_at}/> ")"
      </span>
    } else {
      <span class="badge warning">"Draft"</span>
      <span>"Only the office can see this."</span>
    }
    if vote.stage is not :draft {
      <span class="turnout">{turnout.in_words(vote.ranked_count, vote.household_count)}</span>
    }
  </p>
}
