// What lets residents check that a vote is run fairly.
import locale
import ../../share/scheme { Scheme }
import ../../src/vote { Poll }
import ./facade { Chip }

pub view NoticeBoard(schemes: List<Scheme>, poll: Poll, children: view()) {
  <div class="columns">
    children()
    <section class="stack">
      <h2>"Tie order"</h2>
      <p class="muted">
        "This was drawn at random on {locale.moment_date(poll.opened_at)}, before anyone could vote. "
        "If the last schemes run out together, the earliest of them here wins."
      </p>
      <ol class="tie-order">
        for position in poll.tie_order { <li><Chip design={schemes[position].design}/></li> }
      </ol>
    </section>
  </div>
}
