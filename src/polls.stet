// How the office opens and runs a vote.
import calls { Seen }
import server/backend { After, Staff, Tx }
import ../share/scheme { Scheme, max_schemes, min_schemes }
import ../share/veto
import ./access
import ./state { State }
import ./vote { Details, Poll }
import ./vote_mail/schedule

const longest_vote = 24h * 366

// All that opening makes final. `households` has their names, as `roll.list` orders them.
pub data Terms { details: Details, schemes: List<Scheme>, households: List<Text> }

// Draws the tie order, and then opens voting.
export mutation open(
  _: Staff,
  id: Text,
  seen: Seen<Terms>,
  closes_at: Moment,
) -> After<Opening, ()> {
  After(Opening { vote_id: id, seen, closes_at, drawn: draw_order() })
}

// Draws from a hat that has every position that a vote could have. Leaving out those that this vote
// doesn't have keeps each order of the rest equally likely.
fn draw_order() -> List<Size> {
  var hat = veto.positions(max_schemes), drawn = List<Size>()
  while not hat.is_empty() { drawn.push(hat.remove(Random.below(hat.size))) }
  drawn
}

data Opening { vote_id: Text, seen: Seen<Terms>, closes_at: Moment, drawn: List<Size> }

Opening is backend.Change {
  fn save(self, staff: Staff, edit db: State, edit tx: Tx) {
    // The tie order is the draw, less the positions that have no scheme.
    claim if succeeds {
      db.votes.row(@vote_id) is some(opened)
        and opened.poll?.tie_order == @drawn.filter(position => position < opened.schemes.size)
    }

    var vote = access.draft(db, staff, @vote_id)
    households = db.households.all().under(@vote_id).values().map(listed => Text(listed.name))
    @seen.check_unchanged(Terms { details: vote.details, schemes: vote.schemes, households })
    if vote.schemes.size < min_schemes { fail calls.invalid("Add at least two schemes first.") }
    if db.households.count_under(@vote_id) == 0 { fail calls.invalid("Add the households first.") }
    check_closing_time(@closes_at, tx.now)

    tie_order = @drawn.filter(position => position < vote.schemes.size)

    // allow(slow-guard): This tests an order of at most 12 schemes, once for each vote.
    vote.poll = Poll { tie_order, opened_at: tx.now, closes_at: @closes_at }
    db.votes.put(@vote_id, vote)
    schedule.plan_reminder(edit db, @vote_id, @closes_at, tx.now)
  }
}

export mutation postpone(staff: Staff, edit db: State, edit tx: Tx, id: Text, closes_at: Moment) {
  poll = access.open_vote(db, staff, id, tx.now).poll else panic("an open vote has a poll")
  if closes_at <= poll.closes_at {
    fail calls.invalid("Choose a time after the current closing time.", field: "closes_at")
  }

  check_closing_time(closes_at, tx.now)
  move_closing(edit db, edit tx, id, closes_at)
}

pub fn move_closing(edit db: State, edit tx: Tx, id: Str, closes_at: Moment) {
  var vote = db.votes.get(id) else panic("its caller has just found it")
  poll = copy (vote.poll else panic("an open vote has a poll"))
  vote.poll = Poll { ..poll, closes_at }
  db.votes.put(id, vote)
  db.put_on_record(edit tx, id, :postponed(closes_at))
  schedule.plan_reminder(edit db, id, closes_at, tx.now)
}

fn check_closing_time(closes_at: Moment, now: Moment) {
  if closes_at <= now {
    fail calls.invalid("That time has already passed.", field: "closes_at")
  }

  if closes_at > now + longest_vote {
    fail calls.invalid("Choose a time within a year from now.", field: "closes_at")
  }
}
