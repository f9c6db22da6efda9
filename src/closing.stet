// Closing a vote, on time or early, and counting it.
import calls { Seen }
import server/backend { Staff, Tx }
import server/jobs
import ../share/turnout
import ../share/veto
import ./access
import ./grace
import ./state { database, State }
import ./vote { Outcome }

// This runs until the server stops. It may be late, as after a restart, but rankings are refused by
// the clock and don't wait for it.
pub fn close_on_time() {
  jobs.when_due(database, db => db.votes.times(it => it.closes), close_if_due)
}

fn close_if_due(edit db: State, edit tx: Tx, id: Str) {
  if db.votes.get(id)?.poll is some(poll) and poll.closes_at <= tx.now {
    close(edit db, edit tx, id)
  }
}

// `seen` is the overview's `deed_count`. Whatever could leave more households without a ranking, or
// promise them longer, goes on the record. Rankings that are still coming in don't hold this up.
export mutation close_early(staff: Staff, edit db: State, edit tx: Tx, id: Text, seen: Seen<Int>) {
  _ = access.open_vote(db, staff, id, tx.now)
  grace.check_is_over(db, id, tx.now)
  seen.check_unchanged(db.record.count_under(id))
  if not turnout.allows_closing_early(db.rankings.count_under(id), db.households.count_under(id)) {
    fail calls.invalid("Voting can only close early once half of the households have ranked.")
  }

  close(edit db, edit tx, id)
}

pub fn close(edit db: State, edit tx: Tx, id: Str) {
  // What's saved is the count of the ballots, by the order that was drawn.
  claim if (old db).votes.row(id) is some(earlier)
      and earlier.outcome is none
      and earlier.poll is some(drawn) {
    db.votes.row(id)?.outcome is some(outcome)
      and identical(outcome.tally, veto.count(access.ballots(old db, id), drawn.tie_order))
  }

  // Its residents are due the result as it closes, and at no other time.
  claim if (old db).votes.row(id)?.stage() == some(:open) {
    db.mailings.row(id) == some(:result(tx.now))
  } else {
    db.mailings.row(id) == (old db).mailings.row(id)
  }

  var vote = db.votes.get(id) else return
  poll = copy (vote.poll else return)
  if vote.outcome is not none { return }
  tally = veto.count(access.ballots(db, id), poll.tie_order)
  vote.outcome = Outcome { closed_at: min(poll.closes_at, tx.now), tally }
  db.votes.put(id, vote)
  db.mailings.put(id, :result(tx.now))
}
