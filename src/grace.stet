// The time that a household is given to rank, after the office has done something to it.
import calls
import time
import server/backend { Tx }
import ../share/grace_period
import ./polls
import ./record { RecordEntry }
import ./state { State }
import ./vote { Poll, Vote }

const length = 1h * grace_period.hours

// Call this once the act is on the record, so that any postponement comes after it.
pub fn begin(edit db: State, edit tx: Tx, vote_id: Str) {
  // The closing time moves no further than it has to.
  claim if (old db).votes.row(vote_id)?.poll is some(poll) {
    db.votes.row(vote_id)?.poll?.closes_at == max(poll.closes_at, tx.now + 72h)
  }

  poll = db.votes.get(vote_id)?.poll else panic("an open vote has a poll")
  if poll.closes_at < tx.now + length {
    polls.move_closing(edit db, edit tx, vote_id, tx.now + length)
  }
}

// This is none if the office has done nothing to the vote's households. The clock may have been put
// back, so the last entry needn't be the latest.
pub fn ends_at(db: State, vote_id: Str) -> Moment? {
  acts = db.record.all().under(vote_id).values().filter(entry => entry.deed is not :postponed(_))
  acts.map(entry => entry.at + length).max()
}

pub fn check_is_over(db: State, vote_id: Str, now: Moment) {
  if ends_at(db, vote_id) is some(end) and now < end {
    fail calls.invalid(
      "Households get {grace_period.hours} hours to rank after a change. Voting can't close early until {in_words(end)}."
    )
  }
}

// The server doesn't know the manager's time zone. The page gives their own time too.
fn in_words(moment: Moment) -> Text {
  (date, clock) = (time.date(moment), time.time_of_day(moment))
  digits = [Int(clock.hour), clock.minute, clock.second].map(number => number.zero_pad(2)).join(":")
  "{date.day} {time.month_names[date.month - 1]} {date.year} at {digits} UTC"
}

// For a loop that calls `begin`. Each vote with a new entry has its 72 hours, and all that has
// happened to any vote is a move to the end of those, which is on the record.
pub spec fn has_given_time(db: State, was: State, now: Moment) -> Bool {
  every key: (Text, Text) {
    if was.record.row(key) is none and db.record.row(key) is some(entry) {
      entry.at == now and db.votes.row(key.0)?.poll is some(poll) and now + 72h <= poll.closes_at
    }
  }
    and every id: Text {
      db.votes.row(id) == was.votes.row(id) or is_moved(db, was, id, now)
    }
}

spec fn is_moved(db: State, was: State, id: Str, now: Moment) -> Bool {
  was.votes.row(id) is some(vote)
    and vote.takes_rankings(now)
    and vote.poll is some(poll)
    and poll.closes_at < now + 72h
    and db.votes.row(id) == Vote { ..vote, poll: Poll { ..poll, closes_at: now + 72h } }
    and any entry_id: Text {
      was.record.row((id, entry_id)) is none
        and db.record.row((id, entry_id)) == RecordEntry { at: now, deed: :postponed(now + 72h) }
    }
}
