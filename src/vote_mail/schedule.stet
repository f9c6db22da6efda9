// When a vote writes to its residents. Their emails are queued in a change of its own, so that
// however many there are, they can't slow or undo the change that called for them.
import server/jobs
import server/rules
import server/saved_state { Tx }
import server/store
import ../state { database, State }
import ./outbox

const reminder_lead = 48h

// The next time that a vote writes to its residents, as it's saved in `State.mailings`. `nothing`
// is for an open vote that has had its reminder, or is too short for one.
pub type Mailing = reminder(at: Moment) | nothing | result(at: Moment)

pub data MailingIndexes { due: store.Due }

pub MailingIndexes is store.Indexes<Text, Mailing> {
  fn add_keys(edit self, _vote_id: Text, mailing: Mailing) {
    match mailing {
      :reminder(at) | :result(at) => @due.add(at)
      :nothing => {}
    }
  }
}

// Call this whenever a vote is given a closing time.
pub fn plan_reminder(edit db: State, vote_id: Str, closes_at: Moment, now: Moment) {
  // One that's already due still goes, and `queue` then plans the next.
  if db.mailings.get(vote_id) is some(:reminder(at)) and at <= now { return }
  db.mailings.put(vote_id, next_reminder(closes_at, now))
}

fn next_reminder(closes_at: Moment, now: Moment) -> Mailing {
  claim match result {
    :reminder(at) => at > now and closes_at - at == 48h
    :nothing => closes_at - now <= 48h
    :result(_) => false
  }

  if closes_at - now > reminder_lead { :reminder(closes_at - reminder_lead) } else { :nothing }
}

// This runs until the server stops. What fell due while it was down is queued as it starts.
pub fn queue_on_time() {
  database.change(rules.no_caller(), (db, _) => plan_for_older_votes(edit db))
  jobs.when_due(database, db => db.mailings.times(it => it.due), queue)
}

// An open vote only lacks a row if it was opened by a build that sent no reminders. Its reminder
// may be overdue.
fn plan_for_older_votes(edit db: State) {
  for vote_id in db.votes.all().keys() {
    if not db.mailings.has(vote_id)
        and db.votes.get(vote_id) is some(vote)
        and vote.outcome is none
        and vote.poll is some(poll) {
      db.mailings.put(vote_id, next_reminder(poll.closes_at, poll.opened_at))
    }
  }
}

fn queue(edit db: State, edit tx: Tx, vote_id: Str) {
  homes = db.households.all().under(vote_id).keys()
  match db.mailings.get(vote_id) {
    some(:reminder(_)) => {
      unranked = homes.filter(home => not db.rankings.has(home))
      outbox.add(edit tx, unranked.flat_map(home => db.residents_of(home)), vote_id, :reminder)
      poll = db.votes.get(vote_id)?.poll else panic("a draft has no reminder")
      db.mailings.put(vote_id, next_reminder(poll.closes_at, tx.now))
    }
    some(:result(_)) => {
      outbox.add(edit tx, homes.flat_map(home => db.residents_of(home)), vote_id, :result)
      db.mailings.remove(vote_id)
    }
    else => panic("nothing else falls due")
  }
}
