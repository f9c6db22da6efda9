// When a vote writes to its residents. Their emails are queued in a change of its own, so that
// however many there are, they can't slow or undo the change that called for them.
import server/jobs
import server/saved_state { Tx }
import ./outbox
import ./state { database, State }

// This runs until the server stops. What fell due while it was down is queued as it starts.
pub fn queue_on_time() {
  jobs.when_due(database, db => db.mailings.times(it => it.due), queue)
}

fn queue(edit db: State, edit tx: Tx, vote_id: Str) {
  homes = db.households.all().under(vote_id).keys()
  match db.mailings.get(vote_id) else panic("a row that's due is there") {
    :result(_) => {
      outbox.add(edit tx, homes.flat_map(home => db.residents_of(home)), vote_id, :result)
      db.mailings.remove(vote_id)
    }
  }
}
