// How the office prepares a vote.
import server/backend { Staff, Tx }
import ./state { State }
import ./vote { Details, Vote }

export mutation create(_: Staff, edit db: State, edit tx: Tx, details: Details) -> Text {
  id = tx.new_id()
  db.votes.insert(id, Vote { details })
  id
}
