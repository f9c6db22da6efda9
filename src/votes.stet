// What the office and a vote's residents can all read about it.
import server/backend { User }
import ./access
import ./state { State }
import ./vote { Details }

pub data Overview { key id: Text, details: Details }

export query list(user: User, db: State) -> List<Overview> {
  access.vote_ids(db, user).map(id => Overview { id, details: access.vote(db, user, id).details })
}
