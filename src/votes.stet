// What the office and a vote's residents can all read about it.
import server/backend { User }
import ../share/scheme { Scheme }
import ./access
import ./state { State }
import ./vote { Details, Poll, Stage }

pub data Overview {
  key id: Text,
  details: Details,
  schemes: List<Scheme>,
  stage: Stage,
  poll: Poll?,
  household_count: Int,
  ranked_count: Int,
}

export query list(user: User, db: State) -> List<Overview> {
  access.vote_ids(db, user).map(id => overview(db, user, id))
}

export query get(user: User, db: State, id: Text) -> Overview { overview(db, user, id) }

fn overview(db: State, user: User, id: Str) -> Overview {
  vote = access.vote(db, user, id)
  Overview {
    id,
    details: vote.details,
    schemes: vote.schemes,
    stage: vote.stage(),
    poll: vote.poll,
    household_count: db.households.count_under(id),
    ranked_count: db.rankings.count_under(id),
  }
}
