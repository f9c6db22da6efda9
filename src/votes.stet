// What the office and a vote's residents can all read about it.
import server/backend { User }
import ../share/runner_up { RunnerUp }
import ../share/scheme { Scheme }
import ../share/turnout
import ./access
import ./grace
import ./record { Deed }
import ./state { State }
import ./vote { Details, Outcome, Poll, Stage, Vote }

pub data Overview {
  key id: Text,
  details: Details,
  schemes: List<Scheme>,
  stage: Stage,
  poll: Poll?,
  household_count: Int,
  ranked_count: Int,
  deed_count: Int,
  grace_ends_at: Moment?,  // while it's open
  closed_at: Moment?,
  winner: Size?,
  runner_up: RunnerUp?,
}

export query list(user: User, db: State) -> List<Overview> {
  access.vote_ids(db, user).map(id => {
    overview(db, id, db.votes.get(id) else panic("it has just been listed"))
  })
}

export query get(user: User, db: State, id: Text) -> Overview {
  overview(db, id, access.vote(db, user, id))
}

// This is none until the vote has closed, and for good if very few ranked.
export query full_outcome(user: User, db: State, id: Text) -> Outcome? {
  outcome = try access.vote(db, user, id).outcome
  if outcome.tally.ballot_count >= turnout.fewest_for_timeline { outcome } else { none }
}

export query deeds(user: User, db: State, id: Text) -> List<(Moment, Deed)> {
  _ = access.vote(db, user, id)
  db.record.all().under(id).values().map(entry => (entry.at, entry.deed))
}

fn overview(db: State, id: Str, vote: Vote) -> Overview {
  Overview {
    id,
    details: vote.details,
    schemes: vote.schemes,
    stage: vote.stage(),
    poll: vote.poll,
    household_count: db.households.count_under(id),
    ranked_count: db.rankings.count_under(id),
    deed_count: db.record.count_under(id),
    grace_ends_at: if vote.stage() is :open { grace.ends_at(db, id) } else { none },
    closed_at: vote.outcome?.closed_at,
    winner: vote.outcome?.winner(),
    runner_up: vote.runner_up(),
  }
}

// As a claim of `overview`, this would keep the proofs in privacy.stet from looking inside it.
pub proof fn overview_has_the_winner(db: State, id: Text, vote: Vote) {
  claim if vote.outcome?.tally is some(counted) and counted.ballot_count > 0 {
    overview(db, id, vote).winner == counted.winner
  } else {
    overview(db, id, vote).winner is none
  }
}

// The home screen, the result's page and the notice have the runner-up that the email has.
pub proof fn overview_has_the_runner_up(db: State, id: Text, vote: Vote) {
  claim overview(db, id, vote).runner_up == vote.runner_up()
}
