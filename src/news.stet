// Whether an email that's owed should still go, and what it tells. This is asked as it's sent, which
// may be days after it was owed.
import server/members { Members }
import ./access
import ./outbox { Owed }
import ./state { State }
import ./vote { Vote }

pub type Closing = ahead(at: Moment) | past(at: Moment)

pub type News =
  | reminder(household: Text, closes_at: Moment)
  | reset(household: Text, closing: Closing)
  | result(winner: Text?, ranked_count: Int, household_count: Int)

// An email is worded from this alone.
pub data Email { to: Text, vote_id: Text, building: Text, news: News }

pub fn email_for(db: State, accounts: Members, now: Moment, owed: Owed) -> Email? {
  account = try accounts.get(owed.person_id)
  if account.disabled { return none }
  vote = db.votes.get(owed.vote_id) else panic("a vote is never deleted")
  news: News = match owed.topic {
    :reminder => {
      home = try access.mailed_home(db, owed.person_id, account.role, owed.vote_id)
      :ahead(closes_at) = closing_of(vote, now) else return none
      if db.rankings.has(home) { return none }
      :reminder(db.households.get(home)?.name else panic("a member's household exists"), closes_at)
    }
    :reset(household) => :reset(household, closing_of(vote, now))
    :result => {
      _ = try access.mailed_home(db, owed.person_id, account.role, owed.vote_id)
      result_of(db, owed.vote_id, vote)
    }
  }

  Email { to: account.name, vote_id: owed.vote_id, building: vote.details.building, news }
}

fn closing_of(vote: Vote, now: Moment) -> Closing {
  at = vote.outcome?.closed_at else vote.poll?.closes_at else panic("a draft has no residents")
  if vote.takes_rankings(now) { :ahead(at) } else { :past(at) }
}

fn result_of(db: State, vote_id: Str, vote: Vote) -> News {
  outcome = vote.outcome else panic("a result is only owed once its vote has closed")
  winner = outcome.winner().map(position => Text(vote.schemes[position].design.name))
  :result(winner, outcome.tally.ballot_count, db.households.count_under(vote_id))
}
