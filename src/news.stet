// Whether an email that's owed should still go, and what it tells. This is asked as it's sent, which
// may be days after it was owed.
import server/members { Members }
import ./outbox { Owed }
import ./state { State }

pub type Closing = ahead(at: Moment) | past(at: Moment)

pub type News = reset(household: Text, closing: Closing)

// An email is worded from this alone.
pub data Email { to: Text, vote_id: Text, building: Text, news: News }

pub fn email_for(db: State, accounts: Members, now: Moment, owed: Owed) -> Email? {
  account = try accounts.get(owed.person_id)
  if account.disabled { return none }
  vote = db.votes.get(owed.vote_id) else panic("a vote is never deleted")
  poll = vote.poll else panic("nobody is written to about a draft")
  news: News = match owed.topic {
    :reset(household) => if vote.takes_rankings(now) {
      :reset(household, :ahead(poll.closes_at))
    } else {
      :reset(household, :past(vote.outcome?.closed_at else poll.closes_at))
    }
  }

  Email { to: account.name, vote_id: owed.vote_id, building: vote.details.building, news }
}
