// Whether an email that's owed should still go, and what it tells. This is asked as it's sent,
// which may be days after it was owed.
import server/members { Members }
import ../access
import ../roles { Role }
import ../state { State }
import ../vote { Vote }
import ./outbox { Owed }

pub type Closing = ahead(at: Moment) | past(at: Moment)

pub type News =
  | reminder(household: Text, closes_at: Moment)
  | reset(household: Text, closing: Closing)
  | result(winner: Text?, runner_up: Text?, ranked_count: Int, household_count: Int)

// An email is worded from this alone.
pub data Email { to: Text, vote_id: Text, building: Text, news: News }

pub fn email_for(db: State, accounts: Members, now: Moment, owed: Owed) -> Email? {
  account = try accounts.get(owed.person_id)
  if account.disabled { return none }
  vote = db.votes.get(owed.vote_id) else panic("a vote is never deleted")
  news: News = match owed.topic {
    :reminder => {
      home = try access.mailed_home(db, owed.person_id, account.role, owed.vote_id)
      :ahead(closes_at) = closing_of(vote, now) else return none
      if db.rankings.has(home) { return none }
      :reminder(db.households.get(home)?.name else panic("a member's household exists"), closes_at)
    }
    :reset(household) => :reset(household, closing_of(vote, now))
    :result => {
      _ = try access.mailed_home(db, owed.person_id, account.role, owed.vote_id)
      result_of(db, owed.vote_id, vote)
    }
  }

  Email { to: account.name, vote_id: owed.vote_id, building: vote.details.building, news }
}

fn closing_of(vote: Vote, now: Moment) -> Closing {
  at = vote.outcome?.closed_at else vote.poll?.closes_at else panic("a draft has no residents")
  if vote.takes_rankings(now) { :ahead(at) } else { :past(at) }
}

fn result_of(db: State, vote_id: Str, vote: Vote) -> News {
  outcome = vote.outcome else panic("a result is only owed once its vote has closed")
  winner = outcome.winner().map(position => Text(vote.schemes[position].design.name))
  runner_up = vote.runner_up().map(second => Text(vote.schemes[second.scheme].design.name))
  :result(winner, runner_up, outcome.tally.ballot_count, db.households.count_under(vote_id))
}

// ## What's proved of an email
// As claims of `email_for`, these would keep the proofs in privacy.stet from looking inside it.

// This doesn't ask access.stet, or a mistake there would change the rule along with the code.
spec fn is_willing_resident(db: State, accounts: Members, owed: Owed) -> Bool {
  accounts.get(owed.person_id) is some(account)
    and not account.disabled
    and account.role < Role.manager.rank()
    and db.memberships.row((owed.person_id, owed.vote_id))?.is_let_in == true
    and not db.unsubscribed.has(owed.person_id)
}

pub proof fn reaches_no_outsider(db: State, accounts: Members, now: Moment, owed: Owed) {
  claim if email_for(db, accounts, now, owed) is some(email) {
    accounts.get(owed.person_id) is some(account)
      and not account.disabled
      and email.to == account.name
      and email.vote_id == owed.vote_id
      and db.votes.row(owed.vote_id)?.details.building == email.building
      and (email.news is :reset(_, _) or is_willing_resident(db, accounts, owed))
  }
}

pub proof fn reminds_until_ranked_or_closed(db: State, accounts: Members, now: Moment, owed: Owed) {
  require owed.topic is :reminder
  claim if email_for(db, accounts, now, owed) returns email {
    if is_willing_resident(db, accounts, owed)
        and db.memberships.row((owed.person_id, owed.vote_id)) is some(own)
        and not db.rankings.has((owed.vote_id, own.household_id))
        and db.votes.row(owed.vote_id) is some(vote)
        and vote.outcome is none
        and vote.poll is some(poll)
        and now < poll.closes_at {
      email?.news is some(:reminder(household, closes_at))
        and db.households.row((owed.vote_id, own.household_id))?.name == household
        and closes_at == poll.closes_at
    } else {
      email is none
    }
  }
}

pub proof fn tells_the_counted_result(db: State, accounts: Members, now: Moment, owed: Owed) {
  require owed.topic is :result
  claim if email_for(db, accounts, now, owed) returns email {
    if is_willing_resident(db, accounts, owed) {
      db.votes.row(owed.vote_id) is some(vote)
        and vote.outcome?.tally is some(tally)
        and email?.news is some(:result(winner, runner_up, ranked_count, household_count))
        and ranked_count == tally.ballot_count
        and household_count == db.households.count_under(owed.vote_id)
        and if ranked_count == 0 {
          winner is none
        } else {
          winner == vote.schemes[tally.winner].design.name
        }
        and if vote.runner_up() is some(second) {
          runner_up == vote.schemes[second.scheme].design.name
        } else {
          runner_up is none
        }
    } else {
      email is none
    }
  }
}

pub proof fn always_tells_of_a_reset(db: State, accounts: Members, now: Moment, owed: Owed) {
  require owed.topic is :reset(_)
  claim if email_for(db, accounts, now, owed) returns email {
    (email?.news is some(:reset(_, _))) == (accounts.get(owed.person_id)?.disabled == false)
  }
}
