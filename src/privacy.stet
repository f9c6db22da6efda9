// Proves that a query or an email gives away no ranking, small count or household's code. Nothing
// calls this code. Each function asks, changes the secret, asks again, and compares the replies and
// the refusals.
import calls { CallError }
import error
import server/backend { Now, Staff, User }
import server/members { Members }
import server/private_rows { Private }
import ../share/runner_up { RunnerUp }
import ../share/veto { Tally }
import ./account
import ./homes { Home, Request }
import ./household { Household, HouseholdKey, Ranking }
import ./letters { Letter }
import ./people
import ./rankings { OwnRanking }
import ./record { Deed }
import ./roles { Role }
import ./roll { Entry }
import ./state { State }
import ./vote { Outcome, Vote }
import ./vote_mail/contents
import ./vote_mail/outbox { Owed }
import ./votes { Overview }

type Answer<T> = replied(T) | refused(CallError) | failed(error.Error)

fn answer<T>(ask: fn() -> T fails CallError | error.Error) -> Answer<T> {
  reply = ask() catch failure {
    return match failure {
      CallError(refusal) => :refused(refusal)
      error.Error(fault) => :failed(fault)
    }
  }

  :replied(reply)
}

// What a user is told by each query. privacy.tests fails until a new one is asked in this file.
data Answers {
  name: Answer<Text>,
  is_staff: Answer<Bool>,
  is_admin: Answer<Bool>,
  wants_emails: Answer<Bool>,
  list: Answer<List<Overview>>,
  requests: Answer<List<Request>>,
  overview: Answer<Overview>,
  outcome: Answer<Outcome?>,
  deeds: Answer<List<(Moment, Deed)>>,
  home: Answer<Home?>,
  ranking: Answer<OwnRanking?>,
}

fn answers(user: User, db: State, id: Text) -> Answers {
  Answers {
    name: answer(() => account.my_name(user, db)),
    is_staff: answer(() => account.is_staff(user)),
    is_admin: answer(() => account.is_admin(user)),
    wants_emails: answer(() => account.wants_emails(user, db)),
    list: answer(() => votes.list(user, db)),
    requests: answer(() => homes.my_requests(user, db)),
    overview: answer(() => votes.get(user, db, id)),
    outcome: answer(() => votes.full_outcome(user, db, id)),
    deeds: answer(() => votes.deeds(user, db, id)),
    home: answer(() => homes.mine(user, db, id)),
    ranking: answer(() => rankings.mine(user, db, id)),
  }
}

// The same for the queries that are only for the office.
data OfficeAnswers {
  roll: Answer<List<Entry>>,
  voting_in: Answer<List<Text>>,
  letters: Answer<List<Letter>>,
}

fn office_answers(staff: Staff, now: Now, db: State, id: Text) -> OfficeAnswers {
  OfficeAnswers {
    roll: answer(() => roll.list(staff, db, id)),
    voting_in: answer(() => people.voting_in(staff, now, db, id)),
    letters: answer(() => letters.list(staff, now, db, id)),
  }
}

// How a household ranked makes no difference to anyone but its residents. That it ranked isn't
// secret.
pub fn ranking_changes_no_reply(
  edit db: State,
  user: User,
  asked_id: Text,
  home: HouseholdKey,
  other: Ranking,
) -> ProofOnly<Bool> fails nothing {
  claim result

  // This doesn't ask access.stet, or a mistake there would change the rule along with the code.
  is_resident = user.role < Role.manager.rank()
    and db.memberships.get((user.id, home.0)) is some(membership)
    and membership.is_let_in
    and membership.household_id == home.1
  if is_resident or not db.rankings.has(home) { return proof_only(true) }

  before = answers(user, db, asked_id)
  db.rankings.put(home, Private(home.1, other))
  after = answers(user, db, asked_id)
  proof_only(identical(before, after))
}

// Nor does it to the office's own queries.
pub fn ranking_changes_no_office_reply(
  edit db: State,
  staff: Staff,
  now: Now,
  asked_id: Text,
  home: HouseholdKey,
  other: Ranking,
) -> ProofOnly<Bool> fails nothing {
  claim result

  if not db.rankings.has(home) { return proof_only(true) }
  before = office_answers(staff, now, db, asked_id)
  db.rankings.put(home, Private(home.1, other))
  after = office_answers(staff, now, db, asked_id)
  proof_only(identical(before, after))
}

// With fewer than three rankings, any other count that has the same winner and turnout gives
// everyone the same replies. With none, so does any other winner, so no query can name one.
pub fn small_count_changes_no_reply(
  edit db: State,
  user: User,
  staff: Staff,
  now: Now,
  asked_id: Text,
  vote_id: Text,
  other: Tally,
) -> ProofOnly<Bool> fails nothing {
  claim result

  vote = db.votes.get(vote_id) else return proof_only(true)
  outcome = vote.outcome else return proof_only(true)
  Tally { ballot_count, winner, .. } = outcome.tally
  if ballot_count >= 3 or other.ballot_count != ballot_count { return proof_only(true) }
  if ballot_count > 0 and other.winner != winner { return proof_only(true) }

  before = (answers(user, db, asked_id), office_answers(staff, now, db, asked_id))
  spec second = vote.runner_up()
  recounted = Vote { ..vote, outcome: Outcome { ..outcome, tally: other } }
  prove identical(recounted.runner_up(), second)
  db.votes.put(vote_id, recounted)
  proof lists_same_votes(old db, db)
  after = (answers(user, db, asked_id), office_answers(staff, now, db, asked_id))
  proof_only(identical(before, after))
}

// A proof doesn't see by itself that a walk finds the same keys in a table that has changed.
proof fn lists_same_votes(was: State, db: State) {
  require every id: Text { was.votes.has(id) == db.votes.has(id) }
  claim identical(was.votes.all().keys(), db.votes.all().keys())

  (old_ids, new_ids) = (was.votes.all().keys(), db.votes.all().keys())
  prove every id in old_ids { db.votes.has(id) and new_ids.has(id) }
  prove every id in new_ids { was.votes.has(id) and old_ids.has(id) }
  same_members_sorted(old_ids, new_ids, (a, b) => a < b)
}

// Only the office is told a household's code.
pub fn code_changes_no_reply(
  edit db: State,
  user: User,
  asked_id: Text,
  home: HouseholdKey,
  other_code: Text,
) -> ProofOnly<Bool> fails nothing {
  claim result

  household = db.households.get(home) else return proof_only(true)
  before = answers(user, db, asked_id)
  db.households.put(home, Household { ..household, code: other_code })
  after = answers(user, db, asked_id)
  proof_only(identical(before, after))
}

// No ranking or code makes a difference to anyone's email, even their own household's. Nor does
// anything in a count but its turnout, its winner if anyone ranked, and its runner-up if three did.
pub fn secrets_change_no_email(
  edit db: State,
  accounts: Members,
  now: Moment,
  owed: Owed,
  home: HouseholdKey,
  other_ranking: Ranking,
  other_code: Text,
  other_tally: Tally,
) -> ProofOnly<Bool> fails nothing {
  claim result

  before = contents.email_for(db, accounts, now, owed)
  if db.rankings.has(home) { db.rankings.put(home, Private(home.1, other_ranking)) }
  if db.households.get(home) is some(household) {
    db.households.put(home, Household { ..household, code: other_code })
  }

  if db.votes.get(home.0) is some(vote)
      and vote.outcome is some(outcome)
      and vote.poll is some(poll)
      and other_tally.ballot_count == outcome.tally.ballot_count
      and (other_tally.winner == outcome.tally.winner or other_tally.ballot_count == 0)
      and (other_tally.ballot_count < 3
        or RunnerUp.of(other_tally, poll.tie_order)?.scheme
          == RunnerUp.of(outcome.tally, poll.tie_order)?.scheme) {
    db.votes.put(home.0, Vote { ..vote, outcome: Outcome { ..outcome, tally: other_tally } })
  }

  after = contents.email_for(db, accounts, now, owed)
  proof_only(identical(before, after))
}
