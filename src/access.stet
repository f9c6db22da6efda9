// Who may see and do what. Queries and mutations get their rows from these functions, and don't
// test the user themselves. Only who may change whose account is elsewhere, in people.stet.
import calls
import server/backend { Staff, Tx, User }
import server/private_rows
import ../share/veto { Ballot }
import ./household { HouseholdKey, Membership, Ranking }
import ./roles { Role }
import ./state { State }
import ./vote { Vote }

pub fn is_office(rank: Int) -> Bool { rank >= Role.manager.rank() }
pub fn is_admin(rank: Int) -> Bool { rank >= Role.admin.rank() }

fn may_see(db: State, user: User, vote_id: Str) -> Bool {
  is_office(user.role) or db.home_of(user.id, vote_id) is not none
}

// The same in the terms of NOTES.md, for the claims below. It calls neither function above, or a
// mistake there would change the rule along with the code.
spec fn is_entitled(db: State, user: User, vote_id: Str) -> Bool {
  user.role >= Role.manager.rank() or db.memberships.row((user.id, vote_id))?.is_let_in == true
}

fn no_such_vote() -> calls.CallError {
  calls.not_found("That vote doesn't exist, or you aren't in one of its households.")
}

// The ids of the votes that the user may see, newest first.
pub fn vote_ids(db: State, user: User) -> List<Text> {
  claim every id: Text {
    result.has(id) == (db.votes.has(id) and is_entitled(db, user, id))
  }

  // The proofs in privacy.stet can't follow a `filter` that reads `db`.
  marked = db.votes.all().keys().reversed().map(id => (id, may_see(db, user, id)))
  marked.filter(((_, is_visible)) => is_visible).map(((id, _)) => id)
}

pub fn vote(db: State, user: User, id: Str) -> Vote {
  claim succeeds == (db.votes.has(id) and is_entitled(db, user, id))
  claim if succeeds { db.votes.row(id) == result }

  if not may_see(db, user, id) { fail no_such_vote() }
  db.votes.get(id) else fail no_such_vote()
}

// ## Residents

// An office account has no household, even if it was once a resident's.
pub fn own_home(db: State, user_id: Str, rank: Int, vote_id: Str) -> HouseholdKey? {
  if is_office(rank) { none } else { db.home_of(user_id, vote_id) }
}

// The household for which someone gets reminders and the result.
pub fn mailed_home(db: State, user_id: Str, rank: Int, vote_id: Str) -> HouseholdKey? {
  if db.unsubscribed.has(user_id) { none } else { own_home(db, user_id, rank, vote_id) }
}

pub fn home(db: State, tx: Tx, vote_id: Str) -> HouseholdKey {
  own_home(db, tx.user_id, tx.role, vote_id) else fail no_such_vote()
}

pub fn own_ranking(db: State, user: User, vote_id: Str) -> Ranking? {
  claim if result is not none {
    db.home_of(user.id, vote_id) is some(own) and db.rankings.row(own)?.owner == own.1
  }

  // It's their own household's, just as it was saved, and the office never gets one.
  claim if user.role < Role.manager.rank()
      and db.home_of(user.id, vote_id) is some(own)
      and db.rankings.row(own) is some(stored) {
    result == stored.read(private_rows.read_as(own.1))
  } else {
    result is none
  }

  key = try own_home(db, user.id, user.role, vote_id)
  stored = try db.rankings.get(key)
  copy try stored.read(private_rows.read_as(key.1))
}

// Someone else who is in the user's household, or is waiting to be.
pub fn housemate(db: State, tx: Tx, vote_id: Str, person_id: Str) -> Membership {
  (_, household_id) = home(db, tx, vote_id)
  if person_id != tx.user_id
      and db.memberships.get((person_id, vote_id)) is some(membership)
      and membership.household_id == household_id {
    return membership
  }

  fail calls.not_found("That person is no longer in your household, or asking to be.")
}

// Someone whom the user may let in. Their account may have changed while they waited.
pub fn newcomer(db: State, tx: Tx, vote_id: Str, person_id: Str) -> Membership {
  membership = housemate(db, tx, vote_id, person_id)
  if tx.members.get(person_id) is some(account) {
    if account.disabled {
      fail calls.invalid("The office has disabled their account, so they can't be let in.")
    }

    if is_office(account.role) {
      fail calls.invalid("They now have an office account, which can't join a household.")
    }
  }

  membership
}

// The household that someone with this rank and this code may ask to join.
pub fn household_with_code(db: State, rank: Int, code: Str) -> HouseholdKey {
  if is_office(rank) {
    fail calls.forbidden("An office account can't join a household. Use a personal one.")
  }

  (key, _) = db.households.find(it => it.code, code)
    else fail calls.invalid("We don't know that code. Check it against your letter.", field: "code")
  if db.votes.get(key.0)?.poll is none {
    fail calls.invalid("Voting hasn't opened yet. Keep your letter, and try again later.")
  }

  key
}

// ## The office
// Anyone in the office may manage any vote.

pub fn managed_vote(db: State, _: Staff, id: Str) -> Vote {
  db.votes.get(id) else fail calls.not_found("That vote has been deleted.")
}

// A vote whose schemes can still be changed.
pub fn draft(db: State, staff: Staff, id: Str) -> Vote {
  saved = managed_vote(db, staff, id)
  if saved.stage() is not :draft {
    fail calls.invalid("Voting has already opened, so that can't be changed.")
  }

  saved
}

pub fn open_vote(db: State, staff: Staff, id: Str, now: Moment) -> Vote {
  saved = managed_vote(db, staff, id)
  if saved.stage() is :draft { fail calls.invalid("Voting hasn't opened yet.") }
  if not saved.takes_rankings(now) { fail calls.invalid("Voting has already closed.") }
  saved
}

// ## The count

// This reads every household's ranking, so a claim in main.stet keeps it from any query.
pub fn ballots(db: State, vote_id: Str) -> List<Ballot> {
  // There's one for each household that ranked, just as it was saved.
  spec ranked = ranked_households(db, vote_id)
  claim result.size == ranked.size
  claim every at, key in ranked {
    db.rankings.row(key) is some(stored)
      and stored.read(private_rows.read_as(stored.owner))?.worst_first == result[at]
  }

  ranked_households(db, vote_id).map(key => {
    stored = db.rankings.get(key) else panic("it has just been listed")
    stored.read(private_rows.read_as(stored.owner))?.worst_first else panic("its owner can read it")
  })
}

fn ranked_households(db: State, vote_id: Str) -> List<HouseholdKey> {
  claim every key: HouseholdKey {
    result.has(key) == (key.0 == vote_id and db.rankings.has(key))
  }

  claim every later in 0..result.size {
    every at in 0..later { result[at] != result[later] }
  }

  db.rankings.all().under(vote_id).keys()
}
