// Who may see and do what. Queries and mutations get their rows from these functions, and don't
// test the user themselves.
import calls
import server/backend { Staff, User }
import ./roles { Role }
import ./state { State }
import ./vote { Vote }

fn is_office(user: User) -> Bool { user.role >= Role.manager.rank() }

// The ids of the votes that the user may see, newest first.
pub fn vote_ids(db: State, user: User) -> List<Text> {
  if is_office(user) { db.votes.all().reversed().keys() } else { [] }
}

pub fn vote(db: State, user: User, id: Str) -> Vote {
  if is_office(user) and db.votes.get(id) is some(saved) { return saved }
  fail calls.not_found("That vote doesn't exist, or you aren't in one of its households.")
}

// ## The office
// Anyone in the office may manage any vote.

pub fn managed_vote(db: State, _: Staff, id: Str) -> Vote {
  db.votes.get(id) else fail calls.not_found("That vote has been deleted.")
}

// A vote whose schemes can still be changed.
pub fn draft(db: State, staff: Staff, id: Str) -> Vote {
  saved = managed_vote(db, staff, id)
  if saved.stage() is not :draft {
    fail calls.invalid("Voting has already opened, so that can't be changed.")
  }

  saved
}
