// Each account has one role, which is saved as its rank (`user.role`). Managers and admins are the
// office, which Stet calls staff: an export that takes `Staff` refuses everyone else.
import calls

pub type Role = resident | manager | admin

// These numbers are saved with each account, so they can't change.
pub table Role.rank(self) -> Int {
  :resident => 0
  :manager  => 1
  :admin    => 5
}

pub fn with_rank(rank: Int) -> Role {
  Role.all.filter(role => role.rank() <= rank).max_by(role => role.rank()) else :resident
}

pub fn check_at_least(rank: Int, least: Role) {
  if rank < least.rank() { fail calls.forbidden("You aren't allowed to do that.") }
}
