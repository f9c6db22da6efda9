// What each of `State.rules` means. Each function compares the data before a change with the data
// after it.
import ./state { State }
import ./vote { Vote }

pub fn terms_are_fixed(before: State, after: State) -> Bool {
  after.votes.all_changes(before.votes, (_, old_vote, new_vote) => match (old_vote, new_vote) {
    (some(earlier), some(later)) => keeps_terms(earlier, later)
    else => true
  })
}

fn keeps_terms(earlier: Vote, later: Vote) -> Bool {
  promised = earlier.poll else return true
  later.schemes == earlier.schemes
    and later.poll is some(poll)
    and poll.tie_order == promised.tie_order
    and poll.closes_at >= promised.closes_at
}

pub fn residents_keep_the_door(before: State, after: State, user_id: Str) -> Bool {
  after.memberships.all_changes(before.memberships, (key, _, _) => {
    (person_id, vote_id) = key
    home = after.home_of(person_id, vote_id) else return true
    before.home_of(user_id, vote_id) == home
      or (person_id == user_id and before.people_in(home) == 0)
  })
}

// Someone who is only waiting may also give up.
pub fn no_stranger_evicts(before: State, after: State, user_id: Str) -> Bool {
  after.memberships.all_changes(before.memberships, (key, old_membership, _) => {
    (person_id, vote_id) = key
    earlier = old_membership else return true
    if person_id == user_id { return not earlier.is_let_in }
    before.home_of(user_id, vote_id) is some(home) and home.1 == earlier.household_id
  })
}

pub fn residents_rank_in_time(before: State, after: State, user_id: Str, now: Moment) -> Bool {
  after.rankings.all_changes(before.rankings, (key, _, new_ranking) => {
    saved = new_ranking else return true
    poll = before.votes.get(key.0)?.poll else return false
    saved.owner == key.1 and before.home_of(user_id, key.0) == key and now < poll.closes_at
  })
}
