// What each of `State.rules` means. Each function compares the data before a change with the data
// after it.
import ./state { State }
import ./vote { Vote }

pub fn terms_are_fixed(before: State, after: State) -> Bool {
  after.votes.all_changes(before.votes, (_, old_vote, new_vote) => match (old_vote, new_vote) {
    (some(earlier), some(later)) => keeps_terms(earlier, later)
    else => true
  })
}

fn keeps_terms(earlier: Vote, later: Vote) -> Bool {
  promised = earlier.poll else return true
  later.schemes == earlier.schemes
    and later.poll is some(poll)
    and poll.tie_order == promised.tie_order
    and poll.closes_at >= promised.closes_at
}
