// The scheme, other than the winner, that lasted longest in the count. It's read off the tally, so
// nothing is saved for it and there's no second count.
import ./veto { Tally, standing_after }

// `is_tied` says that others lasted just as long, apart from the winner, so the tie order picked
// it.
pub data RunnerUp { scheme: Size, is_tied: Bool }

// A count goes on for just as long as two schemes survive. So all but the winner of those that
// began its last round ran out at the end of it.
pub fn RunnerUp.of(tally: Tally, tie_order: [Size]) -> RunnerUp {
  last_start = standing_after(tally.rounds, tally.rounds.size - 1, tie_order.size)
  rivals = tie_order.filter(scheme => scheme != tally.winner and last_start.survives(scheme))
  scheme = rivals.first() else panic("a vote has two schemes, and a round begins with two or more")
  RunnerUp { scheme, is_tied: rivals.size > 1 }
}
