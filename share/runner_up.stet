// The scheme, other than the winner, that lasted longest in the count. It's read off the tally, so
// nothing is saved for it and there's no second count.
import ./veto { Ballot, Tally, is_order, standing_after }
import ./veto_spec { outlasts, stock }

// `is_tied` says that others lasted just as long, apart from the winner, so the tie order picked
// it.
pub data RunnerUp { scheme: Size, is_tied: Bool }

// A count goes on for just as long as two schemes survive. So all but the winner of those that
// began its last round ran out at the end of it.
pub fn RunnerUp.of(tally: Tally, tie_order: [Size]) -> RunnerUp? {
  last_start = standing_after(tally.rounds, tally.rounds.size - 1, tie_order.size)
  rivals = tie_order.filter(scheme => scheme != tally.winner and last_start.survives(scheme))
  scheme = try rivals.first()
  RunnerUp { scheme, is_tied: rivals.any(rival => rival != scheme) }
}

// ## What's proved of it

// The rule, which looks at every round.
pub spec fn is_runner_up(second: RunnerUp, tally: Tally, tie_order: [Size]) -> Bool {
  (rounds, winner, scheme) = (tally.rounds, tally.winner, second.scheme)
  scheme != winner
    and every other in tie_order { other == winner or not outlasts(rounds, other, scheme) }
    and tie_order.first_where(other => other != winner and not outlasts(rounds, scheme, other))
      == scheme
    and second.is_tied == any other in tie_order {
      other != winner and other != scheme and not outlasts(rounds, scheme, other)
    }
}

// Every count that has a winner and another scheme has a runner-up, which keeps to the rule.
pub proof fn lasted_longest(ballots: [Ballot], tie_order: [Size]) {
  require tie_order.size > 1 and is_order(tie_order, tie_order.size)
  require ballots.size > 0 and every ballot in ballots { is_order(ballot, tie_order.size) }
  claim if veto.count(ballots, tie_order) returns tally
      and RunnerUp.of(tally, tie_order) returns found {
    found is some(second) and is_runner_up(second, tally, tie_order)
  }

  if veto.count(ballots, tie_order) returns tally and RunnerUp.of(tally, tie_order) returns _ {
    last_round_decides(tally, tie_order)
  }
}

proof fn last_round_decides(tally: Tally, tie_order: [Size]) {
  spec (rounds, scheme_count) = (tally.rounds, tie_order.size)

  require standing_after(rounds, rounds.size - 1, scheme_count) returns _
  require is_order(tie_order, scheme_count) and veto.ends_on_a_contest(rounds, scheme_count)
  require every scheme in 0..scheme_count {
    scheme == tally.winner or stock(standing_after(rounds, rounds.size, scheme_count), scheme) == 0
  }

  claim RunnerUp.of(tally, tie_order) is some(second) and is_runner_up(second, tally, tie_order)

  last_start = standing_after(rounds, rounds.size - 1, scheme_count)
  prove every one in tie_order {
    every other in tie_order {
      if one != tally.winner and other != tally.winner and stock(last_start, one) > 0 {
        not outlasts(rounds, other, one)
          and outlasts(rounds, one, other) == (stock(last_start, other) == 0)
      }
    }
  }
}
