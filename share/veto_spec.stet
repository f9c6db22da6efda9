// The method in the brief's own terms, which veto.stet is proved to follow. None of this runs, and
// it calls none of the count's code.
import ./veto { Ballot, Round, Standing }

pub spec fn stock(standing: Standing, scheme: Int) -> Int {
  if 0 <= scheme < standing.stocks.size { standing.stocks[scheme].value() } else { 0 }
}

// Every scheme has 100 points, and nobody has spent anything.
pub spec fn is_equal_start(standing: Standing, scheme_count: Int) -> Bool {
  standing.stocks.size == scheme_count
    and standing.scale.value() == 1
    and standing.spent.value() == 0
    and every scheme in 0..scheme_count { stock(standing, scheme) == 100 }
}

// No scheme has lost more than it had.
pub spec fn is_sound(standing: Standing, scheme_count: Int) -> Bool {
  standing.stocks.size == scheme_count
    and standing.scale.value() > 0
    and standing.spent.value() >= 0
    and every scheme in 0..scheme_count { stock(standing, scheme) >= 0 }
}

// What's left, and the same amount for each household, add up to all that there was.
pub spec fn loses_nothing(standing: Standing, households: Int) -> Bool {
  standing.stocks.sum(left => left.value()) + households * standing.spent.value()
    == standing.stocks.size * 100 * standing.scale.value()
}

// The scheme survives, and everything that the household likes less has gone.
pub spec fn is_worst_survivor(standing: Standing, ballot: [Size], scheme: Int) -> Bool {
  stock(standing, scheme) > 0 and any place in 0..ballot.size {
    ballot[place] == scheme and every worse in 0..place { stock(standing, ballot[worse]) == 0 }
  }
}

// Each scheme loses what one household spends, times the households whose worst survivor it is,
// until one runs out. Both sides are multiplied by the two scales, in place of dividing by them.
pub spec fn is_fair_round(start: Standing, round: Round, ballots: [Ballot]) -> Bool {
  (old_scale, new_scale) = (start.scale.value(), round.end.scale.value())
  each_spends = round.end.spent.value() * old_scale - start.spent.value() * new_scale
  is_sound(round.end, start.stocks.size)
    and round.vetoes.size == start.stocks.size
    and every scheme in 0..start.stocks.size {
      round.vetoes[scheme] == ballots.count(ballot => is_worst_survivor(start, ballot, scheme))
    }
    and every scheme in 0..start.stocks.size {
      stock(start, scheme) * new_scale - stock(round.end, scheme) * old_scale
        == round.vetoes[scheme] * each_spends
    }
    and any scheme in 0..start.stocks.size {
      stock(start, scheme) > 0 and stock(round.end, scheme) == 0
    }
}

// How many households like this scheme least of all.
pub spec fn haters(ballots: [Ballot], scheme: Int) -> Int {
  ballots.count(ballot => ballot.size > 0 and ballot[0] == scheme)
}

// The scheme has lost at least what those households have spent.
pub spec fn is_worn_by(standing: Standing, scheme: Int, households: Int) -> Bool {
  stock(standing, scheme) + households * standing.spent.value() <= 100 * standing.scale.value()
}

pub spec fn has_survivor(standing: Standing, ballot: [Size]) -> Bool {
  any scheme in ballot { stock(standing, scheme) > 0 }
}

// The first scheme still had points at some moment when the second had none.
pub spec fn outlasts(rounds: [Round], first: Int, second: Int) -> Bool {
  any round in rounds {
    stock(round.end, first) > 0 and stock(round.end, second) == 0
  }
}

// How many of the first `scheme_count` schemes survive.
pub spec fn surviving(standing: Standing, scheme_count: Int) -> Int {
  claim result >= 0

  if scheme_count <= 0 { return 0 }
  surviving(standing, scheme_count - 1) + Int(stock(standing, scheme_count - 1) > 0)
}

// ## Lemmas

// If no scheme comes back and one runs out, fewer survive. That's why the count ends.
pub proof fn fewer_survive(start: Standing, end: Standing, scheme_count: Int) {
  require every scheme in 0..scheme_count { stock(start, scheme) > 0 or stock(end, scheme) == 0 }
  claim surviving(end, scheme_count) <= surviving(start, scheme_count)
  claim if any scheme in 0..scheme_count { stock(start, scheme) > 0 and stock(end, scheme) == 0 } {
    surviving(end, scheme_count) < surviving(start, scheme_count)
  }

  if scheme_count > 0 { fewer_survive(start, end, scheme_count - 1) }
}

// Those who like a scheme least stay on it for as long as it survives.
pub proof fn haters_keep_eating(start: Standing, round: Round, ballots: [Ballot], scheme: Int) {
  require is_sound(start, start.stocks.size) and is_fair_round(start, round, ballots)
  require round.end.spent.value() * start.scale.value()
    >= start.spent.value() * round.end.scale.value()
  claim if stock(start, scheme) > 0 and is_worn_by(start, scheme, haters(ballots, scheme)) {
    is_worn_by(round.end, scheme, haters(ballots, scheme))
  }

  households = haters(ballots, scheme)
  if stock(start, scheme) > 0 and is_worn_by(start, scheme, households) {
    (old_scale, new_scale) = (start.scale.value(), round.end.scale.value())
    each_spends = round.end.spent.value() * old_scale - start.spent.value() * new_scale
    mul_monotonic(households, round.vetoes[scheme], each_spends)
    mul_monotonic(
      stock(start, scheme) + households * start.spent.value(),
      100 * old_scale,
      new_scale,
    )
    scaling_keeps_order(
      stock(round.end, scheme) + households * round.end.spent.value(),
      100 * new_scale,
      old_scale,
    )
  }
}

// If the other schemes were eaten whole while this one had `left` to spare, few were eating it.
pub proof fn few_ate_the_last(
  eaters: Int,
  households: Int,
  schemes: Int,
  full: Int,
  left: Int,
  spent: Int,
) {
  require 0 <= eaters <= households and schemes >= 1 and full > 0 and left >= 0 and spent >= 0
  require left + households * spent == schemes * full and left + eaters * spent <= full
  claim eaters * schemes <= households

  mul_monotonic(left + eaters * spent, full, households)

  // Scale the total by the eaters too, compare the two, and divide by `full`.
  multiply_both_sides(left + households * spent, schemes * full, eaters)
  mul_monotonic(eaters, households, left)
  scaling_keeps_order(eaters * schemes, households, full)
}
