// The count. Every household wears away the surviving scheme that it likes least, all at the same
// rate, until one is left. Nothing changes course until a scheme runs out, so the count jumps from
// one such moment to the next, and each jump is a round.
//
// A scheme is known here by its position in the vote's list.
import big { Integer }
import ./veto_spec {
  has_survivor, haters, is_worn_by, is_equal_start, is_fair_round, is_sound, is_worst_survivor,
  loses_nothing, stock,
}

// The points of support that each scheme starts with.
pub const full_stock = 100

// One household's schemes, from worst to best.
pub type Ballot = List<Size>

// How things stand at one moment. `spent` is the veto that each household has used so far. Amounts
// are counted in parts of a point, `scale` of which make a whole one. Each round cuts the parts as
// finely as it needs to, so nothing is ever divided or rounded.
pub data Standing { scale: Integer, spent: Integer, stocks: List<Integer> }

// `vetoes` has the number of households that were wearing away each scheme.
pub data Round { vetoes: List<Size>, end: Standing }

// `finalists` has the last survivor, or all those that tied for that.
pub data Tally { ballot_count: Size, rounds: List<Round>, finalists: List<Size>, winner: Size }

// Whether `order` lists each of the schemes exactly once.
pub fn is_order(order: [Size], scheme_count: Size) -> Bool {
  // The rules and the code both call this. A list of that size that has them all has none twice.
  claim result
    == (order.size == scheme_count
      and every scheme in order { scheme < scheme_count }
      and every scheme: Size { scheme >= scheme_count or order.has(scheme) })

  order.size == scheme_count
    and order.all(scheme => scheme < scheme_count)
    and positions(scheme_count).all(scheme => order.has(scheme))
}

pub fn positions(scheme_count: Size) -> List<Size> { List.filled_by(scheme_count, at => Size(at)) }

pub fn Standing.at_start(scheme_count: Size) -> Standing {
  claim is_equal_start(result, scheme_count)
  claim loses_nothing(result, 0)

  Standing {
    scale: Integer.from_int(1),
    spent: Integer.from_int(0),
    stocks: List.filled(scheme_count, Integer.from_int(full_stock)),
  }
}

pub fn Standing.survives(self, scheme: Size) -> Bool {
  scheme < @stocks.size and not @stocks[scheme].is_zero()
}

pub fn Standing.survivors(self) -> List<Size> {
  claim every scheme: Size { result.has(scheme) == (stock(self, scheme) != 0) }
  claim every later in 1..result.size { result[later - 1] < result[later] }

  positions(@stocks.size).filter(scheme => @survives(scheme))
}

// The scheme that a household is wearing away.
pub fn Standing.target(self, ballot: [Size]) -> Size? {
  claim if is_sound(self, @stocks.size) {
    every scheme: Size {
      (result == scheme) == is_worst_survivor(self, ballot, scheme)
    }
  }

  ballot.first_where(scheme => @survives(scheme))
}

// How things stand once the first `played` rounds are over.
pub fn standing_after(rounds: [Round], played: Int, scheme_count: Size) -> Standing {
  if 1 <= played <= rounds.size { rounds[played - 1].end } else { Standing.at_start(scheme_count) }
}

spec fn are_finalists(finalists: [Size], rounds: [Round], scheme_count: Size) -> Bool {
  last = standing_after(rounds, rounds.size, scheme_count)
  is_tie = every scheme in 0..scheme_count { stock(last, scheme) == 0 }
  decisive = if is_tie { standing_after(rounds, rounds.size - 1, scheme_count) } else { last }
  every scheme: Size { finalists.has(scheme) == (stock(decisive, scheme) > 0) }
}

// Each scheme that survives in `standing` had points left after each of the first `played` rounds.
pub spec fn have_lasted(standing: Standing, rounds: [Round], played: Int) -> Bool {
  opaque

  every at, round in rounds {
    every scheme: Size {
      at >= played or stock(standing, scheme) == 0 or stock(round.end, scheme) > 0
    }
  }
}

// Two or more schemes began the last round, and none of them had run out before.
pub spec fn ends_on_a_contest(rounds: [Round], scheme_count: Size) -> Bool {
  opaque

  last_start = standing_after(rounds, rounds.size - 1, scheme_count)
  rounds.size > 0
    and is_sound(last_start, scheme_count)
    and have_lasted(last_start, rounds, rounds.size - 1)
    and any one: Size {
      stock(last_start, one) > 0
        and any other: Size { other != one and stock(last_start, other) > 0 }
    }
}

// What the count knows of those two once it has added a round, which `one` and `other` began.
proof fn adds_a_contest(
  earlier: [Round],
  rounds: [Round],
  start: Standing,
  one: Size,
  other: Size,
) {
  spec scheme_count = start.stocks.size

  require rounds.size == earlier.size + 1
    and every at, round in earlier { identical(rounds[at], round) }

  spec end = rounds[earlier.size].end

  require identical(start, standing_after(rounds, earlier.size, scheme_count))
  require is_sound(start, scheme_count) and is_sound(end, scheme_count)
  require have_lasted(start, earlier, earlier.size)
  require every scheme in 0..scheme_count { stock(start, scheme) > 0 or stock(end, scheme) == 0 }
  require one != other and stock(start, one) > 0 and stock(start, other) > 0

  claim have_lasted(end, rounds, rounds.size) and ends_on_a_contest(rounds, scheme_count)
}

pub fn count(ballots: [Ballot], tie_order: [Size]) -> Tally {
  require tie_order.size > 0 and is_order(tie_order, tie_order.size)
  require every ballot in ballots { is_order(ballot, tie_order.size) }
  spec scheme_count = tie_order.size

  // Otherwise a vote could be left open for good.
  claim terminates
  claim never panics

  // The rounds follow the method from an equal start, and lose no fraction.
  claim every at, round in result.rounds {
    is_fair_round(standing_after(result.rounds, at, scheme_count), round, ballots)
      and loses_nothing(round.end, ballots.size)
  }

  // They go on until no other scheme is left. The finalists are what survives at the end, or if
  // nothing does, what survived until the last round.
  claim every scheme in 0..scheme_count {
    ballots.is_empty()
      or scheme == result.winner
      or stock(standing_after(result.rounds, result.rounds.size, scheme_count), scheme) == 0
  }

  claim are_finalists(result.finalists, result.rounds, scheme_count)

  // The last round is one that was needed, which is how the runner-up is found.
  claim ballots.is_empty() or scheme_count == 1 or ends_on_a_contest(result.rounds, scheme_count)

  // Residents are told how many households took part.
  claim result.ballot_count == ballots.size

  // The winner is the finalist that was drawn earliest.
  claim tie_order.first_where(scheme => result.finalists.has(scheme)) == result.winner

  // Of five schemes, one that more than a fifth of the households like least never wins, and so on.
  claim haters(ballots, result.winner) * scheme_count <= ballots.size

  var standing = Standing.at_start(tie_order.size), rounds = List<Round>()
  var finalists = standing.survivors()
  while finalists.size > 1 and not ballots.is_empty() {
    decreases veto_spec.surviving(standing, scheme_count)
    invariant identical(standing, standing_after(rounds, rounds.size, scheme_count))
    invariant is_sound(standing, scheme_count) and loses_nothing(standing, ballots.size)
    invariant every scheme: Size { finalists.has(scheme) == (stock(standing, scheme) > 0) }
    invariant finalists.size > 0
    invariant finalists.size < 2 or finalists[0] != finalists[1]
    invariant have_lasted(standing, rounds, rounds.size)
    invariant if rounds.is_empty() {
      finalists.size == scheme_count
    } else {
      ends_on_a_contest(rounds, scheme_count)
    }

    invariant every scheme in finalists { is_worn_by(standing, scheme, haters(ballots, scheme)) }

    // The first claim, for the rounds so far.
    invariant every at, round in rounds {
      is_fair_round(standing_after(rounds, at, scheme_count), round, ballots)
        and loses_nothing(round.end, ballots.size)
    }

    prove every ballot in ballots { ballot.has(finalists[0]) }
    round = play_round(standing, ballots)
    proof veto_spec.fewer_survive(standing, round.end, scheme_count)
    spec (start, earlier) = (standing, rounds)
    standing = round.end
    rounds.push(round)
    proof adds_a_contest(earlier, rounds, start, finalists[0], finalists[1])

    // If the last ones ran out together, they stay the finalists.
    survivors = standing.survivors()
    if survivors.is_empty() { break }
    finalists = survivors
  }

  prove finalists.size > 0 and tie_order.has(finalists[0])
  winner = tie_order.first_where(scheme => finalists.has(scheme))
    else panic("there's always a finalist, and the tie order has every scheme")
  prove if ballots.size > 0 { haters(ballots, winner) * scheme_count <= ballots.size } by {
    prove standing.stocks.sum(left => left.value()) == stock(standing, winner)
    veto_spec.few_ate_the_last(
      haters(ballots, winner),
      ballots.size,
      scheme_count,
      100 * standing.scale.value(),
      stock(standing, winner),
      standing.spent.value(),
    )
  }

  Tally { ballot_count: ballots.size, rounds, finalists, winner }
}

// Lets the households eat until a scheme runs out.
fn play_round(start: Standing, ballots: [Ballot]) -> Round {
  proved require is_sound(start, start.stocks.size) and ballots.size > 0
  proved require every ballot in ballots { has_survivor(start, ballot) }
  claim is_fair_round(start, result, ballots)
  claim every scheme in 0..start.stocks.size {
    stock(start, scheme) > 0 or stock(result.end, scheme) == 0
  }

  claim if loses_nothing(start, ballots.size) { loses_nothing(result.end, ballots.size) }
  claim every scheme in 0..start.stocks.size {
    if stock(start, scheme) > 0 and is_worn_by(start, scheme, haters(ballots, scheme)) {
      is_worn_by(result.end, scheme, haters(ballots, scheme))
    }
  } by {
    veto_spec.haters_keep_eating(start, result, ballots, scheme)
  }

  vetoes = count_vetoes(start, ballots)
  round = Round { vetoes, end: use_up(start, vetoes, first_to_run_out(start, vetoes)) }
  round
}

// Counts the households that are on each scheme.
fn count_vetoes(standing: Standing, ballots: [Ballot]) -> List<Size> {
  proved require is_sound(standing, standing.stocks.size)
  proved require every ballot in ballots { has_survivor(standing, ballot) }
  claim result.size == standing.stocks.size and result.sum() == ballots.size
  claim every scheme, households in result {
    households == ballots.count(ballot => is_worst_survivor(standing, ballot, scheme))
  }

  claim every scheme, households in result { households == 0 or stock(standing, scheme) > 0 }

  var vetoes = List.filled(standing.stocks.size, Size(0))
  for ballot in ballots {
    target = standing.target(ballot) else panic("a ballot lists every scheme, and some survive")
    vetoes[target] += 1
  }

  vetoes
}

// Finds a scheme with the least stock for each household that's on it.
fn first_to_run_out(standing: Standing, vetoes: [Size]) -> Size {
  proved require is_sound(standing, vetoes.size) and vetoes.sum() > 0
  claim runs_out_first(standing, vetoes, result)

  stocks = standing.stocks
  var first =
    vetoes.find_where(households => households > 0) else panic("each household is on some survivor")
  for scheme, households in vetoes {
    invariant first < vetoes.size and vetoes[first] > 0
    invariant every seen in 0..scheme {
      stock(standing, first) * vetoes[seen] <= stock(standing, seen) * vetoes[first]
    }

    // This compares the two fractions without dividing.
    if stocks[scheme].mul_int(vetoes[first]).compare(stocks[first].mul_int(households)) < 0 {
      first = scheme
    }
  }

  first
}

spec fn runs_out_first(standing: Standing, vetoes: [Size], first: Size) -> Bool {
  first < vetoes.size and vetoes[first] > 0 and every scheme in 0..vetoes.size {
    stock(standing, first) * vetoes[scheme] <= stock(standing, scheme) * vetoes[first]
  }
}

// Moves on to the moment when `first` runs out.
fn use_up(start: Standing, vetoes: [Size], first: Size) -> Standing {
  proved require is_sound(start, vetoes.size) and runs_out_first(start, vetoes, first)
  claim is_sound(result, vetoes.size) and stock(result, first) == 0
  claim result.scale.value() == start.scale.value() * vetoes[first]
  claim result.spent.value() == start.spent.value() * vetoes[first] + stock(start, first)
  claim every scheme in 0..vetoes.size {
    stock(result, scheme)
      == stock(start, scheme) * vetoes[first] - stock(start, first) * vetoes[scheme]
  }

  claim if loses_nothing(start, vetoes.sum()) { loses_nothing(result, vetoes.sum()) }

  // The households on that scheme share its stock equally. Cutting each part into as many as there
  // are of them makes each one's share a whole number, which is the old size of that stock.
  (cut, share) = (vetoes[first], start.stocks[first])
  var stocks = List<Integer>()
  for scheme, left in start.stocks {
    invariant stocks.sum(it => it.value())
      == start.stocks[..scheme].sum(it => it.value()) * cut - share.value() * vetoes[..scheme].sum()

    stocks.push(left.mul_int(cut).sub(share.mul_int(vetoes[scheme])))
  }

  Standing { scale: start.scale.mul_int(cut), spent: start.spent.mul_int(cut).add(share), stocks }
}
