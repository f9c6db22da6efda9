// The count. Every household wears away the surviving scheme that it likes least, all at the same
// rate, until one is left. Nothing changes course until a scheme runs out, so the count jumps from
// one such moment to the next, and each jump is a round.
//
// A scheme is known here by its position in the vote's list.
import big { Integer }

// The points of support that each scheme starts with.
pub const full_stock = 100

// One household's schemes, from worst to best.
pub type Ballot = List<Size>

// How things stand at one moment. `spent` is the veto that each household has used so far. Amounts
// are counted in parts of a point, `scale` of which make a whole one. Each round cuts the parts as
// finely as it needs to, so nothing is ever divided or rounded.
pub data Standing { scale: Integer, spent: Integer, stocks: List<Integer> }

// `vetoes` has the number of households that were wearing away each scheme.
pub data Round { vetoes: List<Size>, end: Standing }

// `finalists` has the last survivor, or all those that tied for that.
pub data Tally { ballot_count: Size, rounds: List<Round>, finalists: List<Size>, winner: Size }

// Whether `order` lists each of the schemes exactly once.
pub fn is_order(order: [Size], scheme_count: Size) -> Bool {
  order.size == scheme_count
    and order.all(scheme => scheme < scheme_count)
    and positions(scheme_count).all(scheme => order.has(scheme))
}

pub fn positions(scheme_count: Size) -> List<Size> { List.filled_by(scheme_count, at => Size(at)) }

pub fn Standing.at_start(scheme_count: Size) -> Standing {
  Standing {
    scale: Integer.from_int(1),
    spent: Integer.from_int(0),
    stocks: List.filled(scheme_count, Integer.from_int(full_stock)),
  }
}

pub fn Standing.survives(self, scheme: Size) -> Bool {
  scheme < @stocks.size and not @stocks[scheme].is_zero()
}

pub fn Standing.survivors(self) -> List<Size> {
  positions(@stocks.size).filter(scheme => @survives(scheme))
}

// The scheme that a household is wearing away.
pub fn Standing.target(self, ballot: [Size]) -> Size? {
  ballot.first_where(scheme => @survives(scheme))
}

pub fn count(ballots: [Ballot], tie_order: [Size]) -> Tally {
  require tie_order.size > 0 and is_order(tie_order, tie_order.size)
  require every ballot in ballots { is_order(ballot, tie_order.size) }

  var standing = Standing.at_start(tie_order.size), rounds = List<Round>()
  var finalists = standing.survivors()
  while finalists.size > 1 and not ballots.is_empty() {
    round = play_round(standing, ballots)
    standing = round.end
    rounds.push(round)

    // If the last ones ran out together, they stay the finalists.
    survivors = standing.survivors()
    if survivors.is_empty() { break }
    finalists = survivors
  }

  winner = tie_order.first_where(scheme => finalists.has(scheme))
    else panic("there's always a finalist, and the tie order has every scheme")
  Tally { ballot_count: ballots.size, rounds, finalists, winner }
}

// Lets the households eat until a scheme runs out.
fn play_round(start: Standing, ballots: [Ballot]) -> Round {
  vetoes: List<Size> = positions(start.stocks.size)
    .map(scheme => ballots.count(ballot => start.target(ballot) == scheme))
  first = first_to_run_out(start.stocks, vetoes)

  // The households on the first scheme share its stock equally. Cutting each part into as many as
  // there are of them makes each one's share a whole number, which is the old size of that stock.
  (cut, share) = (vetoes[first], start.stocks[first])
  end = Standing {
    scale: start.scale.mul_int(cut),
    spent: start.spent.mul_int(cut).add(share),
    stocks: positions(vetoes.size)
      .map(scheme => start.stocks[scheme].mul_int(cut).sub(share.mul_int(vetoes[scheme]))),
  }

  Round { vetoes, end }
}

// Finds a scheme with the least stock for each household that's on it.
fn first_to_run_out(stocks: [Integer], vetoes: [Size]) -> Size {
  var first =
    vetoes.find_where(households => households > 0) else panic("each household is on some survivor")
  for scheme, households in vetoes {
    // This compares the two fractions without dividing.
    is_sooner = stocks[scheme].mul_int(vetoes[first]).compare(stocks[first].mul_int(households)) < 0
    if households > 0 and is_sooner { first = scheme }
  }

  first
}
