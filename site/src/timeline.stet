// Turns a tally into what the result's screen shows.
import ../../share/fraction { Fraction }
import ../../share/veto { Standing, Tally }

// The schemes that ran out at one moment, and what each household had spent by then.
pub data Elimination { schemes: List<Size>, spent: Fraction, households: Int }

// How things stood at the start, and after each round.
pub fn standings(tally: Tally, scheme_count: Size) -> List<Standing> {
  [Standing.at_start(scheme_count)] + tally.rounds.map(round => round.end)
}

pub fn spent(standing: Standing) -> Fraction {
  Fraction { parts: standing.spent, scale: standing.scale }
}

pub fn left(standing: Standing, scheme: Size) -> Fraction {
  Fraction { parts: standing.stocks[scheme], scale: standing.scale }
}

pub fn eliminations(tally: Tally) -> List<Elimination> {
  tally.rounds.map(round => {
    schemes = veto.positions(round.vetoes.size)
      .filter(scheme => round.vetoes[scheme] > 0 and not round.end.survives(scheme))
    households = schemes.sum(scheme => round.vetoes[scheme])
    Elimination { schemes, spent: spent(round.end), households }
  })
}

// The schemes in the order that they left, ending with the winner.
pub fn finishing_order(tally: Tally) -> List<Size> {
  gone = eliminations(tally).flat_map(elimination => elimination.schemes)
  gone.filter(scheme => scheme != tally.winner) + [tally.winner]
}

// A scheme's points partway through the count, and how many households are wearing it away.
pub data Glimpse { points: F64, households: Int }

pub fn glimpse(tally: Tally, scheme: Size, each_spent: F64) -> Glimpse {
  var points = F64(veto.full_stock)
  for round in tally.rounds {
    (households, to_go) = (round.vetoes[scheme], spent(round.end).approximate() - each_spent)
    points = left(round.end, scheme).approximate()
    if to_go > 0.0 {
      return Glimpse { points: points + F64(households) * to_go, households }
    }
  }

  Glimpse { points, households: 0 }
}
