// Turns a tally into what the result's page and the notice show.
import locale
import ../../share/fraction { Fraction }
import ../../share/scheme { Scheme }
import ../../share/veto { Round, Standing, Tally }

// The schemes that ran out at one moment, and what each household had spent by then.
pub data Elimination { schemes: List<Size>, spent: Fraction, households: Int }

// How things stood at the start, and after each round.
pub fn standings(tally: Tally, scheme_count: Size) -> List<Standing> {
  [Standing.at_start(scheme_count)] + tally.rounds.map(round => round.end)
}

pub fn last_standing(tally: Tally) -> Standing {
  tally.rounds.last()?.end else panic("a count of any rankings has a round")
}

pub fn spent(standing: Standing) -> Fraction {
  Fraction { parts: standing.spent, scale: standing.scale }
}

pub fn left(standing: Standing, scheme: Size) -> Fraction {
  Fraction { parts: standing.stocks[scheme], scale: standing.scale }
}

pub fn eliminations(tally: Tally) -> List<Elimination> {
  tally.rounds.map(round => {
    schemes = veto.positions(round.vetoes.size)
      .filter(scheme => round.vetoes[scheme] > 0 and not round.end.survives(scheme))
    households = schemes.sum(scheme => round.vetoes[scheme])
    Elimination { schemes, spent: spent(round.end), households }
  })
}

pub fn ran_out(schemes: [Scheme], elimination: Elimination) -> Text {
  who = names(schemes, elimination.schemes)
  if elimination.schemes.size == 1 { "{who} ran out" } else { "{who} ran out together" }
}

pub fn names(schemes: [Scheme], positions: [Size]) -> Text {
  locale.list(positions.map(position => Text(schemes[position].design.name)))
}

// The schemes in the order that they left, ending with the winner.
pub fn finishing_order(tally: Tally) -> List<Size> {
  gone = eliminations(tally).flat_map(elimination => elimination.schemes)
  gone.filter(scheme => scheme != tally.winner) + [tally.winner]
}

// A scheme's points partway through the count, and how many households are wearing it away.
pub data Glimpse { points: Fraction, households: Int }

pub fn glimpse(tally: Tally, scheme: Size, each_spent: Fraction) -> Glimpse {
  for Round { vetoes, end } in tally.rounds {
    // Both amounts are put over the product of their scales.
    to_go = end.spent.mul(each_spent.scale).sub(each_spent.parts.mul(end.scale))
    if to_go.sign() > 0 {
      parts = end.stocks[scheme].mul(each_spent.scale).add(to_go.mul_int(vetoes[scheme]))
      points = Fraction { parts, scale: end.scale.mul(each_spent.scale) }
      return Glimpse { points, households: vetoes[scheme] }
    }
  }

  Glimpse { points: left(last_standing(tally), scheme), households: 0 }
}
