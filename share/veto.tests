import random
import ./fraction { Fraction }
import ./runner_up { RunnerUp }

// Each round as "spent: stock, stock, …".
fn story(tally: Tally) -> List<Text> {
  tally.rounds.map(round => {
    Standing { scale, spent, stocks } = round.end
    left = stocks.map(parts => Fraction { parts, scale }.exact()).join(", ")
    "{Fraction { parts: spent, scale }.exact()}: {left}"
  })
}

test "a household moves on when its scheme runs out, and thirds are kept" {
  tally = count([[0, 1, 2], [0, 1, 2], [0, 2, 1], [1, 0, 2]], [0, 1, 2])
  expect story(tally) == ["33 1/3: 0, 66 2/3, 100", "55 5/9: 0, 0, 77 7/9"]
  expect tally.rounds[0].vetoes == [3, 1, 0] and tally.rounds[1].vetoes == [0, 3, 1]
  expect tally.finalists == [2] and tally.winner == 2
}

test "everyone's second choice beats a majority's favorite that the rest can't stand" {
  expect count([[2, 1, 0], [2, 1, 0], [2, 1, 0], [0, 1, 2], [0, 1, 2]], [0, 2, 1]).winner == 1
}

test "schemes that run out together leave together" {
  tally = count([[0, 2, 1], [1, 2, 0]], [0, 1, 2])
  expect story(tally) == ["100: 0, 0, 100"] and tally.winner == 2
}

test "a tie for last goes to the finalist that was drawn earliest" {
  ballots: List<Ballot> = [[0, 1, 2], [0, 2, 1]]
  expect story(count(ballots, [0, 2, 1])) == ["50: 0, 100, 100", "150: 0, 0, 0"]
  expect count(ballots, [0, 2, 1]).winner == 2
  expect count(ballots, [0, 1, 2]).winner == 1
}

test "if nobody ranks, every scheme ties" {
  expect count([], [2, 0, 1])
    == Tally { ballot_count: 0, rounds: [], finalists: [0, 1, 2], winner: 2 }
}

test "an order has each scheme exactly once" {
  expect is_order([2, 0, 1], 3)
  expect not is_order([0, 1], 3) and not is_order([0, 1, 2, 0], 3)
  expect not is_order([0, 1, 1], 3) and not is_order([0, 1, 3], 3)
}

test "a list is an order just when sorting it gives each position" (order: List<u8>) {
  schemes = order.map(drawn => Size(drawn % 4))
  for scheme_count in 0..=4 {
    expect is_order(schemes, scheme_count) == (schemes.sorted() == positions(scheme_count))
  }
}

fn shuffled_orders(seed: u64, order_count: Int, scheme_count: Size) -> List<Ballot> {
  var rng = random.new(seed), orders = List.filled(order_count, positions(scheme_count))
  for edit order in orders { rng.shuffle(edit order) }
  orders
}

// With up to four households a round only halves, thirds or quarters, and four schemes take at most
// three rounds. So with this many crumbs, every scheme runs out at the end of a whole bite.
const crumbs = 12 * 12 * 12

// A slow model, in which the households each take one crumb at a time. Returns the winner, and the
// bite at which each scheme ran out.
fn nibble(ballots: [Ballot], tie_order: [Size]) -> (Size, List<Int?>) {
  var left = List.filled(tie_order.size, crumbs), bites = 0
  var gone_at: List<Int?> = List.filled(tie_order.size, none)
  while gone_at.count(at => at is none) > 1 {
    bites += 1
    for ballot in ballots {
      left[ballot.first_where(scheme => gone_at[scheme] is none) else never] -= 1
    }

    for scheme, stock in left {
      if stock <= 0 and gone_at[scheme] is none { gone_at[scheme] = bites }
    }
  }

  longest_first = tie_order.sorted_by(scheme => -(gone_at[scheme] else Int.max_value()))
  (longest_first[0], gone_at)
}

test "the count agrees with eating a crumb at a time" (seed: u64) {
  orders = shuffled_orders(seed, 1 + each(1..=4), each(2, 3, 4))
  (tally, (winner, gone_at)) = (count(orders[1..], orders[0]), nibble(orders[1..], orders[0]))
  expect tally.winner == winner
  for scheme, bites in gone_at {
    last = tally.rounds.first_where(round => round.end.stocks[scheme].is_zero())
    expect last.map(round => round.end.spent.mul_int(crumbs))
      == bites.map(n => (last else never).end.scale.mul_int(n * 100))
  }
}

test "the runner-up agrees with eating a crumb at a time" (seed: u64) {
  orders = shuffled_orders(seed, 1 + each(1..=4), each(2, 3, 4))
  (tie_order, ballots) = (orders[0], orders[1..])
  (winner, gone_at) = nibble(ballots, tie_order)
  others = tie_order.filter(scheme => scheme != winner)
  longest = others.map(scheme => gone_at[scheme] else never).max()
  lasted_longest = others.filter(scheme => gone_at[scheme] == longest)
  expect RunnerUp.of(count(ballots, tie_order), tie_order)
    == RunnerUp { scheme: lasted_longest[0], is_tied: lasted_longest.size > 1 }
}

test "the largest vote loses no fraction, though its parts outgrow 64 bits" {
  tally = count(shuffled_orders(7, 1_000, 12), positions(12))
  Standing { scale, spent, stocks } = tally.rounds[10].end
  expect scale.to_int() is none
  expect spent.mul_int(1_000).add(stocks[tally.winner]) == scale.mul_int(1_200)
}
