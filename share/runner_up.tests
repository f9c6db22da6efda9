// Each answer here was worked out by hand. veto.tests compares many more with a slow model.
import ./veto { Ballot }

const brick: Size = 0
const moss: Size = 1
const chalk: Size = 2

// Returns the winner, the runner-up, and whether the tie order picked the runner-up.
fn placed(ballots: [Ballot], tie_order: [Size]) -> (Size, Size, Bool) {
  tally = veto.count(ballots, tie_order)
  RunnerUp { scheme, is_tied } = RunnerUp.of(tally, tie_order) else never
  (tally.winner, scheme, is_tied)
}

test "the runner-up is the last to run out" {
  ballots: List<Ballot> = [[brick, moss, chalk], [brick, moss, chalk], [moss, brick, chalk]]
  expect placed(ballots, [brick, chalk, moss]) == (chalk, moss, false)
}

test "of two that run out together behind the winner, it's the earlier in the tie order" {
  ballots: List<Ballot> = [
    [brick, moss, chalk],
    [brick, moss, chalk],
    [moss, brick, chalk],
    [moss, brick, chalk],
  ]
  expect placed(ballots, [brick, chalk, moss]) == (chalk, brick, true)
  expect placed(ballots, [chalk, moss, brick]) == (chalk, moss, true)
}

test "the one that loses a tie for the win is the runner-up, wherever it was drawn" {
  ballots: List<Ballot> = [
    [brick, moss, chalk],
    [brick, moss, chalk],
    [brick, chalk, moss],
    [brick, chalk, moss],
  ]
  expect placed(ballots, [brick, chalk, moss]) == (chalk, moss, false)
}

test "if all run out together, the tie order picks both" {
  ballots: List<Ballot> = [[brick, moss, chalk], [moss, chalk, brick], [chalk, brick, moss]]
  expect placed(ballots, [moss, chalk, brick]) == (moss, chalk, true)
}

test "there's no second count without the winner" {
  ballots = List<Ballot>.filled(3, [brick, moss, chalk])
    + List<Ballot>.filled(2, [moss, brick, chalk])
    + List<Ballot>.filled(2, [chalk, moss, brick])
  expect placed(ballots, [brick, chalk, moss]) == (chalk, moss, false)

  without_chalk = ballots.map(ballot => ballot.filter(scheme => scheme != chalk))
  expect placed(without_chalk, [brick, moss]) == (brick, moss, false)
}
