// Where a result names its runner-up, and where it mustn't. Each answer was worked out by hand.
import test_tabs { css }
import server/scenarios { TestClient, checkpoint, kill, start, wait }
import ../share/scheme { Paints }
import ../share/veto { Ballot }
import ./main { play }
import ./scenes {
  Block, brick, chalk, drafted, drafted_by, mailed, moss, only_email, opened, paints_of, ranked,
  scheme_names, signed_in, sky,
}
import ./votes

with scenarios, test_tabs

fn swatches_of(scheme: Size) -> List<Text> {
  Paints { walls, base, trim, doors } = paints_of(scheme_names[scheme])
  ["Walls {walls}", "Base {base}", "Trim {trim}", "Doors {doors}"]
}

// The draw can't be chosen, so this opens votes until one has that tie order. The others stay open.
fn drawn_as(tie_order: List<Size>) -> Block {
  office = signed_in("admin")
  loop {
    block = drafted_by(office, "Alder Court", schemes: tie_order.size, flats: 7)
    office.send(block.opening())
    if block.overview().poll?.tie_order == tie_order { return block }
  }
}

const picked = "The tie order picked the runner-up from schemes that lasted equally long."

// Lets the vote close on time, and returns the first line of a resident's email of the result.
fn mailed_verdict() -> Text {
  since = checkpoint()
  wait(61m)
  only_email(since, "resident1").lines()[1]
}

fn expect_result(block: Block, resident: TestClient, winner: Size, second: Size, is_tied: Bool) {
  expect mailed_verdict()
    == "Voting has closed at Alder Court. The winner is {scheme_names[winner]}. The runner-up is {scheme_names[second]}."
  expect_shown(block, resident, winner, second, is_tied)
}

// Reads the home screen, the result's page and the notice, as a resident and as the office.
fn expect_shown(block: Block, resident: TestClient, winner: Size, second: Size, is_tied: Bool) {
  var words: List<Text> = ["The runner-up is {scheme_names[second]}."]
  if is_tied { words.push(picked) }
  for person in [resident, block.office] {
    tab = person.open_tab("/")
    expect tab.texts(css(".votes li:first-child p:not(.status-line)"))
      == ["Winner: {scheme_names[winner]}", "Runner-up: {scheme_names[second]}"]

    tab.visit(block.address())
    expect tab.texts(css(".winner h2")) == [scheme_names[winner]]
    expect tab.texts(css(".winner + .runner-up p")) == words
    expect tab.texts(css(".runner-up .swatches span")) == swatches_of(second)

    tab.click("Print a notice")
    expect tab.texts(css(".chosen")) == [scheme_names[winner]]
    expect tab.texts(css(".paintwork + .runner-up p")) == words
    expect tab.texts(css(".runner-up .swatches span")) == swatches_of(second)
    tab.close()
  }
}

fn expect_no_runner_up(block: Block, resident: TestClient) {
  for person in [resident, block.office] {
    expect person.send(Server.votes.get(block.id)).runner_up is none
    for address in ["/", block.address(), "{block.address()}/notice"] {
      tab = person.open_tab(address)
      expect tab.title().contains("Alder Court") or tab.is_visible("Alder Court")
      expect not tab.screen().lower_ascii().contains("runner-up")
      tab.close()
    }
  }
}

test "the last scheme to run out is the runner-up, once voting has closed" {
  set_time_limit(2m)
  play(() => {
    (block, ann) = drawn_as([brick, chalk, moss])
      .with_rankings([[brick, moss, chalk], [brick, moss, chalk], [moss, brick, chalk]])

    expect_no_runner_up(block, ann)
    expect_result(block, ann, chalk, moss, is_tied: false)
  })
}

test "if two run out together behind the winner, the tie order picks one, and that's said" {
  set_time_limit(2m)
  play(() => {
    (tie_order, second) = each(([brick, chalk, moss], brick), ([chalk, moss, brick], moss))
    (block, ann) = drawn_as(tie_order).with_rankings([
      [brick, moss, chalk],
      [brick, moss, chalk],
      [moss, brick, chalk],
      [moss, brick, chalk],
    ])

    expect_result(block, ann, chalk, second, is_tied: true)
  })
}

test "the loser of a tie for the win is the runner-up, which the tie order didn't pick" {
  set_time_limit(2m)
  play(() => {
    (block, ann) = drawn_as([brick, chalk, moss]).with_rankings([
      [brick, moss, chalk],
      [brick, moss, chalk],
      [brick, chalk, moss],
      [brick, chalk, moss],
    ])

    expect_result(block, ann, chalk, moss, is_tied: false)
  })
}

test "if all run out together, the tie order picks the winner and the runner-up" {
  set_time_limit(2m)
  play(() => {
    (block, ann) = drawn_as([moss, chalk, brick])
      .with_rankings([[brick, moss, chalk], [moss, chalk, brick], [chalk, brick, moss]])

    expect_result(block, ann, moss, chalk, is_tied: true)
  })
}

test "a tie earlier in the count doesn't make the runner-up a tied one" {
  set_time_limit(2m)
  play(() => {
    ballots = List<Ballot>.filled(2, [brick, chalk, moss, sky])
      + List<Ballot>.filled(2, [moss, sky, brick, chalk])
      + List<Ballot>.filled(1, [chalk, brick, moss, sky])
    (block, ann) = drafted(schemes: 4, flats: 5).open_until(Clock.now() + 1h).with_rankings(ballots)
    expect_result(block, ann, sky, chalk, is_tied: false)

    tab = ann.open_tab(block.address())
    expect tab.texts(css(".eliminations strong, .eliminations small")) == [
      "Brick and Moss ran out together",
      "Vetoed by 4 households. Everyone had spent 50.0 points.",
      "Chalk ran out",
      "Vetoed by 3 households. Everyone had spent 66.7 points.",
      "Sky wins",
    ]
    expect tab.is_visible("It outlasted the rest, with 66.7 of its 100 points left.")
    tab.click("Show exact figures")
    expect tab.is_visible("It outlasted the rest, with 66 2/3 of its 100 points left.")
  })
}

test "the runner-up needn't be what would win without the winner" {
  set_time_limit(2m)
  play(() => {
    ballots = List<Ballot>.filled(3, [brick, moss, chalk])
      + List<Ballot>.filled(2, [moss, brick, chalk])
      + List<Ballot>.filled(2, [chalk, moss, brick])
    (block, ann) = drawn_as([brick, chalk, moss]).with_rankings(ballots)
    expect_result(block, ann, chalk, moss, is_tied: false)
  })
}

// Nothing is saved for a runner-up, so a vote that an earlier build closed is just like this one.
test "a vote that had closed before the server started has its runner-up, and sends no new email" {
  set_time_limit(2m)
  play(() => {
    (block, ann) = drawn_as([brick, chalk, moss])
      .with_rankings([[brick, moss, chalk], [brick, moss, chalk], [moss, brick, chalk]])
    wait(61m)
    kill()
    since = checkpoint()
    start([])
    wait(1h)
    expect_shown(block, ann, chalk, moss, is_tied: false)
    expect mailed(since) == []
  })
}

test "a vote that nobody ranked in names no runner-up" {
  set_time_limit(2m)
  play(() => {
    block = if each(false, true) { drawn_as([moss, brick]) } else { opened() }
    ann = block.resident("resident1", 1)
    expect mailed_verdict().ends_with("Nobody ranked, so no scheme was chosen.")
    expect_no_runner_up(block, ann)
  })
}

test "with one or two rankings, a runner-up would give them away, so there's none" {
  set_time_limit(2m)
  play(() => {
    (block, ann) = ranked(List<Ballot>.filled(each(1, 2), [0, 1, 2]))
    expect mailed_verdict().ends_with("The winner is Chalk.")
    expect_no_runner_up(block, ann)
  })
}

test "of two schemes, the loser is the runner-up however few ranked, with no word of a tie" {
  set_time_limit(2m)
  play(() => {
    choices: List<(List<Ballot>, Size, Size)> = [
      ([[moss, brick]], brick, moss),
      ([[moss, brick], [brick, moss]], moss, brick),
    ]

    (ballots, winner, second) = choices[each(0, 1)]
    (block, ann) = drawn_as([moss, brick]).with_rankings(ballots)
    expect ann.open_tab(block.address()).screen().contains("only the winner and the runner-up.")
    expect_result(block, ann, winner, second, is_tied: false)
    expect ann.open_tab(block.address()).texts(css(".verdict")) == [
      "Fewer than 3 households ranked, so only the winner and the runner-up are shown, since anything more could give a ranking away.",
    ]
  })
}

test "of two schemes, three rankings give a timeline as well as the runner-up" {
  set_time_limit(2m)
  play(() => {
    (block, ann) =
      drawn_as([brick, moss]).with_rankings([[brick, moss], [brick, moss], [moss, brick]])
    expect_result(block, ann, moss, brick, is_tied: false)

    tab = ann.open_tab(block.address())
    expect tab.texts(css(".eliminations strong, .eliminations small"))
      == ["Brick ran out", "Vetoed by 2 households. Everyone had spent 50.0 points.", "Moss wins"]
    expect tab.is_visible("It outlasted the rest, with 50.0 of its 100 points left.")
  })
}
