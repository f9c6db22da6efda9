// What residents see of a result. Each figure here was worked out by hand.
import test_tabs { BrowserTab, css, open_tab }
import server/scenarios { wait }
import ./homes
import ./main { play }
import ./scenes { drafted, joined, opened, ranked }

with scenarios

fn result_of(ballots: List<List<Size>>) -> BrowserTab {
  (block, resident) = ranked(ballots)
  wait(61m)
  resident.open_tab(block.address())
}

test "the office closes, and a resident's screen turns into the result" with test_tabs {
  play(() => {
    (block, resident) = ranked([[2, 0, 1], [2, 0, 1], [2, 1, 0], [0, 2, 1]])
    (tab, office) = (resident.open_tab(block.address()), block.office.open_tab(block.address()))
    office.click("Close now")
    office.click("Close and count")
    wait(3s)
    expect tab.texts(css(".winner h2")) == ["Moss"] and office.texts(css(".winner h2")) == ["Moss"]
    expect tab.is_visible("It outlasted the rest, with 77.8 of its 100 points left.")
    tab.click("Show exact figures")
    expect tab.is_visible("It outlasted the rest, with 77 7/9 of its 100 points left.")
    expect tab.texts(css(".eliminations strong")) == ["Chalk ran out", "Brick ran out", "Moss wins"]
    expect tab.texts(css(".eliminations small")) == [
      "Vetoed by 3 households. Everyone had spent 33 1/3 points.",
      "Vetoed by 3 households. Everyone had spent 55 5/9 points.",
    ]
    expect tab.texts(css(".own-ranking li")) == ["Chalk", "Brick", "Moss"]
    expect not tab.is_visible("Save ranking") and tab.is_visible("The office closed voting early.")
  })
}

test "the replay draws each scheme's stock at any moment" with test_tabs {
  play(() => {
    tab = result_of([[2, 0, 1], [2, 0, 1], [2, 1, 0], [0, 2, 1]])
    expect tab.attribute(css(".strokes li:nth-child(2) polygon"), "points")
      == "0.0,0.0 60.0,33.3 100.0,100.0 100,100 0,100"
    tab.type("Moment in the count", "180")
    expect tab.has_text(css(".spent"), "has spent 25.0 points")
    expect tab.texts(css(".strokes small"))
      == ["25.0 left · 3 vetoing", "75.0 left · 1 vetoing", "100.0 left"]
    tab.click("Play the count")
    wait(10s)
    expect tab.texts(css(".strokes small")) == ["Worn away", "Worn away", "77.8 left"]
    expect tab.is_visible("Play the count") and tab.is_visible("Voting closed on time.")
  })
}

test "points are rounded, until a key or a finger asks for the exact figures" with test_tabs {
  play(() => {
    tab = result_of([[0, 1, 2], [0, 1, 2], [1, 0, 2]])
    figures = css(".verdict, .eliminations small, .strokes li:last-child small, .spent")
    expect tab.texts(css(".eliminations strong")) == ["Brick ran out", "Moss ran out", "Chalk wins"]
    expect tab.has_text(css(".rounding"), "Points are rounded to one decimal place.")
    expect tab.texts(figures) == [
      "It outlasted the rest, with 100.0 of its 100 points left.",
      "100.0 left",
      "Each household has spent 66.7 points of veto.",
      "Vetoed by 2 households. Everyone had spent 50.0 points.",
      "Vetoed by 3 households. Everyone had spent 66.7 points.",
    ]

    if each(false, true) {
      tab.tap("Show exact figures")
    } else {
      tab.press_in("Show exact figures", "space")
    }

    expect not tab.screen().contains("rounded")
    expect tab.texts(figures) == [
      "It outlasted the rest, with 100 of its 100 points left.",
      "100 left",
      "Each household has spent 66 2/3 points of veto.",
      "Vetoed by 2 households. Everyone had spent 50 points.",
      "Vetoed by 3 households. Everyone had spent 66 2/3 points.",
    ]
  })
}

test "a tie for last survivor goes by the order that residents were shown" with test_tabs {
  play(() => {
    tab = result_of([[0, 1, 2], [0, 2, 1], [0, 1, 2], [0, 2, 1]])
    drawn = tab.texts(css(".tie-order li")).filter(name => name != "Brick")
    expect tab.texts(css(".eliminations strong"))
      == ["Brick ran out", "Moss and Chalk ran out together", "{drawn[0]} wins"]
    expect tab.has_text(css(".verdict"), "Moss and Chalk ran out together at the very end")
  })
}

test "with one ranking, the office isn't shown or sent that household's order" with test_tabs {
  play(() => {
    (block, _) = ranked([[1, 0, 2]])
    wait(61m)
    tab = block.office.open_tab(block.address())
    expect tab.texts(css(".eliminations li, .strokes li")) == []
    expect tab.texts(css(".winner h2")) == ["Chalk"] and not tab.received_text().contains("rounds")
  })
}

const too_few = "Fewer than 3 households ranked, so only the winner is shown, since anything more could give a ranking away."

test "with two rankings, everyone gets the winner, the turnout and why, even in a tie"
    with test_tabs {
  play(() => {
    is_tie = each(false, true)
    (block, ann) = ranked([[0, 1, 2], if is_tie { [0, 2, 1] } else { [0, 1, 2] }])
    idle = block.resident("cy", 3)
    wait(61m)
    for person in [copy block.office, ann, idle] {
      tab = person.open_tab(block.address())
      drawn = tab.texts(css(".tie-order li")).filter(name => name != "Brick")
      expect tab.texts(css(".winner h2")) == [if is_tie { drawn[0] } else { "Chalk" }]
      expect tab.texts(css(".verdict")) == [too_few] and tab.is_visible("2 of 4 households ranked")
      expect not tab.screen().contains("points") and not tab.screen().contains("ran out")
      expect not tab.received_text().contains("finalists")
    }
  })
}

test "the ranking screen says what a result shows, and that it can give something away"
    with test_tabs {
  play(() => {
    block = opened()
    screen = block.resident("ann", 1).open_tab(block.address()).screen()
    expect screen.contains("If fewer than 3 households rank, the result shows only the winner.")
    expect screen.contains("it can still give something away")
  })
}

test "a vote that nobody ranked in names no winner" with test_tabs {
  play(() => {
    block = opened()
    ann = block.resident("ann", 1)
    wait(61m)
    for person in [copy block.office, ann] {
      tab = person.open_tab(block.address())
      expect tab.count(css(".winner")) == 0 and not tab.screen().contains("will be painted")
      expect tab.is_visible("Nobody ranked, so no scheme was chosen.")
      expect tab.is_visible("0 of 4 households ranked")
      expect person.send(Server.votes.list()).map(vote => vote.winner) == [none]
    }
  })
}

test "if nobody ranks, the result says so, and strangers still can't read it" with test_tabs {
  play(() => {
    block = opened()
    wait(61m)
    tab = block.resident("ann", 1).open_tab(block.address())
    expect tab.has_text(css(".verdict"), "Nobody ranked")
    stranger = joined("stranger")
    expect stranger.send(Server.votes.full_outcome(block.id)) fails e and e.kind is :not_found
    expect stranger.send(Server.votes.deeds(block.id)) fails e and e.kind is :not_found
  })
}

test "the home screen gives each vote's stage, closing time, turnout and winner" with test_tabs {
  play(() => {
    (decided, ann) = ranked([[0, 1, 2], [1, 0, 2]])
    (empty, running) = (opened("Birch Row"), opened("Cedar Hall", lasting: 51h))
    _ = drafted("Dove Yard")
    for block in [empty, running] { _ = ann.send(Server.homes.join(block.flat(1).code)) }
    running.rank(ann, [2, 1, 0])
    wait(61m)
    rows: List<Text> = [
      "Cedar Hall Open Closes Mar 3, 2027, 12:00 PM (in 2 days) 1 of 4 households ranked",
      "Birch Row Closed Mar 1, 2027, 10:00 AM 0 of 4 households ranked",
      "Alder Court Closed Mar 1, 2027, 10:00 AM 2 of 4 households ranked Winner: Chalk",
    ]
    expect ann.open_tab("/").texts(css(".votes li")) == rows
    expect decided.office.open_tab("/").texts(css(".votes li"))
      == [Text("Dove Yard Draft Only the office can see this.")] + rows
  })
}

test "a visitor sees how the method works, and nothing of a vote" with test_tabs {
  play(() => {
    block = opened()
    for address in ["/", block.address(), "/join#{block.flat(1).code}"] {
      tab = open_tab(address)
      expect tab.is_visible("All households wear away their worst survivor, at the same rate.")
      expect tab.is_visible("Sign in") and not tab.screen().contains("Alder Court")
    }
  })
}

test "whichever of the office's tabs a link was copied from, a resident sees the same, with the record"
    with test_tabs {
  play(() => {
    (block, ann) = ranked([[0, 1, 2]])
    resident = if each(false, true) { ann } else { block.resident("idle", 2) }
    var record: List<Text> = ["Voting opened."]
    if each(false, true) {
      wait(61m)
      record.push("Voting closed on time.")
    }

    office = block.office.open_tab(block.address())
    links = office.texts(css("[role=tab]")).map(label => {
      office.click(label)
      office.address()
    })

    expect Set.of(links).size > 1 and links.has("{block.address()}?section=households")
    for link in links {
      tab = resident.open_tab(link)
      expect tab.texts(css("main")) == resident.open_tab(block.address()).texts(css("main"))
      expect tab.texts(css(".record span")) == record
    }
  })
}

test "the winner's paints can be read without a mouse" with test_tabs {
  play(() => {
    expect result_of([[0, 1, 2]]).texts(css(".winner .swatches span"))
      == ["Walls #efece4", "Base #b8b2a4", "Trim #fbfaf7", "Doors #5b6770"]
  })
}

// A `title` needs a mouse. A time's only repeats the date that's beside it.
test "no screen of a vote keeps anything in a tooltip" with test_tabs {
  play(() => {
    draft = drafted("Birch Row")
    (block, ann) = ranked([[0, 1, 2]])
    if each(false, true) { wait(61m) }
    for tab in [
      draft.office.open_tab(draft.address()),
      block.office.open_tab(block.address()),
      ann.open_tab(block.address()),
    ] {
      expect tab.texts(css("main [title]:not(time)")) == []
    }
  })
}
