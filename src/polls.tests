import test_tabs { css }
import server/scenarios { wait }
import ./drafts
import ./main { play }
import ./roll
import ./scenes { design, drafted, drafted_by, opened, ranked, scheme_names, signed_in }
import ./vote { Details }

test "opening takes a time in the future, and shows the drawn order" with scenarios, test_tabs {
  play(() => {
    block = drafted()
    tab = block.office.open_tab(block.address())
    tab.click("Open voting")
    expect tab.has_text(css("dialog"), "4 households will rank 3 schemes.")
    tab.type("Voting closes", "2027-02-27T18:00")
    tab.click("Draw and open")
    expect tab.is_visible("That time has already passed.")
    tab.type("Voting closes", "2207-03-08T18:00")
    tab.click("Draw and open")
    expect tab.is_visible("Choose a time within a year from now.")
    tab.type("Voting closes", "2027-03-08T18:00")
    tab.click("Draw and open")
    expect tab.has_text(css(".status-line"), "Closes Mar 8, 2027, 6:00")

    poll = block.overview().poll else never
    expect tab.texts(css(".tie-order li")) == poll.tie_order.map(at => scheme_names[at])
    expect not tab.is_visible("Add a scheme")
  })
}

test "voting may last a year, and no longer" with scenarios {
  play(() => {
    block = opened()
    expect block.office.send(Server.polls.postpone(block.id, Clock.now() + 24h * 367)) fails e
      and e.message == "Choose a time within a year from now."
    block.office.send(Server.polls.postpone(block.id, Clock.now() + 24h * 365))
  })
}

test "any scheme may be drawn first" {
  firsts = List.filled_by(600, _ => draw_order()[0])
  for position in 0..12 { expect 15 <= firsts.count(first => first == position) <= 100 }
}

test "each order of a vote's schemes is as likely as any other" {
  first = each(0, 9)
  var times = Map<List<Size>, Int>()
  for _ in 0..6_000 {
    times.get_or_insert(draw_order().filter(position => first <= position < first + 3), 0) += 1
  }

  // That allows four standard deviations.
  expect times.size == 6 and times.all((_, count) => 885 <= count <= 1_115)
}

test "votes that are alike open with every possible tie order" with scenarios {
  set_time_limit(2m)
  play(() => {
    office = signed_in("admin")
    var orders = Set<List<Size>>()
    for _ in 0..60 {
      block = drafted_by(office, "Alder Court", schemes: 3, flats: 4)
      block.office.send(block.opening())
      orders.add((block.overview().poll else never).tie_order)
    }

    expect orders.size == 6
  })
}

test "a vote can't open without two schemes and a household, or with unseen schemes"
    with scenarios {
  play(() => {
    var block = drafted()
    office = copy block.office
    block.id = office.send(Server.drafts.create(Details { building: "Birch Row", message: "" }))
    office.send(Server.drafts.add_scheme(block.id, design("Brick")))
    early_opening = block.opening()
    expect office.send(early_opening) fails e and e.message == "Add at least two schemes first."
    office.send(Server.drafts.add_scheme(block.id, design("Moss")))
    expect office.send(block.opening()) fails e and e.message == "Add the households first."
    expect office.send(early_opening) fails e and e.code == "changed_elsewhere"
  })
}

test "voting doesn't open on households that were added while the manager chose a time"
    with scenarios, test_tabs {
  play(() => {
    block = drafted()
    tab = block.office.open_tab(block.address())
    tab.click("Open voting")
    tab.type("Voting closes", "2027-03-08T18:00")
    block.office.send(Server.roll.add(block.id, "Flta 1..400"))
    tab.click("Draw and open")
    expect block.overview().stage is :draft
  })
}

test "once voting is open, nothing is redrawn, redescribed or struck off" with scenarios {
  play(() => {
    block = opened()
    (office, id, before) = (block.office, block.id, block.overview())
    moss = before.schemes[1]
    replies = [
      office.post_call(block.opening()),
      office.post_call(Server.drafts.describe(id, calls.Edit.of(before.details, before.details))),
      office.post_call(Server.drafts.add_scheme(id, design("Plum"))),
      office.post_call(
        Server.drafts.change_scheme(id, moss.id, calls.Edit.of(moss.design, design("Fern")))
      ),
      office.post_call(Server.drafts.remove_scheme(id, Seen.of(moss))),
      office.post_call(Server.roll.remove(id, block.flat(1).id)),
    ]

    for reply in replies { expect reply.contains("Voting has already opened") }
    expect block.overview() == before
  })
}

test "closing can be postponed, but not brought forward" with scenarios, test_tabs {
  play(() => {
    (block, ann) = ranked([[0, 1, 2]])
    tab = block.office.open_tab(block.address())
    expect not tab.is_visible("Close now")
    tab.click("Postpone closing")
    tab.type("New closing time", "2027-03-01T09:30")
    tab.click("Postpone")
    expect tab.is_visible("Choose a time after the current closing time.")
    tab.type("New closing time", "2027-03-01T12:00")
    tab.click("Postpone")
    expect tab.has_text(css(".record"), "The office postponed closing to Mar 1, 2027, 12:00")
    tab.close()

    wait(2h)
    block.rank(ann, [2, 1, 0])
    wait(1h)
    expect block.overview().winner == 0
    expect block.office.send(Server.polls.postpone(block.id, Clock.now() + 1h)) fails e
      and e.message == "Voting has already closed."
  })
}
