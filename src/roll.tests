import test_tabs { css }
import server/scenarios { wait }
import ./homes
import ./main { play }
import ./rankings
import ./record { Deed }
import ./scenes { a_week, drafted, opened, ranked }
import ./votes

test "the office lists households, and none twice" with scenarios, test_tabs {
  play(() => {
    block = drafted()
    tab = block.office.open_tab(block.address())
    tab.click("Households")
    tab.click("Add households")
    tab.type("One to a line", "Lodge\nflat 4")
    tab.click("Add to the list")
    expect tab.is_visible("flat 4 would be on the list twice.")
    tab.type("One to a line", "Lodge")
    tab.click("Add to the list")
    tab.click("Remove Flat 2")
    tab.click("Remove it")
    expect tab.texts(css("tbody tr > :first-child")) == ["Flat 1", "Flat 3", "Flat 4", "Lodge"]
    expect Set.of(tab.texts(css("tbody code"))).size == 4
  })
}

test "a household isn't listed again because a spreadsheet gave it another kind of space"
    with scenarios {
  play(() => {
    block = drafted()
    expect block.office.send(Server.roll.add(block.id, "Flat\u{a0}1")) fails e
      and e.message.ends_with("would be on the list twice.")
  })
}

test "a huge name before a range is refused like any other long one" with scenarios {
  play(() => {
    block = drafted()
    expect block.office.send(Server.roll.add(block.id, "x".repeat(500_000) + "1..1000")) fails e
      and e.message == "Keep each name to 40 characters."
  })
}

test "a reset removes a household's people, code and ranking, in plain sight"
    with scenarios, test_tabs {
  play(() => {
    (block, squatter) = ranked([[0, 1, 2], [2, 1, 0]], lasting: a_week)
    old_code = block.flat(1).code
    office = block.office.open_tab("{block.address()}?section=households")
    office.click("Reset Flat 1")
    office.click("Reset it")
    block.office.send(Server.roll.add(block.id, "Lodge"))
    expect squatter.send(Server.votes.get(block.id)) fails e and e.kind is :not_found
    expect squatter.send(Server.homes.join(old_code)) fails e and e.kind is :invalid

    tenant = block.resident("tenant", 1)
    expect tenant.send(Server.rankings.mine(block.id)) is none
    tab = tenant.open_tab(block.address())
    expect tab.is_visible("1 of 5 households ranked")
    expect tab.texts(css(".record span")) == [
      "Voting opened.",
      "The office reset Flat 1, removing its people and any ranking.",
      "The office added Lodge.",
    ]
  })
}

test "the list can be filled during voting, and each addition is recorded" with scenarios {
  set_time_limit(2m)
  play(() => {
    block = opened(lasting: a_week)
    block.office.send(Server.roll.add(block.id, "Flat 5..999"))
    expect block.office.send(Server.roll.add(block.id, "flat 999")) fails e
      and e.message == "flat 999 would be on the list twice."
    block.office.send(Server.roll.add(block.id, "Flat 1000"))
    expect block.office.send(Server.roll.add(block.id, "Lodge")) fails e
      and e.message == "A vote can have at most 1,000 households."
    expect block.deeds() == List.filled_by(996, at => Deed.added("Flat {at + 5}"))
  })
}

test "a household isn't reset if it has ranked since the office looked, or after closing"
    with scenarios {
  play(() => {
    (block, _) = ranked([[0, 1, 2]])
    bo = block.resident("bo", 2)
    late_reset = block.resetting(2)
    block.rank(bo, [0, 1, 2])
    expect block.office.send(late_reset) fails e and e.code == "changed_elsewhere"
    wait(1h)
    for change in [block.resetting(2), Server.roll.add(block.id, "Lodge")] {
      expect block.office.send(change) fails e and e.message == "Voting has already closed."
    }
  })
}
