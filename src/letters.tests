import calls
import test_tabs { BrowserTab, css, open_blank_tab }
import server/scenarios { anonymous, becomes_true, kill, start, wait }
import ./drafts
import ./main { play }
import ./scenes { Block, a_week, drafted, invited, opened, ranked, sign_in_by_form, signed_in, utc }
import ./vote

with scenarios

test "only the office gets letters, and getting them changes nothing" {
  play(() => {
    (block, ann) = ranked([[0, 1, 2]])
    before = block.overview()
    expect block.office.send(Server.letters.list(block.id)).map(it => (it.household, it.code))
      == [1, 2, 3, 4].map(flat => (Text("Flat {flat}"), block.flat(flat).code))
    expect block.overview() == before and block.deeds() == []

    expect ann.send(Server.letters.list(block.id)) fails e and e.kind is :forbidden
    expect anonymous().send(Server.letters.list(block.id)) fails e and e.kind is :signed_out
  })
}

test "a draft and a closed vote have no letters" {
  play(() => {
    block = drafted()
    asking = Server.letters.list(block.id)
    expect block.office.send(asking) == []
    block.office.send(block.opening())
    expect block.office.send(asking).size == 4
    wait(61m)
    expect block.office.send(asking) == []
  })
}

test "a letter's link leads to the site's public address" {
  play(() => {
    kill()
    start(["SITE_URL=https://flats.example{each("", "/")}"])
    expect signed_in("admin").send(Server.letters.join_page()) == "https://flats.example/join"
  })
}

// Expects a sheet for each of these flats, which has its code and no other flat's.
fn expect_letters(tab: BrowserTab, block: Block, flats: [Int]) {
  expect tab.texts(css(".household strong")) == flats.map(flat => Text("Flat {flat}"))
  for at, sheet in tab.texts(css(".sheet")) {
    expect [1, 2, 3, 4].filter(flat => sheet.contains(block.flat(flat).code)) == [flats[at]]
  }
}

test "the office prints for all, the unranked or its pick, and a reset changes a letter on screen"
    with test_tabs {
  play(() => {
    (block, _) = ranked([[0, 1, 2]], lasting: a_week)
    (_, (colleague, _)) = (block.resident("bo", 2), invited("clerk", :manager))
    tab = block.office.open_tab("{block.address()}?section=households")
    tab.click("All households")
    expect_letters(tab, block, [1, 2, 3, 4])

    tab.click("Back to the vote")
    for flat in [4, 1] { tab.click("Select Flat {flat}") }
    tab.click("The 2 that you've ticked")
    tab.reload()
    expect_letters(tab, block, [1, 4])

    tab.click("Back to the vote")
    tab.click("Those that haven't ranked")
    tab.click("Print")
    expect_letters(tab, block, [2, 3, 4])
    expect block.deeds() == [] and block.overview().grace_ends_at is none

    old_code = block.flat(3).code
    colleague.send(block.resetting(3))
    expect becomes_true(3s, () => not tab.screen().contains(old_code))
    expect_letters(tab, block, [2, 3, 4])
  })
}

test "once every household has ranked, there are no letters for those that haven't" with test_tabs {
  play(() => {
    block = drafted(flats: 2).open_until(Clock.now() + 1h)
    _ = block.with_rankings([[0, 1, 2], [0, 1, 2]])
    tab = block.office.open_tab("{block.address()}?section=households")
    tab.click("Those that haven't ranked")
    expect tab.is_visible("0 letters") and tab.is_visible("Every household has ranked.")
    expect tab.count(css(".sheet")) == 0 and tab.is_disabled("Print")
  })
}

test "a letter has the message, the paints, the closing time in the browser's zone and a link"
    with test_tabs {
  play(() => {
    block = drafted()
    details = block.overview().details
    change = calls.Edit.of(details, vote.Details { ..details, message: "Painters come in June." })
    _ = block.office.send(Server.drafts.describe(block.id, change))
    block.office.send(block.opening_until(utc("04-30 18:00")))
    tab = open_blank_tab()
    tab.set_time_zone("America/New_York")
    tab.visit("{block.address()}/letters?to=picked#{block.flat(2).id}")
    sign_in_by_form(tab, "admin", "a-password")

    expect tab.texts(css(".sheet h2, .office-message")) == ["Alder Court", "Painters come in June."]
    expect tab.texts(css(".schemes strong")) == ["Brick", "Moss", "Chalk"]
    expect tab.texts(css(".closing strong")) == ["April 30, 2027 at 2:00 PM EDT"]
    expect tab.texts(css(".join-link")) == ["https://app.example/join#{block.flat(2).code}"]
    expect tab.texts(css(".code")) == [block.flat(2).code]

    tab.set_printing(true)
    expect tab.screen().lines()[1].starts_with("Repainting by Veto") and not tab.is_visible("Print")
    doors = css(".schemes li:first-child span:last-child i")
    expect tab.attribute(doors, "style") == "background-color: rgb(61, 43, 36);"
  })
}

test "the page offers no letters to a resident, or once voting has closed" with test_tabs {
  play(() => {
    block = opened(lasting: 30s)
    ann = block.resident("ann", 1).open_tab("{block.address()}/letters")
    expect ann.count(css(".sheet")) == 0 and not ann.received_text().contains(block.flat(1).code)

    office = block.office.open_tab("{block.address()}/letters")
    expect office.count(css(".sheet")) == 4
    wait(35s)
    expect office.count(css(".sheet")) == 0
    expect office.is_visible("There are only letters while voting is open.")
    office.visit("{block.address()}?section=households")
    expect office.is_visible("Flat 1") and not office.is_visible("All households")
  })
}
