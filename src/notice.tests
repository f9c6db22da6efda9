// The notice of a result, for printing.
import test_tabs { BrowserTab, css, open_blank_tab }
import server/scenarios { move_clock, wait }
import ./main { play }
import ./scenes { drafted, joined, look_away, opened, ranked, sign_in_by_form, utc }

with scenarios, test_tabs

fn notice_of(ballots: List<List<Size>>) -> BrowserTab {
  (block, _) = ranked(ballots)
  viewer = if each(false, true) { block.resident("idle", 4) } else { copy block.office }
  wait(61m)
  tab = viewer.open_tab(block.address())
  tab.click("Print a notice")
  tab.click("Print")
  expect not ["Flat", "resident", "idle", "Admin"].any(word => tab.screen().contains(word))
  tab
}

const closing = "Voting closed on March 1, 2027 at 10:00 AM UTC."

test "a notice has the winner, its paints, the turnout and the order of running out" {
  play(() => {
    tab = notice_of([[0, 1, 2], [0, 1, 2], [1, 0, 2]])
    expect tab.texts(css(".sheet h2, .chosen")) == ["Alder Court", "Chalk"]
    expect tab.attribute(css(".facade .walls"), "fill") == "#efece4ff"
    expect tab.texts(css(".paintwork .swatches span"))
      == ["Walls #efece4", "Base #b8b2a4", "Trim #fbfaf7", "Doors #5b6770"]
    expect tab.texts(css(".turnout")) == ["3 of 4 households ranked. {closing}"]
    expect tab.texts(css(".running-out li")) == ["Brick ran out", "Moss ran out"]
    expect tab.has_text(css(".tie"), "the tie order didn't decide which scheme won")
  })
}

test "a notice says when the tie order decided" {
  play(() => {
    tab = notice_of([[0, 1, 2], [1, 2, 0], [2, 0, 1]])
    expect tab.texts(css(".running-out li")) == ["Brick, Moss, and Chalk ran out together"]
    expect tab.has_text(css(".tie"), "the tie order, drawn before voting opened, decided which won")
  })
}

test "with two rankings, a notice has no order and no word of a tie" {
  play(() => {
    is_tie = each(false, true)
    tab = notice_of([[0, 1, 2], if is_tie { [0, 2, 1] } else { [0, 1, 2] }])
    expect is_tie or tab.texts(css(".chosen")) == ["Chalk"]
    expect tab.texts(css(".turnout")) == ["2 of 4 households ranked. {closing}"]
    expect not ["ran out", "tie", "Brick"].any(word => tab.has_text(css(".sheet"), word))
  })
}

test "with no rankings, a notice says that nothing was chosen" {
  play(() => {
    block = opened()
    tab = block.office.open_tab("{block.address()}/notice")
    expect tab.is_visible("There's no notice until voting has closed.") and tab.is_disabled("Print")
    look_away(tab, 61m)
    expect tab.texts(css(".chosen")) == ["Nobody ranked, so no scheme was chosen."]
    expect tab.count(css(".facade, .swatches, .running-out")) == 0
  })
}

test "letters and then the notice give the time with its zone, and drop the seconds" {
  set_time_limit(2m)
  (language, zone, written) = each(
    ("en-US", "UTC", "April 30, 2027 at 6:00 PM UTC"),
    ("en-GB", "UTC", "30 April 2027 at 18:00 UTC"),
    ("en-GB", "Europe/London", "30 April 2027 at 19:00 BST"),
    ("en-US", "Asia/Kolkata", "April 30, 2027 at 11:30 PM GMT+5:30"),
  )

  play(() => {
    closes_at = utc("04-30 18:00") + 59s
    move_clock(closes_at - 1h - Clock.now())
    block = drafted().open_until(closes_at)
    tab = open_blank_tab()
    tab.set_language(language)
    tab.set_time_zone(zone)
    tab.visit("{block.address()}/letters?to=picked#{block.flat(1).id}")
    sign_in_by_form(tab, "admin", "a-password")
    expect tab.texts(css(".closing")) == ["Voting closes on {written}."]

    look_away(tab, 61m)
    tab.visit("{block.address()}/notice")
    expect tab.texts(css(".turnout")) == ["0 of 4 households ranked. Voting closed on {written}."]
  })
}

test "someone who can't see a result gets no notice" {
  play(() => {
    (block, _) = ranked([[0, 1, 2]])
    outsider = if each(false, true) { block.resident("waiting", 1) } else { joined("stranger") }
    wait(61m)
    tab = outsider.open_tab("{block.address()}/notice")
    expect tab.count(css(".sheet")) == 0 and not tab.received_text().contains("Chalk")
  })
}
