import tasks
import test_tabs { css }
import server/scenarios { anonymous, kill, start, wait }
import ./drafts
import ./main { play }
import ./scenes { design, drafted, is_in_view, joined, opened }

with scenarios

test "a household has one ranking, which its residents share and can replace" {
  play(() => {
    block = opened()
    (ann, bo) = block.couple()
    block.rank(ann, [0, 1, 2])
    wait(10m)
    sent_at = Clock.now()
    block.rank(bo, [2, 0, 1])
    kill()
    start([])
    saved = ann.send(Server.rankings.mine(block.id)) else never
    expect saved.worst_first == [2, 0, 1] and saved.saved_by == "bo"
    expect sent_at - 1s <= saved.saved_at <= sent_at + 1s
    expect block.overview().ranked_count == 1
  })
}

test "of two housemates who save at once, one is told about the other" {
  play(() => {
    block = opened()
    (ann, bo) = block.couple()
    savers = [ann, bo]
    saving = block.saving([0, 1, 2])
    replies = tasks.map_index(2, at => savers[at].post_call(saving))
    expect replies.count(reply => reply.status() == 200) == 1
    expect replies.count(reply => reply.contains("changed_elsewhere")) == 1
  })
}

test "nobody outside the household reads or saves its ranking" {
  play(() => {
    block = opened()
    block.rank(block.resident("ann", 1), [0, 1, 2])
    for outsider in [copy block.office, joined("stranger"), block.resident("waiting", 1)] {
      expect outsider.send(Server.rankings.mine(block.id)) is none
      expect block.rank(outsider, [2, 1, 0]) fails e and e.kind is :not_found
    }

    expect block.resident("neighbor", 2).send(Server.rankings.mine(block.id)) is none
    expect anonymous().send(Server.rankings.mine(block.id)) fails e and e.kind is :signed_out
  })
}

test "a ranking is refused if it skips or repeats a scheme, or comes too late" {
  play(() => {
    block = opened()
    ann = block.resident("ann", 1)
    mistakes: List<List<Size>> = [[], [0, 1], [0, 0, 1], [0, 1, 3], [0, 1, 2, 2]]
    for order in mistakes {
      expect block.rank(ann, order) fails e and e.message.contains("every scheme exactly once")
    }

    wait(1h)
    expect block.rank(ann, [0, 1, 2]) fails e and e.message.contains("Voting has closed")
    expect block.overview().ranked_count == 0
  })
}

// ## Through the page

test "a resident picks the worst each time, adjusts the order, and saves it" with test_tabs {
  play(() => {
    block = opened()
    ann = block.resident("ann", 1)
    tab = ann.open_tab(block.address())
    tab.click("This is the worst: Chalk")
    expect tab.is_disabled("Save ranking") and tab.is_visible("2 still to place")
    tab.click("Next worst: Brick")
    expect tab.texts(css(".placed")) == ["Chalk", "Brick", "Moss"]
    expect tab.texts(css(".place")) == ["2nd worst", "Best", "Worst"]

    tab.press_in(css("aside li:first-child button"), "space")
    tab.press("down")
    tab.press("space")
    expect tab.is_visible("Not saved yet")
    tab.set_network(each(:ok, :lost_request(1), :lost_reply(1)))
    tab.click("Save ranking")
    wait(45s)
    expect ann.send(Server.rankings.mine(block.id))?.worst_first == [0, 2, 1]
    expect tab.is_visible("Saved. You can change it until closing.")
    tab.reload()
    expect tab.texts(css(".placed")) == ["Brick", "Chalk", "Moss"]
    expect tab.is_visible("1 of 4 households ranked")
  })
}

test "on a phone, the question, how many are left and Save stay in view" with test_tabs {
  play(() => {
    block = drafted()
    for name in ["Sky", "Plum", "Sand"] {
      block.office.send(Server.drafts.add_scheme(block.id, design(name)))
    }

    block.office.send(block.opening())
    ann = block.resident("ann", 1)
    tab = ann.open_tab(block.address())
    tab.resize(390, 800)
    prompt = [css(".prompt h2"), css(".prompt hgroup p"), "Save ranking"]

    tab.click("This is the worst: Sky")
    expect tab.bounding_box(css("h1")).y < -800.0 and is_in_view(tab, css(".place"))
    expect tab.texts(css(".prompt h2, .prompt hgroup p"))
      == ["And the worst of the rest?", "5 left to place"]
    expect prompt.all(target => is_in_view(tab, target))

    for name in ["Sand", "Brick", "Plum", "Moss"] {
      tab.focus("Next worst: {name}")
      expect not tab.bounding_box("Next worst: {name}").overlaps(tab.bounding_box(css(".prompt")))
      tab.press("enter")
      expect prompt.all(target => is_in_view(tab, target))
    }

    tab.focus("Start over")
    expect prompt.all(target => is_in_view(tab, target))
      and not tab.overflows_horizontally(css("html"))
    tab.click("Save ranking")
    expect ann.send(Server.rankings.mine(block.id))?.worst_first == [3, 5, 0, 4, 1, 2]
  })
}

test "a housemate's new ranking is shown before it can be replaced" with test_tabs {
  play(() => {
    block = opened()
    (ann, bo) = block.couple()
    tab = ann.open_tab(block.address())
    tab.resize(390, 800)
    tab.click("This is the worst: Chalk")
    tab.click("Next worst: Brick")
    block.rank(bo, [1, 0, 2])
    wait(3s)
    tab.click("Save ranking")
    expect tab.is_visible("That goes, from worst to best: Moss, Brick, Chalk.")
    expect is_in_view(tab, css(".last-saved"))
    expect bo.send(Server.rankings.mine(block.id))?.saved_by == "bo"
    tab.click("Save ranking")
    expect bo.send(Server.rankings.mine(block.id))?.worst_first == [2, 0, 1]
  })
}

test "every way out of the screen asks just when there's a ranking to lose" with test_tabs {
  set_time_limit(2m)
  play(() => {
    block = opened()
    ann = block.resident("ann", 1)
    if each(false, true) { block.rank(ann, [0, 1, 2]) }
    tab = ann.open_tab("/")
    tab.click("Alder Court")

    // They place none, one or both, and then save, or are too late.
    steps = each(0..=4)
    if steps >= 1 {
      if tab.is_visible("Start over") { tab.click("Start over") }
      tab.click("This is the worst: Chalk")
    }

    if steps >= 2 { tab.click("Next worst: Brick") }
    if steps == 3 { tab.click("Save ranking") }
    if steps == 4 { wait(61m) }

    placed = tab.texts(css(".placed"))
    if steps == 2 { expect placed == ["Chalk", "Brick", "Moss"] }

    // A test's tab says no when it's asked.
    way_out = each("Votes", "Your account", "Sign out", "back")
    if way_out == "back" { tab.back() } else { tab.click(way_out) }
    if steps is 1 | 2 {
      expect tab.address() == block.address() and tab.texts(css(".placed")) == placed
    } else {
      expect tab.address() != block.address()
    }
  })
}

test "the office sees who has joined and who has ranked" with test_tabs {
  play(() => {
    block = opened()
    block.rank(block.couple().0, [0, 1, 2])
    _ = (block.resident("cy", 3), block.resident("waiting", 3))
    tab = block.office.open_tab(block.address())
    tab.click("Households")
    expect tab.texts(css("tbody .status")) == ["Ranked", "Not joined", "Joined", "Not joined"]
    expect tab.texts(css("tbody tr > :nth-child(4)")) == ["ann, bo", "", "cy", ""]
  })
}
