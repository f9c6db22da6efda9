// What the office can't undo is only done on what the manager was shown. These tests make each such
// decision in the page, while someone else makes each change that they could.
import calls { Edit, Seen }
import test_tabs { BrowserTab }
import server/scenarios { wait }
import ./drafts
import ./main { play }
import ./polls
import ./roll
import ./scenes { Block, a_week, design, drafted, look_away, ranked }
import ./vote { Details }

with scenarios, test_tabs

type DraftChange =
  | describe
  | add_scheme
  | change_scheme
  | remove_scheme
  | add_household
  | remove_household
  | replace_household
  | work_elsewhere

fn change_draft(block: Block, change: DraftChange) {
  (office, id, vote) = (block.office, block.id, block.overview())
  moss = vote.schemes[1]
  match change {
    :describe => {
      details = Details { ..vote.details, message: "Rough notes" }
      _ = office.send(Server.drafts.describe(id, Edit.of(vote.details, details)))
    }
    :add_scheme => office.send(Server.drafts.add_scheme(id, design("Plum")))
    :change_scheme => {
      renaming = Edit.of(moss.design, design("Fern"))
      _ = office.send(Server.drafts.change_scheme(id, moss.id, renaming))
    }
    :remove_scheme => office.send(Server.drafts.remove_scheme(id, Seen.of(moss)))
    :add_household => office.send(Server.roll.add(id, "Lodge"))
    :remove_household => office.send(Server.roll.remove(id, block.flat(2).id))
    :replace_household => {
      change_draft(block, :remove_household)
      change_draft(block, :add_household)
    }
    :work_elsewhere => _ = drafted("Birch Row")
  }
}

type VotingChange = postpone | add | reset | disable | rank | join | work_elsewhere

fn change_voting(block: Block, change: VotingChange) {
  (office, id) = (block.office, block.id)
  match change {
    :postpone => office.send(Server.polls.postpone(id, block.closes_at() + 48h))
    :add => office.send(Server.roll.add(id, "Lodge"))
    :reset => block.reset(2)
    :disable => block.disable("resident2")
    :rank => block.rank(block.resident("late", 4), [2, 1, 0])
    :join => _ = block.resident("late", 4)
    :work_elsewhere => _ = drafted("Birch Row")
  }
}

// The page hears of the change either before the press or only after it.
fn press_after(tab: BrowserTab, button: Str, change: fn()) {
  has_heard = each(false, true)
  if not has_heard { tab.set_network(:offline) }
  change()
  if has_heard { wait(5s) } else { tab.set_network(:ok) }
  tab.click(button)
  wait(45s)
}

test "voting only opens on the draft that the manager was shown" {
  set_time_limit(2m)
  change = DraftChange.all[each(0..DraftChange.all.size)]
  play(() => {
    block = drafted()
    tab = block.office.open_tab(block.address())
    tab.click("Open voting")
    tab.type("Voting closes", "2027-03-08T18:00")
    press_after(tab, "Draw and open", () => change_draft(block, change))
    if change is not :work_elsewhere {
      expect block.overview().stage is :draft
      tab.click("Draw and open")
    }

    expect block.overview().stage is :open
  })
}

// Residents who join or rank don't hold it up, or a busy vote could never be closed.
test "voting only closes early if the office has done nothing to it since the manager looked" {
  set_time_limit(2m)
  change = VotingChange.all[each(0..VotingChange.all.size)]
  play(() => {
    (block, _) = ranked([[0, 1, 2], [0, 1, 2], [0, 1, 2]], lasting: a_week)
    tab = block.office.open_tab(block.address())
    tab.click("Close now")
    press_after(tab, "Close and count", () => {
      change_voting(block, change)

      // Otherwise the 72 hours alone would stop the closing.
      if change is :add | :reset | :disable { look_away(tab, 73h) }
    })

    if change is :postpone | :add | :reset | :disable {
      expect block.overview().stage is :open
      tab.click("Close now")
      tab.click("Close and count")
    }

    expect block.overview().stage is :closed
  })
}

test "the manager's own changes don't count as unseen when they open or close" {
  set_time_limit(2m)
  play(() => {
    block = drafted()
    tab = block.office.open_tab("{block.address()}?section=households")
    tab.click("Remove Flat 4")
    tab.click("Remove it")
    tab.click("Open voting")
    tab.type("Voting closes", "2027-03-08T18:00")
    tab.click("Draw and open")
    _ = block.with_rankings([[0, 1, 2], [0, 1, 2]])
    wait(5s)
    tab.click("Reset Flat 3")
    tab.click("Reset it")
    look_away(tab, 73h)
    tab.click("Close now")
    tab.click("Close and count")
    expect block.overview().stage is :closed and block.deeds() == [:reset("Flat 3")]
  })
}
