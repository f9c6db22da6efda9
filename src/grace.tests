import calls { Seen }
import tasks
import test_tabs { css }
import server/scenarios { kill, start, wait }
import ./homes
import ./main { play }
import ./people
import ./polls
import ./roll
import ./scenes {
  Block, a_week, drafted, id_of, joined, look_away, opened, ranked, utc, wait_until,
}
import ./votes

with scenarios

// A call takes a moment to arrive, so this gives the time that went on the record.
fn time_of_last_deed(block: Block, sent_at: Moment) -> Moment {
  (at, _) = block.office.send(Server.votes.deeds(block.id)).last() else panic("nothing was done")
  expect sent_at - 1ms < at < sent_at + 1s
  at
}

test "the office can't reset two of five households and close at once" {
  play(() => {
    block = drafted(flats: 5).open_until(Clock.now() + 1h)
    _ = block.with_rankings(List.filled(5, [0, 1, 2]))
    for flat in 1..=2 { block.reset(flat) }
    expect block.office.send(block.closing()) fails e and e.kind is :invalid
    wait(71h)
    expect block.overview().stage is :open
  })
}

test "a reset in the last hour gives the household 72 hours, which outlast a restart" {
  play(() => {
    wait_until(utc("04-01 09:00"))
    block = drafted().open_until(utc("04-09 18:00"))
    block.rank(block.resident("squatter", 1), [2, 1, 0])
    resetting = block.resetting(1)
    wait_until(utc("04-09 17:00"))
    block.office.send(resetting)
    closes_at = time_of_last_deed(block, utc("04-09 17:00")) + 72h
    expect block.closes_at() == closes_at
    expect block.deeds() == [:reset("Flat 1"), :postponed(closes_at)]

    kill()
    start([])
    wait_until(utc("04-09 18:01"))
    expect block.overview().stage is :open
    wait_until(utc("04-11 12:00"))
    block.rank(block.resident("ann", 1), [0, 1, 2])
    wait_until(utc("04-12 16:59"))
    expect block.overview().stage is :open
    wait_until(utc("04-12 17:01"))
    vote = block.overview()
    expect vote.closed_at == closes_at and vote.ranked_count == 1 and vote.winner == 2
  })
}

test "an addition long before closing moves nothing, but holds up closing early" {
  play(() => {
    wait_until(utc("04-01 09:00"))
    block = drafted().open_until(utc("04-30 18:00"))
    _ = block.with_rankings(List.filled(3, [0, 1, 2]))
    wait_until(utc("04-01 10:00"))
    block.office.send(Server.roll.add(block.id, "Flat 5"))
    added_at = time_of_last_deed(block, utc("04-01 10:00"))
    expect block.closes_at() == utc("04-30 18:00") and block.deeds() == [:added("Flat 5")]

    closing = block.closing()
    wait_until(utc("04-04 09:59"))
    expect block.office.send(closing) fails e
      and e.message.ends_with("Voting can't close early until 4 April 2027 at 10:00:00 UTC.")
    wait_until(added_at + 72h)
    block.office.send(closing)
  })
}

test "disabling a resident and restoring them each start the 72 hours, in each of their votes" {
  play(() => {
    wait_until(utc("04-01 09:00"))
    soon = drafted().open_until(utc("04-09 18:00"))
    late = drafted("Birch Row").open_until(utc("04-30 18:00"))
    for at, name in ["ann", "bo", "cy", "di"] {
      person = joined(name)
      for block in [soon, late] {
        _ = person.send(Server.homes.join(block.flat(at + 1).code))
        block.rank(person, [0, 1, 2])
      }
    }

    (office, ann_id) = (soon.office, id_of(soon.office, "ann"))
    wait_until(utc("04-08 12:00"))
    office.send(Server.people.set_disabled(ann_id, true))
    first_move = time_of_last_deed(soon, utc("04-08 12:00")) + 72h
    expect soon.closes_at() == first_move
    wait_until(utc("04-09 12:00"))
    office.send(Server.people.set_disabled(ann_id, false))
    second_move = time_of_last_deed(soon, utc("04-09 12:00")) + 72h
    expect soon.deeds()
      == [:disabled("Flat 1"), :postponed(first_move), :enabled("Flat 1"), :postponed(second_move)]
    expect late.deeds() == [:disabled("Flat 1"), :enabled("Flat 1")]
    expect soon.closes_at() == second_move and late.closes_at() == utc("04-30 18:00")

    wait_until(utc("04-12 11:59"))
    for block in [soon, late] {
      expect office.send(block.closing()) fails e
        and e.message.contains("12 April 2027 at 12:00:00 UTC")
    }

    wait_until(second_move)
    office.send(late.closing())
  })
}

type HarmlessAct =
  | disable_someone_waiting
  | restore_someone_who_isnt_disabled
  | refused_reset
  | refused_addition
  | postpone

test "nothing else that the office does starts a wait" {
  act = HarmlessAct.all[each(0..HarmlessAct.all.size)]
  play(() => {
    (block, _) = ranked([[0, 1, 2]])
    (office, stale_entry) = (block.office, block.flat(2))
    block.rank(block.resident("bo", 2), [0, 1, 2])
    _ = block.resident("waiting", 1)
    closes_at = block.closes_at() + if act is :postpone { 1h } else { 0h }
    match act {
      :disable_someone_waiting => block.disable("waiting")
      :restore_someone_who_isnt_disabled =>
        office.send(Server.people.set_disabled(id_of(office, "bo"), false))
      :refused_reset => {
        expect office.send(Server.roll.reset(block.id, Seen.of(stale_entry))) fails e
          and e.code == "changed_elsewhere"
      }
      :refused_addition => {
        expect office.send(Server.roll.add(block.id, "Flat 1")) fails e and e.kind is :invalid
      }
      :postpone => office.send(Server.polls.postpone(block.id, closes_at))
    }

    expect block.closes_at() == closes_at
    office.send(block.closing())
  })
}

test "of a reset and an early closing at once, just one happens" {
  play(() => {
    (block, _) = ranked([[0, 1, 2], [0, 1, 2], [0, 1, 2]])
    sent = [block.resetting(1), block.closing()]
    replies = simulate(only: [], () => tasks.map_index(2, at => block.office.post_call(sent[at])))
    vote = block.overview()
    expect (replies.map(reply => reply.status()), vote.ranked_count)
      == if vote.stage is :open { ([200, 400], 2) } else { ([400, 200], 3) }
  })
}

test "a reset in the last moment either keeps voting open or is refused" {
  play(() => {
    (block, _) = ranked([[0, 1, 2]])
    resetting = block.resetting(1)
    wait_until(block.closes_at() - each(1s, 5ms, 1ms, 0ms))
    status = block.office.post_call(resetting).status()
    wait(1m)
    vote = block.overview()
    expect (status, vote.ranked_count) == if vote.stage is :open { (200, 0) } else { (400, 1) }
  })
}

// ## Through the page

const warning = "Voting then stays open for at least 72 hours"

test "the office is told of the delay before it adds or resets a household" with test_tabs {
  play(() => {
    block = drafted()
    tab = block.office.open_tab("{block.address()}?section=households")
    tab.click("Add households")
    expect not tab.has_text(css("dialog"), warning)
    block.office.send(block.opening())
    wait(5s)
    expect tab.has_text(css("dialog"), warning)
    tab.click("Cancel")
    tab.click("Reset Flat 1")
    expect tab.has_text(css("dialog"), warning) and block.deeds().is_empty()
    tab.click("Reset it")
    expect tab.has_text(css(".status-line"), "Closes Mar 4, 2027, 9:00")
  })
}

test "the office is told before it disables or restores a resident, and not for anyone else"
    with test_tabs {
  play(() => {
    (block, ann) = (opened(lasting: a_week), joined("ann"))
    tab = block.office.open_tab("/people")
    _ = ann.send(Server.homes.join(block.flat(1).code))
    _ = block.resident("waiting", 1)
    wait(5s)
    tab.click("Disable waiting@example.com")
    expect tab.is_visible("Enable waiting@example.com")

    tab.click("Disable ann@example.com")
    tab.click("Cancel")
    expect block.deeds().is_empty()
    for verb in ["Disable", "Enable"] {
      wait(1s)  // The list ignores taps for this long after a question.
      tab.click("{verb} ann@example.com")
      expect tab.has_text(css("dialog"), "Alder Court. {warning}")
      tab.click("{verb} them")
    }

    expect block.deeds() == [:disabled("Flat 1"), :enabled("Flat 1")]
  })
}

test "the manager sees from when they can close early, and then gets the button" with test_tabs {
  set_time_limit(2m)
  play(() => {
    (block, _) = ranked([[0, 1, 2], [0, 1, 2], [0, 1, 2]], lasting: a_week)
    wait(1h)
    tab = block.office.open_tab("{block.address()}?section=households")
    expect tab.is_visible("Close now")
    tab.click("Add households")
    tab.type("One to a line", "Flat 5")
    tab.click("Add to the list")
    look_away(tab, 72h - 1m)
    expect tab.has_text(css("main > header"), "you can't close early until Mar 4, 2027, 10:00:0")
    expect not tab.is_visible("Close now")
    wait(1m)
    tab.click("Close now")
    tab.click("Close and count")
    expect block.overview().stage is :closed
  })
}
