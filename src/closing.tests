import tasks
import test_tabs { css }
import server/scenarios { kill, start, wait }
import ./main { play }
import ./scenes { a_week, look_away, opened, ranked }
import ./votes

with scenarios

test "a vote closes by itself on time, even if the server was down then" {
  play(() => {
    (block, _) = ranked([[0, 1, 2], [0, 2, 1], [2, 0, 1]])
    wait(55m)
    expect block.tally() is none and block.overview().stage is :open
    was_down = each(false, true)
    if was_down { kill() }
    wait(10m)
    if was_down { start([]) }
    wait(5s)
    tally = block.tally() else never
    expect tally.winner == 1 and tally.ballot_count == 3
    expect block.overview().closed_at == block.closes_at()
  })
}

test "the office can close early once half have ranked, and that's final" {
  play(() => {
    (block, ann) = ranked([[0, 1, 2]])
    closing = block.closing()
    expect block.office.send(closing) fails e and e.message.contains("half of the households")
    block.rank(block.resident("bo", 2), [1, 0, 2])
    expect ann.send(closing) fails e and e.kind is :forbidden
    block.office.send(closing)
    expect block.rank(ann, [2, 1, 0]) fails e and e.message.contains("Voting has closed")
    expect block.office.send(closing) fails e and e.message == "Voting has already closed."
    expect block.overview().winner == 2
  })
}

test "only a vote's own rankings count, and only the latest of each" {
  play(() => {
    (block, ann) = ranked([[0, 1, 2], [0, 1, 2], [2, 1, 0]])
    other = opened("Birch Row")
    other.rank(other.resident("bo", 1), [0, 2, 1])
    block.rank(ann, [2, 1, 0])
    wait(61m)
    expect block.tally()?.rounds.first()?.vetoes == [1, 0, 2] and block.tally()?.ballot_count == 3
    expect other.overview().winner == 1
  })
}

test "only a vote's own households and rankings make up its turnout" {
  play(() => {
    (busy, _) = ranked([[0, 1, 2], [0, 1, 2]])
    quiet = opened("Birch Row")
    expect busy.office.send(Server.votes.list())
        .map(it => (it.id, it.ranked_count, it.household_count))
      == [(quiet.id, 0, 4), (busy.id, 2, 4)]
    expect quiet.office.send(quiet.closing()) fails e
      and e.message.contains("half of the households")
    busy.office.send(busy.closing())
  })
}

test "a ranking that races the closing is counted if, and only if, it's accepted" {
  play(() => {
    (block, _) = ranked([[0, 1, 2], [0, 1, 2], [0, 1, 2]])
    latecomer = block.resident("late", 4)
    saving = block.saving([2, 1, 0])
    closing = block.closing()
    replies = simulate(only: [], () => tasks.map_index(2, at => {
      if at == 0 { latecomer.post_call(saving) } else { block.office.post_call(closing) }
    }))

    expect block.tally()?.ballot_count == if replies[0].status() == 200 { 4 } else { 3 }
  })
}

test "a manager who is told that everyone has ranked doesn't shut out a household that was just reset"
    with test_tabs {
  set_time_limit(2m)
  play(() => {
    (block, _) = ranked([[0, 1, 2], [0, 1, 2], [0, 1, 2], [0, 1, 2]], lasting: a_week)
    tab = block.office.open_tab(block.address())
    tab.click("Close now")
    expect tab.has_text(css("dialog"), "Every household has ranked.")
    block.reset(1)
    look_away(tab, 73h)
    tab.click("Close and count")
    expect block.overview().stage is :open

    tab.click("Close now")
    expect tab.has_text(css("dialog"), "1 household will lose the chance to rank.")
    tab.click("Close and count")
    expect block.overview().stage is :closed
  })
}
