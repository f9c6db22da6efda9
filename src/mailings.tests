// Who is sent a vote's reminders and its result, and when.
import test_tabs
import server/scenarios { checkpoint, kill, set_peer, start, wait }
import ./main { play }
import ./people { id_of }
import ./scenes { opened, ranked }
import ./vote_mail { alder_court, mailed, only_email, wait_until }
import ./homes

with scenarios

test "at closing, each resident gets the winner, the turnout and a link, whether or not they ranked" {
  play(() => {
    (block, _) = ranked([[0, 1, 2], [0, 1, 2], [1, 0, 2]])
    _ = (block.resident("idle", 4), block.resident("waiting", 4))
    _ = opened("Birch Row", lasting: 5h).resident("elsewhere", 1)
    since = checkpoint()
    wait(55m)
    expect mailed(since) == []
    wait(1h)
    expect mailed(since) == ["idle", "resident1", "resident2", "resident3"]
    for name in mailed(since) {
      expect only_email(since, name) == """
        Alder Court: the result
        Voting has closed at Alder Court. The winner is Sky.

        3 of 4 households ranked.

        See the result at https://app.example/votes/{block.id}

        You can turn reminders and results off, and on again, at https://app.example/account
        """
    }
  })
}

test "with no rankings, the email says that nothing was chosen" {
  play(() => {
    _ = opened().resident("ann", 1)
    since = checkpoint()
    wait(61m)
    email = only_email(since, "ann")
    expect email.contains("Nobody ranked, so no scheme was chosen.") and email.contains("0 of 4")
    expect not ["Brick", "Moss", "Sky"].any(name => email.contains(name))
  })
}

test "a vote that's closed early sends its result then, and nothing else" {
  play(() => {
    (block, _) = ranked([[0, 1, 2], [0, 1, 2]], lasting: each(47h, 60h))
    _ = block.resident("idle", 3)
    since = checkpoint()
    wait(1h)
    expect mailed(since) == []
    block.office.send(block.closing())
    wait(5s)
    expect mailed(since) == ["idle", "resident1", "resident2"]
    expect only_email(since, "idle").contains("The winner is Sky.\n\n2 of 4 households ranked.")
    later = checkpoint()
    wait(70h)
    expect mailed(later) == []
  })
}

test "a late result doesn't go to someone who has been shown out, or has joined the office" {
  play(() => {
    block = opened()
    ((ann, _), _) = (block.couple(), block.resident("cy", 2))
    set_peer("smtp", :down)
    wait(61m)
    expect block.overview().stage is :closed
    ann.send(Server.homes.show_out(block.id, block.housemate_id(ann)))
    block.office.send(Server.people.set_role(id_of(block.office, "cy"), :manager))
    since = checkpoint()
    set_peer("smtp", :ok)
    wait(30m)
    expect mailed(since) == ["ann"]
  })
}

test "people turn results off and on again on their account screen, each for themselves"
    with test_tabs {
  play(() => {
    block = opened()
    (ann, _) = block.couple()
    (tab, switch) = (ann.open_tab("/account"), "Email me reminders and results")
    expect tab.is_checked(switch)
    tab.click(switch)
    is_on_again = each(false, true)
    if is_on_again { tab.click(switch) }
    tab.reload()
    expect tab.is_checked(switch) == is_on_again
    tab.close()
    since = checkpoint()
    wait(61m)
    expect mailed(since) == if is_on_again { ["ann", "bo"] } else { ["bo"] }
  })
}
