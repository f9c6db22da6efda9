// Who is sent a vote's reminders and its result, and when.
import calls
import test_tabs
import server/scenarios { checkpoint, kill, set_peer, start, wait }
import ../account
import ../homes
import ../main { play }
import ../people
import ../polls
import ../scenes {
  Alder, alder_court, id_of, mailed, only_email, opened, ranked, utc, wait_for_mail_at,
}
import ../votes

with scenarios

test "with 48 hours left, each resident who hasn't ranked is reminded, once" {
  play(() => {
    Alder { block, .. } = alder_court()
    since = checkpoint()
    wait_for_mail_at("04-28 17:59")
    expect mailed(since) == []
    wait_for_mail_at("04-28 18:00")
    expect mailed(since) == ["ann", "bo"]
    expect only_email(since, "bo") == """
      Alder Court: your household hasn't ranked yet
      Flat 1, Alder Court, hasn't ranked the color schemes yet.

      Voting closes on 30 April 2027 at 18:00 UTC.

      Rank them at https://app.example/votes/{block.id}

      You can turn reminders and results off, and on again, at https://app.example/account
      """

    wait_for_mail_at("04-28 18:05")
    kill()
    start([])
    wait_for_mail_at("04-30 17:59")
    expect mailed(since) == ["ann", "bo"]
  })
}

test "resets that move the closing time to 72 hours away bring another reminder" {
  play(() => {
    Alder { block, .. } = alder_court()
    wait_for_mail_at("04-29 12:00")
    (since, old_codes) = (checkpoint(), [block.flat(2).code, block.flat(3).code])
    for flat in [2, 3] { block.reset(flat) }
    wait_for_mail_at("04-30 11:59")
    expect mailed(since) == ["di", "ed"]
    for email in [only_email(since, "di"), only_email(since, "ed")] {
      expect email.contains("2 May 2027 at 12:00 UTC")
      expect not (old_codes[..] + [block.flat(2).code, block.flat(3).code]).any(
        it => email.contains(it)
      )
    }

    later = checkpoint()
    wait_for_mail_at("04-30 12:01")
    expect mailed(later) == ["ann", "bo"]
    expect only_email(later, "ann").contains("2 May 2027 at 12:00 UTC")
  })
}

test "postponing to 48 hours away or less brings no second reminder" {
  play(() => {
    Alder { block, .. } = alder_court()
    wait_for_mail_at("04-29 12:00")
    since = checkpoint()
    block.office.send(Server.polls.postpone(block.id, utc(each("05-01 00:00", "05-01 12:00"))))
    wait_for_mail_at("04-30 23:59")
    expect mailed(since) == []
  })
}

test "postponing before the reminder moves it" {
  play(() => {
    Alder { block, .. } = alder_court()
    since = checkpoint()
    block.office.send(Server.polls.postpone(block.id, utc("05-01 00:00")))
    wait_for_mail_at("04-28 23:59")
    expect mailed(since) == []
    wait_for_mail_at("04-29 00:00")
    expect mailed(since) == ["ann", "bo"]
  })
}

test "a reminder that fell due while the server was down goes when it's back, unless it's too late" {
  play(() => {
    _ = alder_court()
    (since, is_too_late) = (checkpoint(), each(false, true))
    kill()
    wait_for_mail_at(if is_too_late { "04-30 18:01" } else { "04-30 17:00" })
    start([])
    wait(1m)
    expect mailed(since) == if is_too_late { ["ann", "bo", "di"] } else { ["ann", "bo"] }
    expect only_email(since, "ann").starts_with("Alder Court: the result") == is_too_late
  })
}

test "a reminder that's due isn't lost to a postponement that gets in first" {
  var db = State {}
  db.mailings.put("alder", :reminder(utc("04-28 18:00")))
  plan_reminder(edit db, "alder", utc(each("04-30 19:00", "05-09 00:00")), utc("04-28 20:00"))
  expect db.mailings.get("alder") == some(:reminder(utc("04-28 18:00")))
}

test "after mail has been down, each email goes only to those who still qualify" {
  play(() => {
    Alder { block, ann, .. } = alder_court()
    since = checkpoint()
    wait_for_mail_at("04-28 17:00")
    set_peer("smtp", :down)
    wait_for_mail_at("04-28 20:00")
    block.rank(ann, [0, 1, 2])
    wait_for_mail_at("04-29 09:00")
    set_peer("smtp", :ok)
    wait_for_mail_at("04-30 17:00")
    expect mailed(since) == []

    set_peer("smtp", :down)
    wait_for_mail_at("04-30 18:00")
    expect block.overview().stage is :closed
    wait_for_mail_at("04-30 19:00")
    block.disable("bo")
    wait_for_mail_at("04-30 20:00")
    kill()
    start([])
    wait_for_mail_at("04-30 21:00")
    set_peer("smtp", :ok)
    wait(5h)
    expect mailed(since) == ["ann", "di"]
    expect only_email(since, each("ann", "di")).contains("The winner is Chalk.")
  })
}

test "a late reminder gives the current closing time, and isn't sent to someone who has opted out" {
  play(() => {
    Alder { block, ann, .. } = alder_court()
    set_peer("smtp", :down)
    wait_for_mail_at("04-29 12:00")
    block.office.send(Server.polls.postpone(block.id, utc("05-01 00:00")))
    ann.send(Server.account.set_wants_emails(false))
    since = checkpoint()
    set_peer("smtp", :ok)
    wait(30m)
    expect mailed(since) == ["bo"] and only_email(since, "bo").contains("1 May 2027 at 00:00 UTC")
  })
}

test "at closing, each resident gets the winner, the runner-up, the turnout and a link, ranked or not" {
  play(() => {
    (block, _) = ranked([[0, 1, 2], [0, 1, 2], [1, 0, 2]])
    _ = (block.resident("idle", 4), block.resident("waiting", 4))
    _ = opened("Birch Row", lasting: 5h).resident("elsewhere", 1)
    since = checkpoint()
    wait(55m)
    expect mailed(since) == []
    wait(1h)
    expect mailed(since) == ["idle", "resident1", "resident2", "resident3"]
    for name in mailed(since) {
      expect only_email(since, name) == """
        Alder Court: the result
        Voting has closed at Alder Court. The winner is Chalk. The runner-up is Moss.

        3 of 4 households ranked.

        See the result at https://app.example/votes/{block.id}

        You can turn reminders and results off, and on again, at https://app.example/account
        """
    }
  })
}

test "with no rankings, the email says that nothing was chosen" {
  play(() => {
    _ = opened().resident("ann", 1)
    since = checkpoint()
    wait(61m)
    email = only_email(since, "ann")
    expect email.contains("Nobody ranked, so no scheme was chosen.") and email.contains("0 of 4")
    expect not ["Brick", "Moss", "Chalk"].any(name => email.contains(name))
  })
}

test "a vote that's closed early sends its result then, and nothing else" {
  play(() => {
    (block, _) = ranked([[0, 1, 2], [0, 1, 2]], lasting: each(47h, 60h))
    _ = block.resident("idle", 3)
    since = checkpoint()
    wait(1h)
    expect mailed(since) == []
    block.office.send(block.closing())
    wait(5s)
    expect mailed(since) == ["idle", "resident1", "resident2"]
    expect only_email(since, "idle").contains("The winner is Chalk.\n\n2 of 4 households ranked.")
    later = checkpoint()
    wait(70h)
    expect mailed(later) == []
  })
}

test "a late result doesn't go to someone who has been shown out, or has joined the office" {
  play(() => {
    block = opened()
    ((ann, _), _) = (block.couple(), block.resident("cy", 2))
    set_peer("smtp", :down)
    wait(61m)
    expect block.overview().stage is :closed
    ann.send(Server.homes.show_out(block.id, block.housemate_id(ann)))
    block.office.send(Server.people.set_role(id_of(block.office, "cy"), :manager))
    since = checkpoint()
    set_peer("smtp", :ok)
    wait(30m)
    expect mailed(since) == ["ann"]
  })
}

test "people turn results off and on again on their account screen, each for themselves"
    with test_tabs {
  play(() => {
    block = opened()
    (ann, _) = block.couple()
    (tab, switch) = (ann.open_tab("/account"), "Email me reminders and results")
    expect tab.is_checked(switch)
    tab.click(switch)
    is_on_again = each(false, true)
    if is_on_again { tab.click(switch) }
    tab.reload()
    expect tab.is_checked(switch) == is_on_again
    tab.close()
    since = checkpoint()
    wait(61m)
    expect mailed(since) == if is_on_again { ["ann", "bo"] } else { ["bo"] }
  })
}

test "a crash or a failing disk at closing loses nobody's result" {
  play(() => {
    (block, _) = ranked([[0, 1, 2], [0, 1, 2]])
    (since, closing) = (checkpoint(), block.closing())
    simulate(() => {
      _ = block.office.post_call(closing)
      wait(1s)
    })

    wait(2h, jumps: 10)
    expect Set.of(mailed(since)).keys() == ["resident1", "resident2"]
  })
}

test "a reset that races a reminder puts it off only if it came first" {
  play(() => {
    block = opened(lasting: 48h + 2s)
    _ = (block.resident("ann", 1), block.resident("bo", 2))
    (since, due_at) = (checkpoint(), block.closes_at() - 48h)
    resetting = block.resetting(1)
    wait(due_at - Clock.now() - each(0ms, 50ms))
    simulate(only: [], () => {
      block.office.send(resetting)
      wait(1s)
    })

    (reset_at, _) = block.office.send(Server.votes.deeds(block.id))[0]
    wait(25h, jumps: 5)
    expect since.outgoing_calls("MAIL bo@example.com").size == if reset_at < due_at { 1 } else { 2 }
    expect since.outgoing_calls("MAIL ann@example.com").count(it => it.contains("has reset")) == 1
  })
}
