// Word of a household's reset, and how any email about a vote is sent.
import server/scenarios { checkpoint, kill, listen_at, set_peer, start, wait, write }
import ../main { play }
import ../polls
import ../scenes { Alder, alder_court, mailed, only_email, opened, utc, wait_for_mail_at }

with scenarios

test "each resident whom a reset removes is told once, and nobody else is" {
  play(() => {
    Alder { block, .. } = alder_court()
    wait_for_mail_at("04-29 12:00")
    since = checkpoint()
    block.reset(1)
    wait(1h)
    expect mailed(since) == ["ann", "bo"]
    expect only_email(since, "ann") == """
      Alder Court: your household was reset
      The housing office has reset Flat 1, Alder Court. That removed its people, and any ranking that it had was discarded.

      You need a new letter to join it again. Ask the office if you don't get one.

      Voting now closes on 2 May 2027 at 12:00 UTC.
      """
  })
}

test "word of a reset goes even to someone who has turned emails off" {
  play(() => {
    Alder { block, .. } = alder_court()
    since = checkpoint()
    block.reset(3)
    wait(5s)
    expect mailed(since) == ["ed"]
  })
}

test "a reset doesn't wait for mail, which is tried for over a day, and across a restart" {
  play(() => {
    Alder { block, .. } = alder_court()
    since = checkpoint()
    set_peer("smtp", each(:down, :stall, :status(451), :status(550)))
    began = Clock.now()
    block.reset(1)
    expect Clock.now() - began < 1s and block.flat(1).progress is :not_joined
    block.disable("bo")
    wait(12h)
    kill()
    start([])
    wait(14h)
    block.office.send(Server.polls.postpone(block.id, utc("05-03 08:00")))
    mended = checkpoint()
    set_peer("smtp", :ok)
    wait(30m)
    expect mailed(mended) == ["ann"]
    expect only_email(mended, "ann").ends_with("Voting now closes on 3 May 2027 at 08:00 UTC.")
  })
}

// The fake relay takes a mail at once even when it's slow, so this test plays the relay itself.
test "someone who is disabled while a relay is slow to greet doesn't get their email" {
  play(() => {
    Alder { block, .. } = alder_court()
    kill()
    start(["SMTP=127.0.0.1:2525"])
    listen_at("relay", 2525)
    block.reset(2)
    wait(2s)
    is_disabled = each(false, true)
    if is_disabled { block.disable("di") }

    answers = ["220 relay", "250 relay", "250 ok", "250 ok", "354 go on"]
    heard =
      answers.flat_map(answer => write("relay", "{answer}\r\n", 1s)).map(it => it.body).join("")
    expect heard.contains("RCPT TO:<di@example.com>")
    expect heard.contains("\r\n.\r\n") == not is_disabled  // That line completes a mail.
  })
}

test "an email gives times in the server's zone, and names it" {
  play(() => {
    (setting, written) = each(
      ("GMT0BST,M3.5.0/1,M10.5.0", "30 April 2027 at 19:00 BST"),
      ("<+08>-8", "1 May 2027 at 02:00 UTC+08"),
    )

    kill()
    start(["TZ={setting}"])
    Alder { block, .. } = alder_court()
    since = checkpoint()
    block.reset(2)
    wait(5s)
    expect only_email(since, "di").ends_with("Voting now closes on {written}.")
  })
}

test "no name of a building keeps an email from going" {
  play(() => {
    block =
      opened(each("Ålder 🏠", "A\r\nBcc: cy@example.com", "A\tB\u{0}\u{7f}\r", "A\u{2028}\u{85}"))
    _ = block.resident("ann", 1)
    since = checkpoint()
    block.reset(1)
    wait(5s)
    expect mailed(since) == ["ann"]
  })
}

test "word of a reset waits for good settings, and by then may say when voting closed" {
  play(() => {
    Alder { block, .. } = alder_court()
    kill()
    start(["MAIL_FROM="])
    block.reset(3)
    kill()
    wait_for_mail_at("05-01 00:00")
    since = checkpoint()
    start(["MAIL_FROM=app@example.com"])
    wait(1m)
    expect only_email(since, "ed").ends_with("Voting closed on 30 April 2027 at 18:00 UTC.")
  })
}
