import tasks
import test_tabs { css, open_tab }
import server/scenarios { becomes_true, checkpoint, wait }
import ./main { play }
import ./rankings
import ./scenes {
  brick, chalk, drafted, join_by_form, joined, look_away, mailed, moss, opened, sign_in_by_form,
}
import ./votes

test "a letter's link leads a visitor through signing up or in to their vote"
    with scenarios, test_tabs {
  play(() => {
    block = opened()
    tab = open_tab("/join#{block.flat(2).code}")
    tab.resize(390, 800)
    expect tab.texts(css("h1")) == ["Repainting by Veto"]
    expect tab.has_text(css(".sign-in"), "To use your letter, create an account or sign in.")
    expect not ["Alder Court", "Flat 2", "Brick"].any(word => tab.received_text().contains(word))

    if each(false, true) {
      join_by_form(tab, "ann")
    } else {
      _ = joined("ann")
      sign_in_by_form(tab, "ann", "a-password")
    }

    tab.click("Join my household")
    expect tab.address() == block.address() and tab.is_visible("Your household: Flat 2")
  })
}

const code_box = "The code on your letter"

test "the right link brings its code after a wrong link and a wrong code"
    with scenarios, test_tabs {
  play(() => {
    block = opened()
    code = block.flat(1).code
    tab = joined("bo").open_tab("/join#{code[..code.size - 1]}")
    tab.click("Join my household")
    tab.type(code_box, "AAAA-BBBB-CCCC")
    tab.click("Join my household")
    expect tab.has_text(css("form"), "We don't know that code.")

    tab.visit("/join#{code}")
    expect tab.value(code_box) == code and not tab.has_text(css("form"), "We don't know that code.")
    tab.click("Join my household")
    expect tab.is_visible("Your household: Flat 1")
  })
}

test "a code that's typed over a link's is the one that's used" with scenarios, test_tabs {
  play(() => {
    block = opened()
    tab = joined("cy").open_tab("/join#AAAA-BBBB-CCCC")
    tab.type(code_box, block.flat(2).code)
    tab.click("Join my household")
    expect tab.is_visible("Your household: Flat 2")
  })
}

type CodeStep = open_link | open_other_link | type_code | be_refused | reload

test "the box has whichever came last, a link's code or a typed one" with scenarios, test_tabs {
  set_time_limit(2m)
  steps = List.filled_by(3, _ => CodeStep.all[each(0..CodeStep.all.size)])
  play(() => {
    tab = joined("bo").open_tab("/join#LINK")
    for at, step in steps {
      before = tab.value(code_box)
      match step {
        :open_link => tab.visit("/join#LINK")
        :open_other_link => tab.visit("/join#OTHER")
        :type_code => tab.type(code_box, "TYPED{at}")
        :be_refused => tab.click("Join my household")
        :reload => tab.reload()
      }

      expect tab.value(code_box) == match step {
        :open_link | :open_other_link | :reload => Text(tab.address().cut('#').1 else never)
        :type_code => "TYPED{at}"
        :be_refused => before
      }
    }
  })
}

test "the second person with a code sees nothing until they're let in" with scenarios, test_tabs {
  play(() => {
    block = opened()
    (ann, bo) = (block.resident("ann", 1).open_tab(block.address()), joined("bo"))
    tab = bo.open_tab("/")
    tab.type("The code on your letter", block.flat(1).code.lower_ascii().replace("-", " "))
    tab.click("Join my household")
    expect tab.has_text(css(".join-request"), "Flat 1, Alder Court")
    expect bo.send(Server.votes.get(block.id)) fails e and e.kind is :not_found
    expect bo.send(Server.homes.mine(block.id)) is none

    wait(3s)
    ann.click("Let in bo@example.com")
    ann.click("Let them in")
    expect becomes_true(
      5s,
      () => tab.is_visible("Alder Court") and tab.count(css(".join-request")) == 0,
    )
    ann.click("Remove bo@example.com")
    ann.click("Remove them")
    expect bo.send(Server.votes.list()).is_empty()
  })
}

test "someone who is turned away can ask again, and reads no ranking until they're let in"
    with scenarios, test_tabs {
  play(() => {
    block = opened()
    (ann, bo) = (block.resident("ann", 1), block.resident("bo", 1))
    block.rank(ann, [brick, moss, chalk])
    (requests, ranking) = (Server.homes.my_requests(), Server.rankings.mine(block.id))
    tab = ann.open_tab(block.address())
    tab.click("Let in bo@example.com")
    tab.click("Cancel")
    expect bo.send(requests).size == 1 and bo.send(ranking) is none

    tab.click("Turn away bo@example.com")
    tab.click("Turn them away")
    expect bo.send(requests).is_empty() and bo.send(ranking) is none

    expect bo.send(Server.homes.join(block.flat(1).code)) is none
    expect bo.send(requests).size == 1 and bo.send(ranking) is none

    wait(3s)
    tab.click("Let in bo@example.com")
    tab.click("Let them in")
    expect bo.send(ranking)?.worst_first == [brick, moss, chalk]
  })
}

test "after closing, an unused code shows its first user the result, and the next one waits"
    with scenarios, test_tabs {
  play(() => {
    block = drafted(flats: 2).open_until(Clock.now() + 1h)
    _ = block.with_rankings([[chalk, moss, brick]])
    closing = checkpoint()
    wait(61m)
    expect mailed(closing) == ["resident1"]

    (di, ed) = (joined("di"), joined("ed"))
    (since, joining) = (checkpoint(), Server.homes.join(block.flat(2).code))
    expect di.send(joining) == block.id
    tab = di.open_tab(block.address())
    expect tab.texts(css(".winner h2")) == ["Brick"] and tab.is_visible("1 of 2 households ranked")
    expect not tab.is_visible("Save ranking")
    expect block.rank(di, [brick, moss, chalk]) fails e and e.message.contains("Voting has closed")

    expect ed.send(joining) is none and ed.send(Server.homes.my_requests()).size == 1
    expect ed.send(Server.votes.get(block.id)) fails e and e.kind is :not_found
    look_away(tab, 1h)
    expect mailed(since) == []
  })
}

test "only a household's residents let people in or show them out" with scenarios {
  play(() => {
    block = opened()
    (ann, bo, cy) = (block.resident("ann", 1), block.resident("bo", 1), block.resident("cy", 2))
    bo_id = block.housemate_id(ann)
    for outsider in [copy bo, cy, copy block.office] {
      expect outsider.send(Server.homes.let_in(block.id, bo_id)) fails e and e.kind is :not_found
      expect outsider.send(Server.homes.show_out(block.id, bo_id)) fails e and e.kind is :not_found
    }

    expect ann.send(Server.homes.withdraw_request(block.id)) fails e
      and e.message == "You've already been let in."
    bo.send(Server.homes.withdraw_request(block.id))
    expect ann.send(Server.homes.let_in(block.id, bo_id)) fails e and e.kind is :not_found
  })
}

test "a code is refused if it's wrong, early, a second one or the office's" with scenarios {
  play(() => {
    (block, ann) = (drafted(), joined("ann"))
    joining = Server.homes.join(block.flat(1).code)
    expect ann.send(Server.homes.join("")) fails e and e.message.contains("don't know that code")
    expect ann.send(joining) fails e and e.message.contains("Voting hasn't opened yet")
    block.office.send(block.opening())
    expect block.office.send(joining) fails e and e.kind is :forbidden
    expect ann.send(joining) == block.id and ann.send(joining) == block.id
    expect ann.send(Server.homes.join(block.flat(2).code)) fails e
      and e.message.contains("another household's code")
  })
}

test "of eleven people who use a code at once, one gets in and nine wait" with scenarios {
  play(() => {
    block = opened()
    (people, code) = (List.filled_by(11, number => joined("person{number}")), block.flat(1).code)
    replies = tasks.map_index(11, at => people[at].post_call(Server.homes.join(code)))
    expect replies.count(reply => reply.contains("no room")) == 1
    expect people.count(person => person.send(Server.homes.mine(block.id)) is not none) == 1
    expect people.count(person => person.send(Server.homes.my_requests()).size == 1) == 9
  })
}
