// A second tap on the same spot can land on whatever the first one has moved there.
import test_tabs { BrowserTab, css }
import server/scenarios { wait }
import ./homes
import ./main { play }
import ./people
import ./rankings
import ./roll
import ./scenes { a_week, drafted, opened }

with scenarios, test_tabs

// The page drops a second press within half a second by itself.
fn press_twice(tab: BrowserTab, target: Str) {
  tab.point_at(target, 10.0, 10.0)
  for _ in 0..2 {
    tab.pointer_down()
    tab.pointer_up()
    wait(700ms)
  }
}

fn agree_if_asked(tab: BrowserTab, name: Str, answer: Str) {
  if tab.count(css("dialog[open]"), showing: name) == 1 { tab.click(answer) }
}

test "two taps let in or turn away only the person who was chosen" {
  set_time_limit(2m)
  play(() => {
    block = opened()
    (ann, _, cy) = (block.resident("ann", 1), block.resident("bo", 1), block.resident("cy", 1))
    block.rank(ann, [0, 1, 2])
    tab = ann.open_tab(block.address())
    tab.resize(390, 800)
    (verb, answer) = each(("Let in", "Let them in"), ("Turn away", "Turn them away"))
    press_twice(tab, "{verb} bo@example.com")
    agree_if_asked(tab, "bo@example.com", answer)
    expect block.flat(1).residents == if verb == "Let in" { "ann, bo" } else { "ann" }
    expect tab.count(css(".join-request")) == 1 and cy.send(Server.homes.my_requests()).size == 1
    expect cy.send(Server.rankings.mine(block.id)) is none

    wait(1s)
    tab.click("Let in cy@example.com")
    agree_if_asked(tab, "cy@example.com", "Let them in")
    expect cy.send(Server.rankings.mine(block.id))?.worst_first == [0, 1, 2]
  })
}

test "two clicks remove only the household that was chosen" {
  set_time_limit(2m)
  play(() => {
    block = drafted(flats: 5)
    tab = block.office.open_tab("{block.address()}?section=households")
    press_twice(tab, "Remove Flat 2")
    agree_if_asked(tab, "Flat 2", "Remove it")
    expect block.office.send(Server.roll.list(block.id)).map(entry => entry.name)
      == ["Flat 1", "Flat 3", "Flat 4", "Flat 5"]
  })
}

test "two clicks end only the wait that was chosen" {
  set_time_limit(2m)
  play(() => {
    (alder, birch) = (opened(), opened("Birch Row"))
    (ann, bo) = (alder.resident("ann", 1), alder.resident("bo", 1))
    for person in [ann, copy bo] { _ = person.send(Server.homes.join(birch.flat(1).code)) }
    tab = bo.open_tab("/")
    press_twice(tab, css(".join-request:first-of-type button"))
    agree_if_asked(tab, "Alder Court", "Withdraw my request")
    expect bo.send(Server.homes.my_requests()).map(request => request.building) == ["Birch Row"]
  })
}

test "two clicks delete only the invitation that was chosen" {
  set_time_limit(2m)
  play(() => {
    office = drafted().office
    for name in ["ann", "bo", "cy"] {
      office.send(Server.people.invite(name, "{name}@example.com", :resident))
    }

    tab = office.open_tab("/people")
    press_twice(tab, "Delete ann@example.com")
    agree_if_asked(tab, "ann@example.com", "Delete it")
    expect office.send(Server.people.list()).map(person => person.name) == ["Admin", "bo", "cy"]
  })
}

test "a second tap on the answer to a question doesn't change someone else's account" {
  set_time_limit(2m)
  play(() => {
    block = opened(lasting: a_week)
    _ = block.resident("ann", 1)
    for number in 1..=9 {
      block.office.send(
        Server.people.invite("guest{number}", "guest{number}@example.com", :resident)
      )
    }

    (button, email, answer) = each(
      ("Disable", "ann@example.com", "Disable them"),
      ("Delete", "guest1@example.com", "Delete it"),
    )
    others = block.office.send(Server.people.list()).filter(person => person.email != email)
    tab = block.office.open_tab("/people")
    tab.resize(each(390, 700), 800)
    tab.click("{button} {email}")
    press_twice(tab, answer)
    expect block.office.send(Server.people.list()).filter(person => person.email != email) == others
  })
}
