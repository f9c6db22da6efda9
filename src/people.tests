import tasks
import test_tabs { css, open_tab }
import server/scenarios { anonymous, checkpoint, wait }
import ./homes
import ./main { play }
import ./people
import ./polls
import ./rankings
import ./reset
import ./roles { Role }
import ./scenes { a_week, id_of, invited, joined, mailed_code, opened, sign_in_by_form, signed_in }
import ./votes

test "an admin invites someone as staff, demotes them, and disables them"
    with scenarios, test_tabs {
  play(() => {
    (office, since) = (signed_in("admin").open_tab("/account"), checkpoint())
    office.click("People")
    office.type("Their name", "ann")
    office.type("Their email", "ann@example.com")
    office.type("Their role", "manager")
    office.click("Invite")
    anonymous().send(Server.reset.set_password(mailed_code("ann", since), "a-password"))

    ann = signed_in("ann")
    expect ann.send(Server.people.list()).size == 2
    office.click("Make ann@example.com resident")
    expect ann.send(Server.people.list()) fails e and e.kind is :forbidden
    office.click("Disable ann@example.com")
    expect ann.send(Server.people.list()) fails e and e.kind is :signed_out
  })
}

test "a deleted invitation's link is refused, and the address can be invited again"
    with scenarios, test_tabs {
  play(() => {
    (admin, first) = (signed_in("admin"), checkpoint())
    inviting = Server.people.invite("Flo", "flo@example.com", :manager)
    admin.send(inviting)
    tab = open_tab("/reset#{mailed_code("flo", first)}", browser: "Flo's")
    office = admin.open_tab("/people")
    office.click("Delete flo@example.com")
    office.click("Delete it")
    tab.type("Password", "a-password")
    tab.click("Set password")
    expect tab.screen().contains("This link has been used or has expired.")

    second = checkpoint()
    admin.send(inviting)
    tab.visit("/reset#{mailed_code("flo", second)}")
    tab.type("Password", "a-password")
    tab.click("Set password")
    tab.click("Sign in with it")
    sign_in_by_form(tab, "flo", "a-password")
    tab.click("People")
    expect tab.texts(css("li small")) == ["admin", "manager"]
  })
}

test "staff can't give a role, or change their equals or an admin" with scenarios {
  play(() => {
    ((ann, _), _) = (invited("ann", :manager), invited("bo", :manager))
    inviting = Server.people.invite("cy", "cy@example.com", :manager)
    expect ann.send(inviting) fails e and e.kind is :forbidden
    for person in ann.send(Server.people.list()) {
      expect ann.send(Server.people.set_disabled(person.id, true)) fails e and e.kind is :forbidden
    }
  })
}

test "an admin can disable another, even the first, but not themselves" with scenarios {
  play(() => {
    ((ann, ann_id), first) = (invited("ann", :admin), signed_in("admin"))
    ann.send(Server.people.set_disabled(id_of(ann, "admin"), true))
    expect first.send(Server.people.list()) fails e and e.kind is :signed_out
    expect ann.send(Server.people.set_disabled(ann_id, true)) fails e and e.kind is :forbidden
  })
}

// ## Residents' accounts

test "disabling a resident during voting goes on the record, and so does enabling them"
    with scenarios, test_tabs {
  play(() => {
    block = opened(lasting: a_week)
    (_, neighbor) = (block.resident("ann", 1), block.resident("bo", 2))
    ann_id = id_of(block.office, "ann")
    for is_disabled in [false, true, true, false] {
      block.office.send(Server.people.set_disabled(ann_id, is_disabled))
    }

    expect neighbor.open_tab(block.address()).texts(css(".record span")) == [
      "Voting opened.",
      "The office disabled the account of someone in Flat 1.",
      "The office restored the account of someone in Flat 1.",
    ]
    block.rank(signed_in("ann"), [0, 1, 2])
  })
}

test "a disabled account is recorded in each open vote where it's a resident's, and in no other"
    with scenarios {
  play(() => {
    closed = opened("Closed House")
    ann = closed.resident("ann", 1)
    wait(61m)
    (alder, birch) = (opened(lasting: a_week), opened("Birch Row", lasting: a_week))
    (waiting_in, elsewhere) = (opened("Cedar Hall"), opened("Dove Yard"))
    _ = waiting_in.resident("bo", 1)
    for code in [alder.flat(2).code, birch.flat(3).code, waiting_in.flat(1).code] {
      _ = ann.send(Server.homes.join(code))
    }

    alder.disable("ann")
    expect alder.deeds() == [:disabled("Flat 2")] and birch.deeds() == [:disabled("Flat 3")]
    for block in [closed, waiting_in, elsewhere] { expect block.deeds().is_empty() }
  })
}

test "someone who was disabled while they waited isn't let in until they're restored"
    with scenarios {
  play(() => {
    block = opened()
    (ann, _) = (block.resident("ann", 1), block.resident("bo", 1))
    bo_id = block.housemate_id(ann)
    block.office.send(Server.people.set_disabled(bo_id, true))
    expect ann.send(Server.homes.let_in(block.id, bo_id)) fails e
      and e.message == "The office has disabled their account, so they can't be let in."
    block.office.send(Server.people.set_disabled(bo_id, false))
    ann.send(Server.homes.let_in(block.id, bo_id))
    expect block.deeds().is_empty()
  })
}

test "nobody is given an office role while they're in a household that's voting" with scenarios {
  play(() => {
    block = opened()
    (office, ann, _) = (block.office, block.resident("ann", 1), block.resident("waiting", 1))
    for role in [Role.manager, :admin] {
      for name in ["ann", "waiting"] {
        expect office.send(Server.people.set_role(id_of(office, name), role)) fails e
          and e.message.contains("in a household")
      }

      expect office.send(Server.people.invite("Ann", "ann@example.com", role)) fails e
        and e.code == "taken"
    }

    office.send(Server.people.set_role(id_of(office, "ann"), :resident))
    block.rank(ann, [0, 1, 2])
  })
}

test "one open vote among closed ones is enough to hold up a promotion" with scenarios {
  play(() => {
    (blocks, ann) = ([opened(), opened("Birch Row")], joined("ann"))
    for block in blocks { _ = ann.send(Server.homes.join(block.flat(1).code)) }
    longer = blocks[each(0, 1)]
    longer.office.send(Server.polls.postpone(longer.id, Clock.now() + 3h))
    wait(61m)
    expect longer.office.send(Server.people.set_role(id_of(longer.office, "ann"), :manager)) fails e
      and e.message.contains("in a household")
  })
}

test "a resident who joins the office after closing no longer has a household" with scenarios {
  play(() => {
    block = opened()
    (ann, bo) = block.couple()
    block.rank(bo, [0, 1, 2])
    wait(61m)
    (ann_id, bo_id) = (block.housemate_id(bo), block.housemate_id(ann))
    block.office.send(Server.people.set_role(ann_id, :manager))
    expect ann.send(Server.rankings.mine(block.id)) is none
    expect ann.send(Server.homes.mine(block.id)) is none
    expect ann.send(Server.homes.show_out(block.id, bo_id)) fails e and e.kind is :not_found

    block.office.send(Server.people.set_role(ann_id, :resident))
    expect ann.send(Server.rankings.mine(block.id))?.worst_first == [0, 1, 2]
  })
}

test "someone who joins the office while they wait isn't let in, though anyone else is"
    with scenarios, test_tabs {
  play(() => {
    block = opened()
    (ann, ed, cy) = (block.resident("ann", 1), block.resident("ed", 1), block.resident("cy", 1))
    block.rank(ann, [0, 1, 2])
    wait(61m)
    ed_id = id_of(block.office, "ed")
    block.office.send(Server.people.set_role(ed_id, each(Role.manager, Role.admin)))

    refusal = "They now have an office account, which can't join a household."
    expect ann.send(Server.homes.let_in(block.id, ed_id)) fails e and e.message == refusal
    tab = ann.open_tab(block.address())
    tab.click("Let in ed@example.com")
    tab.click("Let them in")
    expect tab.is_visible(refusal) and block.flat(1).residents == "ann"
    block.office.send(Server.people.set_role(ed_id, :resident))
    expect ed.send(Server.rankings.mine(block.id)) is none

    wait(2s)
    tab.click("Let in cy@example.com")
    tab.click("Let them in")
    expect cy.open_tab(block.address()).has_text(css("main"), "Chalk")
    expect cy.send(Server.votes.get(block.id)).winner == 2
  })
}

test "of joining a household and being made a manager at once, just one happens" with scenarios {
  play(() => {
    (block, (ann, ann_id)) = (opened(), invited("ann"))
    joining = Server.homes.join(block.flat(1).code)
    replies = simulate(only: [], () => tasks.map_index(2, at => {
      if at == 0 {
        ann.post_call(joining)
      } else {
        block.office.post_call(Server.people.set_role(ann_id, :manager))
      }
    }))

    has_joined = block.flat(1).progress is :joined
    expect replies.map(reply => reply.status()) == if has_joined { [200, 400] } else { [403, 200] }
  })
}

test "someone who is disabled as they become a resident is either kept out or on the record"
    with scenarios {
  play(() => {
    (block, (bo, bo_id)) = (opened(lasting: a_week), invited("bo"))
    joining = Server.homes.join(block.flat(1).code)
    is_first = each(false, true)
    sender = if is_first { copy bo } else { block.resident("ann", 1) }
    if not is_first { _ = bo.send(joining) }
    replies = simulate(only: [], () => tasks.map_index(2, at => {
      if at == 1 {
        block.office.post_call(Server.people.set_disabled(bo_id, true))
      } else if is_first {
        sender.post_call(joining)
      } else {
        sender.post_call(Server.homes.let_in(block.id, bo_id))
      }
    }))

    is_resident = block.flat(1).residents.contains("bo")
    refusal = if is_first { 401 } else { 400 }
    expect replies.map(reply => reply.status()) == [if is_resident { 200 } else { refusal }, 200]
    expect block.deeds() == if is_resident { [:disabled("Flat 1")] } else { [] }
  })
}
