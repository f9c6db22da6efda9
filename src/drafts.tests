import test_tabs { css }
import server/scenarios
import ./main { play }
import ./scenes { design, drafted, joined, signed_in }

test "the office starts a vote, which a resident can't see" with scenarios, test_tabs {
  play(() => {
    tab = signed_in("admin").open_tab("/")
    tab.click("New vote")
    tab.type("Building", "Alder Cuort")
    tab.click("Create draft")
    expect tab.is_visible("There are no schemes yet.")
    tab.click("Edit details")
    tab.type("Building", "Alder Court")
    tab.click("Save")
    expect tab.texts(css("h1")) == ["Alder Court"]
    expect not joined("ann").open_tab(each("/", tab.address())).is_visible("Alder Court")
  })
}

test "the office adds, repaints and removes schemes" with scenarios, test_tabs {
  play(() => {
    block = drafted()
    tab = block.office.open_tab(block.address())
    tab.click("Add a scheme")
    tab.type("Name", "Plum")
    tab.type("Walls", "#552244")
    tab.click("Save scheme")
    tab.click("Edit Plum")
    tab.type("Doors", "#ffcc01")
    tab.click("Save scheme")
    tab.click("Remove Moss")
    tab.click("Remove it")
    expect tab.texts(css("h3")) == ["Brick", "Chalk", "Plum"]
    painted = ["walls", "base", "trim", "doors"].map(
      part => tab.attribute(css(".scheme:last-child .{part}"), "fill") else ""
    )
    expect painted == ["#552244ff", "#a39b8bff", "#ffffffff", "#ffcc01ff"]
  })
}

test "a vote has at most twelve schemes, with different names" with scenarios {
  play(() => {
    block = drafted()
    (office, id, moss) = (block.office, block.id, copy block.overview().schemes[1])
    expect office.send(Server.drafts.add_scheme(id, design(" MOSS "))) fails e
      and e.message == "Another scheme already has that name."
    renaming = Server.drafts.change_scheme(id, moss.id, Edit.of(moss.design, design("chalk")))
    expect office.send(renaming) fails e and e.message == "Another scheme already has that name."
    for number in 4..=12 {
      office.send(Server.drafts.add_scheme(id, design("No. {number}")))
    }

    expect office.send(Server.drafts.add_scheme(id, design("No. 13"))) fails e
      and e.message == "A vote can have at most 12 schemes."
  })
}

test "a scheme that a colleague has edited isn't overwritten or removed unseen" with scenarios {
  play(() => {
    block = drafted()
    (office, id, moss) = (block.office, block.id, copy block.overview().schemes[1])
    _ = office.send(Server.drafts.change_scheme(id, moss.id, Edit.of(moss.design, design("Fern"))))
    late_edit = Server.drafts.change_scheme(id, moss.id, Edit.of(moss.design, design("Lime")))
    expect office.send(late_edit) fails e and e.code == "changed_elsewhere"
    expect office.send(Server.drafts.remove_scheme(id, Seen.of(moss))) fails e
      and e.code == "changed_elsewhere"
  })
}
