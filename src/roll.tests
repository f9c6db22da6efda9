import test_tabs { css }
import server/scenarios
import ./main { play }
import ./scenes { drafted }

test "the office lists households, and none twice" with scenarios, test_tabs {
  play(() => {
    block = drafted()
    tab = block.office.open_tab(block.address())
    tab.click("Households")
    tab.click("Add households")
    tab.type("One to a line", "Lodge\nflat 4")
    tab.click("Add to the list")
    expect tab.is_visible("flat 4 would be on the list twice.")
    tab.type("One to a line", "Lodge")
    tab.click("Add to the list")
    tab.click("Remove Flat 2")
    expect tab.texts(css("tbody tr > :first-child")) == ["Flat 1", "Flat 3", "Flat 4", "Lodge"]
    expect Set.of(tab.texts(css("tbody code"))).size == 4
  })
}
