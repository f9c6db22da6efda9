import test_tabs { css }
import server/scenarios
import ./account { joined, signed_in }
import ./main { play }

test "the office starts a vote, which a resident can't see" with scenarios, test_tabs {
  play(() => {
    tab = signed_in("admin").open_tab("/")
    tab.click("New vote")
    tab.type("Building", "Alder Court")
    tab.click("Create draft")
    expect tab.texts(css("h2")) == ["Alder Court"]
    expect not joined("ann").open_tab("/").is_visible("Alder Court")
  })
}
