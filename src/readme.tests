// README.md's small vote, press for press, so that it goes on running as shown.
import test_tabs { css, open_tab }
import server/scenarios
import ./main { play }
import ./scenes { join_by_form, sign_in_by_form }

test "the vote in README.md goes as it says" with scenarios, test_tabs {
  set_time_limit(2m)
  play(() => {
    tab = open_tab("/")
    sign_in_by_form(tab, "admin", "a-password")
    tab.click("New vote")
    tab.type("Building", "Alder Court")
    tab.click("Create draft")
    for name in ["Brick", "Moss", "Chalk"] {
      tab.click("Add a scheme")
      tab.type("Name", name)
      tab.click("Save scheme")
    }

    tab.click("Households")
    tab.click("Add households")
    tab.type("One to a line", "Flat 1..3")
    tab.click("Add to the list")
    codes = tab.texts(css("tbody code"))
    tab.click("Open voting")
    tab.type("Voting closes", "2027-03-02T18:00")
    tab.click("Draw and open")
    tab.click("Sign out")

    residents = [("ann", "Brick", "Moss"), ("bo", "Brick", "Chalk"), ("cy", "Moss", "Brick")]
    for at, (name, worst, next_worst) in residents {
      join_by_form(tab, name)
      tab.type("The code on your letter", codes[at])
      tab.click("Join my household")
      tab.click("This is the worst: {worst}")
      tab.click("Next worst: {next_worst}")
      tab.click("Save ranking")
      tab.click("Sign out")
    }

    sign_in_by_form(tab, "admin", "a-password")
    tab.click("Alder Court")
    tab.click("Close now")
    tab.click("Close and count")
    expect tab.texts(css(".winner h2, .runner-up strong")) == ["Chalk", "Moss"]
    expect tab.is_visible("It outlasted the rest, with 75.0 of its 100 points left.")
    expect tab.texts(css(".eliminations small")) == [
      "Vetoed by 2 households. Everyone had spent 50.0 points.",
      "Vetoed by 2 households. Everyone had spent 75.0 points.",
    ]
  })
}
