import test_tabs { css }
import server/scenarios
import ./account { joined, signed_in }
import ./main { play }

with scenarios

test "an organizer plans a boil, but not for a day that has passed" with test_tabs {
  play(() => {
    tab = signed_in("admin").open_tab("/")
    tab.click("Plan the boil")
    tab.type("What it's called", "Harvest boil")
    tab.type("Day", "2027-02-28")
    tab.click("Plan it")
    expect tab.is_visible("That day has passed.")
    tab.type("Day", "2027-03-01")
    tab.click("Plan it")
    expect joined("ann").open_tab("/").texts(css("h1")) == ["Harvest boil"]
  })
}
