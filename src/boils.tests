import test_tabs { css }
import time
import server/scenarios
import ./account { joined, signed_in }
import ./main { play }

with scenarios

test "an organizer plans a boil, but not for a day that has passed" with test_tabs {
  play(() => {
    tab = signed_in("admin").open_tab("/")
    tab.click("Plan the boil")
    tab.type("What it's called", "Harvest boil")
    tab.type("Day", "2027-02-28")
    tab.click("Plan it")
    expect tab.is_visible("That day has passed.")
    tab.type("Day", "2027-03-01")
    tab.click("Plan it")
    expect joined("ann").open_tab("/").texts(css("h1")) == ["Harvest boil"]
  })
}

test "a kettle's hours are those at the kettle, even on the day that the clocks change"
    with test_tabs {
  play(() => {
    admin = signed_in("admin")
    day = time.Date { year: 2027, month: 3, day: 14 }
    admin.send(Server.boils.plan("America/New_York", "Spring boil", day))
    tab = admin.open_tab("/organize")
    tab.type("Kettle's name", "Old Copper")
    tab.type("Stirring starts", "01:30")
    tab.type("Hours of stirring", "13")
    tab.click("Add the kettle")
    expect tab.is_visible("Choose from 1 to 12 hours.")
    tab.type("Hours of stirring", "10")
    tab.click("Add the kettle")
    expect tab.texts(css(".kettles small")) == ["1:30 am–12:30 pm"]
  })
}
