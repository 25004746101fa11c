// The boil that README.md walks through, press by press. If one changes, change the other.
import test_tabs { css, open_tab }
import server/scenarios { wait }
import ./cast { at, join_by_form, sign_in_by_form, wait_until }
import ./main { play }

test "the example in README.md runs as shown" with scenarios, test_tabs {
  set_time_limit(2m)
  play(() => {
    organizer = open_tab("/")
    sign_in_by_form(organizer, "admin", "a-password")
    organizer.click("Organize")
    organizer.type("What it's called", "Harvest boil")
    organizer.type("Day", "2027-03-01")
    organizer.click("Plan it")
    organizer.type("Kettle's name", "Copper")
    organizer.type("Stirring starts", "09:00")
    organizer.type("Each turn", "15 minutes")
    organizer.click("Add the kettle")

    ann = open_tab("/", browser: "private")
    join_by_form(ann, "Ann")
    ann.click("I'll stir 9:00–9:15 am at Copper")
    ann.click("I have the paddle")

    organizer.click("Kettles")
    expect organizer.texts(css(".lead, .headline")) == ["Needs a stirrer", "9:15–3:00"]
    organizer.click("Find someone for Copper")
    organizer.type("Or someone without a phone", "Walt")
    organizer.click("Add")
    organizer.click("Close")

    wait_until(at(9, 5))
    organizer.click("Hand the paddle to Walt")
    wait_until(at(9, 6))
    organizer.click("Take off Copper")
    organizer.click("Yes, just now")

    organizer.click("Jars")
    organizer.type("Jars from Copper", "12")
    organizer.click("Save Copper's count")
    organizer.click("Share out the jars")
    organizer.click("Share them out")
    expect organizer.texts(css(".shares .name")) == ["Ann", "Walt"]
    expect organizer.texts(css(".shares .jars")) == ["10", "2"]

    wait(5s)
    ann.click("See the shares")
    expect ann.texts(css(".lead, .headline")) == ["For your 5 min, you take home", "10 jars"]
  })
}
