import test_tabs
import server/scenarios
import ./account { joined }
import ./cast { planned }
import ./main { play }

with scenarios

test "a volunteer changes their name and leaves a number, which an organizer can ring"
    with test_tabs {
  play(() => {
    (organizer, ann) = (planned(), joined("Ann"))
    tab = ann.open_tab("/account")
    tab.type("Your name", "Ann Yoder")
    tab.type("Phone number", "call me")
    tab.click("Save")
    expect tab.is_visible("Enter a phone number, or leave it blank.")
    tab.type("Phone number", "555 0142")
    tab.click("Save")

    office = organizer.open_tab("/")
    office.click("Find someone for Copper")
    expect office.attribute("Call Ann Yoder", "href") == "tel:5550142"
  })
}
