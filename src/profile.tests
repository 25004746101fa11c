import test_tabs { css }
import server/scenarios
import ./cast { at, book, joined, planned, save_number, wait_until }
import ./main { play }

with scenarios

test "a volunteer changes their name and leaves a number, which an organizer can ring"
    with test_tabs {
  play(() => {
    (organizer, ann) = (planned(), joined("Ann"))
    tab = ann.open_tab("/account")
    tab.type("Your name", "Ann Yoder")
    tab.type("Phone number", "call me")
    tab.click("Save")
    expect tab.is_visible("Enter a phone number, or leave it blank.")
    tab.type("Phone number", "555 0142")
    tab.click("Save")

    office = organizer.open_tab("/")
    office.click("Find someone for Copper")
    expect office.attribute("Call Ann Yoder", "href") == "tel:5550142"
  })
}

test "an organizer reads each number as it was typed, and can ring just those that are plain"
    with test_tabs {
  play(() => {
    (organizer, ann, bo, _) = (planned(), joined("Ann"), joined("Bo"), joined("Cy"))
    typed = each("555-010-0199 (cell)", "030/1234567", "555-010-0199 x12")
    save_number(ann, "Ann", typed)
    save_number(bo, "Bo", "(555) 010-0123")
    _ = book(ann, :stirring, at(10))
    wait_until(at(10, 6))
    tab = organizer.open_tab("/")
    tab.click("Find someone for Copper")
    expect tab.is_visible(typed) and tab.is_visible("(555) 010-0123")
    expect tab.count(css("dialog a")) == 1 and tab.attribute("Call Bo", "href") == "tel:5550100123"

    volunteer = bo.open_tab("/")
    volunteer.click("Copper, 10:00–10:20 am: Ann")
    expect volunteer.is_visible("Not confirmed") and not volunteer.received_text().contains(typed)
  })
}

test "any number that can be saved can be read on a phone, wherever an organizer looks for someone"
    with test_tabs {
  play(() => {
    organizer = planned()
    numbers: List<Text> = [
      "+1 (555) 010-0199",
      "555-0199, 555-0123",
      "<b>555  0199</b> & #2",
      "55555" + "W".repeat(25),
    ]
    names: List<UserName> = ["Ann", "Bo", "Di", "Ed"]
    people = names.map(name => joined(name))
    for i, name in names { save_number(people[i], name, numbers[i]) }
    _ = book(people[each(0, 3)], :stirring, at(10))
    wait_until(at(10, 6))
    tab = organizer.open_tab("/")
    tab.resize(390, 800)
    for opener in ["Find someone for Copper", "Copper, 11:00–11:20 am: Open"] {
      tab.click(opener)

      // `texts` reads a run of spaces as one.
      expect tab.texts(css(".phone")).sorted() == numbers.map(it => it.replace("  ", " ")).sorted()
      expect not tab.overflows_horizontally(css("dialog, dialog li, dialog li div, .late, .phone"))
      tab.click("Close")
    }
  })
}
