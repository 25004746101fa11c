import calls { Seen }
import test_tabs { css }
import time
import server/scenarios { wait }
import ./board
import ./cast {
  at, at_dusk, boil_day, book, count_copper, id_of, joined, planned, sheet_of, signed_in,
  wait_until,
}
import ./duty
import ./jars
import ./kettles
import ./main { play }

with scenarios

test "an organizer plans a boil, but not for a day that has passed" with test_tabs {
  play(() => {
    tab = signed_in("admin").open_tab("/")
    tab.click("Plan the boil")
    tab.type("What it's called", "Harvest boil")
    tab.type("Day", "2027-02-28")
    tab.click("Plan it")
    expect tab.is_visible("That day has passed.")
    tab.type("Day", "2027-03-01")
    tab.click("Plan it")
    expect joined("ann").open_tab("/").texts(css("h1")) == ["Harvest boil"]
  })
}

test "a kettle's hours are those at the kettle, even on the day that the clocks change"
    with test_tabs {
  play(() => {
    admin = signed_in("admin")
    day = time.Date { year: 2027, month: 3, day: 14 }
    admin.send(Server.boils.plan("America/New_York", "Spring boil", day))
    tab = admin.open_tab("/organize")
    tab.type("Kettle's name", "Old Copper")
    tab.type("Stirring starts", "01:30")
    tab.type("Hours of stirring", "13")
    tab.click("Add the kettle")
    expect tab.is_visible("Choose from 1 to 12 hours.")
    tab.type("Hours of stirring", "10")
    tab.click("Add the kettle")
    expect tab.texts(css(".kettles small")) == ["1:30 am–12:30 pm"]
  })
}

test "only an organizer plans or deletes a boil, and there's one at a time" with test_tabs {
  play(() => {
    (organizer, ann) = (planned(), joined("Ann"))
    planning = Server.boils.plan("UTC", "Another", boil_day)
    expect organizer.send(planning) fails e and e.message.starts_with("Harvest boil isn't finished")
    expect ann.send(Server.boils.delete(sheet_of(ann).boil_id)) fails e and e.kind is :forbidden
    expect not ann.open_tab("/organize").is_visible("Delete this boil")

    tab = organizer.open_tab("/organize")
    tab.click("Delete this boil")
    tab.click("Delete it")
    expect ann.open_tab("/").is_visible("No boil is planned yet")
    expect ann.send(planning) fails e and e.kind is :forbidden
    expect organizer.send(Server.boils.plan("Mars/Olympus", "Another", boil_day)) fails e
      and e.kind is :invalid
  })
}

test "last year's shares are kept once the next boil is planned" with test_tabs {
  play(() => {
    (organizer, ann) = at_dusk()
    count_copper(organizer, 19)
    organizer.send(Server.jars.share_out(Seen.of(19)))
    old_id = sheet_of(ann).boil_id
    organizer.send(Server.boils.plan("UTC", "Next boil", boil_day))
    expect organizer.send(Server.boils.delete(old_id)) fails e
      and e.message.ends_with("so it's kept.")
    expect organizer.send(Server.jars.reopen(old_id)) fails e
      and e.message.starts_with("Only the newest")

    tab = ann.open_tab("/jars")
    expect tab.texts(css(".stats dd")) == ["0", "0", "0 min"]
    tab.click("Harvest boil")
    expect tab.texts(css(".headline")) == ["6 jars"]
  })
}

test "a boil can't be deleted from under a stirrer, even from a screen that's out of date"
    with test_tabs {
  play(() => {
    (organizer, ann) = (planned(), joined("Ann"))
    turn = book(ann, :stirring, at(10))
    wait_until(at(10))
    tab = organizer.open_tab("/organize")
    tab.click("Delete this boil")
    ann.send(Server.duty.take_paddle(id_of(ann), turn))
    wait(1s)
    tab.click("Delete it")
    expect ann.open_tab("/").is_visible("You have the paddle at Copper.")
    expect tab.is_visible(
      "Ann still has the paddle at Copper. Take that kettle off the fire first."
    )

    organizer.send(Server.kettles.take_off(turn.kettle_id, Seen.of(at(12)), false))
    organizer.send(Server.boils.delete(sheet_of(ann).boil_id))
    expect ann.send(Server.board.today()) is none
  })
}

test "a boil can be planned 730 days ahead, and a later day is refused at its field"
    with test_tabs {
  play(() => {
    tab = signed_in("admin").open_tab("/organize")
    tab.type("What it's called", "Far-off boil")
    for day in ["9999-12-31", "2029-03-01"] {
      tab.type("Day", day)
      tab.click("Plan it")
      expect tab.is_visible("Choose a day within 730 days of today.")
      expect tab.attribute("Day", "aria-invalid") == "true"
    }

    tab.type("Day", "2029-02-28")
    tab.click("Plan it")
    expect tab.is_visible("Wednesday, February 28, 2029")
  })
}

test "just the days from today to 730 later can be planned, going by the organizer's calendar" (
  drawn: time.Date,
) {
  play(() => {
    admin = signed_in("admin")
    (zone, today) = each(("UTC", at(0)), ("Pacific/Honolulu", at(-24)))
    for day in [drawn] + [-1, 0, 730, 731].map(days => time.date(today + 24h * days)) {
      is_planned = admin.post_call(Server.boils.plan(zone, "Boil", day)).status() == 200
      expect is_planned == (today <= day.start_of_day() <= today + 24h * 730)
      if is_planned { admin.send(Server.boils.delete(sheet_of(admin).boil_id)) }
    }
  })
}
