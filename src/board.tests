import calls { Seen }
import test_tabs { css }
import server/scenarios { becomes_true, wait }
import ./boils
import ./cast {
  add_kettle, at, book, id_of, joined, kettle_page, planned, sheet_of, signed_in, wait_until,
}
import ./duty
import ./kettles
import ./main { play }

with scenarios

test "each kettle names its next unattended stretch, and follows other people and the clock"
    with test_tabs {
  play(() => {
    _ = planned(names: ["Copper", "Iron"])
    (ann, bo) = (joined("Ann"), joined("Bo"))
    _ = (book(bo, :stirring, at(10)), book(bo, :stirring, at(11)), book(bo, :filling, at(12)))
    tab = ann.open_tab("/")
    expect tab.texts(css(".headline")) == ["10:20–11:00", "10:00–12:00"]
    expect tab.texts(css(".needs"))
      == ["Fire: 4 open · Filling: 1 open", "Fire: 4 open · Filling: 2 open"]

    tab.click("I'll stir 10:20–10:40 am at Copper")
    expect tab.texts(css(".headline"))[0] == "10:40–11:00"
    expect not tab.is_visible("I'll stir 10:40–11:00 am at Copper")
    _ = book(joined("Cy"), :stirring, at(10, 40))
    expect becomes_true(5s, () => tab.texts(css(".headline"))[0] == "11:20–12:00")

    tab.hide()
    wait_until(at(10, 30))
    tab.show()
    expect tab.texts(css(".headline"))[1] == "Now to 12:00"
  })
}

test "a kettle whose turns are all taken says so" with test_tabs {
  play(() => {
    _ = planned()
    people = [joined("Ann"), joined("Bo")]
    for i in 0..6 { _ = book(people[i % 2], :stirring, at(10, 20 * i)) }
    expect people[0].open_tab("/").texts(css(".headline")) == ["All covered"]
  })
}

test "the ribbon draws each turn in order, with the hours and the time now" with test_tabs {
  play(() => {
    _ = planned()
    (ann, bo) = (joined("Ann"), joined("Bo"))
    _ = (book(bo, :stirring, at(10)), book(ann, :stirring, at(10, 20)), book(bo, :stirring, at(11)))
    wait_until(at(10, 30))
    tab = ann.open_tab("/")
    expect tab.texts(css(".ribbon li")) == ["Bo", "You", "Open", "Bo", "Open", "Open"]
    expect tab.texts(css(".ribbon li.over, .ribbon li.covered")) == ["Bo", "Bo"]
    expect tab.texts(css(".ribbon li.mine")) == ["You"] and tab.count(css(".ribbon li.open")) == 3
    expect tab.texts(css(".hours span")) == ["10", "11", "12"]
    expect tab.attribute(css(".hours span", text: "11"), "style")?.contains("left: 50%") == true
    expect tab.attribute(css(".ribbon .now"), "style")?.contains("left: 25%") == true

    tab.click("Copper, 11:40 am–12:00 pm: Open")
    tab.click("Take this place")
    expect tab.texts(css(".ribbon li.mine")) == ["You", "You"]
  })
}

test "places on shifts that are over aren't counted as open" with test_tabs {
  play(() => {
    organizer = planned()
    (moment, expected) =
      each((at(11), "Fire: 2 open · Filling: 2 open"), (at(12), "Fire: done · Filling: 2 open"))
    wait_until(moment)
    expect organizer.open_tab("/").texts(css(".needs")) == [expected]
  })
}

test "an open turn isn't a gap once the next stirrer has taken the paddle early" with test_tabs {
  play(() => {
    (_, ann, bo) = (planned(), joined("Ann"), joined("Bo"))
    turn = book(ann, :stirring, at(10, 20))
    wait_until(at(10, 10))
    ann.send(Server.duty.take_paddle(id_of(ann), turn))
    tab = bo.open_tab("/")
    expect tab.texts(css(".headline")) == ["10:40–12:00"]
    expect tab.texts(css(".ribbon li")) == ["Nobody", "Ann", "Open", "Open", "Open", "Open"]
    expect book(bo, :stirring, at(10)) fails e
      and e.message == "The paddle has gone on to a later turn."
  })
}

test "a kettle that came off before its start shows when, and no hours, ribbon or hour marks"
    with test_tabs {
  play(() => {
    day = time.Date { year: 2029, month: 2, day: 28 }
    signed_in("admin").send(Server.boils.plan("UTC", "Far-off boil", day))
    ten = day.start_of_day() + 10h
    wait_until(ten - 8m)
    (organizer, ann) = (signed_in("admin"), joined("Ann"))
    add_kettle(organizer, "Copper", 10)
    turn = book(ann, :stirring, ten)
    ann.send(Server.duty.take_paddle(id_of(ann), turn))
    wait_until(ten - 5m)
    organizer.send(Server.kettles.take_off(turn.kettle_id, Seen.of(ten + 2h), false))

    tab = ann.open_tab("/")
    expect tab.texts(css(".lead, .headline")) == ["Finished at 9:55 am", "Off the fire"]
    expect tab.texts(css(".kettle > header")) == ["Copper"]
    expect tab.count(css(".ribbon, .hours")) == 0
    expect sheet_of(ann).lines.map(line => line.minutes) == [3]
    tab.click("All shifts at Copper")
    expect tab.texts(css(".shifts h2")) == ["Filling jars"]
  })
}

test "every screen shows a kettle's hours and ribbon exactly if it ran past its start"
    with test_tabs {
  play(() => {
    organizer = planned()
    turn = book(organizer, :stirring, at(10))
    off = each(at(9, 50), at(9, 59), at(10), at(10, 1))
    wait_until(off)
    organizer.send(Server.duty.take_paddle(id_of(organizer), turn))

    // Another organizer may have a dialog open as the kettle comes off.
    dialogs = ["Extend Copper", "Take off Copper"].map(button => {
      tab = organizer.open_tab("/")
      tab.click(button)
      tab
    })

    organizer.send(Server.kettles.take_off(turn.kettle_id, Seen.of(at(12)), false))
    wait(5s)
    has_run = at(10) < off
    for tab in dialogs + [organizer.open_tab("/"), organizer.open_tab(kettle_page(organizer))] {
      expect tab.screen().contains("10:00–10:0") == has_run
      expect tab.count(css(".ribbon, .hours span")) == if has_run { 2 } else { 0 }
    }

    for path in ["/organize", "/my-day"] {
      expect organizer.open_tab(path).screen().contains("10:00–10:0") == has_run
    }
  })
}
