// Scenes in which a phone loses its signal.
import calls { Seen }
import test_tabs { BrowserTab, css }
import server/scenarios { becomes_true, consistently, move_clock, wait }
import ./boils
import ./cast {
  add_kettle, all_covered, at, boil_day, confirm_paddle, kettle_of, kettle_page, planned, signed_in,
  wait_until,
}
import ./kettles
import ./main { play }

with scenarios, test_tabs

fn outlook_on(tab: BrowserTab) -> List<Text> { tab.texts(css(".lead, .headline")) }

test "a phone with no signal says that it's out of date, until it has caught up" {
  play(() => {
    (organizer, ann) = all_covered()
    confirm_paddle(ann, at(10))
    wait_until(at(10, 9))
    (reader, address) = each((organizer, "/"), (ann, "/"), (organizer, kettle_page(ann)))
    tab = reader.open_tab(address)
    wait_until(at(10, 10))
    tab.set_network(:offline)
    wait(1m)
    tab.click("Dismiss")
    for moment in [at(10, 13), at(10, 45)] {
      wait_until(moment)
      expect outlook_on(tab) == ["Last heard at 10:10 am", "Out of date"]
      expect tab.count(css(".outlook.pressing")) == 1 and tab.count(css(".ribbon li")) == 6
    }

    tab.set_network(:ok)
    expect becomes_true(1m, () => not tab.is_visible("Out of date"))
    expect tab.texts(css(".headline")) == ["Relief is late"]
  })
}

test "every kettle is out of date but one that's off the fire" {
  play(() => {
    organizer = planned(names: ["Copper", "Iron"])
    add_kettle(organizer, "Brass", 8)
    organizer.send(
      Server.kettles.take_off(kettle_of(organizer, name: "Brass").id, Seen.of(at(10)), false)
    )
    tab = organizer.open_tab("/")
    tab.set_network(:offline)
    wait(3m)
    expect tab.texts(css(".headline")) == ["Out of date", "Out of date", "Off the fire"]
  })
}

type Happening = nothing | pocketed | back_and_forth | clock_ahead | clock_behind

// Lets some minutes go by, and returns whether the page said "Out of date" at each half of one. A
// scene has one date, so moving it moves both the phone's clock and the server's.
fn watch(tab: BrowserTab, happening: Happening, minutes: Int) -> List<Bool> {
  var seen = List<Bool>()
  for half in 0..2 * minutes {
    match happening {
      :pocketed => if half % 6 == 5 { tab.show() } else if half % 6 == 0 { tab.hide() }
      :back_and_forth => if half % 2 == 0 { tab.back() } else { tab.forward() }
      :clock_ahead => if half == 1 { move_clock(2h) }
      :clock_behind => if half == 1 { move_clock(-2h) }
      :nothing => {}
    }

    wait(30s)
    seen.push(tab.screen().contains("Out of date"))
  }

  seen
}

test "whatever happens to a phone, it's out of date within three minutes of losing touch, and only then" {
  play(() => {
    tab = planned().open_tab("/")
    tab.click("All shifts at Copper")
    happening = each(Happening.all)
    expect not watch(tab, happening, 6).has(true)
    tab.set_network(:offline)
    expect not watch(tab, happening, 6)[5..].has(false)
    tab.set_network(:ok)
    expect not watch(tab, happening, 3)[1..].has(true)
  })
}

test "a screen that has kept its signal is never out of date, however long nothing is saved" {
  play(() => {
    (organizer, ann) = all_covered()
    wait_until(at(9, 30))
    tab = organizer.open_tab("/")
    expect not watch(tab, :nothing, 29).has(true)
    confirm_paddle(ann, at(10))
    expect not watch(tab, :nothing, 45).has(true)
    expect tab.texts(css(".headline")) == ["Relief is late"]
  })
}

// Moving the date with no time passing is how a sleep looks to a page.
test "a phone that wakes with no signal is out of date at once, and one with a signal isn't" {
  play(() => {
    (tab, has_signal) = (planned().open_tab("/"), each(true, false))
    tab.hide()
    if not has_signal { tab.set_network(:offline) }
    move_clock(30m)
    tab.show()
    if has_signal {
      expect consistently(10s, () => not tab.is_visible("Out of date"))
    } else {
      expect becomes_true(6s, () => outlook_on(tab) == ["Last heard at 9:00 am", "Out of date"])
    }
  })
}

test "the time that was last heard is the time at the kettles, wherever the phone is" {
  play(() => {
    organizer = signed_in("admin")
    organizer.send(Server.boils.plan("Europe/Berlin", "Harvest boil", boil_day))
    add_kettle(organizer, "Copper", 11)
    tab = organizer.open_tab("/")
    tab.set_network(:offline)
    wait(3m)
    expect outlook_on(tab) == ["Last heard at 10:00 am", "Out of date"]
  })
}
