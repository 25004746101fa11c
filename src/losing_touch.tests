// Scenes in which a phone loses its signal.
import calls { Seen }
import test_tabs { BrowserTab, css }
import server/scenarios { TestClient, becomes_true, move_clock, wait }
import ./account { joined }
import ./cast { add_kettle, at, book, id_of, kettle_of, kettle_page, planned, slot_at, wait_until }
import ./duty
import ./kettles
import ./main { play }

with scenarios, test_tabs

// Ann and Bo have Copper's turns in rotation. Returns the organizer and Ann.
fn all_covered() -> (TestClient, TestClient) {
  (organizer, stirrers) = (planned(), [joined("Ann"), joined("Bo")])
  for i in 0..6 { _ = book(stirrers[i % 2], :stirring, at(10, 20 * i)) }
  (organizer, copy stirrers[0])
}

fn take_first_turn(ann: TestClient) {
  wait_until(at(10))
  ann.send(Server.duty.take_paddle(id_of(ann), slot_at(ann, :stirring, at(10)).shift))
}

fn outlook_on(tab: BrowserTab) -> List<Text> { tab.texts(css(".lead, .headline")) }

test "a phone with no signal says that it's out of date, until it has caught up" {
  play(() => {
    (organizer, ann) = all_covered()
    take_first_turn(ann)
    wait_until(at(10, 9))
    (reader, address) = each((organizer, "/"), (ann, "/"), (organizer, kettle_page(ann)))
    tab = reader.open_tab(address)
    wait_until(at(10, 10))
    tab.set_network(:offline)
    wait(1m)
    tab.click("Dismiss")
    for moment in [at(10, 13), at(10, 45)] {
      wait_until(moment)
      expect outlook_on(tab) == ["Last heard at 10:10 am", "Out of date"]
      expect tab.count(css(".outlook.pressing")) == 1 and tab.count(css(".ribbon li")) == 6
    }

    tab.set_network(:ok)
    expect becomes_true(1m, () => not tab.is_visible("Out of date"))
    expect tab.texts(css(".headline")) == ["Relief is late"]
  })
}

test "every kettle is out of date but one that's off the fire" {
  play(() => {
    organizer = planned(names: ["Copper", "Iron"])
    add_kettle(organizer, "Brass", 8)
    organizer.send(
      Server.kettles.take_off(kettle_of(organizer, name: "Brass").id, Seen.of(at(10)), false)
    )
    tab = organizer.open_tab("/")
    tab.set_network(:offline)
    wait(3m)
    expect tab.texts(css(".headline")) == ["Out of date", "Out of date", "Off the fire"]
  })
}
