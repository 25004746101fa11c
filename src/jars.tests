import test_tabs { css }
import server/scenarios { TestClient, kill, start, wait }
import ./cast {
  add_kettle, at, at_dusk, book, count_copper, id_of, joined, kettle_of, planned, sheet_of, slot_at,
  wait_until,
}
import ./duty
import ./kettles
import ./main { play }
import ./people
import ./places

with scenarios

test "the jars are counted and shared by the time that people really worked" with test_tabs {
  play(() => {
    (organizer, ann) = at_dusk()
    tab = organizer.open_tab("/jars")
    expect tab.is_visible("The jars from Copper haven't been counted yet.")
    tab.type("Jars from Copper", "1000")
    tab.click("Save Copper's count")
    expect tab.is_visible("Enter from 0 to 999 jars.")
    tab.type("Jars from Copper", "19")
    tab.click("Save Copper's count")
    tab.click("Share out the jars")
    tab.click("Share them out")
    kill()
    start([])

    // The exact shares are 9.5, 5.94 and 3.56, so the two leftover jars go to Ann and Bo.
    anns = ann.open_tab("/jars")
    expect anns.texts(css(".shares .name")) == ["Cy", "Ann", "Bo"]
    expect anns.texts(css(".shares .minutes")) == ["40 min", "25 min", "15 min"]
    expect anns.texts(css(".shares .jars")) == ["9", "6", "4"]
    expect anns.texts(css(".lead, .headline")) == ["For your 25 min, you take home", "6 jars"]
    expect anns.count(css(".shelf svg")) == 6
    expect anns.texts(css(".stats dd")) == ["19", "3", "1 h 20 min"]
    expect not anns.is_visible("Reopen to correct something")
  })
}

test "nothing changes once the jars are shared, until an organizer reopens the boil" {
  play(() => {
    (organizer, ann) = at_dusk()
    count_copper(organizer, 19)
    expect count_copper(ann, 99) fails e and e.kind is :forbidden
    expect ann.send(Server.jars.share_out(Seen.of(19))) fails e and e.kind is :forbidden
    expect organizer.send(Server.jars.share_out(Seen.of(18))) fails e
      and e.message.contains("changed the count")
    organizer.send(Server.jars.share_out(Seen.of(19)))

    expect count_copper(organizer, 32) fails e
      and e.message.starts_with("The jars have been shared")
    expect book(ann, :filling, at(10, 40)) fails e
      and e.message.starts_with("The jars have been shared")
    expect kettle_of(ann).slots.all(slot => slot.obstacle is not none)
    expect ann.send(Server.jars.reopen(sheet_of(ann).boil_id)) fails e and e.kind is :forbidden
    organizer.send(Server.jars.reopen(sheet_of(ann).boil_id))
    count_copper(organizer, 32)
    expect sheet_of(ann).lines.map(line => line.jars) == [16, 10, 6]
  })
}

test "jars can't be counted while the kettle is on, or shared if nobody has worked" with test_tabs {
  play(() => {
    organizer = planned()
    expect organizer.open_tab("/jars").is_visible("Nobody has started work yet.")
    expect count_copper(organizer, 5) fails e
      and e.message.contains("until the kettle is off the fire")
    wait_until(at(10))
    organizer.send(Server.kettles.take_off(kettle_of(organizer).id, Seen.of(at(12)), false))
    count_copper(organizer, 5)
    expect organizer.send(Server.jars.share_out(Seen.of(5))) fails e
      and e.message.starts_with("Nobody has")
  })
}

test "an organizer counts a shift that wasn't checked in, and corrects someone's time"
    with test_tabs {
  play(() => {
    (organizer, ann) = at_dusk()
    count_copper(organizer, 26)
    di = copy sheet_of(ann).absences[0]
    expect ann.send(Server.jars.vouch(di.person, di.shift)) fails e and e.kind is :forbidden
    expect ann.send(Server.jars.correct(id_of(ann), 60)) fails e and e.kind is :forbidden

    tab = organizer.open_tab("/jars")
    expect tab.texts(css(".absences small")) == ["tending the fire at Copper, 10:00–10:40 am"]
    tab.click("Count it: Di, tending the fire at Copper, 10:00–10:40 am")
    for (name, minutes) in [("Ann", "-5"), ("Admin", "15"), ("Bo", "-16")] {
      wait(1s)
      tab.type("Whose time", name)
      tab.type("Minutes to add", minutes)
      tab.click("Correct the time")
    }

    expect tab.has_text(css("form.card"), "That would leave them with less than no time")
    expect tab.texts(css(".shares .name")) == ["Cy", "Di", "Ann", "Bo", "Admin"]
    expect tab.texts(css(".shares .jars")) == ["8", "8", "4", "3", "3"]
    expect tab.texts(css(".shares small")) == ["5 min taken off", "15 min added"]
    expect organizer.send(Server.jars.vouch(di.person, di.shift)) fails e
      and e.message == "Di is not missing from that shift."
  })
}

// Ann takes the last turn, and the organizer forgets to say that the kettle is off.
fn left_on_duty() -> (TestClient, TestClient) {
  (organizer, ann) = (planned(), joined("Ann"))
  turn = book(ann, :stirring, at(11, 40))
  wait_until(at(11, 40))
  ann.send(Server.duty.take_paddle(id_of(ann), turn))
  (organizer, ann)
}

test "time can be taken away from a stirrer who was left on duty for days" {
  play(() => {
    (organizer, ann) = left_on_duty()
    wait_until(at(11, 40) + 48h)
    organizer.send(Server.kettles.take_off(kettle_of(ann).id, Seen.of(at(12)), false))
    for minutes in [-600, -600, -600, -600, -460] {
      organizer.send(Server.jars.correct(id_of(ann), minutes))
    }

    expect sheet_of(ann).lines.map(line => line.minutes) == [20]
  })
}

test "minutes that are added all count, even if more were taken away than turn out to be worked" {
  play(() => {
    (organizer, ann) = left_on_duty()
    wait_until(at(13))
    organizer.send(Server.jars.correct(id_of(ann), -60))
    organizer.send(Server.kettles.take_off(kettle_of(ann).id, Seen.of(at(12)), true))
    expect sheet_of(ann).lines.map(line => line.minutes) == [0]
    organizer.send(Server.jars.correct(id_of(ann), 20))
    expect sheet_of(ann).lines.map(line => (line.minutes, line.correction)) == [(20, 0)]
  })
}

test "a worker whose account has gone keeps their name, and their time can be corrected"
    with test_tabs {
  play(() => {
    organizer = planned()
    organizer.send(Server.people.invite("Ed", "ed@example.com", :member))
    ed = copy organizer.send(Server.people.list())[1].id
    shift = slot_at(organizer, :fire, at(10)).shift
    organizer.send(Server.places.book(ed, shift))
    wait_until(at(10))
    organizer.send(Server.duty.check_in(ed, shift))
    wait_until(at(11))
    match each("disabled", "deleted") {
      "disabled" => organizer.send(Server.people.set_disabled(ed, true))
      else => organizer.send(Server.people.withdraw(ed))
    }

    tab = organizer.open_tab("/jars")
    expect tab.texts(css(".shares .name")) == ["Ed"]
    tab.type("Whose time", "Ed")
    tab.type("Minutes to add", "-45")
    tab.click("Correct the time")
    expect tab.texts(css(".shares .minutes")) == ["15 min"]
  })
}

// Ann stirs and Bo tends the fire until the kettle comes off at 10:40. Cy then checks in to fill,
// and Di doesn't. 35 jars are shared at 11:00. Returns the organizer, Cy and Di.
fn shared_while_filling() -> (TestClient, TestClient, TestClient) {
  (organizer, ann, bo, cy, di) =
    (planned(), joined("Ann"), joined("Bo"), joined("Cy"), joined("Di"))
  (turn, fire) = (book(ann, :stirring, at(10)), book(bo, :fire, at(10)))
  _ = (book(cy, :filling, at(12)), book(di, :filling, at(12)))
  wait_until(at(10))
  ann.send(Server.duty.take_paddle(id_of(ann), turn))
  bo.send(Server.duty.check_in(id_of(bo), fire))
  wait_until(at(10, 40))
  organizer.send(Server.kettles.take_off(turn.kettle_id, Seen.of(at(12)), false))
  cy.send(Server.duty.check_in(id_of(cy), slot_at(cy, :filling, at(10, 40)).shift))
  wait_until(at(11))
  count_copper(organizer, 35)
  organizer.send(Server.jars.share_out(Seen.of(35)))
  (organizer, cy, di)
}

fn reopen_at(organizer: TestClient, moment: Moment) {
  wait_until(moment)
  organizer.send(Server.jars.reopen(sheet_of(organizer).boil_id))
}

fn figures(reader: TestClient) -> List<Text> {
  sheet_of(reader).lines.map(line => "{line.name}: {line.minutes} min, {line.jars} jars")
}

test "reopening an hour later moves no jars, and nor does sharing again" with test_tabs {
  play(() => {
    (organizer, cy, _) = shared_while_filling()
    shared: List<Text> = ["Ann: 40 min, 14 jars", "Bo: 40 min, 14 jars", "Cy: 20 min, 7 jars"]
    expect figures(cy).sorted() == shared

    reopen_at(organizer, at(12))
    expect figures(cy).sorted() == shared
    tab = organizer.open_tab("/jars")
    expect tab.texts(css(".shares .minutes")) == ["40 min", "40 min", "20 min"]
    expect tab.texts(css(".shares .jars")) == ["14", "14", "7"]
    tab.click("Share out the jars")
    tab.click("Share them out")
    expect sheet_of(cy).is_final and figures(cy).sorted() == shared
  })
}

test "a filling that the share-out ended can't be checked in to, and is counted only up to then" {
  play(() => {
    (organizer, _, di) = shared_while_filling()
    reopen_at(organizer, at(11, 10))
    filling = slot_at(di, :filling, at(10, 40)).shift
    expect di.send(Server.duty.check_in(id_of(di), filling)) fails e
      and e.message == "That shift is over."

    wait_until(at(12))
    organizer.send(Server.jars.vouch(id_of(di), filling))
    count_copper(organizer, 36)
    organizer.send(Server.jars.share_out(Seen.of(36)))
    expect figures(di).sorted()
      == ["Ann: 40 min, 12 jars", "Bo: 40 min, 12 jars", "Cy: 20 min, 6 jars", "Di: 20 min, 6 jars"]
  })
}

test "a filling that hadn't begun at the share-out counts for nothing, and can't be taken up" {
  play(() => {
    ((organizer, ann), cy, di) = (left_on_duty(), joined("Cy"), joined("Di"))
    (filling, _) = (book(cy, :filling, at(12)), book(di, :filling, at(12)))
    wait_until(at(11, 50))
    organizer.send(Server.kettles.take_off(filling.kettle_id, Seen.of(at(12)), false))
    cy.send(Server.duty.check_in(id_of(cy), filling))
    count_copper(organizer, 9)
    wait_until(each(at(11, 55), at(12)))
    organizer.send(Server.jars.share_out(Seen.of(9)))

    reopen_at(organizer, at(12, 10))
    expect figures(ann) == ["Ann: 10 min, 9 jars"] and sheet_of(ann).absences.is_empty()
    for refused in [
      Server.duty.check_in(id_of(di), filling),
      Server.jars.vouch(id_of(di), filling),
      Server.places.book(id_of(ann), filling),
    ] {
      expect organizer.send(refused) fails e and e.kind is :invalid
    }

    organizer.send(Server.jars.correct(id_of(cy), 5))
    expect figures(ann) == ["Ann: 10 min, 6 jars", "Cy: 5 min, 3 jars"]
  })
}

test "a kettle that's added after reopening runs as usual, and an ended filling isn't in its way" {
  play(() => {
    (organizer, cy, _) = shared_while_filling()
    reopen_at(organizer, at(11, 10))
    add_kettle(organizer, "Iron", 11)
    fire = book(cy, :fire, at(11), kettle: "Iron")
    cy.send(Server.duty.check_in(id_of(cy), fire))
    wait_until(at(11, 25))
    organizer.send(Server.kettles.take_off(fire.kettle_id, Seen.of(at(13)), false))
    cy.send(Server.duty.check_in(id_of(cy), book(cy, :filling, at(11, 25), kettle: "Iron")))
    wait_until(at(13))
    expect sheet_of(cy).lines.first_where(line => line.is_me)?.minutes == 20 + 15 + 60
  })
}
