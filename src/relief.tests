// Scenes in which the next stirrer doesn't come.
import test_tabs { css }
import server/scenarios { TestClient }
import ../share/shift { Shift }
import ./account { joined }
import ./cast { at, book, id_of, kettle_of, planned, slot_at, wait_until }
import ./duty
import ./main { play }

with scenarios

data Crew { organizer: TestClient, ann: TestClient, bo: TestClient, cy: TestClient, di: TestClient }

// Ann, Bo and Cy have Copper's turns in rotation, and Di has nothing.
fn all_booked() -> Crew {
  (organizer, stirrers) = (planned(), [joined("Ann"), joined("Bo"), joined("Cy")])
  for i in 0..6 { _ = book(stirrers[i % 3], :stirring, at(10, 20 * i)) }
  Crew { organizer, ann: stirrers[0], bo: stirrers[1], cy: stirrers[2], di: joined("Di") }
}

fn ann_stirring() -> Crew {
  crew = all_booked()
  take_on_time(crew.ann, at(10))
  crew
}

fn turn_at(reader: TestClient, starts: Moment, kettle: Str = "Copper") -> Shift {
  slot_at(reader, :stirring, starts, kettle: kettle).shift
}

fn take_on_time(person: TestClient, starts: Moment, kettle: Str = "Copper") {
  wait_until(starts)
  person.send(Server.duty.take_paddle(id_of(person), turn_at(person, starts, kettle: kettle)))
}

test "a stirrer can't relieve themselves, and isn't named as next or late" with test_tabs {
  play(() => {
    Crew { organizer, ann, .. } = ann_stirring()
    (moment, next) = each((at(10, 58), "Cy was due at 10:40 am"), (at(11), "Next: Bo at 11:20 am"))
    wait_until(moment)
    taking = Server.duty.take_paddle(id_of(ann), turn_at(ann, at(11)))
    expect ann.send(taking) fails e
      and e.message == "You're the one stirring there. Someone else has to take the paddle."
    expect organizer.send(taking) fails e
      and e.message == "Ann is the one stirring there. Someone else has to take the paddle."
    expect not ann.open_tab("/").is_visible("I have the paddle")

    tab = organizer.open_tab("/")
    expect not tab.is_visible("Hand the paddle to Ann")
    expect tab.texts(css(".paddle p")) == ["Ann has the paddle since 10:00 am", next]
  })
}

test "a stirrer is still named at another kettle, and at their own once they're relieved" {
  play(() => {
    (_, ann, bo) = (planned(names: ["Copper", "Iron"]), joined("Ann"), joined("Bo"))
    _ = (book(ann, :stirring, at(10)), book(bo, :stirring, at(10, 20)))
    _ = (book(ann, :stirring, at(11)), book(ann, :stirring, at(11, 40), kettle: "Iron"))
    take_on_time(ann, at(10))
    expect kettle_of(bo, name: "Iron").next_up == "Next: Ann at 11:40 am"
    take_on_time(bo, at(10, 20))
    expect kettle_of(bo).next_up == "Next: Ann at 11:00 am"
  })
}
