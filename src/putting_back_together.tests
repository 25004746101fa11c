// Scenes in which the cider is late for more than one kettle.
import calls { Seen }
import tasks
import test_tabs { BrowserTab, css }
import server/scenarios { TestClient, becomes_true }
import ./cast {
  Crew, add_kettle, as_seen, at, board_of, book, day_of, gathered, id_of, invited, joined,
  kettle_of, kettle_page, news_for, planned, slot_at, wait_until,
}
import ./duty
import ./helpers
import ./kettles
import ./main { play }
import ./people

with scenarios, test_tabs

// It's 9:30. Ann and Bo each have a place at Iron just after one at Copper.
fn booked_across_kettles() -> Crew {
  crew = gathered(names: ["Copper", "Iron", "Brass"])
  Crew { ann, bo, .. } = crew
  _ = (book(ann, :stirring, at(10)), book(ann, :stirring, at(10, 40), kettle: "Iron"))
  _ = (book(bo, :fire, at(10)), book(bo, :stirring, at(11), kettle: "Iron"))
  wait_until(at(9, 30))
  crew
}

fn ticking_iron(organizer: TestClient) -> BrowserTab {
  tab = organizer.open_tab("/")
  tab.click("Put back Copper")
  tab.click("Iron")
  tab
}

fn starts_of(reader: TestClient) -> List<Moment> {
  board_of(reader).kettles.map(kettle => kettle.starts)
}

fn who_is_down(reader: TestClient) -> List<Text> {
  slots = board_of(reader).kettles.flat_map(kettle => kettle.slots)
  slots.flat_map(slot => slot.holders.map(it => "{it.name} at {slot.kettle}, {slot.time}"))
}

test "kettles that are put back together cost nobody a place, and each sends one notice" {
  play(() => {
    Crew { organizer, ann, bo, .. } = booked_across_kettles()
    tab = organizer.open_tab(if each(true, false) { "/" } else { kettle_page(organizer) })
    tab.click("Put back Copper")
    expect tab.texts(css("dialog label")) == ["Iron", "Brass"]
    expect not tab.is_checked("Iron") and not tab.is_checked("Brass")
    tab.click("Iron")
    tab.click("30 minutes")
    expect tab.is_visible("Copper and Iron have been put back 30 minutes.")

    expect board_of(ann).kettles.map(kettle => kettle.hours else "")
      == ["10:30 am–12:30 pm", "10:30 am–12:30 pm", "10:00 am–12:00 pm"]
    expect day_of(ann) == ["Copper stirring 10:30–10:50 am", "Iron stirring 11:10–11:30 am"]
    expect day_of(bo) == ["Copper fire 10:30–11:30 am", "Iron stirring 11:30–11:50 am"]
    for person in [ann, bo] {
      expect news_for(person) == ["Copper", "Iron"].map(name => {
        "{name} has been put back. It now starts at 10:30 am. Your places there have moved with it."
      })
    }

    expect not tab.screen().contains("Asked to choose again")
  })
}

test "a kettle that isn't ticked, or is unticked, stays and can still cost people places" {
  play(() => {
    Crew { organizer, ann, bo, .. } = booked_across_kettles()
    tab = organizer.open_tab("/")
    tab.click("Put back Copper")
    for _ in 0..each(0, 2) { tab.click("Iron") }
    tab.click("30 minutes")
    expect starts_of(ann) == [at(10, 30), at(10), at(10)]
    expect day_of(ann) == ["Iron stirring 10:40–11:00 am"]
    expect day_of(bo) == ["Iron stirring 11:00–11:20 am"]
    expect tab.is_visible("Asked to choose again: Ann, Bo")
  })
}

test "a clash with a kettle that stays costs just the place that moved" {
  play(() => {
    Crew { organizer, ann, bo, cy, .. } = booked_across_kettles()
    _ = (book(cy, :stirring, at(11)), book(cy, :stirring, at(11, 40), kettle: "Brass"))
    tab = ticking_iron(organizer)
    tab.click("30 minutes")
    expect starts_of(cy) == [at(10, 30), at(10, 30), at(10)]
    expect day_of(cy) == ["Brass stirring 11:40 am–12:00 pm"]
    expect board_of(cy).messages.map(it => it.title)
      == ["Copper has been put back. Please choose again."]
    expect tab.is_visible("Asked to choose again: Cy")
    expect day_of(ann).size == 2 and day_of(bo).size == 2
  })
}

test "if a ticked kettle's paddle is taken, none moves, and that one is no longer listed" {
  play(() => {
    Crew { organizer, ann, bo, di, .. } = booked_across_kettles()
    turn = book(di, :stirring, at(10), kettle: "Iron")
    wait_until(at(9, 55))
    tab = ticking_iron(organizer)
    di.send(Server.duty.take_paddle(id_of(di), turn))
    expect becomes_true(5s, () => tab.count(css("[aria-label='Put back Iron']")) == 0)
    expect tab.is_checked("Iron")
    tab.click("30 minutes")
    expect tab.is_visible(
      "Nothing has moved, because of Iron. Someone has worked at that kettle, so it can't be put back."
    )
    expect starts_of(ann) == [at(10), at(10), at(10)]
    for person in [organizer, ann, bo, di] { expect news_for(person).is_empty() }

    tab.click("Cancel")
    tab.click("Put back Copper")
    expect tab.texts(css("dialog label")) == ["Brass"]
  })
}

test "if either kettle has been extended since she looked, none moves until she chooses again" {
  play(() => {
    Crew { organizer, ann, .. } = booked_across_kettles()
    ((deputy, _), name) = (invited("Flo", :staff), each("Iron", "Copper"))
    tab = ticking_iron(organizer)
    deputy.send(Server.kettles.extend(kettle_of(ann, name: name).id, Seen.of(at(12)), 1))
    expect becomes_true(5s, () => tab.texts(css("dialog")).join("").contains("10:00 am–12:20 pm"))
    tab.click("30 minutes")
    expect tab.is_visible(
      "Nothing has moved, because of {name}. Someone has just changed its hours. Look again first."
    )
    expect starts_of(ann) == [at(10), at(10), at(10)] and news_for(ann).is_empty()
    tab.click("15 minutes")
    expect starts_of(ann) == [at(10, 15), at(10, 15), at(10)]
  })
}

test "if a ticked kettle is removed, none moves until it's unticked" {
  play(() => {
    Crew { organizer, ann, .. } = booked_across_kettles()
    tab = ticking_iron(organizer)
    organizer.send(Server.kettles.remove(kettle_of(ann, name: "Iron").id))
    expect becomes_true(5s, () => tab.count(css("article")) == 2)
    tab.click("30 minutes")
    expect tab.is_visible("Nothing has moved, because of Iron. That kettle has been removed.")
    expect starts_of(ann) == [at(10), at(10)]
    tab.click("Iron")
    tab.click("15 minutes")
    expect starts_of(ann) == [at(10, 15), at(10)]
  })
}

test "if two organizers both choose Iron just as its paddle is taken, only one of the three goes through" {
  play(() => {
    Crew { organizer, ann, di, .. } = booked_across_kettles()
    (deputy, _) = invited("Flo", :staff)
    turn = book(di, :stirring, at(10), kettle: "Iron")
    wait_until(at(9, 55))
    (copper, iron, brass) = (as_seen(ann), as_seen(ann, name: "Iron"), as_seen(ann, name: "Brass"))
    racing = [
      di.new_call(Server.duty.take_paddle(id_of(di), turn)),
      organizer.new_call(Server.kettles.put_back([copper, iron], 15)),
      deputy.new_call(Server.kettles.put_back([brass, iron], 60)),
    ]
    simulate(only: [], () => {
      statuses = tasks.map_index(3, i => racing[i].send().status())
      expect statuses.count(status => status == 200) == 1 and statuses.all(status => status < 500)
      winner = statuses.find(200) else panic("one went through")
      expect starts_of(ann).map(starts => (starts - at(10)) / 1m)
        == [[0, 0, 0], [15, 15, 0], [0, 60, 60]][winner]
    })
  })
}

test "none moves if one would start after the boil's day" {
  play(() => {
    organizer = planned()
    add_kettle(organizer, "Iron", 23)
    tab = ticking_iron(organizer)
    tab.click("60 minutes")
    expect tab.is_visible(
      "Nothing has moved, because of Iron. That kettle would no longer start on the day of the boil."
    )
    expect starts_of(organizer) == [at(10), at(23)]
  })
}

test "someone who has left loses their places at each kettle, and a guest moves with theirs" {
  play(() => {
    (organizer, ann) = (planned(), joined("Ann"))
    add_kettle(organizer, "Iron", 11)
    _ = (book(ann, :stirring, at(10)), book(ann, :stirring, at(11), kettle: "Iron"))
    organizer.send(Server.helpers.book_new_guest(slot_at(ann, :stirring, at(10, 20)).shift, "Walt"))
    wait_until(at(11, 25))
    organizer.send(Server.people.set_disabled(id_of(ann), true, 0))
    expect who_is_down(organizer).size == 3

    tab = ticking_iron(organizer)
    tab.click("60 minutes")
    kettles = board_of(organizer).kettles
    expect kettles.map(it => it.hours else "") == ["11:00 am–1:00 pm", "12:00–2:00 pm"]
    expect who_is_down(organizer) == ["Walt at Copper, 11:20–11:40 am"]
    expect kettles.all(it => it.choosing_again.is_empty())
    expect news_for(organizer) == [
      "Tell Walt: Copper has been put back. It now starts at 11:00 am. Your places there have moved with it.",
    ]
  })
}
