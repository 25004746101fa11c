import calls { Seen }
import test_tabs { css }
import server/scenarios { TestClient }
import ./cast {
  add_kettle, at, board_of, book, day_of, id_of, joined, kettle_of, names_on, news_for, planned,
  slot_at, wait_until,
}
import ./helpers
import ./kettles
import ./main { play }
import ./messages
import ./places

with scenarios

// Ann and Bo are filling at Copper until 13:00, and Ann then stirs at Iron. Copper is extended by
// 20 minutes. Returns the organizer, Ann and Bo.
fn after_extending_into_a_clash() -> (TestClient, TestClient, TestClient) {
  (organizer, ann, bo) = (planned(), joined("Ann"), joined("Bo"))
  add_kettle(organizer, "Iron", 13)
  _ = (book(ann, :filling, at(12)), book(bo, :filling, at(12)))
  _ = (book(ann, :stirring, at(13), kettle: "Iron"), book(ann, :fire, at(10)))
  organizer.send(Server.kettles.extend(kettle_of(ann).id, Seen.of(at(12)), 1))
  (organizer, ann, bo)
}

test "someone whose filling now clashes is asked to choose again, and can take it back"
    with test_tabs {
  play(() => {
    (organizer, ann, _) = after_extending_into_a_clash()
    expect organizer.open_tab("/").is_visible("Asked to choose again: Ann")
    tab = ann.open_tab("/my-day")
    expect tab.texts(css(".who")) == ["Tending the fire at Copper", "Stirring at Iron"]
    expect tab.is_visible("Please choose again.")
    expect tab.is_visible("To fill jars after all, you'd give up stirring at Iron, 1:00–1:20 pm.")

    tab.click("Fill jars after all")
    expect tab.texts(css(".who")) == ["Tending the fire at Copper", "Filling jars at Copper"]
    expect tab.texts(css(".time")) == ["10:00–11:00 am", "12:20–1:20 pm"]
    expect not tab.is_visible("Please choose again.")
  })
}

test "someone who moves with the filling is told, until they dismiss it themselves" with test_tabs {
  play(() => {
    (_, ann, bo) = after_extending_into_a_clash()
    notice = copy board_of(bo).messages[0].notice
    expect ann.send(Server.messages.dismiss(id_of(bo), notice.news)) fails e
      and e.kind is :forbidden
    expect board_of(bo).messages.size == 1 and kettle_of(bo).choosing_again.is_empty()

    tab = bo.open_tab("/")
    expect tab.is_visible("Filling at Copper is now 12:20–1:20 pm. You still have your place.")
    tab.click("Got it")
    expect board_of(bo).messages.is_empty()
  })
}

test "if the filling crew has filled up meanwhile, choosing it costs nothing" {
  play(() => {
    (_, ann, _) = after_extending_into_a_clash()
    choice = board_of(ann).messages[0].choice else panic("Ann has a choice")
    _ = book(joined("Cy"), :filling, at(12, 20))
    expect ann.send(Server.places.switch(id_of(ann), choice.filling, choice.giving_up)) fails e
      and e.message == "Someone else has taken that place."
    expect names_on(ann, :stirring, at(13), kettle: "Iron") == ["Ann"]
    expect board_of(ann).messages[0].choice is none
  })
}

test "an organizer is asked to pass on a guest's news" {
  play(() => {
    (organizer, ann) = (planned(), joined("Ann"))
    organizer.send(Server.helpers.book_new_guest(slot_at(ann, :filling, at(12)).shift, "Walt"))
    organizer.send(Server.kettles.extend(kettle_of(ann).id, Seen.of(at(12)), 1))
    expect board_of(organizer).messages.map(it => it.title)
      == ["Tell Walt: Your filling has moved."]
    expect board_of(ann).messages.is_empty()
  })
}

test "someone is told if an organizer chooses for them, and no volunteer can" {
  play(() => {
    (organizer, ann, bo) = after_extending_into_a_clash()
    choice = board_of(ann).messages[0].choice else panic("Ann has a choice")
    switching = Server.places.switch(id_of(ann), choice.filling, choice.giving_up)
    expect bo.send(switching) fails e and e.kind is :forbidden
    organizer.send(switching)
    expect board_of(ann).messages.map(message => message.detail) == [
      "You're no longer stirring at Iron, 1:00–1:20 pm.",
      "You're filling jars at Copper, 12:20–1:20 pm.",
    ]
  })
}

test "dismissing some news leaves the same news for everyone else" {
  play(() => {
    (organizer, ann, bo) = (planned(), joined("Ann"), joined("Bo"))
    (filling, _) = (book(ann, :filling, at(12)), book(bo, :filling, at(12)))
    organizer.send(Server.kettles.extend(filling.kettle_id, Seen.of(at(12)), 1))
    ann.send(Server.messages.dismiss(id_of(ann), :filling_moved(filling.kettle_id)))
    expect board_of(ann).messages.is_empty()
    expect board_of(bo).messages.map(it => it.title) == ["Your filling has moved."]
  })
}

test "unread news of a place on a filling stays when that moves, with the new time" {
  play(() => {
    (organizer, ann, bo) = (planned(), joined("Ann"), joined("Bo"))
    filling = book(bo, :filling, at(12))
    organizer.send(Server.places.book(id_of(ann), filling))
    organizer.send(Server.places.give_up(id_of(bo), filling))
    (id, seen) = (copy filling.kettle_id, Seen.of(at(12)))
    (moving, span) = each(
      (Server.kettles.extend(id, seen, 1), "12:20–1:20 pm"),
      (Server.kettles.take_off(id, seen, false), "10:00–11:00 am"),
    )
    wait_until(at(10))
    organizer.send(moving)
    expect board_of(ann).messages.map(it => it.detail) == [
      "You're filling jars at Copper, {span}.",
      "Filling at Copper is now {span}. You still have your place.",
    ]

    expect board_of(bo).messages.map(it => it.detail)
      == ["You're no longer filling jars at Copper, {span}."]
  })
}

test "news of a booking that an extension has cost goes once the filling is taken back"
    with test_tabs {
  play(() => {
    (organizer, ann) = (planned(), joined("Ann"))
    add_kettle(organizer, "Iron", 13)
    _ = book(ann, :stirring, at(13), kettle: "Iron")
    organizer.send(Server.places.book(id_of(ann), slot_at(ann, :filling, at(12)).shift))
    organizer.send(Server.kettles.extend(kettle_of(ann).id, Seen.of(at(12)), 1))
    tab = ann.open_tab("/")
    expect tab.texts(css(".message strong"))
      == ["An organizer has put you down.", "Please choose again."]
    expect tab.texts(css(".message span"))[0]
      == "That place was lost when it moved, so you're no longer filling jars at Copper, 12:20–1:20 pm."

    tab.click("Fill jars after all")
    expect day_of(ann) == ["Copper filling 12:20–1:20 pm"] and news_for(ann).is_empty()
  })
}
