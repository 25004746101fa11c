import test_tabs { css }
import server/scenarios { wait }
import ./cast {
  at, board_of, book, invited, joined, kettle_of, names_on, planned, slot_at, wait_until,
}
import ./main { play }
import ./people
import ./places
import ./swaps

with scenarios

test "an organizer sees who is free for a gap, least booked first, and books one, who is told"
    with test_tabs {
  play(() => {
    (organizer, ann, bo, cy) = (planned(), joined("Ann"), joined("Bo"), joined("Cy"))
    _ = (book(ann, :fire, at(11)), book(bo, :stirring, at(10, 20)), book(cy, :stirring, at(11)))
    organizer.send(Server.people.set_disabled(invited("Di").1, true))
    tab = organizer.open_tab("/")
    tab.click("Find someone for Copper")
    expect tab.texts(css(".free li span")) == ["Admin", "Cy", "Ann"]
    expect tab.texts(css(".free small")) == ["Nothing booked", "20 min booked", "1 h booked"]
    tab.click("Book Cy")
    expect board_of(cy).messages.map(it => it.detail)
      == ["You're stirring at Copper, 10:00–10:20 am."]

    tab.click("Release Cy")
    tab.click("Give it up")
    expect board_of(cy).messages.map(it => it.detail)
      == ["You're no longer stirring at Copper, 10:00–10:20 am."]
    expect ann.send(Server.helpers.free_for(slot_at(ann, :fire, at(10)).shift)) fails e
      and e.kind is :forbidden
  })
}

test "an organizer books someone without a phone, and confirms the paddle for them" with test_tabs {
  play(() => {
    organizer = planned()
    wait_until(at(10))
    tab = organizer.open_tab("/")
    tab.click("Find someone for Copper")
    tab.type("Or someone without a phone", "Old Walt")
    tab.click("Add")
    tab.click(css("dialog button", text: "Hand the paddle to Old Walt"))
    expect kettle_of(organizer).on_duty?.name == "Old Walt"
  })
}

test "a guest is held to the same rules, and can't be added twice or asked to swap" {
  play(() => {
    (organizer, ann) = (planned(), joined("Ann"))
    (first, second) =
      (slot_at(ann, :stirring, at(10)).shift, slot_at(ann, :stirring, at(10, 20)).shift)
    expect ann.send(Server.helpers.book_new_guest(first, "Walt")) fails e and e.kind is :forbidden
    organizer.send(Server.helpers.book_new_guest(first, "Walt"))
    walt = copy slot_at(ann, :stirring, at(10)).holders[0]
    expect organizer.send(Server.places.book(walt.id, second)) fails e
      and e.message.starts_with("Walt is stirring")
    expect organizer.send(Server.helpers.book_new_guest(second, "WALT")) fails e
      and e.message.contains("on the list already")
    expect not walt.may_swap
    expect ann.send(Server.swaps.ask(book(ann, :fire, at(11)), walt.id, first)) fails e
      and e.message.starts_with("Walt has no account")
  })
}

test "a place that outlasts its holder's invitation can be released, and they get no other" {
  play(() => {
    organizer = planned()
    organizer.send(Server.people.invite("Ed", "ed@example.com", :member))
    turn = slot_at(organizer, :stirring, at(11)).shift
    ed = organizer.send(Server.helpers.free_for(turn)).first_where(it => it.name == "Ed")
      else panic("not listed")
    organizer.send(Server.places.book(ed.id, turn))
    missed = slot_at(organizer, :stirring, at(10)).shift
    organizer.send(Server.places.book(ed.id, missed))
    wait_until(at(10, 20))
    organizer.send(Server.people.withdraw(ed.id, 1))
    expect names_on(organizer, :stirring, at(10)) == ["Ed"]
    organizer.send(Server.places.give_up(ed.id, missed))
    expect organizer.send(Server.places.book(ed.id, turn)) fails e and e.kind is :not_found
    expect organizer.send(Server.places.switch(ed.id, turn, [])) fails e and e.kind is :not_found
  })
}

test "six of those who are free are listed, and an organizer searches for the rest" with test_tabs {
  play(() => {
    organizer = planned()
    for name in ["Ann", "Bo", "Cy", "Di", "Ed", "Flo", "Gus"] { _ = joined(name) }
    tab = organizer.open_tab("/")
    tab.click("Find someone for Copper")
    expect tab.texts(css(".free li span")) == ["Admin", "Ann", "Bo", "Cy", "Di", "Ed"]
    expect tab.is_visible("Search to find the other 2.")
    tab.type(css("dialog input[type=search]"), "gus")
    expect tab.texts(css(".free li span")) == ["Gus"]
    tab.click("Book Gus")
    expect names_on(organizer, :stirring, at(10)) == ["Gus"]
  })
}
