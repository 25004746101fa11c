// Scenes in which the next stirrer doesn't come.
import calls { Edit, Seen }
import tasks
import test_tabs { BrowserTab, css }
import server/scenarios { TestClient, becomes_true }
import ./cast {
  Crew, add_kettle, at, board_of, book, confirm_paddle, gathered, id_of, joined, kettle_of,
  kettle_page, names_on, news_for, planned, save_number, sheet_of, slot_at, turn_at, wait_until,
}
import ./duty
import ./helpers
import ./kettles
import ./main { play }
import ./people
import ./places
import ./profile { Details }
import ./state { UserName }

with scenarios

// Ann, Bo and Cy have Copper's turns in rotation, and Di has nothing.
fn all_booked() -> Crew {
  crew = gathered()
  for i in 0..6 {
    _ = book([crew.ann, crew.bo, crew.cy][i % 3], :stirring, at(10, 20 * i))
  }

  crew
}

fn ann_stirring() -> Crew {
  crew = all_booked()
  confirm_paddle(crew.ann, at(10))
  crew
}

fn step_in(person: TestClient, starts: Moment, kettle: Str = "Copper") {
  person.send(Server.duty.step_in(id_of(person), turn_at(person, starts, kettle: kettle)))
}

const offer = "I'll step in at Copper"

fn step_in_on(tab: BrowserTab) {
  tab.click(offer)
  tab.click("Step in")
}

fn times(reader: TestClient) -> List<Text> {
  sheet_of(reader).lines.map(line => "{line.name} {line.minutes}")
}

test "a stirrer can't relieve themselves, and isn't named as next or late" with test_tabs {
  play(() => {
    Crew { organizer, ann, .. } = ann_stirring()
    (moment, next) = each((at(10, 58), "Cy was due at 10:40 am"), (at(11), "Next: Bo at 11:20 am"))
    wait_until(moment)
    taking = Server.duty.take_paddle(id_of(ann), turn_at(ann, at(11)))
    expect ann.send(taking) fails e
      and e.message == "You're the one stirring there. Someone else has to take the paddle."
    expect organizer.send(taking) fails e
      and e.message == "Ann is the one stirring there. Someone else has to take the paddle."
    expect not ann.open_tab("/").is_visible("I have the paddle")

    tab = organizer.open_tab("/")
    expect not tab.is_visible("Hand the paddle to Ann")
    expect tab.texts(css(".paddle p")) == ["Ann has the paddle since 10:00 am", next]
  })
}

test "a stirrer is still named at another kettle, and at their own once they're relieved" {
  play(() => {
    (_, ann, bo) = (planned(names: ["Copper", "Iron"]), joined("Ann"), joined("Bo"))
    _ = (book(ann, :stirring, at(10)), book(bo, :stirring, at(10, 20)))
    _ = (book(ann, :stirring, at(11)), book(ann, :stirring, at(11, 40), kettle: "Iron"))
    confirm_paddle(ann, at(10))
    expect kettle_of(bo, name: "Iron").next_up == "Next: Ann at 11:40 am"
    confirm_paddle(bo, at(10, 20))
    expect kettle_of(bo).next_up == "Next: Ann at 11:00 am"
  })
}

test "a screen that was left open says when relief is late, until the next handover"
    with test_tabs {
  play(() => {
    Crew { ann, bo, di, .. } = ann_stirring()
    wait_until(at(10, 24))
    tab = di.open_tab("/")
    expect tab.texts(css(".calm .headline")) == ["All covered"]
    wait_until(at(10, 25))
    expect tab.texts(css(".pressing .lead, .pressing .headline"))
      == ["Ann has stirred for 25 minutes", "Relief is late"]
    expect kettle_of(ann).outlook.lead == "You have stirred for 25 minutes"
    bo.open_tab("/").click("I have the paddle")
    expect becomes_true(5s, () => tab.texts(css(".calm .headline")) == ["All covered"])
    tab.close()

    wait_until(at(10, 45))
    expect kettle_of(di).outlook.lead == "Bo has stirred for 20 minutes"
  })
}

test "late relief comes before a later gap, but an open running turn is named as a gap" {
  play(() => {
    Crew { bo, cy, .. } = ann_stirring()
    wait_until(at(10, 25))
    cy.send(Server.places.give_up(id_of(cy), turn_at(cy, at(11, 40))))
    expect kettle_of(cy).outlook.headline == "Relief is late"
    bo.send(Server.places.give_up(id_of(bo), turn_at(bo, at(10, 20))))
    expect kettle_of(cy).outlook.headline == "Now to 10:40"
  })
}

test "clashes, rest and having the paddle each refuse a step in, which then changes nothing" {
  play(() => {
    Crew { organizer, ann, bo, cy, .. } = ann_stirring()
    eve = joined("Eve")
    _ = book(eve, :fire, at(10))
    wait_until(at(10, 26))
    before = board_of(organizer)
    expect step_in(eve, at(10, 20)) fails e
      and e.message == "You're already tending the fire at Copper, 10:00–11:00 am."
    expect step_in(cy, at(10, 20)) fails e
      and e.message
        == "You're stirring at Copper, 10:40–11:00 am, and arms need 15 minutes' rest between turns."
    expect step_in(ann, at(10, 20)) fails e
      and e.message == "You're the one stirring there. Someone else has to take the paddle."
    expect board_of(organizer) == before and names_on(bo, :stirring, at(10, 20)) == ["Bo"]
    expect news_for(bo).is_empty()
  })
}

test "if two step in just as the holder takes the paddle, exactly one gets the turn and the paddle" {
  play(() => {
    Crew { organizer, bo, di, .. } = ann_stirring()
    wait_until(at(10, 26))
    turn = turn_at(bo, at(10, 20))
    racing = [
      bo.new_call(Server.duty.take_paddle(id_of(bo), turn)),
      di.new_call(Server.duty.step_in(id_of(di), turn)),
      organizer.new_call(Server.duty.step_in(id_of(organizer), turn)),
    ]
    simulate(only: [], () => {
      statuses = tasks.map_index(3, i => racing[i].send().status())
      expect statuses.sorted() == [200, 400, 400]
      winner = ["Bo", "Di", "Admin"][statuses.find(200) else panic("one went through")]
      expect kettle_of(bo).on_duty?.name == winner
        and names_on(bo, :stirring, at(10, 20)) == [winner]
      expect news_for(bo).size == if winner == "Bo" { 0 } else { 1 }
    })
  })
}

test "only an organizer steps someone else in, and not someone who is disabled" {
  play(() => {
    Crew { organizer, cy, di, .. } = ann_stirring()
    wait_until(at(10, 26))
    stepping = Server.duty.step_in(id_of(di), turn_at(di, at(10, 20)))
    expect cy.send(stepping) fails e and e.kind is :forbidden
    organizer.send(Server.people.set_disabled(id_of(di), true))
    expect organizer.send(stepping) fails e
      and e.message == "That person's account is disabled, so they can't be booked."
    expect organizer.send(Server.duty.step_in("nobody", turn_at(cy, at(10, 20)))) fails e
      and e.kind is :not_found
  })
}

test "whoever is there steps in from the card or the kettle's page, and the holder is told"
    with test_tabs {
  play(() => {
    Crew { ann, bo, cy, di, .. } = ann_stirring()
    wait_until(at(10, 24))
    tab = di.open_tab(if each(true, false) { "/" } else { kettle_page(di) })
    expect not tab.is_visible(offer)
    expect step_in(di, at(10, 20)) fails e and e.message == "That kettle doesn't need relief now."

    wait_until(at(10, 27))
    expect not ann.open_tab("/").is_visible(offer) and not cy.open_tab("/").is_visible(offer)
    tab.click(offer)
    expect tab.is_visible("You'll have the 10:20–10:40 am turn, and the paddle from now.")
    tab.click("Cancel")
    expect kettle_of(di).on_duty?.name == "Ann"
    step_in_on(tab)
    expect tab.texts(css(".calm .headline")) == ["All covered"] and not tab.is_visible(offer)
    expect tab.texts(css(".paddle p"))
      == ["You have the paddle since 10:27 am", "Next: Cy at 10:40 am"]
    expect tab.texts(css(".ribbon li")) == ["Ann", "You", "Cy", "Ann", "Bo", "Cy"]
    expect news_for(di).is_empty()

    expect bo.open_tab("/").texts(css(".message strong, .message span")) == [
      "Di has stepped in for you.",
      "You're no longer stirring at Copper, 10:20–10:40 am. Any other places are still yours.",
    ]
    expect bo.send(Server.duty.take_paddle(id_of(bo), turn_at(bo, at(10, 20)))) fails e
      and e.message == "You're not down for that shift."
    confirm_paddle(cy, at(10, 40))
    expect times(di) == ["Ann 27", "Di 13"]
  })
}

test "a step in is for the turn that was shown, and the stirrer's own turn can be taken"
    with test_tabs {
  play(() => {
    Crew { ann, di, .. } = ann_stirring()
    wait_until(at(10, 39))
    tab = di.open_tab("/")
    tab.click(offer)
    wait_until(at(10, 41))
    tab.click("Step in")
    expect tab.is_visible(
      "That turn isn't the one that's running now. Have another look at the kettle."
    )

    wait_until(at(10, 58))
    expect tab.texts(css(".lead, .headline"))
      == ["Ann has stirred for 58 minutes", "Relief is late"]
    wait_until(at(11, 2))
    step_in_on(tab)
    expect tab.texts(css(".ribbon li")) == ["Ann", "Bo", "Cy", "You", "Bo", "Cy"]
    expect times(di) == ["Ann 62"]
    expect board_of(ann).messages.map(it => it.title) == ["Di has stepped in for you."]
  })
}

test "someone who confirms after relief has come is told why they can't step in" with test_tabs {
  play(() => {
    Crew { bo, di, .. } = ann_stirring()
    wait_until(at(10, 26))
    tab = di.open_tab("/")
    tab.click(offer)
    bo.send(Server.duty.take_paddle(id_of(bo), turn_at(bo, at(10, 20))))
    expect becomes_true(5s, () => tab.texts(css(".headline")) == ["All covered"])
    tab.click("Step in")
    expect tab.is_visible("That kettle doesn't need relief now.")
  })
}

test "if the first stirrer doesn't come, someone can step in after 5 minutes" with test_tabs {
  play(() => {
    Crew { ann, di, .. } = all_booked()
    wait_until(at(10, 4))
    tab = di.open_tab("/")
    expect tab.texts(css(".headline")) == ["Nobody's stirring"] and not tab.is_visible(offer)
    expect step_in(di, at(10)) fails e and e.message == "That kettle doesn't need relief now."
    wait_until(at(10, 5))
    expect tab.texts(css(".headline")) == ["Nobody's stirring"]
    step_in_on(tab)
    expect names_on(di, :stirring, at(10)) == ["Di"] and kettle_of(di).on_duty?.name == "Di"
    expect board_of(ann).messages.map(it => it.title) == ["Di has stepped in for you."]
  })
}

test "a kettle that overruns has to be extended before anyone can step in" with test_tabs {
  play(() => {
    Crew { organizer, ann, bo, cy, di } = all_booked()
    for i in 0..6 { confirm_paddle([ann, bo, cy][i % 3], at(10, 20 * i)) }
    wait_until(at(12, 10))
    tab = di.open_tab("/")
    expect tab.texts(css(".headline")) == ["Is it thick?"] and not tab.is_visible(offer)
    expect step_in(di, at(11, 40)) fails e and e.message == "That kettle doesn't need relief now."

    organizer.send(Server.kettles.extend(kettle_of(di).id, Seen.of(at(12)), 2))
    expect becomes_true(5s, () => tab.texts(css(".headline")) == ["Now to 12:40"])
    step_in_on(tab)
    expect names_on(di, :stirring, at(12)) == ["Di"]
    expect tab.texts(css(".headline")) == ["12:20–12:40"]
    expect times(di) == ["Cy 50", "Ann 40", "Bo 40"]
  })
}

fn finding_someone(organizer: TestClient) -> BrowserTab {
  tab = organizer.open_tab("/")
  tab.click("Find someone for Copper")
  tab
}

test "an organizer sees who is late and who could step in, and steps one in, who is told"
    with test_tabs {
  play(() => {
    Crew { organizer, bo, di, .. } = ann_stirring()
    _ = book(joined("Eve"), :fire, at(10))
    save_number(bo, "Bo", "5550101")
    save_number(di, "Di", "5550102")
    wait_until(at(10, 26))
    expect not di.open_tab("/").is_visible("Find someone for Copper")
    expect di.send(Server.helpers.relievers_for(turn_at(di, at(10, 20)))) fails e
      and e.kind is :forbidden

    tab = finding_someone(organizer)
    expect tab.texts(css(".late strong")) == ["Bo is late"]
    expect tab.texts(css(".free li span")) == ["Admin", "Di"]
    expect tab.attribute("Call Bo", "href") == "tel:5550101"
    expect tab.attribute("Call Di", "href") == "tel:5550102"
    tab.click("Step in Di")
    expect tab.texts(css(".holder strong, .holder .badge")) == ["Di", "Turned up"]
    expect kettle_of(di).on_duty?.name == "Di"
    expect news_for(di)
      == ["An organizer has put you down. You're stirring at Copper, 10:20–10:40 am."]
    expect board_of(bo).messages.map(it => it.title) == ["Di has stepped in for you."]
  })
}

test "the first stirrer can be shown as late, but whoever has the paddle can't" with test_tabs {
  play(() => {
    Crew { organizer, ann, cy, .. } = all_booked()
    wait_until(at(10, 5))
    tab = finding_someone(organizer)
    expect tab.texts(css(".late strong")) == ["Ann is late"]
    tab.close()

    ann.send(Server.duty.take_paddle(id_of(ann), turn_at(ann, at(10))))
    wait_until(at(11, 2))
    later = finding_someone(organizer)
    expect later.count(css(".holder")) == 0

    // As with a booking, the turn that Cy missed keeps him from the next until he gives it up.
    expect later.texts(css(".free li span")) == ["Admin", "Di"]
    cy.send(Server.places.give_up(id_of(cy), turn_at(cy, at(10, 40))))
    expect becomes_true(5s, () => later.texts(css(".free li span")) == ["Admin", "Di", "Cy"])
  })
}

test "a new guest is stepped in in one go, and isn't added if that's refused" with test_tabs {
  play(() => {
    Crew { organizer, di, .. } = ann_stirring()
    adding = Server.helpers.step_in_new_guest(turn_at(di, at(10, 20)), "Flo")
    wait_until(at(10, 24))
    expect organizer.send(adding) fails e and e.message == "That kettle doesn't need relief now."
    wait_until(at(10, 25))
    expect di.send(adding) fails e and e.kind is :forbidden

    tab = finding_someone(organizer)
    expect not tab.is_focused("Or someone without a phone")
    tab.type("Or someone without a phone", "Flo")
    tab.click("Step them in")
    expect names_on(di, :stirring, at(10, 20)) == ["Flo"] and kettle_of(di).on_duty?.name == "Flo"
    expect news_for(organizer).is_empty()

    tab.click("Close")
    wait_until(at(10, 45))
    tab.click("Find someone for Copper")
    expect tab.value("Or someone without a phone") == ""
    tab.type("Or someone without a phone", "flo")
    tab.click("Step them in")
    expect tab.screen().contains("Someone of that name is on the list already.")
  })
}

test "an organizer whose step in comes too late is told why" with test_tabs {
  play(() => {
    Crew { organizer, bo, .. } = ann_stirring()
    wait_until(at(10, 26))
    tab = finding_someone(organizer)
    tab.type("Or someone without a phone", "Flo")
    tab.set_network(:offline)
    tab.click(each("Step in Di", "Step them in"))
    bo.send(Server.duty.take_paddle(id_of(bo), turn_at(bo, at(10, 20))))
    tab.set_network(:ok)
    expect becomes_true(20s, () => tab.screen().contains("That kettle doesn't need relief now."))
    expect kettle_of(bo).on_duty?.name == "Bo"
  })
}

test "an open running turn can still be booked from the ribbon, with no handover" with test_tabs {
  play(() => {
    (organizer, _) = (planned(), joined("Ann"))
    wait_until(at(10, 4))
    tab = finding_someone(organizer)
    expect tab.is_visible("Book Ann")
    wait_until(at(10, 5))
    expect tab.is_visible("Step in Ann") and not tab.is_visible("Book Ann")
    tab.click("Close")
    tab.click("Copper, 10:00–10:20 am: Open")
    tab.click("Book Ann")
    expect tab.texts(css(".holder strong, .holder .badge")) == ["Ann", "Not confirmed"]
  })
}

test "an organizer releases a late holder's places, and steps in a new guest" with test_tabs {
  play(() => {
    Crew { organizer, bo, .. } = ann_stirring()
    wait_until(at(10, 26))
    tab = finding_someone(organizer)
    tab.click("Release Bo's places")
    expect tab.is_visible("2 places will be released. This can't be undone.")
    tab.click("Cancel")
    expect kettle_of(bo).outlook.headline == "Relief is late"
    tab.click("Release Bo's places")
    tab.click("Release")
    expect tab.texts(css(".headline")) == ["Now to 10:40"] and tab.count(css(".late")) == 0
    expect news_for(bo) == ["10:20–10:40 am", "11:20–11:40 am"].map(span => {
      "An organizer has released your place. You're no longer stirring at Copper, {span}."
    })

    tab.type("Or someone without a phone", "Flo")
    tab.click("Step them in")
    expect names_on(bo, :stirring, at(10, 20)) == ["Flo"] and kettle_of(bo).on_duty?.name == "Flo"
    expect tab.texts(css(".headline")) == ["11:20–11:40"] and times(bo) == ["Ann 26"]
  })
}

test "the button that releases a late holder's places fits a phone, however long their name is"
    with test_tabs {
  play(() => {
    Crew { organizer, bo, .. } = ann_stirring()
    name = UserName.of(each("Bartholomew Yoder-Stoltzfus", "W".repeat(100))) else panic("too long")
    change = Edit.of(Details { name: "Bo", phone: none }, Details { name, phone: "5550101" })
    _ = bo.send(Server.profile.update(change))
    wait_until(at(10, 27))
    tab = finding_someone(organizer)
    tab.resize(390, 800)
    (sheet, button) = (tab.bounding_box(css("dialog")), tab.bounding_box("Release {name}'s places"))
    expect 0.0 <= sheet.x <= button.x and button.x + button.width <= sheet.x + sheet.width <= 390.0
    expect not tab.overflows_horizontally(css("dialog, .late, .late button"))
  })
}

test "a late guest's places can be released, and the organizer is to tell them" with test_tabs {
  play(() => {
    organizer = planned()
    organizer.send(Server.helpers.book_new_guest(turn_at(organizer, at(10)), "Walt"))
    walt = copy slot_at(organizer, :stirring, at(10)).holders[0].id
    organizer.send(Server.places.book(walt, slot_at(organizer, :filling, at(12)).shift))
    wait_until(at(10, 5))
    tab = finding_someone(organizer)
    tab.click("Release Walt's places")
    tab.click("Release")
    expect kettle_of(organizer).slots.all(slot => slot.holders.is_empty())
    expect board_of(organizer).messages.map(it => it.title)
      == List.filled(2, "Tell Walt: An organizer has released your place.")
  })
}

test "places are released only by an organizer who was told how many, of someone who is late" {
  play(() => {
    Crew { organizer, bo, cy, .. } = ann_stirring()
    not_late = "They're no longer late for that turn. Have another look at the kettle."
    turn = turn_at(bo, at(10, 20))
    releasing = Server.people.release_late(id_of(bo), turn, 2)
    wait_until(at(10, 24))
    expect organizer.send(releasing) fails e and e.message == not_late
    wait_until(at(10, 25))
    expect cy.send(releasing) fails e and e.kind is :forbidden
    expect organizer.send(Server.people.release_late(id_of(cy), turn, 2)) fails e
      and e.message == not_late
    _ = book(bo, :filling, at(12))
    expect organizer.send(releasing) fails e
      and e.message == "Their places have just changed. Try again."

    // Bo has 2 places left to start again, but only because he has come.
    bo.send(Server.duty.take_paddle(id_of(bo), turn))
    expect organizer.send(releasing) fails e and e.message == not_late
    expect news_for(bo).is_empty() and news_for(cy).is_empty()
  })
}

test "only an organizer can say that a handover was on time" with test_tabs {
  play(() => {
    Crew { organizer, bo, cy, .. } = ann_stirring()
    wait_until(at(10, 15))
    tab = organizer.open_tab("/")
    expect tab.is_visible("Hand the paddle to Bo") and not tab.is_visible("Bo took it on time")
    tab.close()

    wait_until(at(10, 28))
    bos = bo.open_tab("/")
    expect bos.is_visible("I have the paddle") and not bos.is_visible("I took it on time")
    expect bo.send(Server.duty.took_paddle_on_time(id_of(bo), turn_at(bo, at(10, 20)))) fails e
      and e.kind is :forbidden
    bos.close()

    office = organizer.open_tab("/")
    if each(true, false) {
      office.click("Bo took it on time")
    } else {
      office.click("Copper, 10:20–10:40 am: Bo")
      office.click(css("dialog button", text: "Bo took it on time"))
    }

    expect office.texts(css(".paddle p"))[0] == "Bo has the paddle since 10:20 am"
    office.close()
    confirm_paddle(cy, at(10, 40))
    expect times(bo) == ["Ann 20", "Bo 20"]
  })
}

test "an organizer can have been on time herself, but not for a fire or once she has stepped in"
    with test_tabs {
  play(() => {
    (organizer, ann) = (planned(), joined("Ann"))
    (turn, _) = (book(organizer, :stirring, at(10)), book(ann, :fire, at(10)))
    wait_until(at(10, 8))
    on_time = Server.duty.took_paddle_on_time(id_of(ann), slot_at(ann, :fire, at(10)).shift)
    expect organizer.send(on_time) fails e and e.kind is :invalid
    expect not slot_at(organizer, :fire, at(10)).holders[0].may_say_on_time
    if each(true, false) {
      organizer.open_tab("/").click("I took it on time")
      expect kettle_of(ann).on_duty?.since == "10:00 am"
    } else {
      step_in(organizer, at(10))
      expect organizer.send(Server.duty.took_paddle_on_time(id_of(organizer), turn)) fails e
        and e.message == "You're on that shift already."
    }
  })
}

test "someone who was at another paddle wasn't on time, and can only take this one from now"
    with test_tabs {
  play(() => {
    Crew { organizer, ann, bo, di, .. } = all_booked()
    add_kettle(organizer, "Iron", 9)
    _ = book(bo, :stirring, at(9, 40), kettle: "Iron")
    confirm_paddle(bo, at(9, 40), kettle: "Iron")
    confirm_paddle(ann, at(10))
    wait_until(at(10, 23))
    step_in(di, at(10, 20), kettle: "Iron")
    expect names_on(di, :stirring, at(10, 20), kettle: "Iron") == ["Di"]

    wait_until(at(10, 28))
    tab = organizer.open_tab("/")
    tab.click("Bo took it on time")
    expect tab.is_visible(
      "Bo has had another paddle since that turn began, so this can only count from now."
    )
    tab.click("Hand the paddle to Bo")
    expect kettle_of(bo).on_duty?.since == "10:28 am"
    expect times(bo) == ["Bo 43", "Ann 28", "Di 5"]
  })
}

test "someone who was relieved at one kettle can step in at another only once they've rested"
    with test_tabs {
  play(() => {
    (organizer, ann, bo) = (planned(names: ["Copper", "Iron"]), joined("Ann"), joined("Bo"))
    _ = (joined("Cy"), joined("Di"))
    (_, bos) = (book(ann, :stirring, at(10)), book(bo, :stirring, at(10, 20)))
    confirm_paddle(ann, at(10))
    wait_until(at(10, 30))
    bo.send(Server.duty.take_paddle(id_of(bo), bos))

    wait_until(at(10, 44))
    tab = organizer.open_tab("/")
    tab.click("Find someone for Iron")
    expect tab.texts(css(".free li span")) == ["Admin", "Cy", "Di"]
    expect step_in(ann, at(10, 40), kettle: "Iron") fails e
      and e.message == "You're due 15 minutes' rest from the paddle first."
    wait_until(at(10, 45))
    expect tab.texts(css(".free li span")) == ["Admin", "Cy", "Di", "Ann"]
  })
}

test "it's too late to say that a handover was on time once its turn is over" {
  play(() => {
    (organizer, ann, bo) = (planned(), joined("Ann"), joined("Bo"))
    (_, bos) = (book(ann, :stirring, at(10)), book(bo, :stirring, at(10, 20)))
    confirm_paddle(ann, at(10))
    wait_until(at(10, 40))
    expect organizer.send(Server.duty.took_paddle_on_time(id_of(bo), bos)) fails e
      and e.message == "That shift is over."
    expect kettle_of(bo).on_duty?.name == "Ann" and times(bo) == ["Ann 40"]
  })
}
