// Scenes in which a kettle can't start on time.
import calls { Edit, Seen }
import tasks
import test_tabs { BrowserTab, css }
import server/scenarios { TestClient, becomes_true }
import ../share/shift { Shift }
import ./boils
import ./cast {
  Crew, add_kettle, as_seen, at, board_of, boil_day, book, confirm_paddle, day_of, gathered,
  id_named, id_of, invited, joined, kettle_of, kettle_page, news_for, planned, signed_in, slot_at,
  wait_until,
}
import ./duty
import ./helpers
import ./jars
import ./kettles
import ./main { play }
import ./messages
import ./model/delay { DelayMinutes }
import ./model/kettle { JarCount }
import ./people
import ./places
import ./swaps

with scenarios

// It's 9:30. Ann has Copper's first turn, Bo two more, Cy the fire and Di the filling.
fn waiting_for_cider() -> Crew {
  crew = gathered()
  Crew { ann, bo, cy, di, .. } = crew
  _ = (book(ann, :stirring, at(10)), book(bo, :stirring, at(10, 20)), book(bo, :stirring, at(11)))
  _ = (book(cy, :fire, at(10)), book(di, :filling, at(12)))
  wait_until(at(9, 30))
  crew
}

fn put_back(person: TestClient, minutes: DelayMinutes, kettle: Str = "Copper") {
  person.send(Server.kettles.put_back([as_seen(person, name: kettle)], minutes))
}

fn putting_back(organizer: TestClient) -> BrowserTab {
  tab = organizer.open_tab("/")
  tab.click("Put back Copper")
  tab
}

fn moved_to(start: Str) -> Text {
  "Copper has been put back. It now starts at {start}. Your places there have moved with it."
}

test "a kettle that's put back takes everyone's places with it, and each is told once"
    with test_tabs {
  play(() => {
    Crew { organizer, ann, bo, cy, di } = waiting_for_cider()
    eve = joined("Eve")
    tab = organizer.open_tab(if each(true, false) { "/" } else { kettle_page(organizer) })
    tab.click("Put back Copper")
    expect tab.texts(css("dialog .fields button"))
      == ["15 minutes", "30 minutes", "45 minutes", "60 minutes"]
    tab.click("30 minutes")
    expect tab.is_visible("10:30 am–12:30 pm") and tab.texts(css(".headline")) == ["11:10–11:30"]
    expect tab.texts(css(".ribbon li")) == ["Ann", "Bo", "Open", "Bo", "Open", "Open"]
    tab.close()

    expect day_of(ann) == ["Copper stirring 10:30–10:50 am"]
    expect day_of(bo) == ["Copper stirring 10:50–11:10 am", "Copper stirring 11:30–11:50 am"]
    expect day_of(cy) == ["Copper fire 10:30–11:30 am"]
    expect day_of(di) == ["Copper filling 12:30–1:30 pm"]
    for person in [ann, bo, cy, di] { expect news_for(person) == [moved_to("10:30 am")] }
    expect news_for(eve).is_empty() and news_for(organizer).is_empty()

    taking = Server.duty.take_paddle(id_of(ann), slot_at(ann, :stirring, at(10, 30)).shift)
    checking_in = Server.duty.check_in(id_of(cy), slot_at(cy, :fire, at(10, 30)).shift)
    too_early = "It's too early. That can start from 10:20 am."
    wait_until(at(10, 19))
    expect ann.send(taking) fails e and e.message == too_early
    expect cy.send(checking_in) fails e and e.message == too_early
    wait_until(at(10, 20))
    ann.send(taking)
    cy.send(checking_in)
  })
}

test "a screen that was left open stops calling for relief, until the new start" with test_tabs {
  play(() => {
    Crew { organizer, .. } = waiting_for_cider()
    eve = joined("Eve")
    offer = "I'll step in at Copper"
    wait_until(at(10, 7))
    tab = eve.open_tab("/")
    expect tab.texts(css(".headline")) == ["Nobody's stirring"] and tab.is_visible(offer)
    put_back(organizer, 15)
    expect becomes_true(5s, () => tab.texts(css(".headline")) == ["10:55–11:15"])
    expect not tab.is_visible(offer)

    wait_until(at(10, 15))
    expect tab.texts(css(".headline")) == ["Nobody's stirring"] and not tab.is_visible(offer)
    wait_until(at(10, 20))
    tab.click(offer)
    tab.click("Step in")
    expect day_of(eve) == ["Copper stirring 10:15–10:35 am"]
  })
}

test "once someone has worked at a kettle, putting it back isn't offered and is refused"
    with test_tabs {
  play(() => {
    Crew { organizer, ann, bo, cy, di, .. } = waiting_for_cider()
    is_stirred = each(true, false)
    wait_until(if is_stirred { at(9, 55) } else { at(10) })
    tab = putting_back(organizer)
    if is_stirred {
      ann.send(Server.duty.take_paddle(id_of(ann), slot_at(ann, :stirring, at(10)).shift))
    } else {
      cy.send(Server.duty.check_in(id_of(cy), slot_at(cy, :fire, at(10)).shift))
    }

    expect becomes_true(5s, () => tab.count(css("[aria-label='Put back Copper']")) == 0)
    tab.click("30 minutes")
    expect tab.is_visible("Someone has worked at that kettle, so it can't be put back.")
    expect kettle_of(ann).starts == at(10)
    for person in [ann, bo, cy, di] { expect news_for(person).is_empty() }
  })
}

test "a volunteer can't put a kettle back, and two organizers who both do move it once"
    with test_tabs {
  play(() => {
    Crew { organizer, bo, .. } = waiting_for_cider()
    expect not bo.open_tab("/").is_visible("Put back Copper")
    expect put_back(bo, 30) fails e and e.kind is :forbidden

    (deputy, _) = invited("Flo", :staff)
    (first, second) = (putting_back(organizer), putting_back(deputy))
    first.click("30 minutes")
    expect becomes_true(5s, () => second.screen().contains("It's down for 10:30 am–12:30 pm."))
    second.click("30 minutes")
    expect second.is_visible("Someone has just changed its hours. Look again first.")
    expect kettle_of(bo).starts == at(10, 30)
    second.click("15 minutes")
    expect kettle_of(bo).starts == at(10, 45) and news_for(bo) == [moved_to("10:45 am")]
  })
}

test "putting a kettle back leaves another alone, and ends a request to swap" {
  play(() => {
    Crew { organizer, ann, bo, .. } = waiting_for_cider()
    eve = joined("Eve")
    add_kettle(organizer, "Iron", 10)
    _ = book(eve, :stirring, at(10), kettle: "Iron")
    (offered, wanted) = (slot_at(ann, :stirring, at(10)), slot_at(ann, :stirring, at(10, 20)))
    ann.send(Server.swaps.ask(offered.shift, id_of(bo), wanted.shift))
    iron = kettle_of(eve, name: "Iron")
    put_back(organizer, 60)
    expect kettle_of(eve, name: "Iron") == iron and news_for(eve).is_empty()
    expect day_of(eve) == ["Iron stirring 10:00–10:20 am"]
    expect board_of(ann).swaps.is_empty() and board_of(bo).swaps.is_empty()
    expect day_of(ann) == ["Copper stirring 11:00–11:20 am"]
    expect day_of(bo) == ["Copper stirring 11:20–11:40 am", "Copper stirring 12:00–12:20 pm"]
  })
}

test "a kettle that was extended is put back whole" with test_tabs {
  play(() => {
    Crew { organizer, di, .. } = waiting_for_cider()
    organizer.send(Server.kettles.extend(kettle_of(di).id, Seen.of(at(12)), 1))
    put_back(organizer, 45)
    tab = di.open_tab(kettle_page(di))
    expect tab.is_visible("10:45 am–1:05 pm") and tab.count(css(".stirring .time")) == 7
    expect tab.texts(css(".fire .time")) == ["10:45–11:45 am", "11:45 am–12:45 pm", "12:45–1:05 pm"]
    expect tab.texts(css(".filling .time, .filling .who")) == ["1:05–2:05 pm", "You, 1 open"]
  })
}

test "a kettle can't be put back past the boil's day, which ends at midnight where it is" {
  play(() => {
    organizer = signed_in("admin")
    zone = each("UTC", "America/New_York", "Europe/Berlin")
    organizer.send(Server.boils.plan(zone, "Night boil", boil_day))
    add_kettle(organizer, "Copper", 23)
    put_back(organizer, 45)
    expect put_back(organizer, 15) fails e
      and e.message == "That kettle would no longer start on the day of the boil."
    expect kettle_of(organizer).hours == "11:45 pm–1:45 am"
  })
}

test "a shift's sheet closes when the shift moves, and doesn't open again by itself"
    with test_tabs {
  play(() => {
    Crew { organizer, .. } = waiting_for_cider()
    eve = joined("Eve")
    tab = eve.open_tab("/")
    tab.click("Copper, 11:00–11:20 am: Bo")
    for hours in ["10:30 am–12:30 pm", "11:00 am–1:00 pm"] {
      put_back(organizer, 30)
      expect becomes_true(5s, () => tab.is_visible(hours))
      expect tab.count(css("dialog[open]")) == 0
    }

    tab.click("Copper, 11:00–11:20 am: Ann")
    expect tab.texts(css(".holder strong")) == ["Ann"]
  })
}

// Bo's second turn at Copper has moved onto one that he has at Iron. Returns that one too.
fn after_putting_back_into_a_clash() -> (Crew, Shift) {
  crew = waiting_for_cider()
  add_kettle(crew.organizer, "Iron", 10)
  at_iron = book(crew.bo, :stirring, at(11, 40), kettle: "Iron")
  put_back(crew.organizer, 30)
  (crew, at_iron)
}

test "someone whose moved place would clash loses just that one, and is asked to choose again"
    with test_tabs {
  play(() => {
    (Crew { organizer, ann, bo, .. }, at_iron) = after_putting_back_into_a_clash()
    expect day_of(bo) == ["Copper stirring 10:50–11:10 am", "Iron stirring 11:40 am–12:00 pm"]
    expect organizer.open_tab("/").is_visible("Asked to choose again: Bo")
    expect kettle_of(organizer, name: "Iron").choosing_again.is_empty()
    expect kettle_of(ann).choosing_again.is_empty()
    tab = bo.open_tab("/my-day")
    expect tab.texts(css(".message strong, .message span")) == [
      "Copper has been put back. Please choose again.",
      "It now starts at 10:30 am. You're no longer stirring at Copper, 11:30–11:50 am, which clashed with another of your places. Any other places there have moved with the kettle.",
    ]

    if each(true, false) {
      tab.click("Got it")
      expect news_for(bo).is_empty()
    } else {
      bo.send(Server.places.give_up(id_of(bo), at_iron))
      _ = book(bo, :stirring, at(11, 30))
      expect news_for(bo) == [moved_to("10:30 am")]
    }

    expect kettle_of(organizer).choosing_again.is_empty()
  })
}

test "a kettle that's put back and then removed no longer gives anyone a start" {
  play(() => {
    (Crew { organizer, ann, bo, .. }, _) = after_putting_back_into_a_clash()
    organizer.send(Server.kettles.remove(kettle_of(ann).id))
    called_off =
      "Copper has been called off. Your places there have gone, so you're free to take others."
    expect news_for(ann) == [called_off]
    expect news_for(bo) == ["Please choose again. Your kettle has been removed.", called_off]
  })
}

test "an organizer is told for a guest, and for her own place" {
  play(() => {
    organizer = planned()
    turn = slot_at(organizer, :stirring, at(10)).shift
    organizer.send(Server.helpers.book_new_guest(turn, "Walt"))
    _ = book(organizer, :fire, at(10))
    put_back(organizer, 15)
    expect news_for(organizer) == ["Tell Walt: {moved_to("10:15 am")}", moved_to("10:15 am")]
  })
}

test "a screen that's out of date is told why it can't put a kettle back, and nothing changes" {
  play(() => {
    Crew { organizer, ann, di, .. } = waiting_for_cider()
    (id, seen, copper) = (kettle_of(ann).id, Seen.of(at(12)), as_seen(ann))
    changed = "Someone has just changed its hours. Look again first."
    (change, reason) = each(
      (Server.kettles.extend(id, seen, 1), changed),
      (Server.kettles.put_back([copper], 15), changed),
      (Server.kettles.take_off(id, seen, false), "That kettle is off the fire already."),
      (Server.kettles.remove(id), "That kettle has been removed."),
    )
    wait_until(at(10, 7))
    organizer.send(change)
    before = [organizer, ann, di].map(board_of)
    expect organizer.send(Server.kettles.put_back([copper], 30)) fails e and e.message == reason
    expect [organizer, ann, di].map(board_of) == before
  })
}

test "once the jars are shared, that's the reason why a kettle can't be put back" {
  play(() => {
    Crew { organizer, ann, .. } = waiting_for_cider()
    confirm_paddle(ann, at(10))
    wait_until(at(10, 5))
    id = kettle_of(ann).id
    organizer.send(Server.kettles.take_off(id, Seen.of(at(12)), false))
    _ = organizer.send(Server.jars.count(id, Edit<JarCount?>.of(none, 12)))
    organizer.send(Server.jars.share_out(Seen.of(12)))
    expect put_back(organizer, 15) fails e
      and e.message == "The jars have been shared out, so this boil is closed."
  })
}

test "if two put a kettle back just as its paddle is taken, exactly one of the three goes through" {
  play(() => {
    Crew { organizer, ann, .. } = waiting_for_cider()
    (deputy, _) = invited("Flo", :staff)
    wait_until(at(9, 55))
    turn = slot_at(ann, :stirring, at(10)).shift
    racing = [
      ann.new_call(Server.duty.take_paddle(id_of(ann), turn)),
      organizer.new_call(Server.kettles.put_back([as_seen(ann)], 15)),
      deputy.new_call(Server.kettles.put_back([as_seen(ann)], 60)),
    ]
    simulate(only: [], () => {
      statuses = tasks.map_index(3, i => racing[i].send().status())
      expect statuses.count(status => status == 200) == 1 and statuses.all(status => status < 500)
      winner = statuses.find(200) else panic("one went through")
      copper = kettle_of(ann)
      expect copper.starts == [at(10), at(10, 15), at(11)][winner]
      expect (copper.on_duty is not none) == (winner == 0)
      expect news_for(ann).size == if winner == 0 { 0 } else { 1 }
    })
  })
}

test "a kettle is put back whole and once, even if the server crashes or its disk fails" {
  play(() => {
    (organizer, ann) = (planned(), joined("Ann"))
    _ = book(ann, :filling, at(12))
    delaying = Server.kettles.put_back([as_seen(ann)], 30)
    same_call = organizer.with_header("idempotency-key", "late-cider")
    _ = simulate(() => same_call.post_call(delaying))
    same_call.send(delaying)
    expect day_of(ann) == ["Copper filling 12:30–1:30 pm"]
      and news_for(ann) == [moved_to("10:30 am")]
  })
}

// It's 10:22, and nobody has started. Ann holds Copper's turns at 10:00, 10:40 and 11:20, and Bo
// the other three. Returns the organizer and Ann's id.
fn ann_missed_her_turn(has_accepted: Bool) -> (TestClient, Text) {
  (organizer, bo) = (planned(), joined("Bo"))
  if has_accepted {
    _ = joined("Ann")
  } else {
    organizer.send(Server.people.invite("Ann", "ann@example.com", :member))
  }

  ann = id_named(organizer, "Ann")
  for minute in [0, 40, 80] {
    organizer.send(Server.places.book(ann, slot_at(bo, :stirring, at(10, minute)).shift))
    _ = book(bo, :stirring, at(10, minute + 20))
  }

  wait_until(at(10, 22))
  (organizer, ann)
}

test "a put back leaves open the place of someone who is disabled or deleted" with test_tabs {
  play(() => {
    is_disabled = each(true, false)
    (organizer, ann) = ann_missed_her_turn(is_disabled)
    if is_disabled {
      organizer.send(Server.people.set_disabled(ann, true, 2))
    } else {
      organizer.send(Server.people.withdraw(ann, 2))
    }

    cy = joined("Cy")
    _ = (book(cy, :stirring, at(10, 40)), book(cy, :stirring, at(11, 20)))
    tab = putting_back(organizer)
    tab.click("45 minutes")
    expect tab.texts(css(".lead, .headline")) == ["Needs a stirrer", "10:45–11:05"]
    expect tab.texts(css(".ribbon li")) == ["Open", "Bo", "Cy", "Bo", "Cy", "Bo"]
    expect tab.is_visible("Next: Bo at 11:05 am") and not tab.screen().contains("Ann")
  })
}

test "someone who is enabled again before a put back moves with it, and afterwards is told" {
  play(() => {
    (organizer, id) = ann_missed_her_turn(true)
    is_in_time = each(true, false)
    organizer.send(Server.people.set_disabled(id, true, 2))
    if is_in_time { organizer.send(Server.people.set_disabled(id, false)) }
    put_back(organizer, 45)
    if not is_in_time { organizer.send(Server.people.set_disabled(id, false)) }

    ann = signed_in("Ann")
    released =
      "An organizer has released your place. You're no longer stirring at Copper, 10:45–11:05 am."
    expect day_of(ann) == if is_in_time { ["Copper stirring 10:45–11:05 am"] } else { [] }
    expect news_for(ann).has(moved_to("10:45 am")) == is_in_time
    expect news_for(ann).has(released) != is_in_time
    expect kettle_of(organizer).choosing_again.is_empty()
  })
}

fn book_for(organizer: TestClient, person: TestClient, starts: Moment) {
  organizer.send(Server.places.book(id_of(person), slot_at(person, :stirring, starts).shift))
}

test "unread news of a booking or a swap's answer stays after a put back, with the new time"
    with test_tabs {
  play(() => {
    (organizer, ann, bo, cy) = (planned(), joined("Ann"), joined("Bo"), joined("Cy"))
    _ = book(ann, :filling, at(12))
    book_for(organizer, ann, at(10))
    (offered, wanted) = (book(bo, :stirring, at(10, 20)), book(cy, :stirring, at(11)))
    bo.send(Server.swaps.ask(offered, id_of(cy), wanted))
    swap = copy board_of(cy).swaps[0].swap
    (answering, answer) = each(
      (
        Server.swaps.accept(swap),
        "Cy has swapped with you. You're now stirring at Copper, 11:15–11:35 am.",
      ),
      (
        Server.swaps.decline(swap),
        "Cy would rather not swap. You're still stirring at Copper, 10:35–10:55 am.",
      ),
    )
    cy.send(answering)
    put_back(organizer, 15)
    expect news_for(bo) == [answer, moved_to("10:15 am")]

    tab = ann.open_tab("/")
    expect tab.texts(css(".message strong, .message span")) == [
      "An organizer has put you down.",
      "You're stirring at Copper, 10:15–10:35 am.",
      "Copper has been put back.",
      "It now starts at 10:15 am. Your places there have moved with it.",
    ]

    tab.click(css(".message:first-of-type button"))
    expect news_for(ann) == [moved_to("10:15 am")]
  })
}

test "news of a release stays when another place moves to its time, until it's booked again" {
  play(() => {
    (organizer, ann) = (planned(), joined("Ann"))
    (_, second) = (book(ann, :stirring, at(10)), book(ann, :stirring, at(11)))
    organizer.send(Server.places.give_up(id_of(ann), second))
    put_back(organizer, 60)
    expect day_of(ann) == ["Copper stirring 11:00–11:20 am"]
    expect news_for(ann) == [
      "An organizer has released your place. You're no longer stirring at Copper, 12:00–12:20 pm.",
      moved_to("11:00 am"),
    ]

    _ = book(ann, :stirring, at(12))
    expect news_for(ann) == [moved_to("11:00 am")]
  })
}

test "news of a booking stays even if the put back costs that place, and says so" {
  play(() => {
    (organizer, ann) = (planned(names: ["Copper", "Iron"]), joined("Ann"))
    at_iron = book(ann, :stirring, at(10, 40), kettle: "Iron")
    book_for(organizer, ann, at(10))
    put_back(organizer, 30)
    ann.send(Server.messages.dismiss(id_of(ann), board_of(ann).messages[1].notice.news))
    expect news_for(ann) == [
      "An organizer has put you down. That place was lost when it moved, so you're no longer stirring at Copper, 10:30–10:50 am.",
    ]

    if each(true, false) {
      ann.send(Server.messages.dismiss(id_of(ann), board_of(ann).messages[0].notice.news))
    } else {
      ann.send(Server.places.switch(id_of(ann), slot_at(ann, :stirring, at(10, 30)).shift, [
        at_iron,
      ]))
    }

    expect news_for(ann).is_empty()
  })
}

test "news of a place that was lost to a clash gives its new time after a second put back" {
  play(() => {
    (Crew { organizer, bo, .. }, _) = after_putting_back_into_a_clash()
    put_back(organizer, 60)
    asking = "Copper has been put back. Please choose again. It now starts at 11:30 am."
    expect news_for(bo) == ["12:30–12:50 pm", "11:50 am–12:10 pm"].map(span => {
      "{asking} You're no longer stirring at Copper, {span}, which clashed with another of your places. Any other places there have moved with the kettle."
    })

    _ = book(bo, :stirring, at(12, 30))
    expect news_for(bo)[0] == moved_to("11:30 am")
  })
}
