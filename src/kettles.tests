import calls { Seen }
import tasks
import test_tabs { css }
import server/scenarios { becomes_true }
import ./cast {
  add_kettle, at, board_of, book, id_of, invited, joined, kettle_of, kettle_page, names_on, planned,
  slot_at, wait_until,
}
import ./duty
import ./main { play }
import ./places

with scenarios

test "an organizer extends a kettle, and everyone sees the new turns and the later filling"
    with test_tabs {
  play(() => {
    (organizer, ann) = (planned(), joined("Ann"))
    old_filling = book(ann, :filling, at(12))
    anns = ann.open_tab(kettle_page(ann))
    expect not anns.is_visible("Extend Copper")

    tab = organizer.open_tab("/")
    tab.click("Extend Copper")
    tab.click("40 minutes")
    expect becomes_true(5s, () => anns.texts(css(".filling .time")) == ["12:40–1:40 pm"])
    expect anns.texts(css(".filling .who")) == ["You, 1 open"]
    expect anns.texts(css(".stirring .time"))[6..] == ["12:00–12:20 pm", "12:20–12:40 pm"]

    // A screen that still has the old time can't book the new one unseen.
    bo = joined("Bo")
    expect bo.send(Server.places.book(id_of(bo), old_filling)) fails e
      and e.message.starts_with("That shift has moved")
  })
}

test "two organizers who both decide on another turn add it once, and a volunteer can't" {
  play(() => {
    (organizer, (deputy, _), ann) = (planned(), invited("Di", :staff), joined("Ann"))
    extending = Server.kettles.extend(kettle_of(ann).id, Seen.of(at(12)), 1)
    expect ann.send(extending) fails e and e.kind is :forbidden
    organizer.send(extending)
    expect deputy.send(extending) fails e and e.message.starts_with("Someone has just extended it")
    expect kettle_of(ann).ends == at(12, 20)
  })
}

test "the last stirrer is on duty until an organizer takes the kettle off" with test_tabs {
  play(() => {
    (organizer, ann) = (planned(), joined("Ann"))
    turn = book(ann, :stirring, at(11, 40))
    wait_until(at(11, 40))
    ann.send(Server.duty.take_paddle(id_of(ann), turn))
    wait_until(at(12, 5))
    copper = kettle_of(ann)
    expect copper.on_duty?.name == "Ann" and not copper.may_take_off
    expect ann.send(Server.kettles.take_off(copper.id, Seen.of(at(12)), false)) fails e
      and e.kind is :forbidden
    expect organizer.send(Server.kettles.remove(copper.id)) fails e
      and e.message.starts_with("People have worked")

    tab = organizer.open_tab("/")
    expect tab.texts(css(".headline")) == ["Is it thick?"]
    tab.click("Take off Copper")
    tab.click("Yes, just now")
    expect tab.texts(css(".lead, .headline")) == ["Finished at 12:05 pm", "Off the fire"]
    expect kettle_of(ann).on_duty is none and not tab.is_visible("Extend Copper")
  })
}

test "a kettle that's removed takes its places with it, and their holders are told" with test_tabs {
  play(() => {
    (organizer, ann) = (planned(names: ["Copper", "Iron"]), joined("Ann"))
    _ = book(ann, :stirring, at(10))
    tab = organizer.open_tab("/organize")
    tab.click("Remove Copper")
    tab.click(css("dialog button", text: "Remove"))
    expect board_of(ann).messages.map(message => message.title) == ["Copper has been called off."]
    _ = book(ann, :stirring, at(10), kettle: "Iron")
  })
}

test "an extension is saved whole and once, even if the server crashes or its disk fails" {
  play(() => {
    (organizer, ann) = (planned(), joined("Ann"))
    _ = book(ann, :filling, at(12))
    extending = Server.kettles.extend(kettle_of(ann).id, Seen.of(at(12)), 1)
    same_call = organizer.with_header("idempotency-key", "first-extension")
    _ = simulate(() => same_call.post_call(extending))
    same_call.send(extending)
    expect kettle_of(ann).slots.count(slot => slot.shift.job is :stirring) == 7
    expect names_on(ann, :filling, at(12, 20)) == ["Ann"] and board_of(ann).messages.size == 1
  })
}

test "a filler who books just as the filling slides over that time ends up with one place" {
  play(() => {
    (organizer, ann) = (planned(), joined("Ann"))
    add_kettle(organizer, "Iron", 13)
    filling = book(ann, :filling, at(12))
    turn = slot_at(ann, :stirring, at(13), kettle: "Iron").shift
    racing = [
      ann.new_call(Server.places.book(id_of(ann), turn)),
      organizer.new_call(Server.kettles.extend(filling.kettle_id, Seen.of(at(12)), 1)),
    ]
    simulate(only: [], () => {
      replies = tasks.map_index(2, i => racing[i].send())
      board = board_of(ann)
      held = board.kettles.flat_map(it => it.slots).filter(slot => not slot.holders.is_empty())
      seen = (
        replies[0].status(),
        held.map(slot => slot.shift.starts),
        board.messages.map(it => it.title),
      )
      expect replies[1].status() == 200
      expect seen == (200, [at(13)], ["Please choose again."])
        or seen == (400, [at(12, 20)], ["Your filling has moved."])
    })
  })
}

test "everyone whose turn or fire shift is cut short is told once, whether or not they came"
    with test_tabs {
  play(() => {
    (organizer, ann, bo, eve) = (planned(), joined("Ann"), joined("Bo"), joined("Eve"))
    (fire, _) = (book(bo, :fire, at(10)), book(eve, :fire, at(10)))
    (turn, _) = (book(ann, :stirring, at(10, 20)), book(ann, :stirring, at(11)))
    wait_until(at(10, 20))
    bo.send(Server.duty.check_in(id_of(bo), fire))
    ann.send(Server.duty.take_paddle(id_of(ann), turn))
    wait_until(at(10, 30))
    organizer.send(Server.kettles.take_off(turn.kettle_id, Seen.of(at(12)), false))
    for person in [ann, bo, eve] {
      expect person.open_tab("/").texts(css(".message strong")) == ["Copper finished early."]
    }
  })
}

test "nobody is told that a kettle finished early if it came off on time" {
  play(() => {
    (organizer, ann, bo) = (planned(), joined("Ann"), joined("Bo"))
    (turn, _) = (book(ann, :stirring, at(11, 40)), book(bo, :fire, at(11)))
    wait_until(at(11, 40))
    ann.send(Server.duty.take_paddle(id_of(ann), turn))
    wait_until(at(12))
    organizer.send(Server.kettles.take_off(turn.kettle_id, Seen.of(at(12)), false))
    expect board_of(ann).messages.is_empty() and board_of(bo).messages.is_empty()
  })
}
