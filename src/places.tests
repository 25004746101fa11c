import tasks
import test_tabs { css }
import server/scenarios { anonymous, becomes_true, kill, start, wait }
import ./cast {
  at, book, id_of, joined, kettle_page, names_on, planned, sheet_of, slot_at, wait_until,
}
import ./main { play }
import ./board
import ./duty

with scenarios

test "a volunteer takes places, sees who else is down, and gives one up" with test_tabs {
  play(() => {
    _ = planned()
    (ann, bo) = (joined("Ann"), joined("Bo"))
    _ = (book(bo, :stirring, at(10)), book(bo, :fire, at(11)))
    tab = ann.open_tab(kettle_page(ann))
    tab.click("Take stirring at Copper, 10:20–10:40 am")
    tab.click("Take tending the fire at Copper, 11:00 am–12:00 pm")
    expect tab.texts(css(".stirring .who")) == ["Bo", "You", "Open", "Open", "Open", "Open"]
    expect tab.texts(css(".fire .who")) == ["2 open", "Bo, You"]
    expect tab.texts(css(".filling .time")) == ["12:00–1:00 pm"]
    expect tab.count(css(".slot button", text: "Take")) == 1

    tab.click("Details of stirring at Copper, 10:20–10:40 am")
    tab.click("Give up my place")
    tab.click("Give it up")
    expect names_on(bo, :stirring, at(10, 20)).is_empty()
  })
}

test "a turn that the page doesn't offer says why, and the server refuses it too" with test_tabs {
  play(() => {
    _ = planned(names: ["Copper", "Iron"])
    ann = joined("Ann")
    _ = book(ann, :stirring, at(10))
    no_rest =
      "You're stirring at Copper, 10:00–10:20 am, and arms need 15 minutes' rest between turns."
    tab = ann.open_tab(kettle_page(ann, name: "Iron"))
    tab.click("Details of stirring at Iron, 10:20–10:40 am")
    expect tab.is_visible(no_rest)
    expect book(ann, :stirring, at(10, 20), kettle: "Iron") fails e and e.message == no_rest
    expect book(ann, :fire, at(10), kettle: "Iron") fails e
      and e.message == "You're already stirring at Copper, 10:00–10:20 am."
  })
}

test "of two people who both see a turn as open, the second is told" with test_tabs {
  play(() => {
    _ = planned()
    (ann, bo) = (joined("Ann"), joined("Bo"))
    tab = bo.open_tab(kettle_page(bo))
    tab.set_network(:late_request(2s))
    tab.click("Take stirring at Copper, 10:00–10:20 am")
    _ = book(ann, :stirring, at(10))
    expect becomes_true(10s, () => tab.is_visible("Someone else has taken that place."))
    expect names_on(bo, :stirring, at(10)) == ["Ann"]
  })
}

test "five people race for two places at the fire, and exactly two get them" {
  play(() => {
    shift = slot_at(planned(), :fire, at(10)).shift
    people = ["Ann", "Bo", "Cy", "Di", "Ed"].map(name => joined(name))
    calls = people.map(person => person.new_call(Server.places.book(id_of(person), shift)))
    simulate(only: [], () => {
      replies = tasks.map_index(calls.size, i => calls[i].send())
      expect replies.count(reply => reply.status() == 200) == 2
      expect names_on(people[0], :fire, at(10)).size == 2
    })
  })
}

test "a place is taken once if the reply is lost, and is kept through a restart" with test_tabs {
  play(() => {
    _ = planned()
    ann = joined("Ann")
    tab = ann.open_tab(kettle_page(ann))
    tab.set_network(each(:lost_request(1), :lost_reply(1)))
    tab.click("Take tending the fire at Copper, 10:00–11:00 am")
    wait(45s)
    expect tab.texts(css(".fire .who")) == ["You, 1 open", "2 open"]
    kill()
    start([])
    expect names_on(ann, :fire, at(10)) == ["Ann"]
  })
}

test "a turn can be taken while it runs, but not once it's over" {
  play(() => {
    _ = planned()
    ann = joined("Ann")
    wait_until(at(10, 20))
    expect book(ann, :stirring, at(10)) fails e and e.message == "That shift is over."
    _ = book(ann, :stirring, at(10, 20))
  })
}

test "only an organizer books or releases someone else" {
  play(() => {
    (organizer, ann, bo) = (planned(), joined("Ann"), joined("Bo"))
    shift = slot_at(ann, :stirring, at(10)).shift
    (booking, releasing) =
      (Server.places.book(id_of(ann), shift), Server.places.give_up(id_of(ann), shift))
    expect anonymous().send(booking) fails e and e.kind is :signed_out
    expect anonymous().send(Server.board.today()) fails e and e.kind is :signed_out
    expect bo.send(booking) fails e and e.kind is :forbidden
    expect organizer.send(Server.places.book("nobody", shift)) fails e and e.kind is :not_found
    organizer.send(booking)
    expect not slot_at(bo, :stirring, at(10)).holders[0].may_give_up
    expect bo.send(releasing) fails e and e.kind is :forbidden
    organizer.send(releasing)
  })
}

test "a stirrer who gives up their turn with the paddle in hand can't book the next one" {
  play(() => {
    (_, ann, bo) = (planned(), joined("Ann"), joined("Bo"))
    turn = book(ann, :stirring, at(10))
    wait_until(at(10))
    ann.send(Server.duty.take_paddle(id_of(ann), turn))
    ann.send(Server.places.give_up(id_of(ann), turn))
    expect book(ann, :stirring, at(10, 20)) fails e
      and e.message == "You're due 15 minutes' rest from the paddle first."

    // Her rest begins when she's really relieved.
    wait_until(at(10, 5))
    bo.send(Server.duty.take_paddle(id_of(bo), book(bo, :stirring, at(10))))
    _ = book(ann, :stirring, at(10, 20))
  })
}

test "giving up a place stops its time then" {
  play(() => {
    (_, bo) = (planned(), joined("Bo"))
    fire = book(bo, :fire, at(10))
    wait_until(at(10))
    bo.send(Server.duty.check_in(id_of(bo), fire))
    wait_until(at(10, 25))
    bo.send(
      each(
        Server.places.give_up(id_of(bo), fire),
        Server.places.switch(id_of(bo), slot_at(bo, :filling, at(12)).shift, [fire]),
      )
    )
    wait_until(at(11))
    expect sheet_of(bo).lines.map(line => line.minutes) == [25]
  })
}
