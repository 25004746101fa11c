import calls { Seen }
import tasks
import test_tabs { css }
import server/scenarios { becomes_true, kill, start }
import ./boils
import ./cast {
  at, boil_day, book, count_copper, id_of, joined, kettle_of, kettle_page, planned, slot_at,
  wait_until,
}
import ./kettles
import ./main { play }
import ./sample

with scenarios

test "a stirrer stays on duty past their turn, until the next one confirms" with test_tabs {
  play(() => {
    _ = planned()
    (ann, bo) = (joined("Ann"), joined("Bo"))
    _ = (book(ann, :stirring, at(10)), book(bo, :stirring, at(10, 20)))
    wait_until(at(10, 2))
    anns = ann.open_tab("/")
    expect anns.texts(css(".headline")) == ["Nobody's stirring"]
    anns.click("I have the paddle")
    expect anns.texts(css(".paddle p"))
      == ["You have the paddle since 10:02 am", "Next: Bo at 10:20 am"]
    anns.close()

    wait_until(at(10, 27))
    kill()
    start([])
    bos = bo.open_tab("/")
    expect bos.texts(css(".paddle p"))
      == ["Ann has the paddle since 10:02 am", "You were due at 10:20 am"]
    bos.click("I have the paddle")
    expect bos.texts(css(".paddle p")) == ["You have the paddle since 10:27 am"]
    expect bos.is_visible("You have the paddle at Copper.")
  })
}

test "an organizer can confirm for the next stirrer, and no other volunteer can" with test_tabs {
  play(() => {
    (organizer, ann, bo) = (planned(), joined("Ann"), joined("Bo"))
    turn = book(ann, :stirring, at(10))
    confirming = Server.duty.take_paddle(id_of(ann), turn)
    expect organizer.send(confirming) fails e
      and e.message == "It's too early. That can start from 9:50 am."

    wait_until(at(9, 55))
    expect not bo.open_tab("/").is_visible("Hand the paddle to Ann")
    expect bo.send(confirming) fails e and e.kind is :forbidden
    expect bo.send(Server.duty.take_paddle(id_of(bo), turn)) fails e
      and e.message == "You're not down for that shift."
    organizer.open_tab("/").click("Hand the paddle to Ann")
    expect kettle_of(bo).on_duty?.name == "Ann"
    expect ann.send(confirming) fails e and e.message == "You're on that shift already."
  })
}

test "a fire tender checks in, or an organizer does it for them" with test_tabs {
  play(() => {
    (organizer, ann, bo) = (planned(), joined("Ann"), joined("Bo"))
    (shift, _) = (book(ann, :fire, at(10)), book(bo, :fire, at(10)))
    wait_until(at(10))
    expect ann.send(Server.duty.check_in(id_of(bo), shift)) fails e and e.kind is :forbidden
    ann.open_tab("/").click("I'm here")
    expect slot_at(ann, :fire, at(10)).holders.map(it => it.has_arrived) == [true, false]

    tab = organizer.open_tab(kettle_page(organizer))
    tab.click("Details of tending the fire at Copper, 10:00–11:00 am")
    tab.click("Check Bo in")
    expect tab.texts(css(".holder .badge")) == ["Turned up", "Turned up"]
  })
}

test "if a paddle is taken just as the kettle comes off, nobody is left on duty" {
  play(() => {
    (organizer, ann) = (planned(), joined("Ann"))
    turn = book(ann, :stirring, at(10))
    wait_until(at(10, 5))
    racing = [
      ann.new_call(Server.duty.take_paddle(id_of(ann), turn)),
      organizer.new_call(Server.kettles.take_off(turn.kettle_id, Seen.of(at(12)), false)),
    ]
    simulate(only: [], () => {
      replies = tasks.map_index(2, i => racing[i].send())
      expect replies[1].status() == 200 and kettle_of(ann).on_duty is none
      was_first = slot_at(ann, :stirring, at(10)).holders[0].has_arrived
      expect replies[0].status() == if was_first { 200 } else { 400 }
    })
  })
}

test "a stirrer can't be put out of sight by counting the jars or starting another boil" {
  play(() => {
    (organizer, ann) = (planned(), joined("Ann"))
    turn = book(ann, :stirring, at(10))
    wait_until(at(10))
    ann.send(Server.duty.take_paddle(id_of(ann), turn))
    expect count_copper(organizer, 5) fails e
      and e.message.contains("until the kettle is off the fire")
    for starting in [Server.boils.plan("UTC", "Another", boil_day), Server.sample.load("UTC")] {
      expect organizer.send(starting) fails e and e.message.contains("isn't finished")
    }

    expect kettle_of(ann).on_duty?.name == "Ann"
  })
}
