import calls
import tasks
import test_tabs { css }
import server/saved_state
import server/scenarios { TestClient, becomes_true }
import ./cast { at, board_of, book, id_of, joined, kettle_page, names_on, planned, wait_until }
import ./main { play }
import ./model/samples

with scenarios

// Ann has the turn at 10:00, and has asked for Bo's at 11:00.
fn ask_bo(ann: TestClient, bo: TestClient) -> Swap {
  (offered, wanted) = (book(ann, :stirring, at(10)), book(bo, :stirring, at(11)))
  ann.send(Server.swaps.ask(offered, id_of(bo), wanted))
  copy board_of(ann).swaps[0].swap
}

fn both_turns(reader: TestClient) -> List<Text> {
  names_on(reader, :stirring, at(10)) + names_on(reader, :stirring, at(11))
}

test "one person asks for a swap, and it's made when the other accepts" with test_tabs {
  play(() => {
    _ = planned()
    (ann, bo) = (joined("Ann"), joined("Bo"))
    _ = (book(ann, :fire, at(10)), book(bo, :stirring, at(11)))
    anns = ann.open_tab(kettle_page(ann))
    anns.click("Details of stirring at Copper, 11:00–11:20 am")
    anns.click("Ask Bo to swap")
    anns.click("Offer tending the fire at Copper, 10:00–11:00 am")
    expect anns.is_visible("You've asked Bo to swap.") and names_on(bo, :fire, at(10)) == ["Ann"]

    bos = bo.open_tab("/my-day")
    expect bos.is_visible(
      "You'd be tending the fire at Copper, 10:00–11:00 am, instead of stirring at Copper, 11:00–11:20 am."
    )
    bos.click("Swap")
    expect bos.texts(css(".who")) == ["Tending the fire at Copper"]
    expect becomes_true(5s, () => anns.is_visible("You're now stirring at Copper, 11:00–11:20 am."))
  })
}

test "a swap that's declined, withdrawn or refused leaves both turns alone" with test_tabs {
  play(() => {
    _ = planned()
    (ann, bo) = (joined("Ann"), joined("Bo"))
    swap = ask_bo(ann, bo)
    match each("declined", "withdrawn", "refused") {
      "declined" => {
        bo.open_tab("/").click("No, thanks")
        expect board_of(ann).messages.map(message => message.title) == ["Bo would rather not swap."]
      }
      "withdrawn" => ann.open_tab("/").click("Never mind")
      else => {
        _ = book(bo, :fire, at(10))
        tab = bo.open_tab("/")
        tab.click("Swap")
        expect tab.is_visible("You're already tending the fire at Copper, 10:00–11:00 am.")
      }
    }

    expect bo.send(Server.swaps.accept(swap)) fails e and e.kind is :invalid
    expect both_turns(ann) == ["Ann", "Bo"]
  })
}

test "nobody but the partner can accept, and only what was really asked" {
  play(() => {
    (organizer, ann, bo) = (planned(), joined("Ann"), joined("Bo"))
    swap = ask_bo(ann, bo)
    expect board_of(organizer).swaps.is_empty()
    for other in [organizer, copy ann] {
      expect other.send(Server.swaps.accept(swap)) fails e and e.kind is :forbidden
      expect other.send(Server.swaps.decline(swap)) fails e and e.kind is :forbidden
    }

    expect bo.send(Server.swaps.withdraw(swap)) fails e and e.kind is :forbidden
    forged = Swap {
      asker: swap.partner,
      offered: swap.wanted,
      partner: swap.asker,
      wanted: swap.offered,
    }

    expect ann.send(Server.swaps.accept(forged)) fails e and e.kind is :invalid
    expect both_turns(ann) == ["Ann", "Bo"]
  })
}

test "if a swap is accepted just as it's withdrawn, it's made whole or not at all" {
  play(() => {
    _ = planned()
    (ann, bo) = (joined("Ann"), joined("Bo"))
    swap = ask_bo(ann, bo)
    calls = [bo.new_call(Server.swaps.accept(swap)), ann.new_call(Server.swaps.withdraw(swap))]
    simulate(only: [], () => {
      replies = tasks.map_index(2, i => calls[i].send())
      expect both_turns(ann)
        == if replies[0].status() == 200 { ["Bo", "Ann"] } else { ["Ann", "Bo"] }
    })
  })
}

test "a swap can be accepted until either place begins, though nothing else has happened" {
  play(() => {
    (_, ann, bo) = (planned(), joined("Ann"), joined("Bo"))
    (anns, bos) = each((at(10, 20), at(11)), (at(11), at(10, 20)))
    (offered, wanted) = (book(ann, :stirring, anns), book(bo, :stirring, bos))
    wait_until(at(10))
    ann.send(Server.swaps.ask(offered, id_of(bo), wanted))
    accepting = Server.swaps.accept(board_of(bo).swaps[0].swap)

    (answered, is_in_time) = each((at(10, 19), true), (at(10, 20), false), (at(10, 21), false))
    wait_until(answered)
    if is_in_time {
      bo.send(accepting)
    } else {
      expect bo.send(accepting) fails e and e.message.starts_with("That swap is off.")
    }

    expect names_on(ann, :stirring, anns) + names_on(ann, :stirring, bos)
      == if is_in_time { ["Bo", "Ann"] } else { ["Ann", "Bo"] }
  })
}

// No route leaves a boil like this now, so it's made by hand.
test "a swap can't be accepted from someone who left under an earlier release" {
  swap = Swap { asker: "gone", offered: samples.turn(9), partner: "bo", wanted: samples.turn(10) }
  var boil = samples.boil_of(["copper"])
  boil.roster.book(swap.asker, swap.offered)
  boil.roster.book(swap.partner, swap.wanted)
  swapping.ask(edit boil, swap, samples.at(8))
  var db = State {}, tx = saved_state.fake_tx("bo", samples.at(8), 0)
  db.boils.insert("1", boil)
  expect accept(backend.fake_user("bo"), edit db, edit tx, swap) fails calls.CallError(e)
    and e.message.starts_with("That swap is off.")
}
