import calls { Seen }
import test_tabs { css }
import server/scenarios { becomes_true }
import ./account { joined }
import ./cast { at, book, id_of, kettle_of, kettle_page, names_on, planned }
import ./main { play }
import ./people { invited }
import ./places

with scenarios

test "an organizer extends a kettle, and everyone sees the new turns and the later filling"
    with test_tabs {
  play(() => {
    (organizer, ann) = (planned(), joined("Ann"))
    old_filling = book(ann, :filling, at(12))
    anns = ann.open_tab(kettle_page(ann))
    expect not anns.is_visible("Extend Copper")

    tab = organizer.open_tab("/")
    tab.click("Extend Copper")
    tab.click("40 minutes")
    expect becomes_true(5s, () => anns.texts(css(".filling .time")) == ["12:40–1:40 pm"])
    expect anns.texts(css(".filling .who")) == ["You, 1 open"]
    expect anns.texts(css(".stirring .time"))[6..] == ["12:00–12:20 pm", "12:20–12:40 pm"]

    // A screen that still has the old time can't book the new one unseen.
    bo = joined("Bo")
    expect bo.send(Server.places.book(id_of(bo), old_filling)) fails e
      and e.message.starts_with("That shift has moved")
  })
}

test "two organizers who both decide on another turn add it once, and a volunteer can't" {
  play(() => {
    (organizer, (deputy, _), ann) = (planned(), invited("Di", :staff), joined("Ann"))
    extending = Server.kettles.extend(kettle_of(ann).id, Seen.of(at(12)), 1)
    expect ann.send(extending) fails e and e.kind is :forbidden
    organizer.send(extending)
    expect deputy.send(extending) fails e and e.message.starts_with("Someone has just extended it")
    expect kettle_of(ann).ends == at(12, 20)
  })
}
