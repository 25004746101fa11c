import calls { Seen }
import test_tabs { css }
import server/scenarios
import ./cast { board_of, joined, sheet_of, signed_in }
import ./main { play }
import ./kettles

with scenarios

test "the sample keeps the rules whenever it's loaded" (minutes: u16) {
  now = Moment.epoch() + 1m * minutes
  var boil = Boil { title: "Sample", day: boils.today_in("UTC", now), zone: "UTC" }
  for sample in kettles { add_kettle(edit boil, sample.name, sample, now) }
  expect boil.kettles.all(it => it.duty() is not none)
}

test "an organizer loads the sample, and extending it shows a clash" with test_tabs {
  play(() => {
    expect joined("Ann").send(Server.sample.load("UTC")) fails e and e.kind is :forbidden
    tab = signed_in("admin").open_tab("/organize")
    tab.click("Load a sample boil")
    expect tab.texts(css(".headline")) == ["10:00–10:40", "12:00–12:40"]
    tab.click("Extend Old Copper")
    tab.click("20 minutes")
    expect tab.is_visible("Tell Ruth: Please choose again.")
  })
}

test "the sample can be deleted once both of its kettles are off the fire" {
  play(() => {
    organizer = signed_in("admin")
    organizer.send(Server.sample.load("UTC"))
    deleting = Server.boils.delete(sheet_of(organizer).boil_id)
    for kettle in board_of(organizer).kettles {
      expect organizer.send(deleting) fails e and e.message.contains("the paddle at {kettle.name}.")
      organizer.send(Server.kettles.take_off(kettle.id, Seen.of(kettle.ends), false))
    }

    organizer.send(deleting)
  })
}
