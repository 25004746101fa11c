import /share/shift { Shift }
import ./attendance
import ./days { Day, Person, Step, busy_morning }
import ./notices { News }
import ./paddle
import ./samples { at, boil_of, filling, fire, shift_of, turn }
import ./swapping { Swap }
import ./timing
import ./work

const midnight = at(24)

fn iron_turn(hour: Int, minute: Int = 0) -> Shift { turn(hour, minute, kettle_id: "iron") }

fn delay_of(kettle_ids: [Text], minutes: DelayMinutes) -> Delay { Delay { kettle_ids, minutes } }

fn booked(places: [(Text, Shift)]) -> Boil {
  var boil = boil_of(["copper", "iron"])
  for (person, shift) in places { boil.roster.book(person, shift) }
  boil
}

test "every shift moves by as much, and keeps its length and its cap" {
  var boil = boil_of(["copper"], hours: 1)
  timing.extend(edit boil, "copper", 1)
  put_back(edit boil, delay_of(["copper"], 45), midnight)
  short_fire = shift_of(:fire, at(10, 45), 20m)
  shifts = boil.roster.shifts()
  expect shifts[..5] == [turn(9, 45), turn(10, 5), turn(10, 25), fire(9, 45), fire(9, 45)]
  expect shifts[5..8] == [filling(11, 5), filling(11, 5), filling(11, 5)]
  expect shifts[8..] == [turn(10, 45), short_fire, short_fire]
  expect (boil.kettles[0].starts, boil.kettles[0].ends) == (at(9, 45), at(11, 5))
}

test "someone's places at one kettle never clash with each other as they move" {
  var boil = booked([("ann", turn(9)), ("ann", fire(10)), ("ann", filling(11)), ("bo", turn(10))])
  put_back(edit boil, delay_of(["copper"], 60), midnight)
  expect boil.roster.shifts_of("ann") == [turn(10), fire(11), filling(12)]
  expect boil.roster.shifts_of("bo") == [turn(11)]
}

test "a moved place is lost only if it would overlap one elsewhere, or leave too little rest" {
  (moving, staying, minutes, kept) = each<(Shift, Shift, DelayMinutes, List<Shift>)>(
    (fire(9), iron_turn(10, 20), 15, [fire(9, 15)]),
    (fire(9), iron_turn(10, 20), 30, []),
    (turn(9), fire(10, kettle_id: "iron"), 45, []),
    (turn(9, 20), iron_turn(10, 40), 45, [turn(10, 5)]),
    (turn(9, 20), iron_turn(10, 20), 30, []),
  )
  var boil = booked([("ann", moving), ("ann", staying), ("ann", filling(11))])
  put_back(edit boil, delay_of(["copper"], minutes), midnight)
  expect boil.roster.shifts_of("ann") == kept + [staying, filling(11, minutes)]
}

test "each person with a place there is told once, with the places that they've lost" {
  var boil = booked([
    ("ann", turn(9)), ("ann", filling(11)), ("bo", iron_turn(9)),
    ("cy", turn(9, 20)), ("cy", iron_turn(10)), ("cy", turn(10, 40)),
  ])
  put_back(edit boil, delay_of(["copper"], 15), midnight)
  expect boil.notices == [
    Notice { person: "ann", news: :put_back("copper", []) },
    Notice { person: "cy", news: :put_back("copper", [turn(9, 35)]) },
  ]
}

test "every place there whose holder has left is opened, and they aren't asked to choose again" {
  var boil = booked([
    ("ann", turn(9)), ("ann", iron_turn(9, 40)), ("ann", fire(10)), ("ann", filling(11)),
    ("bo", fire(10)),
  ])
  put_back(edit boil, Delay { kettle_ids: ["copper"], minutes: 15, leavers: ["ann"] }, midnight)
  expect boil.roster.shifts_of("ann") == [iron_turn(9, 40)]
  expect boil.roster.shifts_of("bo") == [fire(10, 15)]
  expect boil.notices.filter(it => it.person == "ann").map(it => it.news)
    == [turn(9, 15), fire(10, 15), filling(11, 15)].map(shift => News.released(shift))
}

test "being put back again replaces the news, unless that's of a place that's still lost" {
  var boil = booked([
    ("ann", turn(9)), ("bo", turn(9, 40)), ("bo", iron_turn(10, 20)),
    ("cy", turn(9, 20)), ("cy", iron_turn(10)),
  ])
  put_back(edit boil, delay_of(["copper"], 15), midnight)
  boil.roster.release("bo", iron_turn(10, 20))
  boil.roster.book("bo", turn(9, 55))
  put_back(edit boil, delay_of(["copper"], 15), midnight)
  expect boil.notices == [
    Notice { person: "cy", news: :put_back("copper", [turn(9, 50)]) },
    Notice { person: "ann", news: :put_back("copper", []) },
    Notice { person: "bo", news: :put_back("copper", []) },
  ]
}

test "the news goes with someone's last place there, unless it's of one that they've lost" {
  var boil = booked([("ann", turn(9)), ("cy", turn(9, 20)), ("cy", iron_turn(10))])
  put_back(edit boil, delay_of(["copper"], 15), midnight)
  notices.drop_outdated(edit boil)
  expect boil.notices.map(it => it.person) == ["ann", "cy"]
  boil.roster.release("ann", turn(9, 15))
  notices.drop_outdated(edit boil)
  expect boil.notices.map(it => it.person) == ["cy"]
}

test "a request lapses if either place moves, even when both people hold those times again" {
  var boil = booked([
    ("ann", turn(9)), ("ann", turn(10)), ("bo", turn(9, 20)), ("bo", turn(10, 20)),
    ("cy", iron_turn(10)), ("di", iron_turn(9)), ("ed", iron_turn(9, 20)),
  ])
  at_iron = Swap { asker: "di", offered: iron_turn(9), partner: "ed", wanted: iron_turn(9, 20) }
  lapsing = each(
    Swap { asker: "ann", offered: turn(10), partner: "bo", wanted: turn(10, 20) },
    Swap { asker: "ann", offered: turn(10), partner: "cy", wanted: iron_turn(10) },
    Swap { asker: "cy", offered: iron_turn(10), partner: "ann", wanted: turn(10) },
  )
  for swap in [at_iron, lapsing] { swapping.ask(edit boil, swap, at(8)) }
  put_back(edit boil, delay_of(["copper"], 60), midnight)
  expect lapsing.is_possible(boil.roster, at(8)) and boil.swaps == [at_iron]
}

test "a kettle stays put once someone has worked at it or it's off, but another can move" {
  var boil = booked([("ann", turn(9)), ("cy", fire(9))])
  var refusal = Refusal.kettle_is_not_idle(:put_back)
  match each(0, 1, 2) {
    0 => paddle.hand_over(edit boil, "ann", turn(9), at(8, 55))
    1 => attendance.check_in(edit boil, "cy", fire(9), at(8, 55))
    else => {
      timing.take_off(edit boil, "copper", false, at(9))
      refusal = :kettle_is_off
    }
  }

  before = copy boil
  expect put_back(edit boil, delay_of(["copper"], 15), midnight) fails e and e == refusal
  expect put_back(edit boil, delay_of(["tin"], 15), midnight) fails Refusal.no_such_kettle
  expect put_back(edit boil, delay_of(["iron", "copper"], 15), midnight) fails e and e == refusal
  expect boil == before
  put_back(edit boil, delay_of(["iron"], 15), midnight)
  expect boil.kettles[0] == before.kettles[0] and boil.stints == before.stints
}

test "a kettle that's named twice moves once" {
  var boil = boil_of(["copper"])
  put_back(edit boil, delay_of(["copper", "copper"], 15), midnight)
  expect boil.kettles[0].starts == at(9, 15) and boil.roster.shifts()[0] == turn(9, 15)
}

test "a kettle has to start before midnight" {
  var boil = boil_of(["copper"])
  expect put_back(
    edit boil,
    delay_of(["copper"], 30),
    at(9, 30),
  ) fails Refusal.start_is_after_the_day
  put_back(edit boil, delay_of(["copper"], 30), at(9, 31))
}

test "a change of hours is the reason only if the kettle could otherwise still move" {
  var boil = booked([("cy", fire(9))])
  expect obstacle(boil, "copper", 15, midnight, seen_end: at(11)) is none
  expect obstacle(boil, "copper", 15, each(midnight, at(9)), seen_end: at(10))
    == :hours_have_changed
  attendance.check_in(edit boil, "cy", fire(9), at(9))
  expect obstacle(boil, "copper", 15, midnight, seen_end: at(10)) == :kettle_is_not_idle(:put_back)
}

// Moves kettles by hand: everyone lets go of their places there, and books them again later.
fn rebooked(boil: Boil, kettle_ids: [Text], delay: Duration) -> Roster {
  moved = boil.roster.places.map(place => {
    Shift { starts, ends, .. } = place.shift
    by = if kettle_ids.has(place.shift.kettle_id) { delay } else { 0s }
    Place { ..place, shift: Shift { ..place.shift, starts: starts + by, ends: ends + by } }
  })

  var roster = Roster()
  for place in moved { roster.add_shift(place.shift, 1) }
  for place in moved.sorted_by(place => kettle_ids.has(place.shift.kettle_id)) {
    if place.holder is some(person) {
      roster.book(person, place.shift) catch _ {}
    }
  }

  roster
}

const choices_of_kettles: List<List<Text>> = [
  ["copper"],
  ["iron"],
  ["copper", "iron"],
  ["iron", "copper"],
]

test "putting kettles back is like booking each place again later, and changes nobody's time" (
  steps: List<(Step, u8)>,
) {
  var day = Day { boil: busy_morning(), now: at(8, 30) }
  for step in steps {
    day.go_through([step])
    Day { boil, now } = day
    for ids in choices_of_kettles {
      minutes = DelayMinutes.of(15 * (1 + step.1 % 4)) else panic("that's one of the choices")
      var changed = copy boil
      put_back(edit changed, delay_of(ids, minutes), midnight) catch _ {
        expect changed == boil
        continue
      }

      expected = rebooked(boil, ids, 1m * minutes)
      expect changed.roster.shifts() == expected.shifts()
      expect work.tally(changed, now + 3h) == work.tally(boil, now + 3h)
      for person in Person.all {
        (had, has) = (boil.roster.shifts_of(person.name), changed.roster.shifts_of(person.name))
        expect has == expected.shifts_of(person.name)
        for moved in ids {
          (before, after) =
            (had.count(it => it.kettle_id == moved), has.count(it => it.kettle_id == moved))
          expect before == 0 or changed.notices.any(it => {
            it.person == person.name
              and it.news is :put_back(id, lost)
              and id == moved
              and lost.size == before - after
          })
        }
      }
    }
  }
}
