import ./notices { Notice }
import ./paddle
import ./samples { at, boil_of, filling, fire, shift_of, turn }

test "an extension opens turns and a fire shift, and slides the filling by as much" {
  var boil = boil_of(["copper"], hours: 1)
  extend(edit boil, "copper", 2)
  short_fire = shift_of(:fire, at(10), 40m)
  shifts = boil.roster.places.map(place => place.shift)
  expect shifts[..5] == [turn(9), turn(9, 20), turn(9, 40), fire(9), fire(9)]
  expect shifts[5..8] == [filling(10, 40), filling(10, 40), filling(10, 40)]
  expect shifts[8..] == [turn(10), turn(10, 20), short_fire, short_fire]
  expect boil.kettles[0].ends == at(10, 40)
}

test "only a filler who then has a clash loses the place, and everyone on the crew is told" {
  var boil = boil_of(["copper", "iron"])
  extend(edit boil, "iron", 6)
  for person in ["ann", "bo", "cy"] { boil.roster.book(person, filling(11)) }
  (clashing, touching) = (turn(12, kettle_id: "iron"), turn(12, 20, kettle_id: "iron"))
  boil.roster.book("ann", clashing)
  boil.roster.book("bo", touching)

  extend(edit boil, "copper", 1)
  expect boil.roster.crew_of(filling(11, 20)) == ["bo", "cy"]
  expect boil.roster.shifts_of("ann") == [clashing]
  expect boil.notices == [
    Notice { person: "ann", news: :choose_again("copper") },
    Notice { person: "bo", news: :filling_moved("copper") },
    Notice { person: "cy", news: :filling_moved("copper") },
  ]
}

test "an extension leaves another kettle's filling alone, and may slide into it" {
  var boil = boil_of(["copper", "iron"])
  extend(edit boil, "iron", 3)
  iron_filling = shift_of(:filling, at(12), 1h, kettle_id: "iron")
  for (person, shift) in [("ann", filling(11)), ("ann", iron_filling), ("bo", iron_filling)] {
    boil.roster.book(person, shift)
  }

  extend(edit boil, "copper", 1)
  expect boil.roster.crew_of(iron_filling) == ["ann", "bo"]
  expect boil.roster.crew_of(filling(11, 20)).is_empty()
  expect boil.notices == [Notice { person: "ann", news: :choose_again("copper") }]
}

test "a kettle can run for eighteen hours and no longer" {
  var boil = boil_of(["copper"], hours: 12)
  for _ in 0..3 { extend(edit boil, "copper", 6) }
  expect extend(edit boil, "copper", 1) fails Refusal.kettle_is_too_long
}

test "a kettle that comes off early drops its later shifts, and its filling comes forward" {
  var boil = boil_of(["copper"])
  boil.roster.book("ann", turn(9))
  boil.roster.book("bo", turn(10))
  boil.roster.book("ann", filling(11))
  paddle.hand_over(edit boil, "ann", turn(9), at(9))
  take_off(edit boil, "copper", each(false, true), at(9, 10))

  expect boil.roster.shifts_of("ann") == [shift_of(:stirring, at(9), 10m), filling(9, 10)]
  expect boil.roster.places.size == 6 and boil.kettles[0].ends == at(9, 10)
  expect boil.notices.has(Notice { person: "bo", news: :finished_early("copper") })
  expect boil.stints.map(stint => stint.ends - stint.starts) == [10m]
  expect extend(edit boil, "copper", 1) fails Refusal.kettle_is_off
  expect take_off(edit boil, "copper", false, at(9, 11)) fails Refusal.kettle_is_off
}

test "the filling moves only if the kettle comes off a quarter of an hour or more from its time" {
  (off, was_on_time, expected) = each(
    (at(10, 45), false, filling(10, 45)),
    (at(10, 46), false, filling(11)),
    (at(11, 14), false, filling(11)),
    (at(11, 15), false, filling(11, 15)),
    (at(15), true, filling(11)),
  )
  var boil = boil_of(["copper"])
  take_off(edit boil, "copper", was_on_time, off)
  expect filling_of(boil, "copper") == expected
}

test "the last stirrer is credited until the kettle really came off" {
  var boil = boil_of(["copper"])
  expect take_off(edit boil, "copper", false, at(8)) fails Refusal.kettle_has_not_started
  boil.roster.book("ann", turn(10, 40))
  paddle.hand_over(edit boil, "ann", turn(10, 40), at(10, 40))
  (was_on_time, minutes) = each((true, 20), (false, 50))
  take_off(edit boil, "copper", was_on_time, at(11, 30))
  expect boil.stints.map(stint => (stint.ends - stint.starts) / 1m) == [minutes]
}
