import ./notices { Notice }
import ./samples { at, boil_of, fire, shift_of, turn }

fn filling(hour: Int, minute: Int = 0) -> Shift { shift_of(:filling, at(hour, minute), 1h) }

test "an extension opens turns and a fire shift, and slides the filling by as much" {
  var boil = boil_of(["copper"], hours: 1)
  extend(edit boil, "copper", 2)
  short_fire = shift_of(:fire, at(10), 40m)
  shifts = boil.roster.places.map(place => place.shift)
  expect shifts[..5] == [turn(9), turn(9, 20), turn(9, 40), fire(9), fire(9)]
  expect shifts[5..8] == [filling(10, 40), filling(10, 40), filling(10, 40)]
  expect shifts[8..] == [turn(10), turn(10, 20), short_fire, short_fire]
  expect boil.kettles[0].ends == at(10, 40)
}

test "only a filler who then has a clash loses the place, and everyone on the crew is told" {
  var boil = boil_of(["copper", "iron"])
  extend(edit boil, "iron", 6)
  for person in ["ann", "bo", "cy"] { boil.roster.book(person, filling(11)) }
  (clashing, touching) = (turn(12, kettle_id: "iron"), turn(12, 20, kettle_id: "iron"))
  boil.roster.book("ann", clashing)
  boil.roster.book("bo", touching)

  extend(edit boil, "copper", 1)
  expect boil.roster.crew_of(filling(11, 20)) == ["bo", "cy"]
  expect boil.roster.shifts_of("ann") == [clashing]
  expect boil.notices == [
    Notice { person: "ann", news: :choose_again("copper") },
    Notice { person: "bo", news: :filling_moved("copper") },
    Notice { person: "cy", news: :filling_moved("copper") },
  ]
}

test "a kettle can run for eighteen hours and no longer" {
  var boil = boil_of(["copper"], hours: 12)
  for _ in 0..3 { extend(edit boil, "copper", 6) }
  expect extend(edit boil, "copper", 1) fails Refusal.kettle_is_too_long
}
