import time
import ./samples { at, boil_of, fire, plan, shift_of, turn }

test "a kettle has one place for each turn, and its caps for the fire and the filling" {
  boil = boil_of(["copper"], hours: 1)
  filling = shift_of(:filling, at(10), 1h)
  expect boil.roster.places.map(place => place.shift)
    == [turn(9), turn(9, 20), turn(9, 40), fire(9), fire(9), filling, filling, filling]
}

test "a kettle can be added late, but not once it would be over" {
  var boil = boil_of([])
  expect add(edit boil, "iron", plan("Iron", 1), at(9), at(10)) fails Refusal.kettle_is_in_the_past
  add(edit boil, "iron", plan("Iron", 1), at(9), at(9, 59))
}

test "a boil has up to eight kettles, each with its own name" {
  var boil = boil_of(["a", "b", "c", "d", "e", "f", "g"])
  expect add(edit boil, "h", plan("a", 1), at(9), at(8)) fails Refusal.kettle_name_is_taken
  add(edit boil, "h", plan("h", 1), at(9), at(8))
  expect add(edit boil, "i", plan("i", 1), at(9), at(8)) fails Refusal.too_many_kettles
}

test "a kettle on the last day of the calendar has its shifts like any other" {
  var boil = boil_of([])
  starts = time.Date { year: 9999, month: 12, day: 31 }.start_of_day() + 23h
  add(edit boil, "iron", plan("Iron", 12), starts, at(8))
  expect boil.roster.places.last()?.shift == shift_of(:filling, starts + 12h, 1h, kettle_id: "iron")
}
