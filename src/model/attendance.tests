import ./booking
import ./samples { at, boil_of, fire, shift_of, turn }
import ./timing
import ./work

fn minutes(boil: Boil, now: Moment) -> List<Int> {
  work.tally(boil, now).map(it => Int(it.minutes))
}

fn with_ann_on(shifts: [Shift]) -> Boil {
  var boil = boil_of(["copper"])
  for shift in shifts { boil.roster.book("ann", shift) }
  boil
}

test "a fire tender's time runs from checking in, but only within the shift" {
  (arrives, expected) = each((at(8, 50), 60), (at(9, 15), 45))
  var boil = with_ann_on([fire(9)])
  check_in(edit boil, "ann", fire(9), arrives)
  expect minutes(boil, at(12)) == [expected] and minutes(boil, at(9, 50)) == [expected - 10]
  expect check_in(edit boil, "ann", fire(9), at(9, 20)) fails Refusal.already_started("ann")
}

test "leaving partway keeps the time so far, and leaves the next shift's alone" {
  var boil = with_ann_on([fire(9), fire(10)])
  check_in(edit boil, "ann", fire(9), at(9))
  check_in(edit boil, "ann", fire(10), at(9, 50))
  booking.give_up(edit boil, "ann", fire(9), at(9, 55))
  expect minutes(boil, at(12)) == [115]
}

test "taking the kettle off ends the fire tenders' time, and lets the filling start" {
  filling = shift_of(:filling, at(11), 1h)
  var boil = with_ann_on([fire(10), filling])
  check_in(edit boil, "ann", fire(10), at(10))
  expect check_in(edit boil, "ann", filling, at(10, 52)) fails Refusal.kettle_is_still_on
  timing.take_off(edit boil, "copper", false, at(10, 52))
  check_in(edit boil, "ann", filling, at(10, 53))
  expect minutes(boil, at(13)) == [52 + 60]
}

test "a stirrer can't check in, since only the paddle counts" {
  var boil = with_ann_on([turn(9)])
  expect check_in(edit boil, "ann", turn(9), at(9)) fails Refusal.no_such_shift
}

test "a missed turn can be given up so as to take the next, but a worked shift stays" {
  var boil = with_ann_on([turn(9), fire(10)])
  booking.give_up(edit boil, "ann", turn(9), at(9, 22))
  booking.book(edit boil, "ann", turn(9, 20), at(9, 22))
  check_in(edit boil, "ann", fire(10), at(10))
  expect booking.give_up(edit boil, "ann", fire(10), at(11)) fails Refusal.shift_is_over
}

test "taking one kettle off leaves the time at another's fire running" {
  var boil = boil_of(["copper", "iron"])
  boil.roster.book("ann", fire(9))
  check_in(edit boil, "ann", fire(9), at(9))
  timing.take_off(edit boil, "iron", false, at(9, 30))
  expect minutes(boil, at(12)) == [60]
}
