import ./booking
import ./boil { Stint }
import ./samples { at, boil_of, fire, turn }
import ./timing

// Ann, Bo and Cy have the first three turns at the copper kettle, and Ann is stirring.
fn under_way() -> Boil {
  var boil = boil_of(["copper", "iron"])
  for i, person in ["ann", "bo", "cy"] { boil.roster.book(person, turn(9, 20 * i)) }
  hand_over(edit boil, "ann", turn(9), at(9))
  boil
}

test "the next stirrer can take the paddle from ten minutes before their turn until it ends" {
  boil = under_way()
  expect obstacle(boil, "bo", turn(9, 20), at(9, 9)) == :too_early(at(9, 10))
  expect obstacle(boil, "bo", turn(9, 20), each(at(9, 10), at(9, 39))) is none
  expect obstacle(boil, "bo", turn(9, 20), at(9, 40)) == :shift_is_over
  expect obstacle(boil, "cy", turn(9, 20), at(9, 20)) == :not_their_place("cy")
  expect obstacle(boil, "ann", turn(9), at(9, 5)) == :already_started("ann")
}

test "a stirrer whose relief never comes is credited until the next one does" {
  var boil = under_way()
  hand_over(edit boil, "cy", turn(9, 40), at(9, 35))
  expect boil.stints == [
    Stint { person: "ann", kettle_id: "copper", job: :stirring, starts: at(9), ends: at(9, 35) },
  ]
  expect obstacle(boil, "bo", turn(9, 20), at(9, 36)) == :paddle_has_moved_on
}

test "nobody takes a second paddle, or one for a shift at the fire" {
  var boil = under_way()
  other = turn(9, 40, kettle_id: "iron")
  boil.roster.book("ann", other)
  expect obstacle(boil, "ann", other, at(9, 40)) == :has_another_paddle("ann", "copper")
  boil.roster.book("di", fire(9))
  expect hand_over(edit boil, "di", fire(9), at(9, 5)) fails Refusal.no_such_shift
}

test "giving up a turn neither ends the duty nor gets round the rest" {
  var boil = under_way()
  booking.give_up(edit boil, "ann", turn(9), at(9, 19))
  expect boil.kettles[0].duty()?.person == "ann"
  next = turn(9, 20, kettle_id: "iron")
  expect booking.obstacle(boil, "ann", next, at(9, 19)) == :just_stirred("ann")
  hand_over(edit boil, "bo", turn(9, 20), at(9, 20))
  expect booking.obstacle(boil, "ann", next, at(9, 34)) == :just_stirred("ann")
  expect booking.obstacle(boil, "ann", next, at(9, 35)) is none
}

test "a kettle that's off the fire stays off, even if the clock is set back" {
  var boil = under_way()
  timing.take_off(edit boil, "copper", false, at(9, 25))
  cut_short = copy boil.roster.shifts_of("bo")[0]
  expect hand_over(edit boil, "bo", cut_short, at(9, 24)) fails Refusal.kettle_is_off
}

test "a handover that was on time moves the minutes, and the earlier stirrer's rest begins then" {
  var boil = under_way()
  hand_over_on_time(edit boil, "bo", turn(9, 20), each(at(9, 20), at(9, 28), at(9, 39)))
  expect boil.kettles[0].duty()?.since == at(9, 20)
  expect boil.stints.map(it => (it.starts, it.ends)) == [(at(9), at(9, 20))]
  expect booking.obstacle(boil, "ann", turn(9, 40, kettle_id: "iron"), at(9, 39)) is none
}

test "the first stirrer can have been on time, but only while the turn is running" {
  var boil = boil_of(["copper"])
  boil.roster.book("ann", turn(9, 20))
  expect hand_over_on_time(
    edit boil,
    "ann",
    turn(9, 20),
    at(9, 19),
  ) fails Refusal.turn_is_not_running
  expect hand_over_on_time(edit boil, "ann", turn(9, 20), at(9, 40)) fails Refusal.shift_is_over
  hand_over_on_time(edit boil, "ann", turn(9, 20), at(9, 30))
  expect boil.kettles[0].duty()?.since == at(9, 20) and boil.stints.is_empty()
}

test "nobody was on time for a turn that someone has had the paddle for, even from before it" {
  var boil = under_way()
  taken = each(at(9, 12), at(9, 20), at(9, 22))
  hand_over(edit boil, "bo", turn(9, 20), taken)
  booking.give_up(edit boil, "bo", turn(9, 20), taken)
  booking.book(edit boil, "di", turn(9, 20), taken)
  expect hand_over_on_time(
    edit boil,
    "di",
    turn(9, 20),
    at(9, 28),
  ) fails Refusal.turn_has_been_stirred
}

test "someone can have been on time if they let go of another paddle by the turn's start" {
  var boil = under_way()
  (cys, dis) = (turn(9, kettle_id: "iron"), turn(9, 40, kettle_id: "iron"))
  boil.roster.book("cy", cys)
  boil.roster.book("di", dis)
  hand_over(edit boil, "cy", cys, at(9))
  let_go = each(at(9, 40), at(9, 41))
  hand_over(edit boil, "di", dis, let_go)
  if let_go == at(9, 40) {
    hand_over_on_time(edit boil, "cy", turn(9, 40), at(9, 45))
  } else {
    expect hand_over_on_time(
      edit boil,
      "cy",
      turn(9, 40),
      at(9, 45),
    ) fails Refusal.had_another_paddle("cy")
  }
}
