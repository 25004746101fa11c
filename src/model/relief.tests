import ./booking
import ./paddle
import ./samples { at, boil_of, turn }
import ./timing

fn is_needed_at(kettle: Kettle, moments: [Moment]) -> List<Bool> {
  moments.map(now => is_needed(kettle, now))
}

test "a kettle that nobody has taken needs relief from 5 minutes after its start until its end" {
  copper = copy boil_of(["copper"]).kettles[0]
  expect is_needed_at(copper, [at(9, 4), at(9, 5), at(10, 59), at(11)])
    == [false, true, true, false]
}

test "relief is due by the turn that the paddle was taken for, whenever that was" {
  var boil = boil_of(["copper"])
  boil.roster.book("ann", turn(9, 20))
  paddle.hand_over(edit boil, "ann", turn(9, 20), each(at(9, 10), at(9, 20), at(9, 39)))
  if each(true, false) { booking.give_up(edit boil, "ann", turn(9, 20), at(9, 39)) }
  expect is_needed_at(boil.kettles[0], [at(9, 44), at(9, 45), at(11)]) == [false, true, false]

  timing.take_off(edit boil, "copper", false, at(9, 50))
  expect is_needed_at(boil.kettles[0], [at(9, 49), at(9, 50)]) == [false, false]
}
