import ./paddle
import ./samples { at, boil_of, fire, turn }

const swap = Swap { asker: "ann", offered: turn(9), partner: "bo", wanted: turn(9, 20) }

fn asked() -> Boil {
  var boil = boil_of(["copper"])
  boil.roster.book("ann", turn(9))
  boil.roster.book("bo", turn(9, 20))
  ask(edit boil, swap, at(8))
  boil
}

test "neighboring turns can be swapped, since nobody ends up with both" {
  var boil = asked()
  accept(edit boil, swap, at(8, 59))
  expect boil.roster.shifts_of("ann") == [turn(9, 20)] and boil.roster.shifts_of("bo") == [turn(9)]
  expect boil.swaps.is_empty()
}

test "a swap between crews with room to spare moves just the two places" {
  var boil = boil_of(["copper"], hours: 3)
  for (person, hour) in [("cy", 9), ("ann", 9), ("ann", 11), ("bo", 10), ("bo", 11)] {
    boil.roster.book(person, fire(hour))
  }

  boil.roster.release("cy", fire(9))
  trade = Swap { asker: "ann", offered: fire(9), partner: "bo", wanted: fire(10) }
  ask(edit boil, trade, at(8))
  accept(edit boil, trade, at(8))
  expect [9, 10, 11].map(hour => boil.roster.crew_of(fire(hour)).join(" "))
    == ["bo", "ann", "ann bo"]
}

test "a swap that would cost someone their rest is refused, and changes nothing" {
  var boil = asked()
  boil.roster.book("ann", turn(9, 40))
  before = copy boil
  expect accept(edit boil, swap, at(8)) fails Refusal.no_rest("ann", _)
  expect boil == before
}

test "a swap lapses once a shift begins, or a place is given up even for a moment" {
  var boil = asked()
  expect accept(edit boil, swap, at(9)) fails Refusal.swap_has_lapsed
  boil.roster.release("ann", turn(9))
  drop_lapsed(edit boil, at(8))
  boil.roster.book("ann", turn(9))
  expect accept(edit boil, swap, at(8)) fails Refusal.swap_has_lapsed
}

test "a place is offered to one person at a time, and never to oneself" {
  var boil = asked()
  boil.roster.book("cy", fire(10))
  to_cy = Swap { ..swap, partner: "cy", wanted: fire(10) }
  expect ask(edit boil, to_cy, at(8)) fails Refusal.already_offered
  expect ask(edit boil, Swap { ..swap, partner: "ann" }, at(8)) fails Refusal.swap_changes_nothing
}

test "a stirrer who hasn't been relieved can't swap into the next turn, whoever asks" {
  var boil = boil_of(["copper"])
  for (person, shift) in [("ann", turn(9)), ("ann", turn(10, 40)), ("bo", turn(9, 40))] {
    boil.roster.book(person, shift)
  }

  paddle.hand_over(edit boil, "ann", turn(9), at(9))
  request = each(
    Swap { asker: "ann", offered: turn(10, 40), partner: "bo", wanted: turn(9, 40) },
    Swap { asker: "bo", offered: turn(9, 40), partner: "ann", wanted: turn(10, 40) },
  )
  expect ask(edit boil, request, at(9, 30)) fails Refusal.just_stirred("ann")
}
