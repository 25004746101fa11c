import ./samples { fire, turn }

fn roster_of(shifts: [Shift], cap: Int = 1) -> Roster {
  var roster = Roster {}
  for shift in shifts { roster.add_shift(shift, cap) }
  roster
}

test "a shift takes as many people as it has places, each once" {
  var roster = roster_of([fire(9)], cap: 2)
  roster.book("ann", fire(9))
  expect roster.book("ann", fire(9)) fails Refusal.overlaps("ann", _)
  roster.book("bo", fire(9))
  expect roster.book("cy", fire(9)) fails Refusal.shift_is_full
  expect roster.book("cy", fire(10)) fails Refusal.no_such_shift
}

test "places may touch but not overlap, even at different kettles" {
  var roster = roster_of([fire(9), turn(9, 59, kettle_id: "iron"), turn(10)])
  roster.book("ann", fire(9))
  expect roster.obstacle("ann", turn(9, 59, kettle_id: "iron")) == :overlaps("ann", fire(9))
  roster.book("ann", turn(10))
}

test "stirring turns need fifteen minutes between them, before and after" {
  var roster = roster_of([turn(9, 25), turn(9, 26), turn(10), turn(10, 34), turn(10, 35)])
  roster.book("ann", turn(10))
  expect roster.obstacle("ann", each(turn(9, 26), turn(10, 34))) == :no_rest("ann", turn(10))
  roster.book("ann", turn(10, 35))
  roster.book("ann", turn(9, 25))
  expect roster.shifts_of("ann") == [turn(9, 25), turn(10), turn(10, 35)]
}

test "only its holder's name releases a place" {
  var roster = roster_of([turn(9)])
  roster.book("ann", turn(9))
  expect roster.release("bo", turn(9)) fails Refusal.not_their_place("bo")
  roster.release("ann", turn(9))
  roster.book("bo", turn(9))
}
