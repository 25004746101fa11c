import ./samples { at, boil_of, fire, turn }

test "the next gap runs from the first open turn that isn't over to the next one that's taken" {
  var roster = boil_of(["copper", "iron"]).roster
  roster.book("ann", turn(9, 20))
  roster.book("bo", turn(10, 20))
  roster.book("cy", turn(9, 40, kettle_id: "iron"))
  roster.book("di", fire(9))
  expect next(roster.places, "copper", at(9, 19)) == Gap { first: turn(9), ends: at(9, 20) }
  expect next(roster.places, "copper", at(9, 20)) == Gap { first: turn(9, 40), ends: at(10, 20) }
  expect next(roster.places, "copper", at(10, 30)) == Gap { first: turn(10, 40), ends: at(11) }
  roster.book("ann", turn(10, 40))
  expect next(roster.places, "copper", at(10, 30)) is none
}

test "an open turn at another kettle or at the fire doesn't start a gap or lengthen one" {
  var roster = boil_of(["iron", "copper"], hours: 1).roster
  roster.book("ann", turn(9))
  roster.book("bo", turn(9, 40))
  expect next(roster.places, "copper", at(8)) == Gap { first: turn(9, 20), ends: at(9, 40) }
  expect next([], "copper", at(8)) is none and next(roster.places, "tin", at(8)) is none
}
