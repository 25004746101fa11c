import ./model/booking
import ./model/days { Change, Day, Person, Step, busy_morning }
import ./model/paddle
import ./model/samples { at, turn }
import ./state { State }

// Whether someone with nothing else to do could book this turn, and then take the paddle for it.
fn can_be_stirred(boil: Boil, shift: Shift, now: Moment) -> Bool {
  var trial = copy boil
  {
    booking.book(edit trial, "newcomer", shift, now)
    paddle.hand_over(edit trial, "newcomer", shift, max(now, shift.starts))
  } catch _ {
    return false
  }

  true
}

test "every turn that's on offer can be stirred, and the headline names the first unless relief is late" (
  steps: List<(Step, u8)>,
) {
  var day = Day { boil: busy_morning(), now: at(8, 50) }
  for person in Person.all {
    day.boil.roster.release(person.name, turn(9)) catch _ {}
  }

  day.check_each(steps, change => {
    Change { boil, now, .. } = change
    db = State {}
    words = Words(db, boil, "newcomer")
    for kettle in boil.kettles {
      turns = boil.roster.shifts().filter(it => it.kettle_id == kettle.id and it.job is :stirring)
      on_offer = turns.filter(it => booking.obstacle(boil, "newcomer", it, now) is none)
      expect on_offer.all(it => can_be_stirred(boil, it, now))
      if kettle.stage is not :stirred(duty) { continue }
      shown = of(boil, kettle, words, now)
      is_late = duty.turn_starts + 25m <= now < kettle.ends and on_offer.all(it => now < it.starts)
      expect (shown.headline == "Relief is late") == is_late
      expect shown.turn == if is_late { none } else { on_offer.first() }
    }
  })
}
