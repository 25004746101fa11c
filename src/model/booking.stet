// Taking and giving up places. The roster knows about caps and clashes, and this adds the time.
import /share/shift { Shift, rest }
import ./attendance
import ./boil { Boil, Stint }
import ./notices { Notice }
import ./paddle
import ./refusal { Refusal }
import ./roster { Place }

// Returns why this person can't take a place on the shift now, or none if they can.
pub fn obstacle(boil: Boil, person: Str, shift: Shift, now: Moment) -> Refusal? {
  if boil.shares is not none { return :jars_are_shared }
  if shift.ends <= now { return :shift_is_over }
  if boil.roster.obstacle(person, shift) is some(refusal) { return refusal }
  if paddle.has_passed(boil, shift) { return :paddle_has_moved_on }
  if needs_rest(boil, person, shift, now) { :just_stirred(person) } else { none }
}

// The roster only knows what's booked. Someone may also have stirred past the end of their turn, or
// given it up partway through.
pub fn needs_rest(boil: Boil, person: Str, shift: Shift, now: Moment) -> Bool {
  spec begins = max(shift.starts, now)
  spec is_still_stirring = any it in boil.kettles {
    it.duty() is some(duty)
      and duty.person == person
      and begins < max(now, duty.turn_starts + 1m * it.turn_minutes) + 15m
  }

  spec has_just_stirred = any stint in boil.stints {
    stint.person == person and stint.job is :stirring and begins < stint.ends + 15m
  }

  claim result == (shift.job is :stirring and (is_still_stirring or has_just_stirred))

  // The harm: being down for a turn with no rest after the one that they're stirring, whether or
  // not that's still on the roster.
  claim every it in boil.kettles {
    if not result and shift.job is :stirring and it.duty() is some(duty) and duty.person == person {
      duty.turn_starts + 1m * it.turn_minutes + 15m <= begins
    }
  }

  shift.job is :stirring
    and paddle.rests_from(boil, person, now) is some(let_go)
    and max(shift.starts, now) < let_go + rest
}

pub fn book(edit boil: Boil, person: Str, shift: Shift, now: Moment) {
  spec is_with_a_later_turn = any it in (old boil).kettles {
    it.id == shift.kettle_id and it.stage is :stirred(duty) and shift.starts < duty.turn_starts
  }

  // Whatever the page offers, because there's no obstacle, can be booked.
  claim succeeds == (obstacle(old boil, person, shift, now) is none)
  claim succeeds
    == ((old boil).shares is none
      and now < shift.ends
      and (old boil).roster.has_room_for(person, shift)
      and (shift.job is not :stirring or not is_with_a_later_turn)
      and not needs_rest(old boil, person, shift, now))
  claim if succeeds { boil.roster.holds(person, shift) } else { identical(boil, old boil) }
  claim is_only_for(person, old boil, boil)

  if obstacle(boil, person, shift, now) is some(refusal) { fail refusal }
  boil.roster.book(person, shift)
}

// A turn that was missed can still be given up, or its rest would keep a latecomer from the next.
pub fn can_give_up(place: Place, now: Moment) -> Bool {
  now < place.shift.ends or not place.has_arrived
}

// A stirrer who gives up their turn is still on duty, until someone takes the paddle.
pub fn give_up(edit boil: Boil, person: Str, shift: Shift, now: Moment) {
  claim if succeeds { not boil.roster.holds(person, shift) } else { identical(boil, old boil) }
  claim is_only_for(person, old boil, boil)

  place = boil.roster.place_of(person, shift) else fail Refusal.not_their_place(person)
  if not can_give_up(place, now) { fail Refusal.shift_is_over }
  boil.roster.release(person, shift)
  attendance.cut_short(edit boil, now, stint => {
    is_same_shift =
      (stint.kettle_id, stint.job, stint.ends) == (shift.kettle_id, shift.job, shift.ends)
    stint.person == person and is_same_shift
  })
}

// Takes one place instead of some others. If it fails, the caller has to discard the boil.
pub fn switch(edit boil: Boil, person: Str, wanted: Shift, giving_up: [Shift], now: Moment) {
  claim if succeeds { boil.roster.holds(person, wanted) }
  claim is_only_for(person, old boil, boil)

  for shift in giving_up {
    invariant is_only_for(person, old boil, boil)

    give_up(edit boil, person, shift, now)
  }

  book(edit boil, person, wanted, now)
}

// Returns the shifts that someone holds and hasn't started, apart from those that are over.
pub fn yet_to_start(boil: Boil, person: Str, now: Moment) -> List<Shift> {
  claim every shift: Shift {
    result.has(shift) == any place in boil.roster.places {
      place.shift == shift and is_awaited(boil, place, person, now)
    }
  }

  boil.roster.places
    .filter(place => place.holder == person and not place.has_arrived)
    .map(place => place.shift)
    .filter(shift => now < shift.ends and not paddle.has_passed(boil, shift))
}

spec fn is_awaited(boil: Boil, place: Place, person: Str, now: Moment) -> Bool {
  place.holder == person
    and not place.has_arrived
    and now < place.shift.ends
    and not paddle.has_passed(boil, place.shift)
}

// For someone who has left or is late, so that no kettle counts on them.
pub fn release_yet_to_start(edit boil: Boil, person: Str, now: Moment) {
  claim every i, was in (old boil).roster.places {
    if is_awaited(old boil, was, person, now) {
      boil.roster.places.get(i) == Place { shift: was.shift }
        and boil.notices.has(Notice { person, news: :released(was.shift) })
    } else {
      boil.roster.places.get(i) == was
    }
  }

  // The harm: taking a stirrer off duty, changing anyone's time, or touching another's place.
  claim identical(boil, Boil { ..old boil, roster: boil.roster, notices: boil.notices })
  claim boil.roster.shifts() == (old boil).roster.shifts()
  claim every i, was in (old boil).roster.places {
    was.holder == person or boil.roster.places.get(i) == was
  }

  shifts = yet_to_start(boil, person, now)
  boil.roster.release_all(person, shifts)
  for shift in shifts { notices.tell(edit boil, person, :released(shift)) }
}

// No shift, no paddle and nobody else's place or time has changed.
spec fn is_only_for(person: Text, before: Boil, after: Boil) -> Bool {
  identical(after, Boil { ..before, roster: after.roster, stints: after.stints })
    and after.roster.shifts() == before.roster.shifts()
    and (every i, was in before.roster.places {
      after.roster.places.get(i) is some(place)
        and (place == was or (is_free_or_theirs(was, person) and is_free_or_theirs(place, person)))
    })
    and every stint: Stint {
      stint.person == person or after.stints.has(stint) == before.stints.has(stint)
    }
}

spec fn is_free_or_theirs(place: Place, person: Text) -> Bool {
  place.holder is none or place.holder == person
}
