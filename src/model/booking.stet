// Taking and giving up places. The roster knows about caps and clashes, and this adds the time.
import /share/shift { Shift }
import ./boil { Boil }
import ./refusal { Refusal }

// Returns why this person can't take a place on the shift now, or none if they can.
pub fn obstacle(boil: Boil, person: Str, shift: Shift, now: Moment) -> Refusal? {
  if shift.ends <= now { return :shift_is_over }
  boil.roster.obstacle(person, shift)
}

pub fn book(edit boil: Boil, person: Str, shift: Shift, now: Moment) {
  if obstacle(boil, person, shift, now) is some(refusal) { fail refusal }
  boil.roster.book(person, shift)
}

pub fn give_up(edit boil: Boil, person: Str, shift: Shift, now: Moment) {
  if shift.ends <= now { fail Refusal.shift_is_over }
  boil.roster.release(person, shift)
}
