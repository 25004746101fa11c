// Turning up for a shift.
import /share/shift { Shift, head_start }
import ./boil { Boil }
import ./refusal { Refusal }

// Returns why this person can't start the shift now, whatever its job, or none if they can.
pub fn obstacle(boil: Boil, person: Str, shift: Shift, now: Moment) -> Refusal? {
  if shift.ends <= now { return :shift_is_over }
  if now < shift.starts - head_start { return :too_early(shift.starts - head_start) }
  place = boil.roster.place_of(person, shift) else return :not_their_place(person)
  if place.has_arrived { :already_started(person) } else { none }
}
