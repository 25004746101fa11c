// Turning up for a shift. Fire tenders and fillers check in here, and stirrers take the paddle.
import /share/shift { Shift, head_start }
import ./boil { Boil, Stint }
import ./refusal { Refusal }

// Returns why this person can't start the shift now, whatever its job, or none if they can.
pub fn obstacle(boil: Boil, person: Str, shift: Shift, now: Moment) -> Refusal? {
  if shift.ends <= now { return :shift_is_over }
  if now < shift.starts - head_start { return :too_early(shift.starts - head_start) }
  place = boil.roster.place_of(person, shift) else return :not_their_place(person)
  if place.has_arrived { return :already_started(person) }
  if is_held_up(boil, shift) { :kettle_is_still_on } else { none }
}

fn is_held_up(boil: Boil, shift: Shift) -> Bool {
  shift.job is :filling
    and boil.kettles.any(it => it.id == shift.kettle_id and it.stage is not :off(_))
}

// Their time runs to the end of the shift, unless it's cut short.
pub fn check_in(edit boil: Boil, person: Str, shift: Shift, now: Moment) {
  if shift.job is :stirring { fail Refusal.no_such_shift }
  if obstacle(boil, person, shift, now) is some(refusal) { fail refusal }
  boil.roster.mark_arrived(person, shift)
  Shift { kettle_id, job, starts, ends } = shift
  boil.stints.push(Stint { person, kettle_id, job, starts: max(starts, now), ends })
}

// Ends the chosen stints at that time, if they would have gone on longer.
pub fn cut_short(edit boil: Boil, ends: Moment, is_chosen: fn(Stint) -> Bool) {
  for edit stint in boil.stints {
    if is_chosen(stint) { stint.ends = min(stint.ends, ends) }
  }

  boil.stints.retain(stint => stint.starts < stint.ends)
}
