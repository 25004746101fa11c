// Turning up for a shift. Fire tenders and fillers check in here, and stirrers take the paddle.
import /share/shift { Shift, head_start }
import ./boil { Boil, Stint }
import ./refusal { Refusal }
import ./roster { Place }

// Returns why this person can't start the shift now, whatever its job, or none if they can.
pub fn obstacle(boil: Boil, person: Str, shift: Shift, now: Moment) -> Refusal? {
  if shift.ends <= now { return :shift_is_over }
  if now < shift.starts - head_start { return :too_early(shift.starts - head_start) }
  place = boil.roster.place_of(person, shift) else return :not_their_place(person)
  if place.has_arrived { return :already_started(person) }
  if is_held_up(boil, shift) { :kettle_is_still_on } else { none }
}

fn is_held_up(boil: Boil, shift: Shift) -> Bool {
  shift.job is :filling
    and boil.kettles.any(it => it.id == shift.kettle_id and it.stage is not :off(_))
}

// Their time runs to the end of the shift, unless it's cut short.
pub fn check_in(edit boil: Boil, person: Str, shift: Shift, now: Moment) {
  claim if succeeds {
    (old boil).roster.holds(person, shift)
      and shift.starts - 10m <= now < shift.ends
      and boil.stints
        == (old boil).stints + [
          Stint {
            person,
            kettle_id: shift.kettle_id,
            job: shift.job,
            starts: max(shift.starts, now),
            ends: shift.ends,
          },
        ]
  } else {
    identical(boil, old boil)
  }

  if shift.job is :stirring { fail Refusal.no_such_shift }
  if obstacle(boil, person, shift, now) is some(refusal) { fail refusal }
  credit(edit boil, person, shift, max(shift.starts, now))
}

// Returns the places at a fire or a filling that have begun without their holder checking in.
pub fn absences(boil: Boil, now: Moment) -> List<Place> {
  boil.roster.places.filter(place => {
    is_missed = place.holder is not none and not place.has_arrived and place.shift.starts <= now
    is_missed and place.shift.job is not :stirring and not is_held_up(boil, place.shift)
  })
}

// An organizer's word that someone worked a whole shift, though they forgot to check in.
pub fn vouch(edit boil: Boil, person: Str, shift: Shift, now: Moment) {
  if not absences(boil, now).has(Place { shift, holder: person }) {
    fail Refusal.not_absent(person)
  }

  credit(edit boil, person, shift, shift.starts)
}

fn credit(edit boil: Boil, person: Str, shift: Shift, starts: Moment) {
  boil.roster.mark_arrived(person, shift)
  Shift { kettle_id, job, ends, .. } = shift
  boil.stints.push(Stint { person, kettle_id, job, starts, ends })
}

// Ends the chosen stints at that time, if they would have gone on longer.
pub fn cut_short(edit boil: Boil, ends: Moment, is_chosen: fn(Stint) -> Bool) {
  claim every stint: Stint {
    boil.stints.has(stint)
      == any was in (old boil).stints { cut(was, ends, is_chosen(was)) == stint }
  }

  boil.stints = boil.stints.filter_map(stint => cut(stint, ends, is_chosen(stint)))
}

fn cut(stint: Stint, ends: Moment, is_chosen: Bool) -> Stint? {
  if not is_chosen or stint.ends <= ends { return stint }
  if stint.starts < ends { Stint { ..stint, ends } } else { none }
}
