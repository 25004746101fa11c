// Who has each kettle's paddle. The clock never changes that, and only a confirmation does.
import /share/shift { Shift }
import ./attendance
import ./boil { Boil }
import ./kettle { Duty, Kettle }
import ./refusal { Refusal }

// Returns the kettle whose paddle this person has.
pub fn held_by(boil: Boil, person: Str) -> read Kettle? {
  boil.kettles.first_where(it => it.duty()?.person == person)
}

// Returns why this person can't take the paddle for this turn now, or none if they can.
pub fn obstacle(boil: Boil, person: Str, turn: Shift, now: Moment) -> Refusal? {
  if attendance.obstacle(boil, person, turn, now) is some(refusal) { return refusal }
  if held_by(boil, person) is some(other) and other.id != turn.kettle_id {
    return :has_another_paddle(person, other.id)
  }

  has_moved_on = boil.kettles.any(it => {
    it.id == turn.kettle_id and it.duty() is some(duty) and turn.starts < duty.turn_starts
  })

  if has_moved_on { :paddle_has_moved_on } else { none }
}

pub fn hand_over(edit boil: Boil, person: Str, turn: Shift, now: Moment) {
  claim if succeeds {
    (old boil).roster.holds(person, turn)
      and any it in boil.kettles { it.id == turn.kettle_id and it.duty()?.person == person }
  } else {
    identical(boil, old boil)
  }

  if turn.job is not :stirring { fail Refusal.no_such_shift }
  if obstacle(boil, person, turn, now) is some(refusal) { fail refusal }
  at = kettle.position(boil, turn.kettle_id)
  boil.roster.mark_arrived(person, turn)
  if boil.kettles[at].stint_until(now) is some(stint) { boil.stints.push(stint) }
  boil.kettles[at].stage = :stirred(Duty { person, since: now, turn_starts: turn.starts })
}

// Returns when this person last had a paddle, which is now if they still have one.
pub fn last_held(boil: Boil, person: Str, now: Moment) -> Moment? {
  if held_by(boil, person) is not none { return now }
  turns = boil.stints.filter(stint => stint.person == person and stint.job is :stirring)
  turns.map(stint => stint.ends).max()
}
