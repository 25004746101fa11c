// Who has each kettle's paddle. The clock never changes that, and only a confirmation does.
import /share/shift { Shift }
import ./attendance
import ./boil { Boil, Stint }
import ./kettle { Duty, Kettle }
import ./layout { is_laid_out }
import ./refusal { Refusal }

// Returns why this person can't take the paddle for this turn now, or none if they can.
pub fn obstacle(boil: Boil, person: Str, turn: Shift, now: Moment) -> Refusal? {
  if attendance.obstacle(boil, person, turn, now) is some(refusal) { return refusal }
  if hands_full(boil, person, turn.kettle_id) is some(refusal) { return refusal }

  // Its turns are over by then, unless the server's clock has been set back.
  if boil.kettles.any(it => it.id == turn.kettle_id and it.stage is :off(_)) {
    return :kettle_is_off
  }

  if has_passed(boil, turn) { :paddle_has_moved_on } else { none }
}

// Nobody takes a second paddle. Nor do they take their own again, which would hide that nobody has
// come to relieve them.
pub fn hands_full(boil: Boil, person: Str, kettle_id: Str) -> Refusal? {
  stirred = try boil.kettles.first_where(it => it.duty()?.person == person)
  if stirred.id == kettle_id {
    :has_this_paddle(person)
  } else {
    :has_another_paddle(person, stirred.id)
  }
}

// Once a later turn has the paddle, an earlier one is over, whatever the clock says.
pub fn has_passed(boil: Boil, shift: Shift) -> Bool {
  shift.job is :stirring and boil.kettles.any(it => {
    it.id == shift.kettle_id and it.duty() is some(duty) and shift.starts < duty.turn_starts
  })
}

pub fn hand_over(edit boil: Boil, person: Str, turn: Shift, now: Moment) {
  claim succeeds == may_take(old boil, person, turn, now)
  claim if fails { identical(boil, old boil) }

  // They have that kettle's paddle from now, and every other kettle stays as it was.
  spec handed = (old boil).kettles.find_where(it => it.id == turn.kettle_id)
  spec new_duty = Duty { person, since: now, turn_starts: turn.starts }
  claim boil.kettles.size == (old boil).kettles.size
  claim every i, was in (old boil).kettles {
    boil.kettles[i]
      == if succeeds and handed == i { Kettle { ..was, stage: :stirred(new_duty) } } else { was }
  }

  // Whoever is relieved keeps their minutes, and nobody else's time changes.
  claim if succeeds and handed is some(i) {
    boil.stints == (old boil).stints + owed_for_stirring((old boil).kettles[i], now)
  }

  // Nobody gains or loses a place, and nothing else changes.
  claim boil.roster.places.size == (old boil).roster.places.size
  claim every i, was in (old boil).roster.places {
    (boil.roster.places[i].shift, boil.roster.places[i].holder) == (was.shift, was.holder)
  }

  claim identical(boil, Boil {
    ..old boil,
    kettles: boil.kettles,
    stints: boil.stints,
    roster: boil.roster,
  })

  claim if is_laid_out(old boil) { is_laid_out(boil) }

  if turn.job is not :stirring { fail Refusal.no_such_shift }
  if obstacle(boil, person, turn, now) is some(refusal) { fail refusal }
  pass_to(edit boil, person, turn, now)
}

// The caller has checked that they may have it. One stirrer's time ends just as the other's begins.
pub fn pass_to(edit boil: Boil, person: Str, turn: Shift, since: Moment) {
  at = kettle.position(boil, turn.kettle_id)
  boil.roster.mark_arrived(person, turn)
  if boil.kettles[at].stint_until(since) is some(stint) { boil.stints.push(stint) }
  boil.kettles[at].stage = :stirred(Duty { person, since, turn_starts: turn.starts })
}

// The rule for a handover, which `obstacle` has its own version of.
spec fn may_take(boil: Boil, person: Str, turn: Shift, now: Moment) -> Bool {
  turn.job is :stirring
    and turn.starts - 10m <= now < turn.ends
    and boil.roster.holds(person, turn)
    and boil.roster.place_of(person, turn)?.has_arrived == false
    and (any it in boil.kettles { it.id == turn.kettle_id })
    and every it in boil.kettles {
      match it.stage {
        :waiting => true
        :off(_) => it.id != turn.kettle_id
        :stirred(duty) =>
          duty.person != person and (it.id != turn.kettle_id or duty.turn_starts <= turn.starts)
      }
    }
}

// The stirrer on duty has worked from when they confirmed.
pub spec fn owed_for_stirring(kettle: Kettle, ends: Moment) -> [Stint] {
  :stirred(Duty { person, since, .. }) = kettle.stage else return []
  if since < ends {
    [Stint { person, kettle_id: kettle.id, job: :stirring, starts: since, ends }]
  } else {
    []
  }
}

// Returns when this person last let go of a paddle. If they still have one, it's when they're due
// to, since giving up the turn doesn't bring anyone to relieve them.
pub fn rests_from(boil: Boil, person: Str, now: Moment) -> Moment? {
  turns = boil.stints.filter(stint => stint.person == person and stint.job is :stirring)
  due = boil.kettles.filter_map(it => {
    duty = try it.duty()
    if duty.person == person { max(now, duty.turn_starts + 1m * it.turn_minutes) } else { none }
  })

  (turns.map(stint => stint.ends) + due).max()
}
