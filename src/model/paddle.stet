// Who has each kettle's paddle. The clock never changes that, and only a confirmation does.
import /share/shift { Shift }
import ./attendance
import ./boil { Boil, Stint }
import ./kettle { Duty, Kettle }
import ./layout { is_laid_out }
import ./refusal { Refusal }
import ./roster { Place }

// Returns why this person can't take the paddle for this turn now, or none if they can.
pub fn obstacle(boil: Boil, person: Str, turn: Shift, now: Moment) -> Refusal? {
  if attendance.obstacle(boil, person, turn, now) is some(refusal) { return refusal }
  if hands_full(boil, person, turn.kettle_id) is some(refusal) { return refusal }

  // Its turns are over by then, unless the server's clock has been set back.
  if boil.kettles.any(it => it.id == turn.kettle_id and it.stage is :off(_)) {
    return :kettle_is_off
  }

  if has_passed(boil, turn) { :paddle_has_moved_on } else { none }
}

// Nobody takes a second paddle. Nor do they take their own again, which would hide that nobody has
// come to relieve them.
pub fn hands_full(boil: Boil, person: Str, kettle_id: Str) -> Refusal? {
  stirred = try boil.kettles.first_where(it => it.duty()?.person == person)
  if stirred.id == kettle_id {
    :has_this_paddle(person)
  } else {
    :has_another_paddle(person, stirred.id)
  }
}

// Once a later turn has the paddle, an earlier one is over, whatever the clock says.
pub fn has_passed(boil: Boil, shift: Shift) -> Bool {
  shift.job is :stirring and boil.kettles.any(it => {
    it.id == shift.kettle_id and it.duty() is some(duty) and shift.starts < duty.turn_starts
  })
}

pub fn hand_over(edit boil: Boil, person: Str, turn: Shift, now: Moment) {
  claim succeeds == may_take(old boil, person, turn, now)
  claim if fails { identical(boil, old boil) }
  claim if succeeds { has_changed_hands(old boil, boil, person, turn, now) }
  claim keeps_places_and_notices(old boil, boil)

  if turn.job is not :stirring { fail Refusal.no_such_shift }
  if obstacle(boil, person, turn, now) is some(refusal) { fail refusal }
  pass_to(edit boil, person, turn, now)
}

// An organizer's word that the holder took over at the turn's start, and only forgot to confirm.
pub fn hand_over_on_time(edit boil: Boil, person: Str, turn: Shift, now: Moment) {
  spec has_had_another = any stint in (old boil).stints {
    stint.person == person and stint.job is :stirring and turn.starts < stint.ends
  }

  spec is_from_an_earlier_turn = every it in (old boil).kettles {
    if it.id == turn.kettle_id and it.stage is :stirred(duty) {
      duty.turn_starts < turn.starts and duty.since <= turn.starts
    }
  }

  claim succeeds
    == (may_take(old boil, person, turn, now)
      and turn.starts <= now
      and is_from_an_earlier_turn
      and not has_had_another)
  claim if fails { identical(boil, old boil) }
  claim if succeeds { has_changed_hands(old boil, boil, person, turn, turn.starts) }
  claim keeps_places_and_notices(old boil, boil)

  // The harm: a minute at the paddle that then counts for two people, or for nobody.
  claim if succeeds and (old boil).kettles.find_where(it => it.id == turn.kettle_id) is some(i) {
    has_no_seam(old boil, boil, i, turn.starts)
  }

  if obstacle(boil, person, turn, now) is some(refusal) { fail refusal }
  if now < turn.starts { fail Refusal.turn_is_not_running }
  if boil.kettles.any(it => it.id == turn.kettle_id and was_taken_for(it, turn)) {
    fail Refusal.turn_has_been_stirred
  }

  if rests_from(boil, person, now) is some(let_go) and turn.starts < let_go {
    fail Refusal.had_another_paddle(person)
  }

  hand_over(edit boil, person, turn, turn.starts)
}

// Its stirrer took the paddle for this turn, or during it.
fn was_taken_for(kettle: Kettle, turn: Shift) -> Bool {
  kettle.duty() is some(duty) and (turn.starts <= duty.turn_starts or turn.starts < duty.since)
}

// The caller has checked that they may have it.
pub fn pass_to(edit boil: Boil, person: Str, turn: Shift, since: Moment) {
  claim if succeeds {
    boil.roster.places.has(Place { shift: turn, holder: person, has_arrived: true })
  }

  // The exception is for a clock that has been set back past the last handover.
  claim if succeeds and (old boil).kettles.find_where(it => it.id == turn.kettle_id) is some(i) {
    since < ((old boil).kettles[i].duty()?.since else since)
      or has_no_seam(old boil, boil, i, since)
  }

  at = kettle.position(boil, turn.kettle_id)
  boil.roster.mark_arrived(person, turn)
  if boil.kettles[at].stint_until(since) is some(stint) { boil.stints.push(stint) }
  boil.kettles[at].stage = :stirred(Duty { person, since, turn_starts: turn.starts })
}

// What `hand_over`, `hand_over_on_time` and `relief.step_in` all do. This person has the paddle at
// the turn's kettle from `since`, and whoever is relieved keeps their minutes up to then. Nothing
// else changes, apart from the places and the notices, which each has its own claim about.
pub spec fn has_changed_hands(
  before: Boil,
  after: Boil,
  person: Text,
  turn: Shift,
  since: Moment,
) -> Bool {
  handed = before.kettles.find_where(it => it.id == turn.kettle_id) else return false
  duty = Duty { person, since, turn_starts: turn.starts }
  after.kettles.size == before.kettles.size
    and (every i, was in before.kettles {
      after.kettles[i] == if i == handed { Kettle { ..was, stage: :stirred(duty) } } else { was }
    })
    and after.stints == before.stints + owed_for_stirring(before.kettles[handed], since)
    and identical(after, Boil {
      ..before,
      kettles: after.kettles,
      stints: after.stints,
      roster: after.roster,
      notices: after.notices,
    })
    and if is_laid_out(before) { is_laid_out(after) }
}

// Nobody gains or loses a place, and nobody is told anything.
spec fn keeps_places_and_notices(before: Boil, after: Boil) -> Bool {
  identical(after.notices, before.notices)
    and after.roster.places.size == before.roster.places.size
    and every i, was in before.roster.places {
      (after.roster.places[i].shift, after.roster.places[i].holder) == (was.shift, was.holder)
    }
}

// Each moment at that kettle counts for as many stirrers as it did, except that if nobody had the
// paddle, one more has it from `since`.
spec fn has_no_seam(before: Boil, after: Boil, index: Int, since: Moment) -> Bool {
  (was, kettle) = (before.kettles[index], after.kettles[index])
  every at: Moment {
    first = if was.duty() is none and since <= at { 1 } else { 0 }
    stirrers_at(after.stints, kettle, at) == stirrers_at(before.stints, was, at) + first
  }
}

spec fn stirrers_at(stints: [Stint], kettle: Kettle, at: Moment) -> Int {
  on_duty = if kettle.stage is :stirred(duty) and duty.since <= at { 1 } else { 0 }
  on_duty + stints.count(it => {
    it.kettle_id == kettle.id and it.job is :stirring and it.starts <= at < it.ends
  })
}

// The rule for a handover, which `obstacle` has its own version of.
spec fn may_take(boil: Boil, person: Str, turn: Shift, now: Moment) -> Bool {
  turn.job is :stirring
    and turn.starts - 10m <= now < turn.ends
    and boil.roster.holds(person, turn)
    and boil.roster.place_of(person, turn)?.has_arrived == false
    and (any it in boil.kettles { it.id == turn.kettle_id })
    and every it in boil.kettles {
      match it.stage {
        :waiting => true
        :off(_) => it.id != turn.kettle_id
        :stirred(duty) =>
          duty.person != person and (it.id != turn.kettle_id or duty.turn_starts <= turn.starts)
      }
    }
}

// The stirrer on duty has worked from when they confirmed.
pub spec fn owed_for_stirring(kettle: Kettle, ends: Moment) -> [Stint] {
  :stirred(Duty { person, since, .. }) = kettle.stage else return []
  if since < ends {
    [Stint { person, kettle_id: kettle.id, job: :stirring, starts: since, ends }]
  } else {
    []
  }
}

// Returns when this person last let go of a paddle. If they still have one, it's when they're due
// to, since giving up the turn doesn't bring anyone to relieve them.
pub fn rests_from(boil: Boil, person: Str, now: Moment) -> Moment? {
  turns = boil.stints.filter(stint => stint.person == person and stint.job is :stirring)
  due = boil.kettles.filter_map(it => {
    duty = try it.duty()
    if duty.person == person { max(now, duty.turn_starts + 1m * it.turn_minutes) } else { none }
  })

  (turns.map(stint => stint.ends) + due).max()
}
