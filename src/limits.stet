// What a change to a boil may do, for `State.rules`. These compare the boil before and after, and
// don't use the mutations' own checks, so that one slip can't get past both.
import ../share/shift { Shift }
import ./model/boil { Boil }
import ./model/kettle { Duty, Kettle }
import ./model/layout

pub fn keeps_plan(was: Boil, boil: Boil) -> Bool {
  (was.title, was.day, was.zone) == (boil.title, boil.day, boil.zone)
    and was.guests == boil.guests
    and was.corrections == boil.corrections
    and was.shares == boil.shares
    and was.kettles.map(without_duty) == boil.kettles.map(without_duty)
    and was.roster.shifts() == boil.roster.shifts()
}

fn without_duty(kettle: Kettle) -> Kettle {
  if kettle.stage is :stirred(_) { Kettle { ..kettle, stage: :waiting } } else { kettle }
}

// A stirrer's duty ends only when someone else takes the paddle, for a turn there that they hold or
// step in for, or the kettle comes off the fire, which is for good. `may_confirm` says whom the
// caller speaks for.
pub fn hands_over_properly(
  was: Boil,
  boil: Boil,
  now: Moment,
  may_confirm: fn(Str) -> Bool,
) -> Bool {
  // This spares the proofs of all the changes that leave the paddles alone.
  claim if has_own_ids(was) and has_same_paddles(was, boil) { result }

  // And this shortens those of stepping in.
  claim every person: Text {
    every turn: Shift {
      if has_own_ids(was) and may_confirm(person) and has_stepped_in(was, boil, person, turn, now) {
        result
      }
    }
  }

  was.kettles.all(earlier => {
    kettle = boil.kettles.first_where(it => it.id == earlier.id) else return earlier.duty() is none
    if kettle.stage == earlier.stage { return true }
    if earlier.stage is :off(_) { return false }
    duty = kettle.duty() else return kettle.stage is :off(_)
    if duty.person == earlier.duty()?.person { return false }
    may_confirm(duty.person) and was.roster.places.any(place => {
      is_taken_over = steps_in(earlier, kettle, duty.person, place.shift, now)
        and boil.roster.holds(duty.person, place.shift)
      (place.holder == duty.person or is_taken_over)
        and place.shift.kettle_id == kettle.id
        and place.shift.job is :stirring
        and place.shift.starts == duty.turn_starts
    })
  })
}

// The kettle needed relief, the shift is its running turn, and this person has the paddle for it
// from now.
fn steps_in(earlier: Kettle, kettle: Kettle, person: Str, shift: Shift, now: Moment) -> Bool {
  needs_relief(earlier, now)
    and shift.kettle_id == earlier.id
    and shift.job is :stirring
    and shift.starts <= now < shift.ends
    and kettle.stage == :stirred(Duty { person, since: now, turn_starts: shift.starts })
}

fn needs_relief(kettle: Kettle, now: Moment) -> Bool {
  if kettle.stage is :off(_) or kettle.ends <= now { return false }
  duty = kettle.duty() else return kettle.starts + 5m <= now
  duty.turn_starts + 1m * kettle.turn_minutes + 5m <= now
}

pub spec fn has_stepped_in(was: Boil, boil: Boil, person: Text, turn: Shift, now: Moment) -> Bool {
  was.kettles.size == boil.kettles.size
    and (any place in was.roster.places { place.shift == turn })
    and boil.roster.holds(person, turn)
    and every i, earlier in was.kettles {
      kettle = boil.kettles[i]
      kettle.id == earlier.id
        and earlier.duty()?.person != person
        and (kettle.stage == earlier.stage or steps_in(earlier, kettle, person, turn, now))
    }
}

spec fn has_same_paddles(was: Boil, boil: Boil) -> Bool {
  was.kettles.size == boil.kettles.size and every i, earlier in was.kettles {
    boil.kettles[i].id == earlier.id and boil.kettles[i].stage == earlier.stage
  }
}

pub fn has_nobody_on_duty(boil: Boil) -> Bool { boil.kettles.all(it => it.duty() is none) }

// Places and stints name their kettle by its id.
pub fn has_own_ids(boil: Boil) -> Bool {
  every i, a in boil.kettles {
    every j, b in boil.kettles { i == j or a.id != b.id }
  }
}

pub fn has_one_paddle_each(boil: Boil) -> Bool {
  every i, a in boil.kettles {
    every j, b in boil.kettles {
      i == j or a.duty() is none or a.duty()?.person != b.duty()?.person
    }
  }
}

// A stirring turn has one place, and a fire shift no more than its kettle's cap.
pub fn is_within_caps(boil: Boil) -> Bool {
  var counts = Map<Shift, Int>()
  for place in boil.roster.places { counts.get_or_insert(place.shift, 0) += 1 }
  counts.all((shift, count) => {
    kettle = boil.kettles.first_where(it => it.id == shift.kettle_id) else return false
    match shift.job {
      :stirring => count == 1
      :fire => count <= kettle.fire_cap
      :filling => count == filling_places(boil, kettle.id)
    }
  })
}

// A filling crew's cap is saved only as its number of places, so that's what has to stay the same.
// Only a share-out drops any, and just those of a filling that hasn't begun.
pub fn keeps_caps(was: Boil, boil: Boil, now: Moment) -> Bool {
  was.kettles.all(earlier => boil.kettles.all(kettle => {
    if kettle.id != earlier.id { return true }
    kept = if is_being_shared(was, boil) {
      begun_filling_places(was, kettle.id, now)
    } else {
      filling_places(was, kettle.id)
    }

    kettle.fire_cap == earlier.fire_cap and filling_places(boil, kettle.id) == kept
  }))
}

// A kettle's start can only move later, and only while it's on the fire and nobody has worked at
// it.
pub fn only_puts_back_idle_kettles(was: Boil, boil: Boil) -> Bool {
  was.kettles.all(earlier => boil.kettles.all(kettle => {
    if kettle.id != earlier.id or kettle.starts == earlier.starts { return true }
    earlier.starts < kettle.starts
      and earlier.stage is :waiting
      and not was.stints.any(stint => stint.kettle_id == earlier.id)
  }))
}

// Once a kettle's start moves, even its places that were over are to come. So each has to be open,
// or held by a guest or by someone who can sign in.
pub fn puts_back_nobody_who_has_left(was: Boil, boil: Boil, can_sign_in: fn(Str) -> Bool) -> Bool {
  // This spares the proofs of the changes that move no start, or add a kettle.
  claim if has_own_ids(boil)
      and was.kettles.size <= boil.kettles.size
      and (every i, earlier in was.kettles {
        boil.kettles[i].id == earlier.id and boil.kettles[i].starts == earlier.starts
      }) {
    result
  }

  was.kettles.all(earlier => boil.kettles.all(kettle => {
    if kettle.id != earlier.id or kettle.starts == earlier.starts { return true }
    boil.roster.places.all(place => {
      person = place.holder else return true
      place.shift.kettle_id != kettle.id or boil.guests.has(person) or can_sign_in(person)
    })
  }))
}

fn filling_places(boil: Boil, kettle_id: Str) -> Int {
  claim result == layout.filling_cap(boil.roster.shifts(), kettle_id)

  boil.roster.places.count(
    place => place.shift.job is :filling and place.shift.kettle_id == kettle_id
  )
}

fn begun_filling_places(boil: Boil, kettle_id: Str, now: Moment) -> Int {
  claim result == layout.begun_filling_cap(boil.roster.shifts(), kettle_id, now)

  boil.roster.shifts()
    .count(it => it.kettle_id == kettle_id and it.job is :filling and it.starts < now)
}

// Someone else's place can change only if they had asked this person to swap, or it's a turn that
// this person steps in for.
pub fn changes_only_own_places(was: Boil, boil: Boil, person: Str, now: Moment) -> Bool {
  every i, place in was.roster.places {
    boil.roster.places.get(i) is some(changed)
      and (changed == place
        or (may_move(was, person, place.holder, place.shift)
          and may_move(was, person, changed.holder, place.shift))
        or (changed.holder == person and steps_in_for(was, boil, person, place.shift, now)))
  }
}

fn steps_in_for(was: Boil, boil: Boil, person: Str, shift: Shift, now: Moment) -> Bool {
  any i, earlier in was.kettles {
    boil.kettles.get(i) is some(kettle) and steps_in(earlier, kettle, person, shift, now)
  }
}

fn may_move(boil: Boil, mover: Str, holder: Text?, shift: Shift) -> Bool {
  holder is none or holder == mover or boil.swaps.any(swap => {
    swap.asker == holder
      and swap.partner == mover
      and (swap.offered == shift or swap.wanted == shift)
  })
}

// The one exception is the stirrer whom this person has just relieved.
pub fn changes_only_own_time(was: Boil, boil: Boil, person: Str) -> Bool {
  was.stints.all(stint => stint.person == person or boil.stints.has(stint))
    and boil.stints.all(
      stint => stint.person == person
        or was.stints.has(stint)
        or is_relieved(was, boil, stint.person)
    )
}

fn is_relieved(was: Boil, boil: Boil, person: Str) -> Bool {
  any i, earlier in was.kettles {
    earlier.duty()?.person == person and boil.kettles.get(i) != earlier
  }
}

pub fn asks_only_own_swaps(was: Boil, boil: Boil, person: Str) -> Bool {
  boil.swaps.all(swap => swap.asker == person or was.swaps.has(swap))
}

// Time that ran past a share-out would move jars as soon as the boil was reopened.
pub fn stops_when_shared(was: Boil, boil: Boil, now: Moment) -> Bool {
  if not is_being_shared(was, boil) { return true }
  boil.stints.all(stint => stint.ends <= now)
    and boil.roster.shifts().all(shift => shift.job is not :filling or shift.ends <= now)
}

fn is_being_shared(was: Boil, boil: Boil) -> Bool { was.shares is none and boil.shares is not none }

// All that can be done to a boil whose jars are shared is to reopen it.
pub fn stays_closed(was: Boil, boil: Boil?) -> Bool {
  was.shares is none or boil == Boil { ..was, shares: none }
}

pub fn shares_add_up(boil: Boil) -> Bool {
  shares = boil.shares else return true
  shares.sum(share => Int(share.jars)) == boil.kettles.sum(kettle => Int(kettle.jars else 0))
}
