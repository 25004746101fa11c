// Changing when a kettle finishes, and all that follows from that.
import /share/shift { Shift }
import ./attendance
import ./boil { Boil }
import ./kettle { Kettle, are_distinct }
import ./layout { is_filling, is_laid_out, keeps_filling_caps }
import ./notices { Notice }
import ./paddle
import ./refusal { Refusal }
import ./roster { Roster }

pub const longest_boil = 18h

// If a kettle comes off nearer its time than this, the filling crew isn't moved.
const near_enough = 15m

pub type ExtraTurns = Int where 1 <= it <= 6, "Choose from 1 to 6 turns."

pub fn extend(edit boil: Boil, kettle_id: Str, turns: ExtraTurns) {
  // Nobody loses a place, other than a filler who is then asked to choose again.
  claim keeps_or_asks(old boil, boil, kettle_id)

  // Any kettle that's still on the fire can be extended, up to 18 hours.
  spec found = (old boil).kettles.find_where(it => it.id == kettle_id)
  claim succeeds == (found is some(i) and can_run_on((old boil).kettles[i], turns))
  claim if fails { identical(boil, old boil) }

  // It ends that many turns later, and every other kettle and every paddle stays as it was.
  claim boil.kettles.size == (old boil).kettles.size
  claim every i, was in (old boil).kettles {
    boil.kettles[i]
      == if succeeds and found == i { Kettle { ..was, ends: later_end(was, turns) } } else { was }
  }

  // Open turns and fire shifts fill the extra time, and nothing else is added.
  claim if succeeds and found is some(i) {
    boil.kettles[i].has_opened((old boil).roster, boil.roster, (old boil).kettles[i].ends)
  }

  // The filling starts at the new end, and only a clash sends a filler to choose again.
  claim if succeeds and found is some(i) {
    has_moved_filling(old boil, boil, kettle_id, boil.kettles[i].ends)
  }

  claim identical(boil, Boil {
    ..old boil,
    kettles: boil.kettles,
    roster: boil.roster,
    notices: boil.notices,
  })

  // The rest is for the proofs of `State.rules`.
  claim if are_distinct((old boil).kettles) { are_distinct(boil.kettles) }
  claim if is_laid_out(old boil) { is_laid_out(boil) }
  claim keeps_filling_caps((old boil).roster.shifts(), boil.roster.shifts())

  at = kettle.position(boil, kettle_id)
  var longer = boil.kettles[at]
  if longer.stage is :off(_) { fail Refusal.kettle_is_off }
  old_end = longer.ends
  longer.ends += 1m * (longer.turn_minutes * turns)
  if longer.ends - longer.starts > longest_boil { fail Refusal.kettle_is_too_long }

  move_filling(edit boil, kettle_id, longer.ends)
  spec moved = boil.roster
  longer.open_shifts(edit boil.roster, old_end)
  boil.kettles[at] = longer
  proof layout.extended(old boil, boil, at, moved)
}

spec fn later_end(kettle: Kettle, turns: ExtraTurns) -> Moment {
  kettle.ends + 1m * (kettle.turn_minutes * turns)
}

spec fn can_run_on(kettle: Kettle, turns: ExtraTurns) -> Bool {
  kettle.stage is not :off(_) and later_end(kettle, turns) - kettle.starts <= 18h
}

pub fn can_take_off(kettle: Kettle, now: Moment) -> Bool {
  kettle.stage is :stirred(_) or (kettle.stage is :waiting and kettle.starts <= now)
}

// Ends the last stirrer's duty. `was_on_time` is for an organizer who forgot to say so then, so
// that nobody is credited with stirring an empty kettle.
pub fn take_off(edit boil: Boil, kettle_id: Str, was_on_time: Bool, now: Moment) {
  // Only that kettle comes off, and every other stays as it was.
  spec taken = (old boil).kettles.find_where(it => it.id == kettle_id)
  claim boil.kettles.size == (old boil).kettles.size
  claim every i, was in (old boil).kettles {
    if succeeds and taken == i { boil.kettles[i].stage is :off(_) } else { boil.kettles[i] == was }
  }

  // Its last stirrer is credited until it came off, and only time at its own fire is cut short.
  claim if succeeds and taken is some(i) {
    was = (old boil).kettles[i]
    off = if was_on_time and was.ends < now { was.ends } else { now }
    boil.kettles[i].stage == :off(off)
      and every stint in paddle.owed_for_stirring(was, off) { boil.stints.has(stint) }
  }

  claim every stint in (old boil).stints {
    boil.stints.has(stint) or (stint.kettle_id == kettle_id and stint.job is :fire)
  }

  // Just those who were down for its paddle or its fire after it came off are told.
  claim if succeeds and taken is some(i) and boil.kettles[i].stage is :off(off) {
    every person: Text {
      notice = Notice { person, news: :finished_early(kettle_id) }
      was_still_down = any place in (old boil).roster.places {
        place.holder == person
          and place.shift.kettle_id == kettle_id
          and place.shift.job is not :filling
          and off < place.shift.ends
      }

      boil.notices.has(notice) == (was_still_down or (old boil).notices.has(notice))
    }
  }

  claim if is_laid_out(old boil) { is_laid_out(boil) }
  claim keeps_filling_caps((old boil).roster.shifts(), boil.roster.shifts())

  at = kettle.position(boil, kettle_id)
  was = copy boil.kettles[at]
  if was.stage is :off(_) { fail Refusal.kettle_is_off }
  if not can_take_off(was, now) { fail Refusal.kettle_has_not_started }

  off = if was_on_time { min(was.ends, now) } else { now }
  if was.stint_until(off) is some(stint) { boil.stints.push(stint) }
  boil.kettles[at] = Kettle { ..was, ends: max(was.starts, min(off, was.ends)), stage: :off(off) }
  sent_home = close_shifts(edit boil.roster, off, shift => is_at_the_fire(shift, kettle_id))
  notices.tell_all(edit boil, sent_home, :finished_early(kettle_id))
  spec closed = boil.roster.shifts()
  attendance.cut_short(edit boil, off, stint => stint.kettle_id == kettle_id and stint.job is :fire)
  if (off - was.ends).abs() >= near_enough { move_filling(edit boil, kettle_id, off) }
  proof layout.taken_off(old boil, boil, at, off, closed)
}

// Cuts short the chosen shifts that are under way, and drops those that haven't begun. Returns the
// people who held a place on either kind.
pub fn close_shifts(edit roster: Roster, ends: Moment, is_chosen: fn(Shift) -> Bool) -> List<Text> {
  claim roster.shifts()
    == (old roster).shifts()
      .filter(shift => not (is_chosen(shift) and ends <= shift.starts))
      .map(shift => if is_chosen(shift) and ends < shift.ends {
        Shift { ..shift, ends }
      } else {
        shift
      })

  claim every person: Text {
    result.has(person) == any place in (old roster).places {
      place.holder == person and is_chosen(place.shift) and ends < place.shift.ends
    }
  }

  holders = roster.places
    .filter(place => is_chosen(place.shift) and ends < place.shift.ends)
    .filter_map(place => place.holder)
  _ = roster.remove_shifts(shift => is_chosen(shift) and ends <= shift.starts)
  begun = roster.shifts()
  for done, shift in begun {
    invariant roster.places.size == begun.size and every i, was in begun {
      is_cut = begun[..done].has(was) and is_chosen(was) and ends < was.ends
      roster.places[i].shift == if is_cut { Shift { ..was, ends } } else { was }
    }

    if is_chosen(shift) and ends < shift.ends {
      // A shorter shift can't make a new clash, so nobody is displaced.
      _ = roster.move_shift(shift, Shift { ..shift, ends })
    }
  }

  holders
}

fn is_at_the_fire(shift: Shift, kettle_id: Str) -> Bool {
  shift.kettle_id == kettle_id and shift.job is not :filling
}

pub fn filling_of(boil: Boil, kettle_id: Str) -> Shift? {
  claim if result is some(shift) {
    is_filling(shift, kettle_id) and boil.roster.places.any(it => it.shift == shift)
  } else {
    not boil.roster.places.any(it => is_filling(it.shift, kettle_id))
  }

  boil.roster.places.first_where(
    it => it.shift.kettle_id == kettle_id and it.shift.job is :filling
  )?.shift
}

// The crew moves with its shift. Anyone who then has a clash keeps their other place, which may be
// a paddle or a fire, and is asked to choose again.
fn move_filling(edit boil: Boil, kettle_id: Str, starts: Moment) {
  claim keeps_or_asks(old boil, boil, kettle_id)
  claim has_moved_filling(old boil, boil, kettle_id, starts)
  claim every notice: Notice {
    if notice.news is :finished_early(_) {
      boil.notices.has(notice) == (old boil).notices.has(notice)
    }
  }

  claim boil.roster.places.size == (old boil).roster.places.size
  claim layout.has_slid((old boil).roster.shifts(), boil.roster.shifts(), kettle_id, starts)
  claim identical(boil, Boil { ..old boil, roster: boil.roster, notices: boil.notices })

  was = filling_of(boil, kettle_id) else panic("every kettle has a filling shift")
  moved = Shift { ..was, starts, ends: starts + (was.ends - was.starts) }
  displaced = boil.roster.move_shift(was, moved)
  proof layout.filling_moved((old boil).roster.shifts(), boil.roster.shifts(), was, moved)
  notices.follow_places(edit boil, shift => if shift == was { moved } else { shift })
  for person in displaced { notices.tell(edit boil, person, :choose_again(kettle_id)) }

  for person in boil.roster.crew_of(moved) {
    notices.tell(edit boil, person, :filling_moved(kettle_id))
  }
}

// The filling shift has its new start and its old length, and no other place has changed. Those who
// would have a clash are off the crew and are asked to choose again, and nobody else is.
spec fn has_moved_filling(before: Boil, after: Boil, kettle_id: Text, starts: Moment) -> Bool {
  was = filling_of(before, kettle_id) else return false
  moved = Shift { ..was, starts, ends: starts + (was.ends - was.starts) }
  (every i, place in before.roster.places {
    after.roster.places.get(i) == before.roster.after_move(place, was, moved)
  })
    and every person: Text {
      asking = Notice { person, news: :choose_again(kettle_id) }
      after.notices.has(asking)
        == (before.notices.has(asking) or before.roster.is_displaced(person, was, moved))
    }
}

spec fn keeps_or_asks(before: Boil, after: Boil, kettle_id: Str) -> Bool {
  every i, place in before.roster.places {
    if place.holder is some(person) {
      after.roster.places.get(i) is some(now_held)
        and if place.shift.job is :filling {
          now_held.holder == person
            or after.notices.has(Notice { person, news: :choose_again(kettle_id) })
        } else {
          now_held == place
        }
    }
  }
}
