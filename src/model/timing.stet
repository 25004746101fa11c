// Changing when a kettle finishes, and all that follows from that.
import /share/shift { Shift }
import ./attendance
import ./boil { Boil }
import ./kettle { Kettle }
import ./notices { Notice }
import ./refusal { Refusal }

pub const longest_boil = 18h

// If a kettle comes off nearer its time than this, the filling crew isn't moved.
const near_enough = 15m

pub type ExtraTurns = Int where 1 <= it <= 6, "Choose from 1 to 6 turns."

pub fn extend(edit boil: Boil, kettle_id: Str, turns: ExtraTurns) {
  // Nobody loses a place, other than a filler who is then asked to choose again.
  claim keeps_or_asks(old boil, boil, kettle_id)

  at = kettle.position(boil, kettle_id)
  var longer = boil.kettles[at]
  if longer.stage is :off(_) { fail Refusal.kettle_is_off }
  old_end = longer.ends
  longer.ends += 1m * (longer.turn_minutes * turns)
  if longer.ends - longer.starts > longest_boil { fail Refusal.kettle_is_too_long }

  kettle.open_shifts(edit boil, longer, old_end)
  move_filling(edit boil, kettle_id, longer.ends)
  boil.kettles[at] = longer
}

pub fn can_take_off(kettle: Kettle, now: Moment) -> Bool {
  kettle.stage is :stirred(_) or (kettle.stage is :waiting and kettle.starts <= now)
}

// Ends the last stirrer's duty. `was_on_time` is for an organizer who forgot to say so then, so
// that nobody is credited with stirring an empty kettle.
pub fn take_off(edit boil: Boil, kettle_id: Str, was_on_time: Bool, now: Moment) {
  // Only that kettle comes off, and every other stays as it was.
  spec taken = (old boil).kettles.find_where(it => it.id == kettle_id)
  claim boil.kettles.size == (old boil).kettles.size
  claim every i, was in (old boil).kettles {
    if succeeds and taken == i { boil.kettles[i].stage is :off(_) } else { boil.kettles[i] == was }
  }

  at = kettle.position(boil, kettle_id)
  was = copy boil.kettles[at]
  if was.stage is :off(_) { fail Refusal.kettle_is_off }
  if not can_take_off(was, now) { fail Refusal.kettle_has_not_started }

  off = if was_on_time { min(was.ends, now) } else { now }
  if was.stint_until(off) is some(stint) { boil.stints.push(stint) }
  boil.kettles[at] = Kettle { ..was, ends: max(was.starts, min(off, was.ends)), stage: :off(off) }
  close_shifts(edit boil, kettle_id, off)
  attendance.cut_short(edit boil, off, stint => stint.kettle_id == kettle_id and stint.job is :fire)
  if (off - was.ends).abs() >= near_enough { move_filling(edit boil, kettle_id, off) }
}

// Cuts short the stirring and fire shifts that are under way, and drops those that haven't begun.
fn close_shifts(edit boil: Boil, kettle_id: Str, off: Moment) {
  dropped =
    boil.roster.remove_shifts(shift => is_at_the_fire(shift, kettle_id) and off <= shift.starts)
  for person in dropped { notices.tell(edit boil, person, :finished_early(kettle_id)) }

  for shift in boil.roster.places.map(place => place.shift) {
    if is_at_the_fire(shift, kettle_id) and off < shift.ends {
      // A shorter shift can't make a new clash, so nobody is displaced.
      _ = boil.roster.move_shift(shift, Shift { ..shift, ends: off })
    }
  }
}

fn is_at_the_fire(shift: Shift, kettle_id: Str) -> Bool {
  shift.kettle_id == kettle_id and shift.job is not :filling
}

pub fn filling_of(boil: Boil, kettle_id: Str) -> Shift? {
  boil.roster.places.first_where(
    it => it.shift.kettle_id == kettle_id and it.shift.job is :filling
  )?.shift
}

// The crew moves with its shift. Anyone who then has a clash keeps their other place, which may be
// a paddle or a fire, and is asked to choose again.
fn move_filling(edit boil: Boil, kettle_id: Str, starts: Moment) {
  claim keeps_or_asks(old boil, boil, kettle_id)

  was = filling_of(boil, kettle_id) else panic("every kettle has a filling shift")
  moved = Shift { ..was, starts, ends: starts + (was.ends - was.starts) }
  displaced = boil.roster.move_shift(was, moved)
  for person in displaced { notices.tell(edit boil, person, :choose_again(kettle_id)) }

  for person in boil.roster.crew_of(moved) {
    notices.tell(edit boil, person, :filling_moved(kettle_id))
  }
}

spec fn keeps_or_asks(before: Boil, after: Boil, kettle_id: Str) -> Bool {
  every i, place in before.roster.places {
    if place.holder is some(person) {
      after.roster.places.get(i) is some(now_held)
        and if place.shift.job is :filling {
          now_held.holder == person
            or after.notices.has(Notice { person, news: :choose_again(kettle_id) })
        } else {
          now_held == place
        }
    }
  }
}
