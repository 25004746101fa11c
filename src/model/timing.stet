// Changing when a kettle finishes, and all that follows from that.
import /share/shift { Shift }
import ./boil { Boil }
import ./kettle
import ./notices
import ./refusal { Refusal }

pub const longest_boil = 18h

pub type ExtraTurns = Int where 1 <= it <= 6, "Choose from 1 to 6 turns."

pub fn extend(edit boil: Boil, kettle_id: Str, turns: ExtraTurns) {
  at = kettle.position(boil, kettle_id)
  var longer = boil.kettles[at]
  old_end = longer.ends
  longer.ends += 1m * (longer.turn_minutes * turns)
  if longer.ends - longer.starts > longest_boil { fail Refusal.kettle_is_too_long }

  kettle.open_shifts(edit boil, longer, old_end)
  move_filling(edit boil, kettle_id, longer.ends)
  boil.kettles[at] = longer
}

pub fn filling_of(boil: Boil, kettle_id: Str) -> Shift? {
  boil.roster.places.first_where(
    it => it.shift.kettle_id == kettle_id and it.shift.job is :filling
  )?.shift
}

// The crew moves with its shift. Anyone who then has a clash keeps their other place, which may be
// a paddle or a fire, and is asked to choose again.
fn move_filling(edit boil: Boil, kettle_id: Str, starts: Moment) {
  was = filling_of(boil, kettle_id) else panic("every kettle has a filling shift")
  moved = Shift { ..was, starts, ends: starts + (was.ends - was.starts) }
  displaced = boil.roster.move_shift(was, moved)
  for person in displaced {
    notices.dismiss(edit boil, person, :filling_moved(kettle_id))
    notices.tell(edit boil, person, :choose_again(kettle_id))
  }

  for person in boil.roster.crew_of(moved) {
    notices.tell(edit boil, person, :filling_moved(kettle_id))
  }
}
