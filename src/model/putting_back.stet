// Moving the whole of a kettle later, when it can't start on time.
import ./boil { Boil }
import ./kettle { Kettle, can_remove }
import ./refusal { Refusal }

pub type DelayMinutes = Int where it is 15 | 30 | 45 | 60, "Choose 15, 30, 45 or 60 minutes."

// `midnight` is when the boil's day ends.
pub fn put_back(edit boil: Boil, kettle_id: Str, minutes: DelayMinutes, midnight: Moment) {
  at = kettle.position(boil, kettle_id)
  (was, delay) = (copy boil.kettles[at], 1m * minutes)
  if was.stage is :off(_) { fail Refusal.kettle_is_off }
  if not can_remove(boil, was) { fail Refusal.kettle_is_under_way }
  if midnight <= was.starts + delay { fail Refusal.start_is_after_the_day }

  boil.kettles[at] = Kettle { ..was, starts: was.starts + delay, ends: was.ends + delay }
  boil.roster.put_back(kettle_id, delay)

  // A request names its places by their times, which may now be those of two other places.
  boil.swaps.retain(it => it.offered.kettle_id != kettle_id and it.wanted.kettle_id != kettle_id)
}
