// Moving the whole of a kettle later, when it can't start on time.
import ./boil { Boil }
import ./kettle { Kettle, can_remove }
import ./notices { Notice }
import ./refusal { Refusal }

pub type DelayMinutes = Int where it is 15 | 30 | 45 | 60, "Choose 15, 30, 45 or 60 minutes."

// `midnight` is when the boil's day ends.
pub fn put_back(edit boil: Boil, kettle_id: Str, minutes: DelayMinutes, midnight: Moment) {
  at = kettle.position(boil, kettle_id)
  (was, delay) = (copy boil.kettles[at], 1m * minutes)
  if was.stage is :off(_) { fail Refusal.kettle_is_off }
  if not can_remove(boil, was) { fail Refusal.kettle_is_under_way }
  if midnight <= was.starts + delay { fail Refusal.start_is_after_the_day }

  tell_holders(edit boil, kettle_id, delay)
  boil.kettles[at] = Kettle { ..was, starts: was.starts + delay, ends: was.ends + delay }
  boil.roster.put_back(kettle_id, delay)

  // A request names its places by their times, which may now be those of two other places.
  boil.swaps.retain(it => it.offered.kettle_id != kettle_id and it.wanted.kettle_id != kettle_id)
}

// This goes by the places as they are before they move.
fn tell_holders(edit boil: Boil, kettle_id: Str, delay: Duration) {
  // This news replaces any from last time, unless that still has a lost place to tell of.
  boil.notices =
    boil.notices.filter(it => not is_about(it, kettle_id) or not it.still_lost(boil).is_empty())

  moving = boil.roster.places.filter(place => place.shift.kettle_id == kettle_id)
  for person in moving.filter_map(place => place.holder) {
    lost = boil.roster.lost_if_put_back(person, kettle_id, delay)
    notices.tell(edit boil, person, :put_back(kettle_id, lost))
  }
}

fn is_about(notice: Notice, kettle_id: Str) -> Bool {
  notice.news is :put_back(id, _) and id == kettle_id
}
