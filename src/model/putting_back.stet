// Moving the whole of a kettle later, when it can't start on time.
import ./boil { Boil }
import ./kettle { Kettle, are_distinct, can_remove }
import ./layout { is_laid_out, keeps_filling_caps }
import ./notices { News, Notice }
import ./refusal { Refusal }
import ./roster { Roster, delayed, later }
import ./swapping { Swap }

pub type DelayMinutes = Int where it is 15 | 30 | 45 | 60, "Choose 15, 30, 45 or 60 minutes."

// `midnight` is when the boil's day ends, and `leavers` are those who are disabled or deleted.
pub fn put_back(
  edit boil: Boil,
  kettle_id: Str,
  minutes: DelayMinutes,
  midnight: Moment,
  leavers: [Text],
) {
  spec found = (old boil).kettles.find_where(it => it.id == kettle_id)
  spec by = 1m * minutes
  claim succeeds
    == (found is some(i) and may_put_back(old boil, (old boil).kettles[i], by, midnight))
  claim if fails { identical(boil, old boil) }

  // It starts and ends that much later, and every other kettle and every paddle stays as it was.
  claim boil.kettles.size == (old boil).kettles.size
  claim every i, was in (old boil).kettles {
    moved = Kettle { ..was, starts: was.starts + by, ends: was.ends + by }
    boil.kettles[i] == if succeeds and found == i { moved } else { was }
  }

  // Its places move by as much, and only leaving or a clash at another kettle costs anyone theirs.
  claim boil.roster.places.size == (old boil).roster.places.size
  claim if succeeds {
    every i, place in (old boil).roster.places {
      boil.roster.places[i] == (old boil).roster.after_delay(place, kettle_id, by, leavers)
    }
  }

  claim if succeeds {
    has_told_holders((old boil).roster, boil.notices, kettle_id, by, leavers)
  }

  claim every notice in boil.notices {
    fails
      or is_due(notice, (old boil).roster, kettle_id, by, leavers)
      or any earlier in (old boil).notices { is_same_news(notice, earlier, kettle_id, by) }
  }

  // The harm: costing anyone unread news. Only that of an earlier put back may be replaced.
  claim every earlier in (old boil).notices {
    fails
      or is_about(earlier, kettle_id)
      or any notice in boil.notices { is_same_news(notice, earlier, kettle_id, by) }
  }

  claim if succeeds {
    every swap: Swap {
      is_elsewhere = swap.offered.kettle_id != kettle_id and swap.wanted.kettle_id != kettle_id
      boil.swaps.has(swap) == ((old boil).swaps.has(swap) and is_elsewhere)
    }
  }

  // The harm: changing anyone's time, or a place at a kettle that hasn't moved.
  claim identical(boil, Boil {
    ..old boil,
    kettles: boil.kettles,
    roster: boil.roster,
    swaps: boil.swaps,
    notices: boil.notices,
  })

  claim every i, place in (old boil).roster.places {
    place.shift.kettle_id == kettle_id or boil.roster.places[i] == place
  }

  // The harm: a kettle that counts on someone who can't sign in.
  claim every place in boil.roster.places {
    if succeeds and place.shift.kettle_id == kettle_id and place.holder is some(person) {
      not leavers.has(person)
    }
  }

  // The rest is for the proofs of `State.rules`.
  claim if are_distinct((old boil).kettles) { are_distinct(boil.kettles) }
  claim if is_laid_out(old boil) { is_laid_out(boil) }
  claim keeps_filling_caps((old boil).roster.shifts(), boil.roster.shifts())

  at = kettle.position(boil, kettle_id)
  (was, delay) = (copy boil.kettles[at], 1m * minutes)
  if was.stage is :off(_) { fail Refusal.kettle_is_off }
  if not can_remove(boil, was) { fail Refusal.kettle_is_under_way }
  if midnight <= was.starts + delay { fail Refusal.start_is_after_the_day }

  earlier = copy boil.roster
  boil.kettles[at] = Kettle { ..was, starts: was.starts + delay, ends: was.ends + delay }

  // allow(slow-guard): It's one pass over the places, which moving them takes anyway.
  boil.roster.put_back(kettle_id, delay, leavers)
  notices.follow_places(edit boil, shift => if shift.kettle_id == kettle_id {
    later(shift, delay)
  } else {
    shift
  })

  tell_holders(edit boil, earlier, kettle_id, delay, leavers)

  // A request names its places by their times, which may now be those of two other places.
  boil.swaps.retain(it => it.offered.kettle_id != kettle_id and it.wanted.kettle_id != kettle_id)
  proof layout.put_back(old boil, boil, at, delay)
}

// The rule for putting a kettle back, which has its own version of `can_remove`.
spec fn may_put_back(boil: Boil, kettle: Kettle, delay: Duration, midnight: Moment) -> Bool {
  kettle.stage is :waiting
    and not (any stint in boil.stints { stint.kettle_id == kettle.id })
    and kettle.starts + delay < midnight
}

// Each of those who had a place there has a notice, which names just the places that they've lost.
// Someone who has left is told only that their places were released.
spec fn has_told_holders(
  before: Roster,
  after: [Notice],
  kettle_id: Text,
  delay: Duration,
  leavers: [Text],
) -> Bool {
  opaque

  every place in before.places {
    if place.shift.kettle_id == kettle_id and place.holder is some(person) {
      any notice in after {
        notice.person == person and is_due(notice, before, kettle_id, delay, leavers)
      }
    }
  }
}

spec fn is_due(
  notice: Notice,
  roster: Roster,
  kettle_id: Text,
  delay: Duration,
  leavers: [Text],
) -> Bool {
  if leavers.has(notice.person) {
    return any place in roster.places {
      place.holder == notice.person
        and place.shift.kettle_id == kettle_id
        and notice.news == :released(delayed(place.shift, kettle_id, delay))
    }
  }

  :put_back(id, lost) = notice.news else return false
  id == kettle_id
    and (any place in roster.places {
      place.holder == notice.person and place.shift.kettle_id == kettle_id
    })
    and roster.loses_to_delay(notice.person, lost, kettle_id, delay)
}

// It tells the same person the same thing, with the time that each place now has.
spec fn is_same_news(notice: Notice, earlier: Notice, kettle_id: Text, delay: Duration) -> Bool {
  notice.person == earlier.person
    and notice.news == earlier.news.with_times(shift => delayed(shift, kettle_id, delay))
}

// `before` has the places as they were before they moved.
fn tell_holders(edit boil: Boil, before: Roster, kettle_id: Str, delay: Duration, leavers: [Text]) {
  claim has_told_holders(before, boil.notices, kettle_id, delay, leavers)
  claim every it in boil.notices {
    (old boil).notices.has(it) or is_due(it, before, kettle_id, delay, leavers)
  }

  claim every it in (old boil).notices { is_about(it, kettle_id) or boil.notices.has(it) }
  claim identical(boil, Boil { ..old boil, notices: boil.notices })

  // This news replaces any from last time, unless that still has a lost place to tell of.
  boil.notices =
    boil.notices.filter(it => not is_about(it, kettle_id) or not it.still_lost(boil).is_empty())

  for done, place in before.places {
    invariant every i, earlier in before.places {
      if i < done and earlier.shift.kettle_id == kettle_id and earlier.holder is not none {
        any it in boil.notices {
          it.person == earlier.holder and is_due(it, before, kettle_id, delay, leavers)
        }
      }
    }

    invariant every it in boil.notices {
      (old boil).notices.has(it) or is_due(it, before, kettle_id, delay, leavers)
    }

    if place.shift.kettle_id != kettle_id { continue }
    person = place.holder else continue
    news: News = if leavers.has(person) {
      :released(later(place.shift, delay))
    } else {
      :put_back(kettle_id, before.lost_if_put_back(person, kettle_id, delay))
    }

    notices.tell(edit boil, person, news)
  }
}

fn is_about(notice: Notice, kettle_id: Str) -> Bool {
  notice.news is :put_back(id, _) and id == kettle_id
}
