// Moving the whole of some kettles later, when they can't start on time.
import ./boil { Boil }
import ./delay { Delay, DelayMinutes }
import ./kettle { are_distinct, is_idle }
import ./layout { is_laid_out, keeps_filling_caps }
import ./notices { News, Notice }
import ./refusal { Refusal }
import ./roster { Place, Roster, can_do_both }
import ./swapping { Swap }

// Returns why a kettle can't be put back, or none if it can. `midnight` is when the boil's day
// ends, and `seen_end` is the kettle's end as an organizer's screen had it.
pub fn obstacle(
  boil: Boil,
  kettle_id: Str,
  minutes: DelayMinutes,
  midnight: Moment,
  seen_end: Moment? = none,
) -> Refusal? {
  spec is_as_seen =
    seen_end is none or seen_end == boil.kettles.first_where(it => it.id == kettle_id)?.ends
  claim (result is none) == (is_as_seen and may_put_back(boil, kettle_id, minutes, midnight))

  if boil.shares is not none { return :jars_are_shared }
  found = boil.kettles.first_where(it => it.id == kettle_id) else return :no_such_kettle
  if found.stage is :off(_) { return :kettle_is_off }
  if not is_idle(boil, found) { return :kettle_is_not_idle(:put_back) }

  // This comes after those, since looking again wouldn't help with any of them.
  if seen_end is some(ends) and ends != found.ends { return :hours_have_changed }
  if midnight <= found.starts + 1m * minutes { :start_is_after_the_day } else { none }
}

pub fn put_back(edit boil: Boil, delay: Delay, midnight: Moment) {
  spec was = (old boil).roster
  claim succeeds
    == every id in delay.kettle_ids { may_put_back(old boil, id, delay.minutes, midnight) }
  claim if fails { identical(boil, old boil) }

  // Each starts and ends that much later, and every other kettle and every paddle stays as it was.
  claim if succeeds {
    boil.kettles == (old boil).kettles.map(it => delay.kettle_after(it))
  }

  // Their places move by as much, and only leaving or a clash elsewhere costs anyone theirs.
  claim boil.roster.places.size == was.places.size
  claim if succeeds {
    every i, place in was.places { boil.roster.places[i] == delay.place_after(was, place) }
  }

  claim if succeeds { has_told_holders(was, boil.notices, delay) }
  claim every notice in boil.notices {
    fails
      or is_due(notice, was, delay)
      or any earlier in (old boil).notices { is_same_news(notice, earlier, delay) }
  }

  claim if succeeds {
    every swap: Swap {
      is_moved =
        delay.kettle_ids.has(swap.offered.kettle_id) or delay.kettle_ids.has(swap.wanted.kettle_id)
      boil.swaps.has(swap) == ((old boil).swaps.has(swap) and not is_moved)
    }
  }

  // The harm: changing anyone's time, or a place at a kettle that hasn't moved.
  claim identical(boil, Boil {
    ..old boil,
    kettles: boil.kettles,
    roster: boil.roster,
    swaps: boil.swaps,
    notices: boil.notices,
  })

  claim every i, place in was.places {
    delay.kettle_ids.has(place.shift.kettle_id) or boil.roster.places[i] == place
  }

  // The harm: a kettle that counts on someone who can't sign in.
  claim every place in boil.roster.places {
    if succeeds and delay.kettle_ids.has(place.shift.kettle_id) and place.holder is some(person) {
      not delay.leavers.has(person) and any earlier in was.places { earlier.holder == person }
    }
  }

  // The harm: costing someone a place that would fit where everything ends up.
  claim every i, place in was.places {
    if place.holder is some(person) and not delay.leavers.has(person) {
      boil.roster.places[i].holder == person or any other in boil.roster.places {
        other.holder == person
          and not delay.kettle_ids.has(other.shift.kettle_id)
          and not can_do_both(other.shift, boil.roster.places[i].shift)
      }
    }
  }

  // The harm: costing anyone unread news. Only that of an earlier put back may be replaced.
  claim every earlier in (old boil).notices {
    fails
      or earlier.news is :put_back(_, _)
      or any notice in boil.notices { is_same_news(notice, earlier, delay) }
  }

  // The rest is for the proofs of `State.rules`.
  claim if are_distinct((old boil).kettles) { are_distinct(boil.kettles) }
  claim if succeeds and are_distinct((old boil).kettles) {
    every it in (old boil).kettles { not delay.kettle_ids.has(it.id) or is_idle(old boil, it) }
  }

  claim if are_distinct((old boil).kettles) {
    every earlier in (old boil).kettles {
      every it in boil.kettles {
        it.id != earlier.id or it == earlier or delay.kettle_ids.has(it.id)
      }
    }
  }

  claim if is_laid_out(old boil) { is_laid_out(boil) }
  claim keeps_filling_caps(was.shifts(), boil.roster.shifts())

  for id in delay.kettle_ids {
    if obstacle(boil, id, delay.minutes, midnight) is some(refusal) { fail refusal }
  }

  before = copy boil.roster
  boil.kettles = boil.kettles.map(it => delay.move_kettle(it))

  // allow(slow-guard): It's one pass over the places, which moving them takes anyway.
  boil.roster.put_back(delay)
  notices.follow_places(edit boil, shift => delay.move_shift(shift))
  tell_holders(edit boil, before, delay)

  // A request names its places by their times, which may now be those of two other places.
  boil.swaps.retain(it => {
    not delay.kettle_ids.has(it.offered.kettle_id) and not delay.kettle_ids.has(it.wanted.kettle_id)
  })

  proof layout.put_back(old boil, boil, delay)
}

// The rule for putting a kettle back, which has its own version of `is_idle`.
spec fn may_put_back(boil: Boil, kettle_id: Text, minutes: DelayMinutes, midnight: Moment) -> Bool {
  found = boil.kettles.first_where(it => it.id == kettle_id) else return false
  boil.shares is none
    and found.stage is :waiting
    and not (any stint in boil.stints { stint.kettle_id == kettle_id })
    and found.starts + 1m * minutes < midnight
}

// For each delayed kettle, everyone who had a place there has a notice.
spec fn has_told_holders(before: Roster, after: [Notice], delay: Delay) -> Bool {
  opaque

  every place in before.places {
    if delay.kettle_ids.has(place.shift.kettle_id) and place.holder is not none {
      any notice in after { tells_of(notice, place, before, delay) }
    }
  }
}

spec fn is_due(notice: Notice, before: Roster, delay: Delay) -> Bool {
  any place in before.places {
    delay.kettle_ids.has(place.shift.kettle_id) and tells_of(notice, place, before, delay)
  }
}

// It's for this place's holder, and names just the places that they've lost at its kettle. Someone
// who has left is told only that the place was released.
spec fn tells_of(notice: Notice, place: Place, before: Roster, delay: Delay) -> Bool {
  if place.holder != notice.person { return false }
  if delay.leavers.has(notice.person) {
    return notice.news == :released(delay.shift_after(place.shift))
  }

  notice.news is :put_back(id, lost)
    and id == place.shift.kettle_id
    and delay.lists_every_clash(lost, before, notice.person, id)
}

// It tells the same person the same thing, with the time that each place now has.
spec fn is_same_news(notice: Notice, earlier: Notice, delay: Delay) -> Bool {
  notice.person == earlier.person
    and notice.news == earlier.news.with_times(shift => delay.shift_after(shift))
}

// `before` has the places as they were before they moved.
fn tell_holders(edit boil: Boil, before: Roster, delay: Delay) {
  claim has_told_holders(before, boil.notices, delay)
  claim every it in boil.notices { (old boil).notices.has(it) or is_due(it, before, delay) }

  claim every it in (old boil).notices { it.news is :put_back(_, _) or boil.notices.has(it) }
  claim identical(boil, Boil { ..old boil, notices: boil.notices })

  // This news replaces any from last time, unless that still has a lost place to tell of.
  boil.notices =
    boil.notices.filter(it => not is_about(it, delay) or not it.still_lost(boil).is_empty())

  for done, place in before.places {
    invariant every i, earlier in before.places {
      if i < done and delay.kettle_ids.has(earlier.shift.kettle_id) and earlier.holder is not none {
        any it in boil.notices { tells_of(it, earlier, before, delay) }
      }
    }

    invariant every it in boil.notices { (old boil).notices.has(it) or is_due(it, before, delay) }

    kettle_id = place.shift.kettle_id
    if not delay.kettle_ids.has(kettle_id) { continue }
    person = place.holder else continue
    news: News = if delay.leavers.has(person) {
      :released(delay.move_shift(place.shift))
    } else {
      :put_back(kettle_id, delay.lost_places(before, person, kettle_id))
    }

    notices.tell(edit boil, person, news)
  }
}

fn is_about(notice: Notice, delay: Delay) -> Bool {
  notice.news is :put_back(id, _) and delay.kettle_ids.has(id)
}
