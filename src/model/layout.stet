// How a boil's places have to fit its kettles. state.stet proves that every change keeps this so.
// Here a list of shifts has an item for each place, as `Roster.shifts` does.
part proofs/layout

import /share/shift { Shift }
import ./boil { Boil }
import ./delay { Delay }
import ./gaps
import ./kettle { Cap, Kettle, are_distinct }
import ./roster { Post, Roster }

pub spec fn is_laid_out(boil: Boil) -> Bool {
  shifts = boil.roster.shifts()
  are_distinct(boil.kettles)
    and (every shift in shifts {
      any kettle in boil.kettles { kettle.id == shift.kettle_id }
    })
    and every kettle in boil.kettles { fits(kettle, shifts) }
}

pub spec fn fits(kettle: Kettle, shifts: [Shift]) -> Bool {
  kettle.starts <= kettle.ends
    and has_room(shifts, kettle.id, kettle.starts, kettle.ends, kettle.fire_cap)
    and has_one_filling(shifts, kettle.id)
    and (kettle.stage is :off(_) or fills_from(shifts, kettle.id, kettle.ends))
}

// From its start to its end, a kettle always has room for exactly one stirrer, and for its cap at
// the fire. At any other time it has none.
pub spec fn has_room(
  shifts: [Shift],
  kettle_id: Text,
  starts: Moment,
  ends: Moment,
  fire_cap: Int,
) -> Bool {
  opaque

  every post: Post {
    if post.kettle_id == kettle_id and post.job is not :filling {
      cap = if post.job is :stirring { 1 } else { fire_cap }
      post.room_in(shifts) == if starts <= post.at < ends { cap } else { 0 }
    }
  }
}

pub spec fn has_one_filling(shifts: [Shift], kettle_id: Text) -> Bool {
  opaque

  every a in shifts {
    every b in shifts {
      if is_filling(a, kettle_id) and is_filling(b, kettle_id) { a == b }
    }
  }
}

pub spec fn fills_from(shifts: [Shift], kettle_id: Text, starts: Moment) -> Bool {
  opaque

  every shift in shifts {
    if is_filling(shift, kettle_id) { shift.starts == starts }
  }
}

pub spec fn is_filling(shift: Shift, kettle_id: Text) -> Bool {
  shift.kettle_id == kettle_id and shift.job is :filling
}

pub spec fn filling_cap(shifts: [Shift], kettle_id: Text) -> Int {
  shifts.count(shift => is_filling(shift, kettle_id))
}

pub spec fn begun_filling_cap(shifts: [Shift], kettle_id: Text, now: Moment) -> Int {
  shifts.count(shift => is_filling(shift, kettle_id) and shift.starts < now)
}

pub spec fn keeps_filling_caps(before: [Shift], after: [Shift]) -> Bool {
  every kettle_id: Text {
    filling_cap(after, kettle_id) == filling_cap(before, kettle_id)
  }
}

// The harm that the layout rules out: more people on a turn or at a fire than it's meant for.
pub proof fn nothing_is_overbooked(boil: Boil, kettle: Kettle, shift: Shift) {
  require is_laid_out(boil) and boil.kettles.has(kettle) and shift.kettle_id == kettle.id

  spec places = boil.roster.places.count(place => place.shift == shift)
  claim if shift.job is :stirring { places <= 1 }
  claim if shift.job is :fire { places <= kettle.fire_cap }
  claim if shift.job is :filling { places <= filling_cap(boil.roster.shifts(), kettle.id) }

  prove places
    <= boil.roster.room_at(Post { kettle_id: kettle.id, job: shift.job, at: shift.starts })
}

// The other harm: a kettle that has no gap to show, though at some moment nobody is down to stir.
pub proof fn no_gap_means_covered(boil: Boil, kettle: Kettle, now: Moment, at: Moment) {
  require is_laid_out(boil) and boil.kettles.has(kettle) and kettle.starts <= at < kettle.ends

  spec post = Post { kettle_id: kettle.id, job: :stirring, at }
  claim any place in boil.roster.places { post.is_in(place.shift) }
  claim if now <= at and gaps.next(boil.roster.places, kettle.id, now) returns none {
    any place in boil.roster.places { post.is_in(place.shift) and place.holder is not none }
  }

  prove boil.roster.room_at(post) == 1
}
