// Why each change that adds, moves or drops places leaves the boil laid out. Most are to one
// kettle, and rest on `one_kettle_changed`. A put back and a share-out can be to several.
part of layout

// Every other kettle has the places that it had.
spec fn touches_only(kettle_id: Text, before: [Shift], after: [Shift]) -> Bool {
  opaque

  (every shift in before { shift.kettle_id == kettle_id or after.has(shift) })
    and (every shift in after { shift.kettle_id == kettle_id or before.has(shift) })
    and (every post: Post {
      post.kettle_id == kettle_id or post.room_in(after) == post.room_in(before)
    })
    and every other: Text {
      other == kettle_id or filling_cap(after, other) == filling_cap(before, other)
    }
}

// It's enough that the kettle which was added, changed or removed fits afterwards.
proof fn one_kettle_changed(before: Boil, after: Boil, kettle_id: Text) {
  spec (was, shifts) = (before.roster.shifts(), after.roster.shifts())
  claim if is_laid_out(before)
      and are_distinct(after.kettles)
      and touches_only(kettle_id, was, shifts)
      and (every kettle in before.kettles { kettle.id == kettle_id or after.kettles.has(kettle) })
      and (every kettle in after.kettles {
        if kettle.id == kettle_id { fits(kettle, shifts) } else { before.kettles.has(kettle) }
      })
      and (after.kettles.any(it => it.id == kettle_id)
        or shifts.all(it => it.kettle_id != kettle_id)) {
    is_laid_out(after)
  }

  prove every kettle in before.kettles {
    if touches_only(kettle_id, was, shifts) and kettle.id != kettle_id and fits(kettle, was) {
      fits(kettle, shifts)
    }
  } by {
    other_still_fits(kettle, kettle_id, was, shifts)
  }
}

proof fn other_still_fits(kettle: Kettle, changed: Text, before: [Shift], after: [Shift]) {
  require touches_only(changed, before, after) and kettle.id != changed and fits(kettle, before)
  claim fits(kettle, after)
}

proof fn both_touch_only(kettle_id: Text, first: [Shift], second: [Shift], third: [Shift]) {
  claim if touches_only(kettle_id, first, second) and touches_only(kettle_id, second, third) {
    touches_only(kettle_id, first, third)
  }
}

proof fn appended(kettle_id: Text, before: [Shift], added: [Shift]) {
  require every shift in added { shift.kettle_id == kettle_id }
  claim touches_only(kettle_id, before, before + added)
}

// ## Moving the filling

pub spec fn has_slid(before: [Shift], after: [Shift], kettle_id: Text, starts: Moment) -> Bool {
  touches_only(kettle_id, before, after)
    and keeps_filling_caps(before, after)
    and (every post: Post {
      post.job is :filling or post.room_in(after) == post.room_in(before)
    })
    and if has_one_filling(before, kettle_id) {
      has_one_filling(after, kettle_id) and fills_from(after, kettle_id, starts)
    }
}

pub proof fn filling_moved(before: [Shift], after: [Shift], was: Shift, moved: Shift) {
  require before.has(was) and is_filling(was, moved.kettle_id) and moved.job is :filling
  require after == before.map(shift => if shift == was { moved } else { shift })
  claim has_slid(before, after, moved.kettle_id, moved.starts)
}

// ## Opening shifts

proof fn opened(kettle: Kettle, before: Roster, after: Roster, since: Moment) {
  require kettle.has_opened(before, after, since)
  require every i, place in before.places { after.places[i] == place }

  spec (was, shifts) = (before.shifts(), after.shifts())
  claim touches_only(kettle.id, was, shifts) and keeps_filling_caps(was, shifts)
  claim every shift in shifts { shift.job is not :filling or was.has(shift) }

  spec added = shifts[was.size..]
  prove shifts == was + added
  prove every shift in added { shift.kettle_id == kettle.id and shift.job is not :filling }
  appended(kettle.id, was, added)
}

pub proof fn extended(before: Boil, after: Boil, at: Int, moved: Roster) {
  require 0 <= at < before.kettles.size and after.kettles.size == before.kettles.size

  spec (was, kettle) = (before.kettles[at], after.kettles[at])

  require kettle == Kettle { ..was, ends: kettle.ends } and was.ends <= kettle.ends
  require every i, other in before.kettles { i == at or after.kettles[i] == other }
  require has_slid(before.roster.shifts(), moved.shifts(), kettle.id, kettle.ends)
  require kettle.has_opened(moved, after.roster, was.ends)
  require every i, place in moved.places { after.roster.places[i] == place }

  claim if is_laid_out(before) { is_laid_out(after) }
  claim keeps_filling_caps(before.roster.shifts(), after.roster.shifts())

  opened(kettle, moved, after.roster, was.ends)
  both_touch_only(kettle.id, before.roster.shifts(), moved.shifts(), after.roster.shifts())
  if is_laid_out(before) {
    prove fits(was, before.roster.shifts())
    prove has_room(after.roster.shifts(), kettle.id, kettle.starts, kettle.ends, kettle.fire_cap)
    prove fits(kettle, after.roster.shifts())
    prove are_distinct(after.kettles)
    one_kettle_changed(before, after, kettle.id)
  }
}

pub proof fn added(
  before: Boil,
  after: Boil,
  kettle: Kettle,
  with_turns: Roster,
  filling: Shift,
  cap: Cap,
) {
  require after.kettles == before.kettles + [kettle] and kettle.stage is :waiting
  require kettle.starts <= kettle.ends and every other in before.kettles { other.id != kettle.id }
  require kettle.has_opened(before.roster, with_turns, kettle.starts)
  require every i, place in before.roster.places { with_turns.places[i] == place }
  require is_filling(filling, kettle.id) and filling.starts == kettle.ends
  require after.roster.has_added(with_turns, filling, cap)

  spec (was, shifts) = (before.roster.shifts(), after.roster.shifts())
  claim if is_laid_out(before) { is_laid_out(after) and filling_cap(shifts, kettle.id) == cap }
  claim every other: Text {
    other == kettle.id or filling_cap(shifts, other) == filling_cap(was, other)
  }

  opened(kettle, before.roster, with_turns, kettle.starts)
  spec crew = shifts[with_turns.places.size..]
  prove crew.size == cap and every shift in crew { shift == filling }
  prove shifts == with_turns.shifts() + crew
  appended(kettle.id, with_turns.shifts(), crew)
  both_touch_only(kettle.id, was, with_turns.shifts(), shifts)
  if is_laid_out(before) {
    prove every shift in was { shift.kettle_id != kettle.id }
    prove every post: Post {
      if post.kettle_id == kettle.id { post.room_in(was) == 0 }
    }

    prove every post: Post {
      if post.job is not :filling { post.room_in(shifts) == with_turns.room_at(post) }
    }

    prove has_room(shifts, kettle.id, kettle.starts, kettle.ends, kettle.fire_cap)
    prove every shift in shifts {
      if is_filling(shift, kettle.id) { shift == filling }
    }

    prove fits(kettle, shifts)
    prove are_distinct(after.kettles)
    prove filling_cap(was, kettle.id) == 0
    one_kettle_changed(before, after, kettle.id)
  }
}

// ## Putting kettles back

proof fn room_once_delayed(shifts: [Shift], delay: Delay, post: Post, earlier: Post) {
  require earlier == Post { ..post, at: post.at - delay.length() }
    and delay.kettle_ids.has(post.kettle_id)
  require every shift in shifts { shift.starts < shift.ends and delay.is_in_range(shift.ends) }
  claim post.room_in(shifts.map(shift => delay.shift_after(shift)))
    == if post.at - earlier.at == delay.length() { earlier.room_in(shifts) } else { 0 }
}

proof fn fits_once_delayed(was: Kettle, earlier: [Shift], delay: Delay) {
  require fits(was, earlier)
  require every shift in earlier { shift.starts < shift.ends and delay.is_in_range(shift.ends) }

  spec kettle = delay.kettle_after(was)
  spec shifts = earlier.map(shift => delay.shift_after(shift))
  claim fits(kettle, shifts)

  if delay.kettle_ids.has(was.id) {
    prove was.starts == was.ends or delay.is_in_range(was.ends) by {
      prove was.starts == was.ends
        or Post { kettle_id: was.id, job: :stirring, at: was.ends - 1us }.room_in(earlier) == 1
    }

    prove every post: Post {
      before_it = Post { ..post, at: post.at - delay.length() }
      if post.kettle_id == was.id {
        post.room_in(shifts)
          == if post.at - before_it.at == delay.length() { before_it.room_in(earlier) } else { 0 }
      }
    } by {
      room_once_delayed(earlier, delay, post, Post { ..post, at: post.at - delay.length() })
    }
  } else {
    prove every post: Post {
      post.kettle_id != was.id or post.room_in(shifts) == post.room_in(earlier)
    }
  }

  prove has_room(shifts, kettle.id, kettle.starts, kettle.ends, kettle.fire_cap)
}

pub proof fn put_back(before: Boil, after: Boil, delay: Delay) {
  spec (earlier, shifts) = (before.roster.shifts(), after.roster.shifts())

  require after.kettles == before.kettles.map(it => delay.kettle_after(it))
  require shifts == earlier.map(shift => delay.shift_after(shift))
  require every shift in earlier { shift.starts < shift.ends and delay.is_in_range(shift.ends) }

  claim if is_laid_out(before) { is_laid_out(after) }
  claim keeps_filling_caps(earlier, shifts)

  if is_laid_out(before) {
    prove every was in before.kettles { fits(delay.kettle_after(was), shifts) } by {
      fits_once_delayed(was, earlier, delay)
    }

    prove are_distinct(after.kettles)
  }
}

// ## Dropping shifts

pub proof fn removed(before: Boil, after: Boil, at: Int) {
  require 0 <= at < before.kettles.size
    and after.kettles == before.kettles[..at] + before.kettles[at + 1..]

  spec (kettle_id, was, shifts) =
    (before.kettles[at].id, before.roster.shifts(), after.roster.shifts())

  require shifts == was.filter(shift => shift.kettle_id != kettle_id)

  claim if is_laid_out(before) { is_laid_out(after) }
  claim every other: Text {
    other == kettle_id or filling_cap(shifts, other) == filling_cap(was, other)
  }

  prove touches_only(kettle_id, was, shifts)
  if is_laid_out(before) {
    prove are_distinct(after.kettles)
    prove every kettle in after.kettles { kettle.id != kettle_id and before.kettles.has(kettle) }
    prove every kettle in before.kettles { kettle.id == kettle_id or after.kettles.has(kettle) }
    one_kettle_changed(before, after, kettle_id)
  }
}

pub spec fn closed_at(shifts: [Shift], kettle_id: Text, off: Moment) -> [Shift] {
  shifts
    .filter(
      shift => not (shift.kettle_id == kettle_id
        and shift.job is not :filling
        and off <= shift.starts)
    )
    .map(shift => cut_at(shift, kettle_id, off))
}

pub spec fn cut_at(shift: Shift, kettle_id: Text, off: Moment) -> Shift {
  if shift.kettle_id == kettle_id and shift.job is not :filling and off < shift.ends {
    Shift { ..shift, ends: off }
  } else {
    shift
  }
}

proof fn room_once_closed(shifts: [Shift], kettle_id: Text, off: Moment, post: Post) {
  spec is_gone = post.kettle_id == kettle_id and post.job is not :filling and off <= post.at
  claim post.room_in(closed_at(shifts, kettle_id, off))
    == if is_gone { 0 } else { post.room_in(shifts) }

  if shifts.size > 0 {
    room_once_closed(shifts[..shifts.size - 1], kettle_id, off, post)
  }
}

proof fn closed(before: [Shift], kettle_id: Text, off: Moment) {
  spec after = closed_at(before, kettle_id, off)
  claim touches_only(kettle_id, before, after) and keeps_filling_caps(before, after)
  claim every shift in after { shift.job is not :filling or before.has(shift) }
  claim every post: Post {
    if post.kettle_id == kettle_id and post.job is not :filling {
      post.room_in(after) == if off <= post.at { 0 } else { post.room_in(before) }
    }
  }

  prove every post: Post {
    is_gone = post.kettle_id == kettle_id and post.job is not :filling and off <= post.at
    post.room_in(after) == if is_gone { 0 } else { post.room_in(before) }
  } by {
    room_once_closed(before, kettle_id, off, post)
  }
}

pub proof fn taken_off(before: Boil, after: Boil, at: Int, off: Moment, cut: [Shift]) {
  require 0 <= at < before.kettles.size and after.kettles.size == before.kettles.size

  spec (was, kettle, shifts) = (before.kettles[at], after.kettles[at], after.roster.shifts())

  require kettle == Kettle { ..was, ends: max(was.starts, min(off, was.ends)), stage: :off(off) }
  require every i, other in before.kettles { i == at or after.kettles[i] == other }
  require cut == closed_at(before.roster.shifts(), kettle.id, off)
  require shifts == cut or has_slid(cut, shifts, kettle.id, off)

  claim if is_laid_out(before) { is_laid_out(after) }
  claim keeps_filling_caps(before.roster.shifts(), shifts)

  closed(before.roster.shifts(), kettle.id, off)
  both_touch_only(kettle.id, before.roster.shifts(), cut, shifts)
  if is_laid_out(before) {
    prove fits(was, before.roster.shifts())
    prove has_one_filling(cut, kettle.id)
    prove has_room(shifts, kettle.id, kettle.starts, kettle.ends, kettle.fire_cap)
    prove fits(kettle, shifts)
    prove are_distinct(after.kettles)
    one_kettle_changed(before, after, kettle.id)
  }
}

// ## Ending the fillings

spec fn fillings_ended_at(shifts: [Shift], ends: Moment) -> [Shift] {
  shifts
    .filter(shift => not (shift.job is :filling and ends <= shift.starts))
    .map(shift => if shift.job is :filling and ends < shift.ends {
      Shift { ..shift, ends }
    } else {
      shift
    })
}

// No filling goes on past then, and each that had begun has all of its places.
pub spec fn has_ended_fillings(before: [Shift], after: [Shift], ends: Moment) -> Bool {
  (every shift in after { shift.job is not :filling or shift.ends <= ends })
    and every kettle_id: Text {
      filling_cap(after, kettle_id) == begun_filling_cap(before, kettle_id, ends)
    }
}

pub proof fn shared_out(before: Boil, after: Boil, now: Moment) {
  spec (was, shifts) = (before.roster.shifts(), after.roster.shifts())

  require after.kettles == before.kettles and shifts == fillings_ended_at(was, now)

  claim if is_laid_out(before) { is_laid_out(after) }
  claim has_ended_fillings(was, shifts, now)

  prove every post: Post {
    post.job is :filling or post.room_in(shifts) == post.room_in(was)
  }
}
