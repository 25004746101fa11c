// One put back, and what it means for each kettle, shift and place. putting_back.stet carries it
// out.
import /share/shift { Shift }
import ./kettle { Kettle }
import ./roster { Place, Roster, can_do_both, clash }

pub type DelayMinutes = Int where it is 15 | 30 | 45 | 60, "Choose 15, 30, 45 or 60 minutes."

// These kettles all start that much later. `leavers` are those who are disabled or deleted, whose
// places there are left open.
pub data Delay { kettle_ids: List<Text>, minutes: DelayMinutes, leavers: List<Text> = [] }

pub fn Delay.length(self) -> Duration { 1m * @minutes }

pub fn Delay.move_kettle(self, kettle: Kettle) -> Kettle {
  if not @kettle_ids.has(kettle.id) { return kettle }
  Kettle { ..kettle, starts: kettle.starts + @length(), ends: kettle.ends + @length() }
}

pub fn Delay.move_shift(self, shift: Shift) -> Shift {
  if not @kettle_ids.has(shift.kettle_id) { return shift }
  Shift { ..shift, starts: shift.starts + @length(), ends: shift.ends + @length() }
}

// Here and below, `roster` is as it was before anything moved.
pub fn Delay.move_place(self, roster: Roster, place: Place) -> Place {
  if not @kettle_ids.has(place.shift.kettle_id) { return place }
  moved = @move_shift(place.shift)
  if place.holder is some(person)
      and (@leavers.has(person) or @is_needed_elsewhere(roster, person, moved)) {
    return Place { shift: moved }
  }

  Place { ..place, shift: moved }
}

// Returns the places at one kettle that a clash costs someone, with the times that they'd have had.
pub fn Delay.lost_places(self, roster: Roster, person: Str, kettle_id: Str) -> List<Shift> {
  claim if @kettle_ids.has(kettle_id) { @lists_every_clash(result, roster, person, kettle_id) }

  lost = roster.places.filter(place => {
    place.holder == person
      and place.shift.kettle_id == kettle_id
      and @is_needed_elsewhere(roster, person, @move_shift(place.shift))
  })

  lost.map(place => @move_shift(place.shift)).sorted_by(shift => shift.starts)
}

// Places that move all do so at once, so only one at a kettle that stays can be in the way.
fn Delay.is_needed_elsewhere(self, roster: Roster, person: Str, moved: Shift) -> Bool {
  roster.places.any(other => {
    other.holder == person
      and not @kettle_ids.has(other.shift.kettle_id)
      and clash(person, other.shift, moved) is not none
  })
}

// A Moment can't go past the end of its range, which is thousands of years off.
pub fn Delay.is_in_range(self, moment: Moment) -> Bool {
  (moment + @length()) - moment == @length()
}

// ## The rule
// Claims are written with these. They share nothing with the code above, so that a slip in one
// shows.

pub spec fn Delay.kettle_after(self, kettle: Kettle) -> Kettle {
  if not @kettle_ids.has(kettle.id) { return kettle }
  Kettle { ..kettle, starts: kettle.starts + 1m * @minutes, ends: kettle.ends + 1m * @minutes }
}

pub spec fn Delay.shift_after(self, shift: Shift) -> Shift {
  if not @kettle_ids.has(shift.kettle_id) { return shift }
  Shift { ..shift, starts: shift.starts + 1m * @minutes, ends: shift.ends + 1m * @minutes }
}

// A place at any other kettle is untouched, and its holder comes along unless they have left or
// would have a clash.
pub spec fn Delay.place_after(self, roster: Roster, place: Place) -> Place {
  shift = @shift_after(place.shift)
  is_left = @kettle_ids.has(place.shift.kettle_id) and place.holder is some(id) and @leavers.has(id)
  if is_left or @makes_clash(roster, place) { Place { shift } } else { Place { ..place, shift } }
}

spec fn Delay.makes_clash(self, roster: Roster, place: Place) -> Bool {
  @kettle_ids.has(place.shift.kettle_id)
    and place.holder is not none
    and any other in roster.places {
      other.holder == place.holder
        and not @kettle_ids.has(other.shift.kettle_id)
        and not can_do_both(other.shift, @shift_after(place.shift))
    }
}

// `lost` has the new time of each of their places at that kettle that would clash, and no other.
pub spec fn Delay.lists_every_clash(
  self,
  lost: [Shift],
  roster: Roster,
  person: Text,
  kettle_id: Text,
) -> Bool {
  opaque

  every shift: Shift {
    lost.has(shift) == any place in roster.places {
      place.holder == person
        and place.shift.kettle_id == kettle_id
        and @makes_clash(roster, place)
        and shift == @shift_after(place.shift)
    }
  }
}
