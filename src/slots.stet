// Shifts as one person is shown them.
import server/backend { User }
import ../share/shift { Shift }
import ./access
import ./model/attendance
import ./model/boil { Boil }
import ./model/booking
import ./model/paddle
import ./model/roster { Place }
import ./model/swapping
import ./wording { Words }

pub type When = later | now | over

pub data Holder {
  key id: Text,
  name: Text,
  is_me: Bool,
  has_arrived: Bool,
  may_start: Bool,
  may_say_on_time: Bool,  // That can still be refused, and she's then told why.
  may_give_up: Bool,
  may_swap: Bool,
}

pub data Slot {
  key shift: Shift,
  kettle: Text,
  time: Text,
  when: When,
  holders: List<Holder>,
  open_places: Int,
  obstacle: Text?,  // Why the reader can't take a place, or none if they can.
}

// Returns every shift of the boil, earliest first.
pub fn all(boil: Boil, words: Words, user: User, now: Moment) -> List<Slot> {
  var by_shift = Map<Shift, List<Place>>()
  for place in boil.roster.places { by_shift.get_or_insert(place.shift, []).push(place) }

  slots = by_shift.map((shift, places) => Slot {
    shift,
    kettle: words.kettle(shift.kettle_id),
    time: words.span(shift.starts, shift.ends),
    when: when(boil, shift, now),
    holders: places.filter_map(place => holder(boil, words, user, place, now)),
    open_places: places.count(place => place.holder is none),
    obstacle: booking.obstacle(boil, user.id, shift, now).map(refusal => words.refusal(refusal)),
  })

  slots.sorted_by(slot => slot.shift.starts)
}

fn when(boil: Boil, shift: Shift, now: Moment) -> When {
  if shift.ends <= now or paddle.has_passed(boil, shift) { return :over }
  if shift.starts <= now { :now } else { :later }
}

fn holder(boil: Boil, words: Words, user: User, place: Place, now: Moment) -> Holder? {
  id = try place.holder
  is_open = boil.shares is none
  may_act = is_open and access.acts_for(user, id)
  may_start = may_act and can_start(boil, id, place.shift, now)
  has_turn_begun = place.shift.job is :stirring and place.shift.starts < now
  Holder {
    id,
    name: words.name(id),
    is_me: id == user.id,
    has_arrived: place.has_arrived,
    may_start,
    may_say_on_time: may_start and access.is_organizer(user) and has_turn_begun,
    may_swap: is_open
      and not boil.guests.has(id)
      and swapping.is_swappable(boil.roster, id, place.shift, now),
    may_give_up: may_act and booking.can_give_up(place, now),
  }
}

fn can_start(boil: Boil, person: Str, shift: Shift, now: Moment) -> Bool {
  if shift.job is :stirring { return paddle.obstacle(boil, person, shift, now) is none }
  attendance.obstacle(boil, person, shift, now) is none
}
