// Two people trading places. One asks, and nothing moves until the other accepts.
import /share/shift { Shift }
import ./boil { Boil }
import ./booking
import ./notices
import ./refusal { Refusal }
import ./roster { Place, Roster, can_do_both }

// The asker holds `offered`, and would like the partner's place on `wanted`.
pub data Swap { asker: Text, offered: Shift, partner: Text, wanted: Shift }

// A place can be swapped until its shift begins, or its holder starts on it early.
pub fn is_swappable(roster: Roster, person: Str, shift: Shift, now: Moment) -> Bool {
  now < shift.starts and roster.place_of(person, shift)?.has_arrived == false
}

pub fn Swap.is_possible(self, roster: Roster, now: Moment) -> Bool {
  is_swappable(roster, @asker, @offered, now) and is_swappable(roster, @partner, @wanted, now)
}

// A swap that couldn't be made is refused now, so that the partner isn't bothered with it. Each
// place can be on offer to one person at a time.
pub fn ask(edit boil: Boil, swap: Swap, now: Moment) {
  claim identical(boil.roster, old boil.roster)
  claim if succeeds { boil.swaps == (old boil).swaps + [swap] } else { identical(boil, old boil) }

  if boil.guests.has(swap.partner) { fail Refusal.guest_cannot_swap(swap.partner) }
  _ = swapped_roster(boil, swap, now)
  if boil.swaps.any(it => it.asker == swap.asker and it.offered == swap.offered) {
    fail Refusal.already_offered
  }

  boil.swaps.push(swap)
}

pub fn accept(edit boil: Boil, swap: Swap, now: Moment) {
  claim if succeeds {
    (old boil).swaps.has(swap)
      and boil.roster.holds(swap.asker, swap.wanted)
      and boil.roster.holds(swap.partner, swap.offered)
  } else {
    identical(boil, old boil)
  }

  // Each lets go of the place that they traded, and nobody gains or loses any other.
  claim if succeeds { is_traded((old boil).roster, boil.roster, swap) }

  // A swap that was asked for goes through exactly if it's still fair to both.
  claim succeeds == ((old boil).swaps.has(swap) and is_fair(old boil, swap, now))

  // Nobody else loses a place by it.
  claim every i, place in (old boil).roster.places {
    if place.holder is some(person) and person != swap.asker and person != swap.partner {
      boil.roster.places.get(i) == place
    }
  }

  // No paddle or other shift is touched, and no request is added.
  claim identical(boil.kettles, (old boil).kettles)
  claim boil.roster.shifts() == (old boil).roster.shifts()
  claim every i, was in (old boil).roster.places {
    boil.roster.places.get(i) is some(place)
      and (place == was or (swap.is_about(was) and swap.is_about(place)))
  }

  claim every other in boil.swaps { (old boil).swaps.has(other) }

  if not boil.swaps.has(swap) { fail Refusal.swap_has_lapsed }
  boil.roster = swapped_roster(boil, swap, now)
  withdraw(edit boil, swap)
  notices.tell(edit boil, swap.asker, :swap_accepted(swap.partner, swap.wanted))
}

spec fn Swap.is_about(self, place: Place) -> Bool {
  (place.shift == @offered or place.shift == @wanted)
    and (place.holder is none or place.holder == @asker or place.holder == @partner)
}

spec fn is_traded(before: Roster, after: Roster, swap: Swap) -> Bool {
  opaque

  Swap { asker, offered, partner, wanted } = swap
  every person: Text {
    every shift: Shift {
      is_given_up = (person, shift) == (asker, offered) or (person, shift) == (partner, wanted)
      is_gained = (person, shift) == (asker, wanted) or (person, shift) == (partner, offered)
      after.holds(person, shift) == (is_gained or (before.holds(person, shift) and not is_given_up))
    }
  }
}

spec fn is_fair(boil: Boil, swap: Swap, now: Moment) -> Bool {
  opaque

  Swap { asker, offered, partner, wanted } = swap
  asker != partner
    and offered != wanted
    and can_trade(boil, asker, offered, wanted, now)
    and can_trade(boil, partner, wanted, offered, now)
}

// The place that someone gives away doesn't count against the one that they get.
spec fn can_trade(boil: Boil, person: Text, giving: Shift, getting: Shift, now: Moment) -> Bool {
  now < giving.starts
    and boil.roster.places.has(Place { shift: giving, holder: person })
    and not booking.needs_rest(boil, person, getting, now)
    and every place in boil.roster.places {
      if place.holder == person and place.shift != giving { can_do_both(place.shift, getting) }
    }
}

pub fn decline(edit boil: Boil, swap: Swap) {
  claim identical(boil.roster, old boil.roster)

  if not boil.swaps.has(swap) { return }
  withdraw(edit boil, swap)
  notices.tell(edit boil, swap.asker, :swap_declined(swap.partner, swap.offered))
}

pub fn withdraw(edit boil: Boil, swap: Swap) {
  claim identical(boil.roster, old boil.roster)

  boil.swaps.retain(other => other != swap)
}

// This follows every change, so that a request can't come back to life if its place does.
pub fn drop_lapsed(edit boil: Boil, now: Moment) {
  claim identical(boil.roster, old boil.roster)
  claim every swap in boil.swaps { (old boil).swaps.has(swap) }

  boil.swaps = boil.swaps.filter(swap => swap.is_possible(boil.roster, now))
}

// Both places are let go before either is taken, so the place that someone gives away never
// clashes with the one that they get.
fn swapped_roster(boil: Boil, swap: Swap, now: Moment) -> Roster {
  Swap { asker, offered, partner, wanted } = swap
  if asker == partner or offered == wanted { fail Refusal.swap_changes_nothing }
  if not swap.is_possible(boil.roster, now) { fail Refusal.swap_has_lapsed }
  if booking.needs_rest(boil, asker, wanted, now) { fail Refusal.just_stirred(asker) }
  if booking.needs_rest(boil, partner, offered, now) { fail Refusal.just_stirred(partner) }

  var roster = copy boil.roster
  roster.release(asker, offered)
  roster.release(partner, wanted)
  roster.book(asker, wanted)
  roster.book(partner, offered)
  roster
}
