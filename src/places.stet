// Taking and giving up places. `person` is the caller, or anyone at all if that's an organizer.
import server/backend { Tx, User }
import ../share/shift { Shift }
import ./access
import ./model/boil { Boil }
import ./model/booking
import ./model/notices
import ./state { State }

export mutation book(user: User, edit db: State, edit tx: Tx, person: Text, shift: Shift) {
  access.check_acts_for(user, person)
  access.check_can_be_booked(db, user, tx, person)
  access.change_boil(edit db, user, tx, (edit boil, now) => {
    booking.book(edit boil, person, shift, now)
    if needs_telling(boil, user, person) { notices.tell(edit boil, person, :booked(shift)) }
  })
}

export mutation give_up(user: User, edit db: State, edit tx: Tx, person: Text, shift: Shift) {
  access.check_acts_for(user, person)
  access.change_boil(edit db, user, tx, (edit boil, now) => {
    booking.give_up(edit boil, person, shift, now)
    if needs_telling(boil, user, person) { notices.tell(edit boil, person, :released(shift)) }
  })
}

export mutation switch(
  user: User,
  edit db: State,
  edit tx: Tx,
  person: Text,
  wanted: Shift,
  giving_up: List<Shift>,
) {
  access.check_acts_for(user, person)
  access.check_can_be_booked(db, user, tx, person)
  access.change_boil(edit db, user, tx, (edit boil, now) => {
    booking.switch(edit boil, person, wanted, giving_up, now)
    if not needs_telling(boil, user, person) { return }
    for shift in giving_up { notices.tell(edit boil, person, :released(shift)) }
    notices.tell(edit boil, person, :booked(wanted))
  })
}

// A guest's notices go to the organizer, who knows what she has just done.
pub fn needs_telling(boil: Boil, user: User, person: Str) -> Bool {
  person != user.id and not boil.guests.has(person)
}
