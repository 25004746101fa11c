// Taking and giving up places. `person` is the caller, or anyone at all if that's an organizer.
import server/backend { Tx, User }
import ../share/shift { Shift }
import ./access
import ./model/booking
import ./state { State }

export mutation book(user: User, edit db: State, edit tx: Tx, person: Text, shift: Shift) {
  access.check_acts_for(db, user, person)
  access.change_boil(edit db, user, tx, (edit boil, now) => {
    booking.book(edit boil, person, shift, now)
  })
}

export mutation give_up(user: User, edit db: State, edit tx: Tx, person: Text, shift: Shift) {
  access.check_acts_for(db, user, person)
  access.change_boil(edit db, user, tx, (edit boil, now) => {
    booking.give_up(edit boil, person, shift, now)
  })
}

export mutation switch(
  user: User,
  edit db: State,
  edit tx: Tx,
  person: Text,
  wanted: Shift,
  giving_up: List<Shift>,
) {
  access.check_acts_for(db, user, person)
  access.change_boil(edit db, user, tx, (edit boil, now) => {
    booking.switch(edit boil, person, wanted, giving_up, now)
  })
}
