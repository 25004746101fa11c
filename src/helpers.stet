// Finding the next pair of arms, for an organizer.
import server/backend { Now, Staff, Tx, User }
import ../share/shift { Shift }
import ./access
import ./account
import ./model/boil { Boil }
import ./model/booking
import ./model/guests { GuestName }
import ./state { State, database }

pub data Helper { key id: Text, name: Text, phone: Text?, booked_minutes: Int }

// Returns the people who could take a place on this shift, with the least booked first.
export query free_for(staff: Staff, exact_now: Now, shift: Shift) -> List<Helper> {
  (db, user) = (database.state(), User.of_staff(staff))
  (_, boil) = access.current_boil(db, user) else return []
  now = exact_now.round_down(1m)
  free = everyone_at(db, user, boil).filter(it => booking.obstacle(boil, it.id, shift, now) is none)
  free.sorted_by(helper => (helper.booked_minutes, helper.name[..]))
}

export query everyone(staff: Staff) -> List<Helper> {
  (db, user) = (database.state(), User.of_staff(staff))
  (_, boil) = access.current_boil(db, user) else return []
  everyone_at(db, user, boil).sorted_by(helper => helper.name[..])
}

fn everyone_at(db: State, user: User, boil: Boil) -> List<Helper> {
  members = database.members().list().items.filter(member => not member.disabled)
  ids = members.map(member => member.id) + boil.guests.keys()
  ids.map(id => Helper {
    id,
    name: boil.guests.get(id) else account.name_of(db, id),
    phone: access.phone_of(db, user, id),
    booked_minutes: boil.roster.shifts_of(id).sum(shift => (shift.ends - shift.starts) / 1m),
  })
}

export mutation book_new_guest(
  staff: Staff,
  edit db: State,
  edit tx: Tx,
  shift: Shift,
  name: GuestName,
) {
  id = "guest-{tx.new_id()}"
  access.change_boil(edit db, User.of_staff(staff), tx, (edit boil, now) => {
    guests.add(edit boil, id, name)
    booking.book(edit boil, id, shift, now)
  })
}
