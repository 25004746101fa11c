// Finding the next pair of arms, for an organizer.
import server/backend { Now, Staff, Tx, User }
import ../share/shift { Shift }
import ./access
import ./account
import ./limits
import ./model/boil { Boil }
import ./model/booking
import ./model/guests { GuestName }
import ./model/relief
import ./model/work
import ./state { State, database }

// Someone on one of an organizer's lists, whether they have an account or are a guest.
pub data Candidate { key id: Text, name: Text, phone: Text?, booked_minutes: Int }

// Returns the people who could take a place on this shift, with the least booked first.
export query free_for(staff: Staff, exact_now: Now, shift: Shift) -> List<Candidate> {
  (db, user) = (database.state(), User.of_staff(staff))
  (_, boil) = access.current_boil(db, user) else return []
  now = exact_now.round_down(1m)
  free = available(boil).filter(id => booking.obstacle(boil, id, shift, now) is none)
  least_booked_first(db, user, boil, free)
}

// `free` is those who could step in, apart from the late holder.
pub data Relievers { late: Candidate? = none, free: List<Candidate> = [] }

export query relievers_for(staff: Staff, exact_now: Now, turn: Shift) -> Relievers {
  (db, user) = (database.state(), User.of_staff(staff))
  (_, boil) = access.current_boil(db, user) else return Relievers {}
  now = exact_now.round_down(1m)
  late = relief.late_holder(boil, turn, now)
  free = available(boil).filter(id => id != late and relief.obstacle(boil, id, turn, now) is none)
  Relievers {
    late: late.map(id => shown(db, user, boil, id)),
    free: least_booked_first(db, user, boil, free),
  }
}

fn least_booked_first(db: State, user: User, boil: Boil, ids: [Text]) -> List<Candidate> {
  ids
    .map(id => shown(db, user, boil, id))
    .sorted_by(candidate => (candidate.booked_minutes, candidate.name[..]))
}

// Returns the people whose time can be corrected. Some may have worked and then lost their account.
export query everyone(staff: Staff, now: Now) -> List<Candidate> {
  (db, user) = (database.state(), User.of_staff(staff))
  (_, boil) = access.current_boil(db, user) else return []
  var ids = Set.of(available(boil))
  for worker in work.tally(boil, now) {
    if db.names.has(worker.person) { ids.add(worker.person) }
  }

  var candidates = List<Candidate>()
  for id in ids { candidates.push(shown(db, user, boil, id)) }
  candidates.sorted_by(candidate => candidate.name[..])
}

fn available(boil: Boil) -> List<Text> {
  members = database.members().list().items.filter(member => not member.disabled)
  members.map(member => member.id) + boil.guests.keys()
}

fn shown(db: State, user: User, boil: Boil, id: Str) -> Candidate {
  Candidate {
    id,
    name: boil.guests.get(id) else account.name_of(db, id),
    phone: access.phone_of(db, user, id),
    booked_minutes: boil.roster.shifts_of(id).sum(shift => (shift.ends - shift.starts) / 1m),
  }
}

export mutation book_new_guest(
  staff: Staff,
  edit db: State,
  edit tx: Tx,
  shift: Shift,
  name: GuestName,
) {
  id = new_guest_id(edit tx)
  access.change_boil(edit db, User.of_staff(staff), tx, (edit boil, now) => {
    guests.add(edit boil, id, name)
    booking.book(edit boil, id, shift, now)
  })
}

export mutation step_in_new_guest(
  staff: Staff,
  edit db: State,
  edit tx: Tx,
  turn: Shift,
  name: GuestName,
) {
  id = new_guest_id(edit tx)
  access.change_boil(edit db, User.of_staff(staff), tx, (edit boil, now) => {
    spec was = boil
    guests.add(edit boil, id, name)
    relief.step_in(edit boil, id, turn, now)

    // This is needed for the same reason as in `duty.step_in`.
    prove limits.has_stepped_in(was, boil, id, turn, now)
  })
}

fn new_guest_id(edit tx: Tx) -> Text { "guest-{tx.new_id()}" }
