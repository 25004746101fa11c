// Who may see and do what. Queries and mutations get their rows from here, and those that are only
// for organizers take `Staff`.
import calls
import server/backend { Tx, User }
import server/private_rows
import ./model/boil { Boil }
import ./model/kettle { Kettle }
import ./model/notices { Notice }
import ./model/refusal { Refusal }
import ./model/swapping { Swap }
import ./roles { Role }
import ./state { Phone, State }
import ./wording { Words }

const most_earlier_boils = 20

pub fn is_organizer(user: User) -> Bool { user.role >= Role.staff.rank() }

// A volunteer acts only for themselves, and an organizer for anyone.
pub fn acts_for(user: User, person: Str) -> Bool { person == user.id or is_organizer(user) }

pub fn check_acts_for(user: User, person: Str) {
  if not acts_for(user, person) {
    fail calls.forbidden("Only an organizer can do that for someone else.")
  }
}

pub fn check_exists(db: State, user: User, person: Str) {
  if not db.names.has(person) and not boil_in_hand(db, user).1.guests.has(person) {
    fail calls.not_found("That person isn't at this boil.")
  }
}

// Someone who is disabled or deleted keeps their name and their time, but gets no new place.
pub fn check_can_be_booked(db: State, user: User, tx: Tx, person: Str) {
  member = tx.members.get(person)
  if member is none and not boil_in_hand(db, user).1.guests.has(person) {
    fail calls.not_found("That person isn't at this boil.")
  }

  if member?.disabled == true {
    fail calls.invalid("That person's account is disabled, so they can't be booked.")
  }
}

pub fn has_left(tx: Tx, member_id: Str) -> Bool { tx.members.get(member_id)?.disabled != false }

// Returns those who hold a place and are disabled or deleted.
pub fn leavers(boil: Boil, tx: Tx) -> List<Text> {
  claim every place in boil.roster.places {
    if place.holder is some(person) {
      result.has(person) == (not boil.guests.has(person) and has_left(tx, person))
    }
  }

  holders = boil.roster.places.filter_map(place => place.holder)
  holders.filter(person => not boil.guests.has(person) and has_left(tx, person))
}

pub fn check_is(user: User, person: Str) {
  if person != user.id { fail calls.forbidden("That's for someone else to decide.") }
}

// A phone number is for its owner and the organizers. main.stet claims that there's no other way
// to read one.
pub fn phone_of(db: State, user: User, person: Str) -> Phone? {
  claim if result is not none { user.id == person or user.role >= Role.staff.rank() }

  if not acts_for(user, person) { return none }
  stored = try db.phones.get(person)
  copy try stored.read(private_rows.read_as(person))
}

// Returns the newest boil and its id. Everyone who is signed in may read it.
pub fn current_boil(db: State, _user: User) -> (Text, Boil)? {
  db.boils.all().reversed().limit(1).to_list().first()
}

// The same, for a mutation, which can't do without one.
pub fn boil_in_hand(db: State, user: User) -> (Text, Boil) {
  current_boil(db, user) else fail calls.invalid("No boil is planned.")
}

pub fn boil_by_id(db: State, _user: User, id: Str) -> Boil {
  db.boils.get(id) else fail calls.not_found("That boil has been deleted.")
}

pub fn earlier_boils(db: State, user: User) -> List<(Text, Boil)> {
  (current_id, _) = current_boil(db, user) else return []
  db.boils.all().before(current_id).reversed().limit(most_earlier_boils).to_list()
}

pub fn kettle(db: State, user: User, id: Str) -> Kettle {
  (_, boil) = boil_in_hand(db, user)
  boil.kettles.first_where(it => it.id == id)
    else fail calls.not_found("That kettle has been removed.")
}

pub fn swaps_of(boil: Boil, user: User) -> List<Swap> {
  claim every swap: Swap {
    result.has(swap)
      == (boil.swaps.has(swap) and (swap.asker == user.id or swap.partner == user.id))
  }

  boil.swaps.filter(swap => swap.asker == user.id or swap.partner == user.id)
}

// An organizer also gets the guests' notices, to pass on.
pub fn notices_for(boil: Boil, user: User) -> List<Notice> {
  boil.notices.filter(notice => {
    notice.person == user.id or (is_organizer(user) and boil.guests.has(notice.person))
  })
}

// Returns who has yet to answer after a clash at this kettle. Only an organizer is told.
pub fn choosing_again(boil: Boil, user: User, kettle_id: Str) -> List<Text> {
  if not is_organizer(user) { return [] }
  var people = List<Text>()
  for notice in boil.notices {
    is_asked = notice.news == :choose_again(kettle_id)
      or notice.still_lost(boil).any(shift => shift.kettle_id == kettle_id)
    if is_asked and not people.has(notice.person) { people.push(notice.person) }
  }

  people
}

// Makes a change to the newest boil, or tells the user why it was refused. The change is given the
// time to the minute, which is all that the roster counts in.
pub fn change_boil(
  edit db: State,
  user: User,
  tx: Tx,
  change: fn(edit Boil, Moment) fails Refusal,
) {
  (id, saved) = boil_in_hand(db, user)
  now = tx.now.round_down(1m)
  var boil = copy saved
  {
    if boil.shares is not none { fail Refusal.jars_are_shared }
    change(edit boil, now)
  } catch refusal {
    fail calls.invalid(Words(db, saved, user.id).refusal(refusal))
  }

  swapping.drop_lapsed(edit boil, now)
  notices.drop_outdated(edit boil)
  db.boils.put(id, boil)
}
