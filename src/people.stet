// What organizers and admins do about other people: changing their accounts, and releasing the
// places of someone who has left or is late.
//
// Each can change the accounts of a lower rank, and admins can also demote or disable each other.
// Nobody can change their own, so an admin is always left.
//
// Nothing here sets a password or an address, since whoever can do that can sign in as anyone, and
// read what's private to them. People choose their own passwords, by a link that's mailed to them.
import calls
import server/backend { After, Now, Staff, Tx, User }
import server/members
import server/password_reset
import ../share/shift { Shift }
import ./access
import ./account
import ./account { UserName }
import ./account_mail
import ./model/boil { Boil }
import ./model/booking
import ./model/relief
import ./roles
import ./roles { Role }
import ./state { database, State }

// If the role went to whoever joined first, a stranger could take over a new server. If no admin
// can sign in, a new ADMIN_EMAIL adds another, who can then disable the old ones.
pub fn add_first_admin() {
  members.add_admin_from_env_with(
    "ADMIN_EMAIL",
    "ADMIN_PASSWORD",
    database,
    Role.admin.rank(),
    (draft, admin) => { draft.state.names.insert(admin.id, "Admin") },
  )
}

pub data Person {
  key id: Text,
  name: Text,
  email: Text,
  role: Role,
  is_invited: Bool,
  is_disabled: Bool,
  may_change: Bool,
}

export query list(staff: Staff) -> List<Person> {
  database.members().list().items.map(member => Person {
    id: member.id,
    name: account.name_of(database.state(), member.id),
    email: member.name,
    role: roles.with_rank(member.role),
    is_invited: member.invited,
    is_disabled: member.disabled,
    may_change: member.role < staff.role
      or (member.role == staff.role and staff.role >= Role.admin.rank() and member.id != staff.id),
  })
}

// Adds a member, and mails them a link. Until they've used it, inviting them again sends a new one.
// Checking the mail settings needs a port, which a transaction can't use. So this returns `After`,
// and Invitation's `save` is the transaction.
export mutation invite(_: Staff, name: UserName, email: Text, role: Role) -> After<Invitation, ()> {
  account_mail.check_can_send()
  After(Invitation { name, email, role })
}

data Invitation { name: UserName, email: Text, role: Role }

Invitation is backend.Change {
  fn save(self, staff: Staff, edit db: State, edit tx: Tx) {
    if @role is not :member { roles.check_at_least(staff.role, :admin) }
    member = password_reset.invite(edit tx, @email, members.as_staff(staff), database)
    members.set_role(edit tx, member.id, @role.rank(), members.as_staff(staff), database)
    db.names.put(member.id, @name)
  }
}

// Removes someone who hasn't accepted, which ends their link and frees their address. Their name
// stays, since an organizer may have put them to work.
export mutation withdraw(
  staff: Staff,
  edit db: State,
  edit tx: Tx,
  id: Text,
  confirmed_places: Int = 0,
) {
  claim keeps_work_and_others_places(old db, db, id)

  members.withdraw_invitation(edit tx, id, members.as_staff(staff), database)
  release_places(edit db, User.of_staff(staff), tx, id, confirmed_places)
}

export mutation set_role(staff: Staff, edit _db: State, edit tx: Tx, id: Text, role: Role) {
  roles.check_at_least(staff.role, :admin)
  members.set_role(edit tx, id, role.rank(), members.as_staff(staff), database)
}

// For someone who has left. They're signed out and can't sign in, but their name and their time
// stay.
export mutation set_disabled(
  staff: Staff,
  edit db: State,
  edit tx: Tx,
  id: Text,
  is_disabled: Bool,
  confirmed_places: Int = 0,
) {
  claim keeps_work_and_others_places(old db, db, id)

  if is_disabled {
    members.disable(edit tx, id, members.as_staff(staff), database)
    release_places(edit db, User.of_staff(staff), tx, id, confirmed_places)
  } else {
    members.enable(edit tx, id, members.as_staff(staff), database)
  }
}

// For someone who hasn't come for the running turn, who may be a guest. Their account is left
// alone.
export mutation release_late(
  staff: Staff,
  edit db: State,
  edit tx: Tx,
  id: Text,
  turn: Shift,
  confirmed_places: Int,
) {
  claim keeps_work_and_others_places(old db, db, id)

  user = User.of_staff(staff)
  (_, boil) = access.boil_in_hand(db, user)
  if relief.late_holder(boil, turn, tx.now.round_down(1m)) != id {
    fail calls.invalid("They're no longer late for that turn. Have another look at the kettle.")
  }

  release_places(edit db, user, tx, id, confirmed_places)
}

// Returns how many places someone would lose if they were disabled, deleted or released now.
export query places_at_stake(staff: Staff, db: State, now: Now, id: Text) -> Int {
  count_at_stake(db, User.of_staff(staff), id, now)
}

fn count_at_stake(db: State, user: User, person: Str, now: Moment) -> Int {
  (_, boil) = access.current_boil(db, user) else return 0
  if boil.shares is not none { return 0 }
  booking.yet_to_start(boil, person, now.round_down(1m)).size
}

// This can't be undone, so it's refused unless the organizer was told how many places would go.
fn release_places(edit db: State, user: User, tx: Tx, person: Str, confirmed_places: Int) {
  count = count_at_stake(db, user, person, tx.now)
  if count != confirmed_places {
    fail calls.invalid("Their places have just changed. Try again.")
  }

  if count == 0 { return }
  access.change_boil(
    edit db,
    user,
    tx,
    (edit boil, now) => booking.release_yet_to_start(edit boil, person, now),
  )
}

// Every boil has the paddles, the time and the shares that it had, and any place that has changed
// was this person's.
spec fn keeps_work_and_others_places(before: State, after: State, person: Text) -> Bool {
  every id: Text {
    if before.boils.row(id) is some(was) {
      after.boils.row(id) is some(boil)
        and identical(boil, Boil {
          ..was,
          roster: boil.roster,
          notices: boil.notices,
          swaps: boil.swaps,
        })
        and every i, place in was.roster.places {
          place.holder == person or boil.roster.places.get(i) == place
        }
    }
  }
}
