// Time worked, the jars that have been filled, and everyone's share of them.
import calls { Edit, Seen }
import fields
import server/backend { Now, Staff, Tx, User }
import ../share/shift { Shift }
import ./access
import ./model/attendance
import ./model/kettle { JarCount }
import ./model/roster { Place }
import ./model/sharing
import ./model/work { Correction }
import ./state { State }
import ./wording { Words }

pub data Line {
  key person: Text,
  name: Text,
  is_me: Bool,
  minutes: Int,
  correction: Int,
  jars: Int,
}

pub Line is fields.Fields

pub data Batch { key kettle_id: Text, name: Text, is_off: Bool, jars: JarCount? }

pub data Absence { person: Text, name: Text, shift: Shift, what: Text }

pub data Sheet {
  boil_id: Text,
  title: Text,
  is_final: Bool,
  jars_filled: Int,
  batches: List<Batch>,
  lines: List<Line>,
  absences: List<Absence>,
  may_change: Bool,
  obstacle: Text?,  // Why the jars can't be shared out yet.
}

// With no id, this is about the current boil.
export query sheet(user: User, db: State, exact_now: Now, boil_id: Text?) -> Sheet? {
  (current_id, _) = try access.current_boil(db, user)
  id = boil_id else current_id
  boil = access.boil_by_id(db, user, id)
  words = Words(db, boil, user.id)
  now = exact_now.round_down(1m)
  shares = boil.shares else sharing.shares_now(boil, now)
  Sheet {
    boil_id: id,
    title: boil.title,
    is_final: boil.shares is not none,
    jars_filled: sharing.jars_filled(boil),
    batches: boil.kettles.map(it => Batch {
      kettle_id: it.id,
      name: it.name,
      is_off: it.stage is :off(_),
      jars: it.jars,
    }),
    lines: shares.map(share => Line {
      person: share.person,
      name: words.name(share.person),
      is_me: share.person == user.id,
      minutes: share.minutes,
      correction: boil.corrections.get(share.person) else 0,
      jars: share.jars,
    }),
    absences: attendance.absences(boil, now).filter_map(place => absence(place, words)),
    may_change: access.is_organizer(user) and id == current_id,
    obstacle: sharing.obstacle(boil, shares).map(refusal => words.refusal(refusal)),
  }
}

fn absence(place: Place, words: Words) -> Absence? {
  person = try place.holder
  Absence { person, name: words.name(person), shift: place.shift, what: words.shift(place.shift) }
}

export mutation vouch(staff: Staff, edit db: State, edit tx: Tx, person: Text, shift: Shift) {
  access.change_boil(
    edit db,
    User.of_staff(staff),
    tx,
    (edit boil, now) => attendance.vouch(edit boil, person, shift, now),
  )
}

export mutation correct(
  staff: Staff,
  edit db: State,
  edit tx: Tx,
  person: Text,
  minutes: Correction,
) {
  user = User.of_staff(staff)
  access.check_exists(db, user, person)
  access.change_boil(
    edit db,
    user,
    tx,
    (edit boil, now) => work.correct(edit boil, person, minutes, now),
  )
}

export mutation count(
  staff: Staff,
  edit db: State,
  edit tx: Tx,
  kettle_id: Text,
  change: Edit<JarCount?>,
) -> JarCount? {
  user = User.of_staff(staff)
  jars = change.over(access.kettle(db, user, kettle_id).jars)
  access.change_boil(
    edit db,
    user,
    tx,
    (edit boil, _) => sharing.count_jars(edit boil, kettle_id, jars),
  )
  jars
}

export mutation share_out(staff: Staff, edit db: State, edit tx: Tx, seen_jars: Seen<Int>) {
  user = User.of_staff(staff)
  filled = sharing.jars_filled(access.boil_in_hand(db, user).1)
  seen_jars.check_unchanged(
    filled,
    message: "Someone has just changed the count. Look again first.",
  )
  access.change_boil(edit db, user, tx, (edit boil, now) => sharing.share_out(edit boil, now))
}

export mutation reopen(staff: Staff, edit db: State, id: Text) {
  (current_id, _) = access.boil_in_hand(db, User.of_staff(staff))
  if id != current_id { fail calls.invalid("Only the newest boil can be reopened.") }
  _ = db.boils.update(id, boil => { boil.shares = none })
}
