// Planning a boil, and looking back at earlier ones.
import calls
import time
import tzdata
import server/backend { Staff, Tx, User }
import ./access
import ./model/boil { Boil, Title }
import ./model/kettle { is_idle }
import ./state { State }
import ./wording { Words }

const most_days_ahead = 730

pub data Summary {
  key id: Text,
  title: Title,
  day: time.Date,
  is_shared_out: Bool,
  kettles: List<KettleSummary>,
}

pub data PastBoil { key id: Text, title: Text, day: time.Date }
pub data KettleSummary { key id: Text, name: Text, hours: Text?, may_remove: Bool }

export query to_organize(staff: Staff, db: State) -> Summary? {
  user = User.of_staff(staff)
  (id, boil) = try access.current_boil(db, user)
  words = Words(db, boil, user.id)
  kettles = boil.kettles.map(kettle => {
    KettleSummary {
      id: kettle.id,
      name: kettle.name,
      hours: words.hours(kettle),
      may_remove: is_idle(boil, kettle),
    }
  })

  Summary { id, title: boil.title, day: boil.day, is_shared_out: boil.shares is not none, kettles }
}

// Returns the boils before the current one, newest first.
export query earlier(user: User, db: State) -> List<PastBoil> {
  access.earlier_boils(db, user)
    .map(((id, boil)) => PastBoil { id, title: boil.title, day: boil.day })
}

// `zone` names the time zone that the organizer's device is in.
export mutation plan(
  staff: Staff,
  edit db: State,
  edit tx: Tx,
  zone: Text,
  title: Title,
  day: time.Date,
) {
  today = today_in(zone, tx.now)
  if day < today { fail calls.invalid("That day has passed.", field: "day") }
  if day.start_of_day() - today.start_of_day() > 24h * most_days_ahead {
    fail calls.invalid("Choose a day within {most_days_ahead} days of today.", field: "day")
  }

  begin(edit db, User.of_staff(staff), tx.new_id(), Boil { title, day, zone })
}

pub fn today_in(zone: Str, now: Moment) -> time.Date {
  clock =
    tzdata.load(zone) else fail calls.invalid("Your device's time zone isn't one that we know.")
  clock.to_local(now).date
}

// There's one boil at a time, so the last one has to be shared out or deleted first.
pub fn begin(edit db: State, user: User, id: Str, take boil: Boil) {
  if access.current_boil(db, user) is some((_, last)) and last.shares is none {
    fail calls.invalid("{last.title} isn't finished. Share out its jars, or delete it.")
  }

  db.boils.insert(id, boil)
}

// For a boil that's rained off, or was planned by mistake.
export mutation delete(staff: Staff, edit db: State, id: Text) {
  user = User.of_staff(staff)
  boil = access.boil_by_id(db, user, id)
  if boil.shares is not none {
    fail calls.invalid("Its jars have been shared out, so it's kept.")
  }

  for kettle in boil.kettles {
    duty = kettle.duty() else continue
    fail calls.invalid(Words(db, boil, user.id).refusal(:still_stirred(duty.person, kettle.id)))
  }

  db.boils.remove(id)
}
