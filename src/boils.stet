// Planning a boil.
import calls
import time
import tzdata
import server/backend { Staff, Tx, User }
import ./access
import ./model/boil { Boil, Title }
import ./model/kettle { can_remove }
import ./state { State }
import ./wording { Words }

pub data Summary { key id: Text, title: Title, day: time.Date, kettles: List<KettleSummary> }
pub data KettleSummary { key id: Text, name: Text, hours: Text, may_remove: Bool }

export query current(user: User, db: State) -> Summary? {
  (id, boil) = try access.current_boil(db, user)
  words = Words(db, boil, user.id)
  kettles = boil.kettles.map(kettle => {
    KettleSummary {
      id: kettle.id,
      name: kettle.name,
      hours: words.span(kettle.starts, kettle.ends),
      may_remove: can_remove(boil, kettle),
    }
  })

  Summary { id, title: boil.title, day: boil.day, kettles }
}

// `zone` names the time zone that the organizer's device is in.
export mutation plan(
  staff: Staff,
  edit db: State,
  edit tx: Tx,
  zone: Text,
  title: Title,
  day: time.Date,
) {
  clock =
    tzdata.load(zone) else fail calls.invalid("Your device's time zone isn't one that we know.")
  if day < clock.to_local(tx.now).date { fail calls.invalid("That day has passed.", field: "day") }

  if access.current_boil(db, User.of_staff(staff)) is some((_, boil)) {
    fail calls.invalid("{boil.title} isn't finished yet.")
  }

  db.boils.insert(tx.new_id(), Boil { title, day, zone })
}
