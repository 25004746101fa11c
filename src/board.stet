// The roster as one person sees it, which every screen about the kettles draws from.
import time
import server/backend { Now, User }
import ./access
import ./model/kettle { Kettle }
import ./slots { Slot }
import ./state { State }
import ./wording { Words }

pub data KettleView { key id: Text, name: Text, hours: Text, slots: List<Slot> }

pub data Board {
  title: Text,
  day: time.Date,
  my_id: Text,
  is_organizer: Bool,
  kettles: List<KettleView>,
}

// Returns none if no boil has been planned.
export query today(user: User, db: State, exact_now: Now) -> Board? {
  (_, boil) = try access.current_boil(db, user)
  now = exact_now.round_down(1m)
  words = Words(db, boil, user.id)
  every_slot = slots.all(boil, words, user, now)
  Board {
    title: boil.title,
    day: boil.day,
    my_id: user.id,
    is_organizer: access.is_organizer(user),
    kettles: boil.kettles.map(kettle => shown(kettle, every_slot, words)),
  }
}

fn shown(kettle: Kettle, every_slot: [Slot], words: Words) -> KettleView {
  KettleView {
    id: kettle.id,
    name: kettle.name,
    hours: words.span(kettle.starts, kettle.ends),
    slots: every_slot.filter(slot => slot.shift.kettle_id == kettle.id),
  }
}
