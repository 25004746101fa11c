// What people need to be told, when someone else has changed their day.
import /share/shift { Shift }
import ./boil { Boil }

// News about a filling or a kettle that has moved doesn't name the new time, so that it stays true
// if that moves again.
pub type News =
  | filling_moved(kettle_id: Text)
  | choose_again(kettle_id: Text)
  | finished_early(kettle_id: Text)
  | kettle_removed(name: Text)
  | booked(Shift)
  | released(Shift)
  | swap_accepted(partner: Text, gained: Shift)
  | swap_declined(partner: Text, kept: Shift)
  | stepped_in(stirrer: Text, lost: Shift)
  | put_back(kettle_id: Text, lost: List<Shift>)

pub data Notice { person: Text, news: News }

pub fn tell(edit boil: Boil, person: Str, news: News) {
  claim boil.notices.has(Notice { person, news })
  claim every other: Notice {
    other == Notice { person, news } or boil.notices.has(other) == (old boil).notices.has(other)
  }

  notice = Notice { person, news }
  if not boil.notices.has(notice) { boil.notices.push(notice) }
}

pub fn tell_all(edit boil: Boil, people: [Text], news: News) {
  claim every notice: Notice {
    boil.notices.has(notice)
      == ((old boil).notices.has(notice) or (notice.news == news and people.has(notice.person)))
  }

  for person in people { tell(edit boil, person, news) }
}

pub fn dismiss(edit boil: Boil, person: Str, news: News) {
  dismissed = Notice { person, news }
  boil.notices.retain(notice => notice != dismissed)
}

// Returns the places that a kettle's being put back cost this person, and that they haven't taken
// again.
pub fn Notice.still_lost(self, boil: Boil) -> List<Shift> {
  :put_back(_, lost) = @news else return []
  lost.filter(shift => not boil.roster.holds(@person, shift))
}

// Drops news that says where someone is or isn't working, once that has stopped being so.
pub fn drop_outdated(edit boil: Boil) {
  // Someone who was asked to choose again is still asked, unless they're back on that crew.
  claim every notice in (old boil).notices {
    if notice.news is :choose_again(kettle_id) {
      boil.notices.has(notice) or any place in boil.roster.places {
        place.holder == notice.person
          and place.shift.kettle_id == kettle_id
          and place.shift.job is :filling
      }
    }
  }

  boil.notices = boil.notices.filter(notice => is_still_true(boil, notice))
}

fn is_still_true(boil: Boil, notice: Notice) -> Bool {
  held = boil.roster.shifts_of(notice.person)
  match notice.news {
    :filling_moved(kettle_id) => is_filling_at(held, kettle_id)
    :choose_again(kettle_id) => not is_filling_at(held, kettle_id)
    :booked(shift) | :swap_accepted(_, shift) | :swap_declined(_, shift) => held.has(shift)
    :released(shift) | :stepped_in(_, shift) => not held.has(shift)
    :put_back(kettle_id, lost) => not lost.is_empty() or held.any(it => it.kettle_id == kettle_id)
    :finished_early(_) | :kettle_removed(_) => true
  }
}

fn is_filling_at(held: [Shift], kettle_id: Str) -> Bool {
  held.any(shift => shift.job is :filling and shift.kettle_id == kettle_id)
}
