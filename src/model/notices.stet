// What people need to be told, when someone else has changed their day.
import /share/shift { Shift }
import ./boil { Boil }
import ./roster { Roster }

// News about a filling or a kettle that has moved doesn't name the new time, so that it stays true
// if that moves again.
pub type News =
  | filling_moved(kettle_id: Text)
  | choose_again(kettle_id: Text)
  | finished_early(kettle_id: Text)
  | kettle_removed(name: Text)
  | booked(Shift)
  | released(Shift)
  | swap_accepted(partner: Text, gained: Shift)
  | swap_declined(partner: Text, kept: Shift)
  | stepped_in(stirrer: Text, lost: Shift)
  | put_back(kettle_id: Text, lost: List<Shift>)

// It's overtaken if it says that they have a place, which they then lost when that moved.
pub data Notice { person: Text, news: News, is_overtaken: Bool = false }

// Returns the place that this says is its reader's.
pub fn News.place_held(self) -> Shift? {
  match self {
    :booked(shift) | :swap_accepted(_, shift) | :swap_declined(_, shift) => shift
    else => none
  }
}

pub fn tell(edit boil: Boil, person: Str, news: News) {
  claim boil.notices.has(Notice { person, news })
  claim every other: Notice {
    other == Notice { person, news } or boil.notices.has(other) == (old boil).notices.has(other)
  }

  notice = Notice { person, news }
  if not boil.notices.has(notice) { boil.notices.push(notice) }
}

pub fn tell_all(edit boil: Boil, people: [Text], news: News) {
  claim every notice: Notice {
    is_new = notice == Notice { person: notice.person, news } and people.has(notice.person)
    boil.notices.has(notice) == ((old boil).notices.has(notice) or is_new)
  }

  for person in people { tell(edit boil, person, news) }
}

pub fn dismiss(edit boil: Boil, person: Str, news: News) {
  boil.notices.retain(notice => notice.person != person or notice.news != news)
}

// News names a place by its times, so whatever moves places has to call this afterwards. `moved`
// gives the times that a shift now has.
pub fn follow_places(edit boil: Boil, moved: fn(Shift) -> Shift) {
  claim every was in (old boil).notices { boil.notices.has(was.followed(boil.roster, moved)) }
  claim every notice in boil.notices {
    any was in (old boil).notices { notice == was.followed(boil.roster, moved) }
  }

  claim identical(boil, Boil { ..old boil, notices: boil.notices })

  var followed = List<Notice>()
  for notice in boil.notices { followed.push_unique(notice.followed(boil.roster, moved)) }
  boil.notices = followed
}

fn Notice.followed(self, roster: Roster, moved: fn(Shift) -> Shift) -> Notice {
  news = @news.with_times(moved)
  if news == @news { return self }
  is_overtaken = news.place_held() is some(shift) and not roster.holds(@person, shift)
  Notice { person: @person, news, is_overtaken }
}

pub fn News.with_times(self, moved: fn(Shift) -> Shift) -> News {
  match self {
    :booked(shift) => :booked(moved(shift))
    :released(shift) => :released(moved(shift))
    :swap_accepted(partner, gained) => :swap_accepted(partner, moved(gained))
    :swap_declined(partner, kept) => :swap_declined(partner, moved(kept))
    :stepped_in(stirrer, lost) => :stepped_in(stirrer, moved(lost))
    :put_back(kettle_id, lost) => :put_back(kettle_id, lost.map(moved))
    :filling_moved(_) | :choose_again(_) | :finished_early(_) | :kettle_removed(_) => self
  }
}

// Returns the places that a kettle's being put back cost this person, and that they haven't taken
// again.
pub fn Notice.still_lost(self, boil: Boil) -> List<Shift> {
  :put_back(_, lost) = @news else return []
  lost.filter(shift => not boil.roster.holds(@person, shift))
}

// Drops news that says where someone is or isn't working, once that has stopped being so.
pub fn drop_outdated(edit boil: Boil) {
  // Someone who was asked to choose again is still asked, unless they're back on that crew.
  claim every notice in (old boil).notices {
    if notice.news is :choose_again(kettle_id) {
      boil.notices.has(notice) or any place in boil.roster.places {
        place.holder == notice.person
          and place.shift.kettle_id == kettle_id
          and place.shift.job is :filling
      }
    }
  }

  boil.notices = boil.notices.filter(notice => is_still_true(boil, notice))
}

fn is_still_true(boil: Boil, notice: Notice) -> Bool {
  held = boil.roster.shifts_of(notice.person)
  match notice.news {
    :filling_moved(kettle_id) => is_filling_at(held, kettle_id)
    :choose_again(kettle_id) => not is_filling_at(held, kettle_id)
    :booked(shift) | :swap_accepted(_, shift) | :swap_declined(_, shift) =>
      held.has(shift) != notice.is_overtaken
    :released(shift) | :stepped_in(_, shift) => not held.has(shift)
    :put_back(kettle_id, lost) => not lost.is_empty() or held.any(it => it.kettle_id == kettle_id)
    :finished_early(_) | :kettle_removed(_) => true
  }
}

fn is_filling_at(held: [Shift], kettle_id: Str) -> Bool {
  held.any(shift => shift.job is :filling and shift.kettle_id == kettle_id)
}
