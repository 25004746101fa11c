// What people need to be told, when someone else has changed their day.
import /share/shift { Shift }
import ./boil { Boil }

// News about filling names the kettle and not the time, so that it stays true if that moves again.
pub type News =
  | filling_moved(kettle_id: Text)
  | choose_again(kettle_id: Text)
  | finished_early(kettle_id: Text)
  | kettle_removed(name: Text)
  | swap_accepted(partner: Text, gained: Shift)
  | swap_declined(partner: Text, kept: Shift)

pub data Notice { person: Text, news: News }

pub fn tell(edit boil: Boil, person: Str, news: News) {
  claim boil.notices.has(Notice { person, news })

  notice = Notice { person, news }
  if not boil.notices.has(notice) { boil.notices.push(notice) }
}

pub fn dismiss(edit boil: Boil, person: Str, news: News) {
  boil.notices.retain(notice => notice != Notice { person, news })
}
