// Notices as their reader is shown them, and dismissing one.
import server/backend { Tx, User }
import ../share/shift { Shift }
import ./access
import ./model/boil { Boil }
import ./model/booking
import ./model/notices { News, Notice }
import ./model/timing
import ./state { State }
import ./wording { Words }

// A way back onto a filling crew, at the cost of the places that clash with it.
pub data Choice { filling: Shift, giving_up: List<Shift>, cost: Text }

pub data Message { key notice: Notice, title: Text, detail: Text, choice: Choice? = none }

export mutation dismiss(user: User, edit db: State, edit tx: Tx, person: Text, news: News) {
  access.check_acts_for(user, person)
  access.change_boil(edit db, user, tx, (edit boil, _) => notices.dismiss(edit boil, person, news))
}

pub fn shown(boil: Boil, notice: Notice, words: Words, now: Moment) -> Message {
  var message = worded(boil, notice, words, now)
  if notice.is_overtaken and notice.news.place_held() is some(shift) {
    message.detail = "That place was lost when it moved, so you're no longer {words.shift(shift)}."
  }

  if notice.person == words.reader { return message }
  Message { ..message, title: "Tell {words.name(notice.person)}: {message.title}" }
}

fn worded(boil: Boil, notice: Notice, words: Words, now: Moment) -> Message {
  match notice.news {
    :filling_moved(kettle_id) => Message {
      notice,
      title: "Your filling has moved.",
      detail: "{new_time(boil, kettle_id, words)} You still have your place.",
    }
    :choose_again(kettle_id) => Message {
      notice,
      title: "Please choose again.",
      detail: "{new_time(boil, kettle_id, words)} That clashed with another of your places, so you're off the filling crew.",
      choice: choice(boil, notice.person, kettle_id, words, now),
    }
    :finished_early(kettle_id) => Message {
      notice,
      title: "{words.kettle(kettle_id)} finished early.",
      detail: "You're no longer needed at its paddle or its fire.",
    }
    :kettle_removed(name) => Message {
      notice,
      title: "{name} has been called off.",
      detail: "Your places there have gone, so you're free to take others.",
    }
    :booked(shift) => Message {
      notice,
      title: "An organizer has put you down.",
      detail: "You're {words.shift(shift)}.",
    }
    :released(shift) => Message {
      notice,
      title: "An organizer has released your place.",
      detail: "You're no longer {words.shift(shift)}.",
    }
    :swap_accepted(partner, gained) => Message {
      notice,
      title: "{words.name(partner)} has swapped with you.",
      detail: "You're now {words.shift(gained)}.",
    }
    :swap_declined(partner, kept) => Message {
      notice,
      title: "{words.name(partner)} would rather not swap.",
      detail: "You're still {words.shift(kept)}.",
    }
    :stepped_in(stirrer, lost) => Message {
      notice,
      title: "{words.name(stirrer)} has stepped in for you.",
      detail: "You're no longer {words.shift(lost)}. Any other places are still yours.",
    }
    :put_back(kettle_id, _) => put_back(boil, notice, kettle_id, words)
  }
}

fn put_back(boil: Boil, notice: Notice, kettle_id: Str, words: Words) -> Message {
  kettle = boil.kettles.first_where(it => it.id == kettle_id) else return Message {
    notice,
    title: "Please choose again.",
    detail: "Your kettle has been removed.",
  }

  title = "{kettle.name} has been put back."
  start = "It now starts at {words.time(kettle.starts)}."
  lost = notice.still_lost(boil).map(shift => words.shift(shift)).join(" or ")
  if lost.is_empty() {
    return Message { notice, title, detail: "{start} Your places there have moved with it." }
  }

  Message {
    notice,
    title: "{title} Please choose again.",
    detail: "{start} You're no longer {lost}, which clashed with another of your places. Any other places there have moved with the kettle.",
  }
}

fn new_time(boil: Boil, kettle_id: Str, words: Words) -> Text {
  filling = timing.filling_of(boil, kettle_id) else return "That kettle has been removed."
  "Filling at {words.kettle(kettle_id)} is now {words.span(filling.starts, filling.ends)}."
}

fn choice(boil: Boil, person: Str, kettle_id: Str, words: Words, now: Moment) -> Choice? {
  filling = try timing.filling_of(boil, kettle_id)
  giving_up = boil.roster.clashes_with(person, filling)
  var trial = copy boil
  booking.switch(edit trial, person, filling, giving_up, now) catch _ { return none }
  Choice { filling, giving_up, cost: giving_up.map(shift => words.shift(shift)).join(" and ") }
}
