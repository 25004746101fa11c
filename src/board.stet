// The roster as one person sees it, which every screen about the kettles draws from.
import time
import server/backend { Now, User }
import ../share/shift { Shift }
import ./access
import ./messages { Message }
import ./model/boil { Boil }
import ./model/kettle { Kettle, is_idle }
import ./model/relief
import ./model/timing
import ./outlook { Outlook }
import ./slots { Slot }
import ./state { State }
import ./swaps { Request }
import ./wording { Words }

pub data Stirrer { name: Text, is_me: Bool, since: Text }
pub data HourMark { key at: Moment, label: Text }

// The running turn of a kettle that needs relief.
pub data Relief { turn: Shift, time: Text, may_step_in: Bool }

pub data KettleView {
  key id: Text,
  name: Text,
  starts: Moment,
  ends: Moment,
  turn_minutes: Int,
  hours: Text?,
  hour_marks: List<HourMark>,
  is_off: Bool,
  outlook: Outlook,
  relief: Relief?,
  on_duty: Stirrer?,
  next_up: Text?,
  choosing_again: List<Text>,
  slots: List<Slot>,
  may_extend: Bool,
  may_put_back: Bool,
  may_take_off: Bool,
}

pub data Board {
  title: Text,
  day: time.Date,
  now: Moment,
  time: Text,  // `now`, as it is at the kettles
  my_id: Text,
  is_organizer: Bool,
  is_shared_out: Bool,
  kettles: List<KettleView>,
  messages: List<Message>,
  swaps: List<Request>,
}

// Returns none if no boil has been planned.
export query today(user: User, db: State, exact_now: Now) -> Board? {
  (_, boil) = try access.current_boil(db, user)
  now = exact_now.round_down(1m)
  words = Words(db, boil, user.id)
  every_slot = slots.all(boil, words, user, now)
  open_swaps = access.swaps_of(boil, user).filter(swap => swap.is_possible(boil.roster, now))
  Board {
    title: boil.title,
    day: boil.day,
    now,
    time: words.time(now),
    my_id: user.id,
    is_organizer: access.is_organizer(user),
    is_shared_out: boil.shares is not none,
    kettles: boil.kettles.map(kettle => shown(boil, kettle, every_slot, words, user, now)),
    swaps: open_swaps.map(swap => swaps.shown(swap, words)),
    messages: access.notices_for(boil, user)
      .map(notice => messages.shown(boil, notice, words, now)),
  }
}

// A page can tell that it's in touch because this keeps changing.
export query minute(now: Now) -> Moment { now.round_down(1m) }

fn shown(
  boil: Boil,
  kettle: Kettle,
  every_slot: [Slot],
  words: Words,
  user: User,
  now: Moment,
) -> KettleView {
  KettleView {
    id: kettle.id,
    name: kettle.name,
    starts: kettle.starts,
    ends: kettle.ends,
    turn_minutes: kettle.turn_minutes,
    hours: words.hours(kettle),
    hour_marks: hour_marks(kettle, words),
    is_off: kettle.stage is :off(_),
    outlook: outlook.of(boil, kettle, words, now),
    relief: relief.turn_to_relieve(boil, kettle, now).map(turn => Relief {
      turn,
      time: words.span(turn.starts, turn.ends),
      may_step_in: relief.obstacle(boil, user.id, turn, now) is none,
    }),
    on_duty: kettle.duty().map(duty => Stirrer {
      name: words.name(duty.person),
      is_me: duty.person == words.reader,
      since: words.time(duty.since),
    }),
    next_up: outlook.next_up(boil, kettle, words, now),
    choosing_again: access.choosing_again(boil, user, kettle.id).map(id => words.name(id)),
    slots: every_slot.filter(slot => slot.shift.kettle_id == kettle.id),
    may_extend: access.is_organizer(user) and kettle.stage is not :off(_),
    may_put_back: access.is_organizer(user) and is_idle(boil, kettle),
    may_take_off: access.is_organizer(user) and timing.can_take_off(kettle, now),
  }
}

fn hour_marks(kettle: Kettle, words: Words) -> List<HourMark> {
  var marks = List<HourMark>(), at = kettle.starts
  while at <= kettle.ends {
    if words.whole_hour(at) is some(label) {
      marks.push(HourMark { at, label })
      at += 1h
    } else {
      at += 1m
    }
  }

  marks
}
