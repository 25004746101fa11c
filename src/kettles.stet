// What an organizer does to a kettle.
import calls { Seen }
import time
import zone { LocalTime }
import server/backend { Staff, Tx, User }
import ./access
import ./limits
import ./model/boil { Boil }
import ./model/delay { Delay, DelayMinutes }
import ./model/kettle { Plan }
import ./model/putting_back
import ./model/timing { ExtraTurns }
import ./state { State }
import ./wording { Words }

export mutation add(staff: Staff, edit db: State, edit tx: Tx, starts: time.TimeOfDay, plan: Plan) {
  id = tx.new_id()
  access.change_boil(edit db, User.of_staff(staff), tx, (edit boil, now) => {
    kettle.add(edit boil, id, plan, on_the_day(boil, starts), now)
  })
}

export mutation extend(
  staff: Staff,
  edit db: State,
  edit tx: Tx,
  id: Text,
  seen_end: Seen<Moment>,
  turns: ExtraTurns,
) {
  user = User.of_staff(staff)
  ends = access.kettle(db, user, id).ends
  seen_end.check_unchanged(
    ends,
    message: "Someone has just extended it or put it back. Does it need longer still?",
  )
  access.change_boil(edit db, user, tx, (edit boil, _) => timing.extend(edit boil, id, turns))
}

// A kettle as an organizer saw it. Its end only ever moves later while it's on the fire, so that
// stands for all of its hours. The name is for a refusal, since the kettle may have been removed.
pub data SeenKettle { key id: Text, name: Text, ends: Moment }

export mutation put_back(
  staff: Staff,
  edit db: State,
  edit tx: Tx,
  chosen: List<SeenKettle>,
  minutes: DelayMinutes,
) {
  user = User.of_staff(staff)
  (_, saved) = access.boil_in_hand(db, user)
  midnight = end_of_day(saved)
  for seen in chosen {
    refusal =
      putting_back.obstacle(saved, seen.id, minutes, midnight, seen_end: seen.ends) else continue
    reason = Words(db, saved, user.id).refusal(refusal)
    if chosen.size == 1 { fail calls.invalid(reason) }
    fail calls.invalid("Nothing has moved, because of {seen.name}. {reason}")
  }

  access.change_boil(edit db, user, tx, (edit boil, _) => {
    spec was = boil
    delay = Delay {
      kettle_ids: chosen.map(it => it.id),
      minutes,
      leavers: access.leavers(boil, tx),
    }

    putting_back.put_back(edit boil, delay, midnight)

    // The proof that a put back counts on nobody who has left doesn't find this by itself.
    // state.stet says when a route needs such a line.
    prove if kettle.are_distinct(was.kettles) {
      limits.puts_back_nobody_who_has_left(was, boil, id => tx.members.get(id)?.disabled == false)
    }
  })
}

export mutation take_off(
  staff: Staff,
  edit db: State,
  edit tx: Tx,
  id: Text,
  seen_end: Seen<Moment>,
  was_on_time: Bool,
) {
  user = User.of_staff(staff)
  ends = access.kettle(db, user, id).ends
  seen_end.check_unchanged(
    ends,
    message: "Someone has just changed when it finishes. Look again first.",
  )
  access.change_boil(
    edit db,
    user,
    tx,
    (edit boil, now) => timing.take_off(edit boil, id, was_on_time, now),
  )
}

export mutation remove(staff: Staff, edit db: State, edit tx: Tx, id: Text) {
  access.change_boil(
    edit db,
    User.of_staff(staff),
    tx,
    (edit boil, _) => kettle.remove(edit boil, id),
  )
}

fn end_of_day(boil: Boil) -> Moment {
  next_day = boil.day.plus_days(1) else panic("a boil is planned at most two years ahead")
  wording.clock_of(boil).start_of_day(next_day)
}

fn on_the_day(boil: Boil, clock_time: time.TimeOfDay) -> Moment {
  match wording.clock_of(boil).to_moment(LocalTime { date: boil.day, time: clock_time }) {
    :unique(moment) | :ambiguous(moment, _) | :skipped(_, moment) => moment.round_down(1m)
  }
}
