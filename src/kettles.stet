// What an organizer does to a kettle.
import calls { Seen }
import time
import zone { LocalTime }
import server/backend { Staff, Tx, User }
import ./access
import ./model/boil { Boil }
import ./model/kettle { Plan }
import ./model/timing { ExtraTurns }
import ./state { State }
import ./wording

export mutation add(staff: Staff, edit db: State, edit tx: Tx, starts: time.TimeOfDay, plan: Plan) {
  id = tx.new_id()
  access.change_boil(edit db, User.of_staff(staff), tx, (edit boil, now) => {
    kettle.add(edit boil, id, plan, on_the_day(boil, starts), now)
  })
}

export mutation extend(
  staff: Staff,
  edit db: State,
  edit tx: Tx,
  id: Text,
  seen_end: Seen<Moment>,
  turns: ExtraTurns,
) {
  user = User.of_staff(staff)
  ends = access.kettle(db, user, id).ends
  seen_end.check_unchanged(
    ends,
    message: "Someone has just extended it. Does it need longer still?",
  )
  access.change_boil(edit db, user, tx, (edit boil, _) => timing.extend(edit boil, id, turns))
}

export mutation take_off(
  staff: Staff,
  edit db: State,
  edit tx: Tx,
  id: Text,
  seen_end: Seen<Moment>,
  was_on_time: Bool,
) {
  user = User.of_staff(staff)
  ends = access.kettle(db, user, id).ends
  seen_end.check_unchanged(
    ends,
    message: "Someone has just changed when it finishes. Look again first.",
  )
  access.change_boil(
    edit db,
    user,
    tx,
    (edit boil, now) => timing.take_off(edit boil, id, was_on_time, now),
  )
}

export mutation remove(staff: Staff, edit db: State, edit tx: Tx, id: Text) {
  access.change_boil(
    edit db,
    User.of_staff(staff),
    tx,
    (edit boil, _) => kettle.remove(edit boil, id),
  )
}

fn on_the_day(boil: Boil, clock_time: time.TimeOfDay) -> Moment {
  match wording.clock_of(boil).to_moment(LocalTime { date: boil.day, time: clock_time }) {
    :unique(moment) | :ambiguous(moment, _) | :skipped(_, moment) => moment.round_down(1m)
  }
}
