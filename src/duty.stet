// Starting work. `person` is the caller, or anyone at all if that's an organizer.
import server/backend { Staff, Tx, User }
import ../share/shift { Shift }
import ./access
import ./limits
import ./model/attendance
import ./model/notices
import ./model/paddle
import ./model/relief
import ./places { needs_telling }
import ./state { State }

export mutation take_paddle(user: User, edit db: State, edit tx: Tx, person: Text, turn: Shift) {
  access.check_acts_for(user, person)
  access.change_boil(edit db, user, tx, (edit boil, now) => {
    paddle.hand_over(edit boil, person, turn, now)
  })
}

export mutation took_paddle_on_time(
  staff: Staff,
  edit db: State,
  edit tx: Tx,
  person: Text,
  turn: Shift,
) {
  access.change_boil(edit db, User.of_staff(staff), tx, (edit boil, now) => {
    paddle.hand_over_on_time(edit boil, person, turn, now)
  })
}

export mutation step_in(user: User, edit db: State, edit tx: Tx, person: Text, turn: Shift) {
  access.check_acts_for(user, person)
  access.check_can_be_booked(db, user, tx, person)
  access.change_boil(edit db, user, tx, (edit boil, now) => {
    spec was = boil
    is_news = needs_telling(boil, user, person) and not boil.roster.holds(person, turn)
    relief.step_in(edit boil, person, turn, now)
    if is_news { notices.tell(edit boil, person, :booked(turn)) }

    // The proof that a stirrer is on duty until the next one confirms doesn't always find this by
    // itself. state.stet says when a route needs such a line.
    prove limits.has_stepped_in(was, boil, person, turn, now)
  })
}

export mutation check_in(user: User, edit db: State, edit tx: Tx, person: Text, shift: Shift) {
  access.check_acts_for(user, person)
  access.change_boil(edit db, user, tx, (edit boil, now) => {
    attendance.check_in(edit boil, person, shift, now)
  })
}
