// Days of generated steps, for the tests that check something after each one.
import /share/shift { Shift }
import ./attendance
import ./boil { Boil }
import ./booking
import ./delay { Delay, DelayMinutes }
import ./paddle
import ./putting_back
import ./refusal { Refusal }
import ./relief
import ./samples { at, boil_of }
import ./swapping { Swap }
import ./timing

pub type Person = ann | bo | cy | di | ed  // Ed starts with no place, so he's free to step in.
pub type Pot = copper | iron

// A number picks one of the shifts that the step could be about.
pub type Step =
  | wait(u8)
  | book(Person, u8)
  | give_up(Person, u8)
  | start(Person)
  | on_time(Person)
  | step_in(Person, Pot)
  | swap(Person, u8, Person, u8)
  | extend(Pot)
  | put_back(Pot, DelayMinutes)
  | take_off(Pot, Bool)

pub data Day { boil: Boil, now: Moment }

// A step that went through, and took the boil from `was` to `boil`. `volunteer` is whoever took it,
// or none for an organizer.
pub data Change { step: Step, now: Moment, was: Boil, boil: Boil, volunteer: Text? }

// Both kettles run from 9:00 to 10:00, and all but Ed have booked what they can.
pub fn busy_morning() -> Boil {
  var boil = boil_of(["copper", "iron"], hours: 1)
  for i, place in copy boil.roster.places {
    boil.roster.book(Person.all[i % 4].name, place.shift) catch _ {}
  }

  boil
}

// Returns none if the step is refused, which leaves the boil as it was.
pub fn Day.attempt(edit self, step: Step) -> Change? {
  var boil = copy @boil
  volunteer = carry_out(edit boil, step, @now) catch _ { return none }
  Change { step, now: @now, was: replace(edit @boil, copy boil), boil, volunteer }
}

// Attempts each step after its pause, and checks those that go through.
pub fn Day.check_each(edit self, steps: [(Step, u8)], check: fn(Change)) {
  for (step, pause) in steps {
    @now += 1m * (pause % 12)
    if @attempt(step) is some(change) { check(change) }
  }
}

pub fn Day.go_through(edit self, steps: [(Step, u8)]) {
  @check_each(steps, _ => {})
}

pub fn pick(shifts: [Shift], number: u8) -> Shift {
  if shifts.is_empty() { fail Refusal.no_such_shift }
  shifts[number % shifts.size]
}

pub fn next_shift(boil: Boil, person: Person, now: Moment) -> Shift {
  pick(boil.roster.shifts_of(person.name).filter(it => now < it.ends), 0)
}

pub fn running_turn(boil: Boil, pot: Pot, now: Moment) -> Shift {
  turns = boil.roster.shifts().filter(it => it.kettle_id == pot.name and it.job is :stirring)
  pick(turns.filter(it => it.starts <= now < it.ends), 0)
}

// Returns the volunteer who made the last change, or none if it was an organizer.
fn carry_out(edit boil: Boil, step: Step, now: Moment) -> Text? {
  match step {
    :wait(_) => none
    :book(person, number) => {
      to_come = boil.roster.places.map(place => place.shift).filter(shift => now < shift.ends)
      booking.book(edit boil, person.name, pick(to_come, number), now)
      person.name
    }
    :give_up(person, number) => {
      shift = pick(boil.roster.shifts_of(person.name), number)
      booking.give_up(edit boil, person.name, shift, now)
      person.name
    }
    :start(person) => {
      shift = next_shift(boil, person, now)
      if shift.job is :stirring {
        paddle.hand_over(edit boil, person.name, shift, now)
      } else {
        attendance.check_in(edit boil, person.name, shift, now)
      }

      person.name
    }
    :on_time(person) => {
      paddle.hand_over_on_time(edit boil, person.name, next_shift(boil, person, now), now)
      none
    }
    :step_in(person, pot) => {
      relief.step_in(edit boil, person.name, running_turn(boil, pot, now), now)
      person.name
    }
    :swap(asker, offered, partner, wanted) => {
      if (copy boil.swaps.first()) is some(asked) {
        swapping.accept(edit boil, asked, now)
        return asked.partner
      }

      swap = Swap {
        asker: asker.name,
        offered: pick(boil.roster.shifts_of(asker.name), offered),
        partner: partner.name,
        wanted: pick(boil.roster.shifts_of(partner.name), wanted),
      }

      swapping.ask(edit boil, swap, now)
      asker.name
    }
    :extend(pot) => {
      timing.extend(edit boil, pot.name, 1)
      none
    }
    :put_back(pot, minutes) => {
      putting_back.put_back(edit boil, Delay { kettle_ids: [pot.name], minutes }, at(24))
      none
    }
    :take_off(pot, was_on_time) => {
      timing.take_off(edit boil, pot.name, was_on_time, now)
      none
    }
  }
}
