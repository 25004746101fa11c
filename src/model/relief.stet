// Noticing that the next stirrer hasn't come, and letting whoever is there step in.
import /share/shift { Shift }
import ./boil { Boil }
import ./booking
import ./kettle { Kettle }
import ./notices { Notice }
import ./paddle
import ./refusal { Refusal }
import ./roster { Place }

// How late the next stirrer can be before the kettle needs relief.
const grace = 5m

pub fn is_needed(kettle: Kettle, now: Moment) -> Bool {
  claim result == is_overdue(kettle, now)

  due = match kettle.stage {
    :waiting => kettle.starts
    :stirred(duty) => duty.turn_starts + 1m * kettle.turn_minutes
    :off(_) => return false
  }

  due + grace <= now < kettle.ends
}

// The rule for needing relief, which `is_needed` has its own version of.
pub spec fn is_overdue(kettle: Kettle, now: Moment) -> Bool {
  now < kettle.ends
    and ((kettle.stage is :waiting and now - kettle.starts >= 5m)
      or (kettle.stage is :stirred(duty)
        and now - duty.turn_starts >= 1m * (kettle.turn_minutes + 5)))
}

// Returns the kettle's running turn, or none if it doesn't need relief.
pub fn turn_to_relieve(boil: Boil, kettle: Kettle, now: Moment) -> Shift? {
  if not is_needed(kettle, now) { return none }
  boil.roster.places.first_where(
    it => it.shift.kettle_id == kettle.id and is_running(it.shift, now)
  )?.shift
}

// Returns why nobody can step in for this turn now, or none if someone who is free could.
fn turn_obstacle(boil: Boil, turn: Shift, now: Moment) -> Refusal? {
  kettle = boil.kettles.first_where(it => it.id == turn.kettle_id) else return :no_such_kettle
  if not is_needed(kettle, now) { return :relief_is_not_needed }
  is_on_roster = boil.roster.places.any(place => place.shift == turn)
  if is_running(turn, now) and is_on_roster { none } else { :turn_is_not_running }
}

// Returns why this person can't step in for this turn now, or none if they can.
pub fn obstacle(boil: Boil, person: Str, turn: Shift, now: Moment) -> Refusal? {
  if turn_obstacle(boil, turn, now) is some(refusal) { return refusal }
  if paddle.hands_full(boil, person, turn.kettle_id) is some(refusal) { return refusal }
  if boil.roster.clash_elsewhere(person, turn) is some(refusal) { return refusal }
  if booking.needs_rest(boil, person, turn, now) { :just_stirred(person) } else { none }
}

// Returns who holds the turn that needs relieving, unless that's the stirrer.
pub fn late_holder(boil: Boil, turn: Shift, now: Moment) -> Text? {
  if turn_obstacle(boil, turn, now) is not none { return none }
  holder = copy try boil.roster.crew_of(turn).first()
  is_stirrer = boil.kettles.any(it => it.id == turn.kettle_id and it.duty()?.person == holder)
  if is_stirrer { none } else { holder }
}

fn is_running(shift: Shift, now: Moment) -> Bool {
  shift.job is :stirring and shift.starts <= now < shift.ends
}

// For the turn's own holder, this is just a handover.
pub fn step_in(edit boil: Boil, person: Str, turn: Shift, now: Moment) {
  // Whatever the page offers, because there's no obstacle, goes through.
  claim succeeds == (obstacle(old boil, person, turn, now) is none)
  claim succeeds == may_step_in(old boil, person, turn, now)
  claim if fails { identical(boil, old boil) }
  claim if succeeds { paddle.has_changed_hands(old boil, boil, person, turn, now) }

  // Unlike a handover, it also gives them the turn.
  claim if succeeds {
    boil.roster.places.has(Place { shift: turn, holder: person, has_arrived: true })
  }

  // The harm: anyone losing a place other than that turn, or losing it without being told.
  claim boil.roster.shifts() == (old boil).roster.shifts()
  claim every i, was in (old boil).roster.places {
    boil.roster.places.get(i) is some(place)
      and (place == was or (was.shift == turn and place.holder == person))
      and if was.holder is some(holder) and place.holder != holder {
        boil.notices.has(Notice { person: holder, news: :stepped_in(person, turn) })
      }
  }

  // The rest is for the proofs of `State.rules`.
  claim if succeeds {
    boil.roster.holds(person, turn)
      and (old boil).kettles.find_where(it => it.id == turn.kettle_id) is some(i)
      and is_overdue((old boil).kettles[i], now)
  }

  if obstacle(boil, person, turn, now) is some(refusal) { fail refusal }
  if boil.roster.take_over(person, turn) is some(holder) {
    notices.tell(edit boil, holder, :stepped_in(person, turn))
  }

  paddle.pass_to(edit boil, person, turn, now)
}

// The rule for stepping in, which `obstacle` has its own version of.
spec fn may_step_in(boil: Boil, person: Str, turn: Shift, now: Moment) -> Bool {
  boil.kettles.first_where(it => it.id == turn.kettle_id) is some(kettle)
    and is_overdue(kettle, now)
    and turn.job is :stirring
    and turn.starts <= now < turn.ends
    and (any place in boil.roster.places { place.shift == turn })
    and (every it in boil.kettles { it.duty()?.person != person })
    and boil.roster.is_free_for(person, turn)
    and not booking.needs_rest(boil, person, turn, now)
}
