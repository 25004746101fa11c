// A kettle, and the shifts that it needs.
import /share/shift { Job, Shift }
import ./boil { Boil, Stint }
import ./layout { filling_cap, is_laid_out }
import ./notices
import ./refusal { Refusal }
import ./roster { Post, Roster }

pub const max_kettles = 8
const fire_shift_length = 1h

pub type KettleName = Text
  where not it.is_blank() and it.char_count() <= 30, "Enter a name of up to 30 characters."

pub type Hours = Int where 1 <= it <= 12, "Choose from 1 to 12 hours."
pub type TurnMinutes = Int where it is 15 | 20 | 30, "Choose 15, 20 or 30 minutes."
pub type FillingMinutes = Int where 30 <= it <= 180, "Choose from 30 to 180 minutes."
pub type JarCount = Int where 0 <= it <= 999, "Enter from 0 to 999 jars."
pub type Cap = Int where 1 <= it <= 8, "Choose from 1 to 8 people."

// What the organizer decides about a new kettle.
pub data Plan {
  name: KettleName,
  hours: Hours,
  turn_minutes: TurnMinutes,
  fire_cap: Cap,
  filling_minutes: FillingMinutes,
  filling_cap: Cap,
}

// Someone has had the paddle since they confirmed it, for the turn at `turn_starts`.
pub data Duty { person: Text, since: Moment, turn_starts: Moment }

pub type Stage = waiting | stirred(Duty) | off(at: Moment)

// It's stirred from `starts` to `ends`, and then its jars are filled.
pub data Kettle {
  id: Text,
  name: KettleName,
  starts: Moment,
  ends: Moment,
  turn_minutes: TurnMinutes,
  fire_cap: Cap,
  stage: Stage = :waiting,
  jars: JarCount? = none,  // This is none until they've been counted.
}

pub fn Kettle.duty(self) -> Duty? {
  if @stage is :stirred(duty) { duty } else { none }
}

// Returns the work that the stirrer on duty will have done by then, if any.
pub fn Kettle.stint_until(self, ends: Moment) -> Stint? {
  duty = try @duty()
  if ends <= duty.since { return none }
  Stint { person: duty.person, kettle_id: @id, job: :stirring, starts: duty.since, ends }
}

// No two kettles have the same id, or the same stirrer.
pub spec fn are_distinct(kettles: [Kettle]) -> Bool {
  opaque

  every i, a in kettles {
    every j, b in kettles {
      i == j or (a.id != b.id and (a.duty() is none or a.duty()?.person != b.duty()?.person))
    }
  }
}

pub fn position(boil: Boil, kettle_id: Str) -> Size {
  boil.kettles.find_where(kettle => kettle.id == kettle_id) else fail Refusal.no_such_kettle
}

pub fn add(edit boil: Boil, id: Str, plan: Plan, starts: Moment, now: Moment) {
  claim if is_laid_out(old boil) { is_laid_out(boil) }

  // It has the times and the caps that were planned.
  claim if succeeds {
    boil.kettles
      == (old boil).kettles + [
        Kettle {
          id,
          name: plan.name,
          starts,
          ends: starts + 1h * plan.hours,
          turn_minutes: plan.turn_minutes,
          fire_cap: plan.fire_cap,
        },
      ]
  } else {
    identical(boil, old boil)
  }

  claim if succeeds and is_laid_out(old boil) {
    filling_cap(boil.roster.shifts(), id) == plan.filling_cap
  }

  claim every other: Text {
    other == id
      or filling_cap(boil.roster.shifts(), other) == filling_cap((old boil).roster.shifts(), other)
  }

  if boil.kettles.any(other => other.id == id) { panic("each kettle is given a new id") }
  ends = starts + 1h * plan.hours
  if ends <= now { fail Refusal.kettle_is_in_the_past }
  if boil.kettles.size >= max_kettles { fail Refusal.too_many_kettles }
  if boil.kettles.any(other => other.name == plan.name) { fail Refusal.kettle_name_is_taken }

  Plan { name, turn_minutes, fire_cap, .. } = plan
  kettle = Kettle { id, name, starts, ends, turn_minutes, fire_cap }
  kettle.open_shifts(edit boil.roster, starts)
  filling = Shift {
    kettle_id: id,
    job: :filling,
    starts: ends,
    ends: ends + 1m * plan.filling_minutes,
  }

  spec with_turns = boil.roster
  boil.roster.add_shift(filling, plan.filling_cap)
  boil.kettles.push(kettle)
  proof layout.added(
    old boil,
    boil,
    boil.kettles[boil.kettles.size - 1],
    with_turns,
    filling,
    plan.filling_cap,
  )
}

// It's on the fire and nobody has worked at it, so it can still be removed or put back.
pub fn is_idle(boil: Boil, kettle: Kettle) -> Bool {
  kettle.stage is :waiting and boil.stints.all(stint => stint.kettle_id != kettle.id)
}

pub fn remove(edit boil: Boil, kettle_id: Str) {
  claim if is_laid_out(old boil) { is_laid_out(boil) }
  claim every other: Text {
    other == kettle_id
      or filling_cap(boil.roster.shifts(), other) == filling_cap((old boil).roster.shifts(), other)
  }

  at = position(boil, kettle_id)
  if not is_idle(boil, boil.kettles[at]) { fail Refusal.kettle_is_not_idle(:remove) }
  removed = boil.kettles.remove(at)
  for person in boil.roster.remove_shifts(shift => shift.kettle_id == kettle_id) {
    notices.tell(edit boil, person, :kettle_removed(removed.name))
  }

  proof layout.removed(old boil, boil, at)
}

// Adds the stirring turns and fire shifts from `since` to the kettle's end.
pub fn Kettle.open_shifts(self, edit roster: Roster, since: Moment) {
  claim @has_opened(old roster, roster, since)
  claim every i, place in (old roster).places { roster.places[i] == place }

  @open(edit roster, :stirring, since, 1m * @turn_minutes, 1)
  @open(edit roster, :fire, since, fire_shift_length, @fire_cap)
}

// There are new open places, which give each moment from `since` room for one stirrer and for the
// fire's cap.
pub spec fn Kettle.has_opened(self, before: Roster, after: Roster, since: Moment) -> Bool {
  before.places.size <= after.places.size
    and (every i, place in after.places {
      if i >= before.places.size {
        place.holder is none and place.shift.kettle_id == @id and match place.shift.job {
          :stirring => @is_in_step(place.shift, since, 1m * @turn_minutes)
          :fire => @is_in_step(place.shift, since, 1h)
          :filling => false
        }
      }
    })
    and every post: Post {
      is_new = post.kettle_id == @id and since <= post.at < @ends
      post.job is :filling
        or after.room_at(post) == before.room_at(post) + if is_new { @cap(post.job) } else { 0 }
    }
}

pub spec fn Kettle.cap(self, job: Job) -> Int {
  match job {
    :stirring => 1
    :fire => @fire_cap
    :filling => 0
  }
}

// The shift is one of a run from `since`, each of that length unless the kettle ends first.
spec fn Kettle.is_in_step(self, shift: Shift, since: Moment, length: Duration) -> Bool {
  length > 0s
    and since <= shift.starts
    and (shift.starts - since).micros() % length.micros() == 0
    and shift.ends == min(shift.starts + length, @ends)
}

// The last shift is shorter if the time doesn't divide evenly.
fn Kettle.open(self, edit roster: Roster, job: Job, since: Moment, length: Duration, cap: Size) {
  require length > 0s
  claim (old roster).places.size <= roster.places.size
  claim every i, place in roster.places {
    if i < (old roster).places.size {
      place == (old roster).places[i]
    } else {
      place.holder is none
        and place.shift.kettle_id == @id
        and place.shift.job == job
        and @is_in_step(place.shift, since, length)
    }
  }

  claim every post: Post {
    is_new = post.kettle_id == @id and post.job == job and since <= post.at < @ends
    roster.room_at(post) == (old roster).room_at(post) + if is_new { cap } else { 0 }
  }

  var starts = since
  while starts < @ends {
    invariant since <= starts
      and (@ends <= starts or (starts - since).micros() % length.micros() == 0)
    invariant every post: Post {
      is_new = post.kettle_id == @id and post.job == job and since <= post.at < min(starts, @ends)
      roster.room_at(post) == (old roster).room_at(post) + if is_new { cap } else { 0 }
    }

    roster.add_shift(Shift { kettle_id: @id, job, starts, ends: min(starts + length, @ends) }, cap)
    starts += length
  }
}
