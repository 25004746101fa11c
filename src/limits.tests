// Plays whole days of generated steps on the model. Whatever the model allows has to pass the rules
// in this file, or a user would get a bare error, and has to keep the brief's promises.
import ../share/shift { Job, Shift }
import ./model/attendance
import ./model/booking
import ./model/delay { Delay, DelayMinutes }
import ./model/notices { News }
import ./model/paddle
import ./model/putting_back
import ./model/refusal { Refusal }
import ./model/relief
import ./model/roster { Place, Roster }
import ./model/samples { at, boil_of, turn }
import ./model/sharing
import ./model/swapping { Swap }
import ./model/timing
import ./model/work
import ./outlook
import ./state { State }
import ./wording { Words }

type Person = ann | bo | cy | di | ed  // Ed starts with no place, so he's free to step in.
type Pot = copper | iron

// A number picks one of the shifts that the step could be about.
type Step =
  | wait(u8)
  | book(Person, u8)
  | give_up(Person, u8)
  | start(Person)
  | on_time(Person)
  | step_in(Person, Pot)
  | swap(Person, u8, Person, u8)
  | extend(Pot)
  | put_back(Pot, DelayMinutes)
  | take_off(Pot, Bool)

fn pick(shifts: [Shift], number: u8) -> Shift {
  if shifts.is_empty() { fail Refusal.no_such_shift }
  shifts[number % shifts.size]
}

fn next_shift(boil: Boil, person: Person, now: Moment) -> Shift {
  pick(boil.roster.shifts_of(person.name).filter(it => now < it.ends), 0)
}

fn running_turn(boil: Boil, pot: Pot, now: Moment) -> Shift {
  turns = boil.roster.shifts().filter(it => it.kettle_id == pot.name and it.job is :stirring)
  pick(turns.filter(it => it.starts <= now < it.ends), 0)
}

// Returns the volunteer who made the last change, or none if it was an organizer.
fn play(edit boil: Boil, step: Step, now: Moment) -> Text? {
  match step {
    :wait(_) => none
    :book(person, number) => {
      to_come = boil.roster.places.map(place => place.shift).filter(shift => now < shift.ends)
      booking.book(edit boil, person.name, pick(to_come, number), now)
      person.name
    }
    :give_up(person, number) => {
      shift = pick(boil.roster.shifts_of(person.name), number)
      booking.give_up(edit boil, person.name, shift, now)
      person.name
    }
    :start(person) => {
      shift = next_shift(boil, person, now)
      if shift.job is :stirring {
        paddle.hand_over(edit boil, person.name, shift, now)
      } else {
        attendance.check_in(edit boil, person.name, shift, now)
      }

      person.name
    }
    :on_time(person) => {
      paddle.hand_over_on_time(edit boil, person.name, next_shift(boil, person, now), now)
      none
    }
    :step_in(person, pot) => {
      relief.step_in(edit boil, person.name, running_turn(boil, pot, now), now)
      person.name
    }
    :swap(asker, offered, partner, wanted) => {
      if (copy boil.swaps.first()) is some(asked) {
        swapping.accept(edit boil, asked, now)
        return asked.partner
      }

      swap = Swap {
        asker: asker.name,
        offered: pick(boil.roster.shifts_of(asker.name), offered),
        partner: partner.name,
        wanted: pick(boil.roster.shifts_of(partner.name), wanted),
      }

      swapping.ask(edit boil, swap, now)
      asker.name
    }
    :extend(pot) => {
      timing.extend(edit boil, pot.name, 1)
      none
    }
    :put_back(pot, minutes) => {
      putting_back.put_back(edit boil, Delay { kettle_ids: [pot.name], minutes }, at(24))
      none
    }
    :take_off(pot, was_on_time) => {
      timing.take_off(edit boil, pot.name, was_on_time, now)
      none
    }
  }
}

// The turns run from the kettle's start to its end with no gap, or one could go unnoticed.
fn turns_cover(boil: Boil, kettle: Kettle) -> Bool {
  var reached = kettle.starts
  for Place { shift, .. } in boil.roster.places {
    if shift.kettle_id != kettle.id or shift.job is not :stirring { continue }
    if shift.starts != reached { return false }
    reached = shift.ends
  }

  reached == kettle.ends
}

fn busy_morning() -> Boil {
  var boil = boil_of(["copper", "iron"], hours: 1)
  for i, place in copy boil.roster.places {
    boil.roster.book(Person.all[i % 4].name, place.shift) catch _ {}
  }

  boil
}

test "any day that the model allows keeps the rules" (steps: List<Step>) {
  var boil = busy_morning(), now = at(8, 50)
  for step in steps {
    if step is :wait(minutes) { now += 1m * (minutes % 25) }
    var changed = copy boil
    volunteer = play(edit changed, step, now) catch _ { continue }
    swapping.drop_lapsed(edit changed, now)
    notices.drop_outdated(edit changed)

    if volunteer is some(person) {
      expect keeps_plan(boil, changed) and asks_only_own_swaps(boil, changed, person)
      expect changes_only_own_places(boil, changed, person, now)
      expect changes_only_own_time(boil, changed, person)
    }

    confirmed = if step is :on_time(person) { some(Text(person.name)) } else { volunteer }
    expect hands_over_properly(boil, changed, now, person => confirmed == person)
    expect has_one_paddle_each(changed) and changed.kettles.all(it => turns_cover(changed, it))
    expect is_within_caps(changed) and keeps_caps(boil, changed, now)
    expect only_puts_back_idle_kettles(boil, changed)
    expect work.tally(changed, now).all(worker => 1m * worker.minutes <= now - at(8, 50))
    boil = changed
  }

  for edit kettle in boil.kettles { kettle.jars = 17 }
  sharing.share_out(edit boil, now) catch :nobody_has_worked {}
  expect shares_add_up(boil)
}

// Whether someone with nothing else to do could book this turn, and then take the paddle for it.
fn can_be_stirred(boil: Boil, shift: Shift, now: Moment) -> Bool {
  var trial = copy boil
  {
    booking.book(edit trial, "newcomer", shift, now)
    paddle.hand_over(edit trial, "newcomer", shift, max(now, shift.starts))
  } catch _ {
    return false
  }

  true
}

test "every turn that's on offer can be stirred, and the headline names the first unless relief is late" (
  steps: List<(Step, u8)>,
) {
  var boil = busy_morning(), now = at(8, 50)
  for person in Person.all {
    boil.roster.release(person.name, turn(9)) catch _ {}
  }

  for (step, pause) in steps {
    now += 1m * (pause % 12)
    var changed = copy boil
    _ = play(edit changed, step, now) catch _ { continue }
    boil = changed

    db = State {}
    words = Words(db, boil, "newcomer")
    for kettle in boil.kettles {
      turns = boil.roster.shifts().filter(it => it.kettle_id == kettle.id and it.job is :stirring)
      on_offer = turns.filter(it => booking.obstacle(boil, "newcomer", it, now) is none)
      expect on_offer.all(it => can_be_stirred(boil, it, now))
      if kettle.stage is not :stirred(duty) { continue }
      shown = outlook.of(boil, kettle, words, now)
      is_late = duty.turn_starts + 25m <= now < kettle.ends and on_offer.all(it => now < it.starts)
      expect (shown.headline == "Relief is late") == is_late
      expect shown.turn == if is_late { none } else { on_offer.first() }
    }
  }
}

// Skips the steps that are refused.
fn play_on(edit boil: Boil, edit now: Moment, steps: [(Step, u8)]) {
  for (step, pause) in steps {
    now += 1m * (pause % 12)
    var changed = copy boil
    _ = play(edit changed, step, now) catch _ { continue }
    boil = changed
  }
}

fn with_absences_counted(take boil: Boil, now: Moment) -> Boil {
  for place in attendance.absences(boil, now) {
    attendance.vouch(edit boil, place.holder else panic("someone is absent"), place.shift, now)
  }

  boil
}

test "however long after a share-out the boil is reopened, no more time is earned" (
  day: List<(Step, u8)>,
  dusk: List<(Step, u8)>,
  pauses: (u8, u8, u8),
) {
  var boil = busy_morning(), now = at(9)
  play_on(edit boil, edit now, day)
  now += 1m * (pauses.0 % 64)

  // A kettle that has been put back can't come off until it has started.
  for kettle in boil.kettles { now = max(now, kettle.starts) }
  play_on(edit boil, edit now, Pot.all.map(pot => (Step.take_off(pot, false), u8(0))))
  play_on(edit boil, edit now, [(:start(:cy), 0)])
  play_on(edit boil, edit now, dusk[..min(dusk.size, 8)])
  now += 1m * (pauses.1 % 16)
  for pot in Pot.all { sharing.count_jars(edit boil, pot.name, 17) }
  work.correct(edit boil, "peeler", 5, now)
  if_all_had_come = sharing.shares_now(with_absences_counted(boil, now), now)
  unshared = copy boil
  sharing.share_out(edit boil, now)
  expect keeps_caps(unshared, boil, now) and is_within_caps(boil)

  var reopened = Boil { ..boil, shares: none }
  later = now + 1m * pauses.2
  for Place { shift, holder, .. } in reopened.roster.places {
    expect booking.obstacle(reopened, "newcomer", shift, later) is not none
    expect attendance.obstacle(reopened, holder else "newcomer", shift, later) is not none
  }

  expect sharing.shares_now(with_absences_counted(reopened, later), later) == if_all_had_come
  sharing.share_out(edit reopened, later)
  expect reopened == boil
}

data Minute { person: Text, kettle_id: Text, job: Job, at: Moment }

// Someone who stands by the kettles, and notes each minute who is working. They know nothing of
// stints.
data Onlooker {
  paddles: Map<Text, Text> = Map(),  // by kettle
  due: Map<Text, Moment> = Map(),    // when the turn ends that each kettle's paddle was taken for
  checked_in: List<(Text, Shift)> = [],
  noted: List<Minute> = [],
}

fn Onlooker.note(edit self, at: Moment) {
  for kettle_id, person in @paddles {
    @noted.push(Minute { person, kettle_id, job: :stirring, at })
  }

  for (person, Shift { kettle_id, job, starts, ends }) in @checked_in {
    if starts <= at < ends { @noted.push(Minute { person, kettle_id, job, at }) }
  }
}

fn Onlooker.hand_over(edit self, person: Person, turn: Shift) {
  @paddles[turn.kettle_id] = person.name
  @due[turn.kettle_id] = turn.ends
}

// `boil` is as it was before the step, which has been allowed.
fn Onlooker.watch(edit self, boil: Boil, step: Step, now: Moment) {
  match step {
    :start(person) => {
      shift = next_shift(boil, person, now)
      if shift.job is :stirring {
        @hand_over(person, shift)
      } else {
        @checked_in.push((person.name, shift))
      }
    }
    :on_time(person) => {
      turn = next_shift(boil, person, now)
      @hand_over(person, turn)
      @noted.retain(
        it => it.kettle_id != turn.kettle_id or it.job is not :stirring or it.at < turn.starts
      )
      for minute in 0..(now - turn.starts) / 1m {
        at = turn.starts + 1m * minute
        @noted.push(Minute { person: person.name, kettle_id: turn.kettle_id, job: :stirring, at })
      }
    }
    :step_in(person, pot) => @hand_over(person, running_turn(boil, pot, now))
    :give_up(person, number) => {
      shift = pick(boil.roster.shifts_of(person.name), number)
      @checked_in.retain(((who, on)) => who != person.name or on != shift)
    }
    :take_off(pot, was_on_time) => {
      _ = @paddles.swap_remove(pot.name)
      @checked_in.retain(((_, on)) => on.kettle_id != pot.name)
      due = boil.kettles[Int(pot)].ends
      if was_on_time { @noted.retain(it => it.kettle_id != pot.name or it.at < due) }
    }
    else => {}
  }
}

fn Onlooker.minutes_of(self, person: Str) -> Int {
  Set.of(@noted.filter(it => it.person == person).map(it => it.at)).size
}

test "paddles and minutes are what an onlooker would have seen" (steps: List<(Step, u8)>) {
  var boil = busy_morning(), now = at(8, 50), onlooker = Onlooker {}
  for (step, pause) in steps {
    for _ in 0..pause % 12 {
      onlooker.note(now)
      now += 1m
    }

    var changed = copy boil
    _ = play(edit changed, step, now) catch _ { continue }
    onlooker.watch(boil, step, now)
    boil = changed

    for kettle in boil.kettles {
      expect kettle.duty()?.person == onlooker.paddles.get(kettle.id)
    }

    shares = sharing.shares_now(boil, now)
    for person in Person.all {
      own = shares.filter(share => share.person == person.name)
      expect own.sum(share => share.minutes) == onlooker.minutes_of(person.name)
    }

    // Each minute that a paddle was held is credited once, and to someone who held no other then.
    stirred = onlooker.noted.filter(it => it.job is :stirring)
    credited = boil.stints + boil.kettles.filter_map(it => it.stint_until(now))
    expect credited.filter(it => it.job is :stirring).sum(it => (it.ends - it.starts) / 1m)
      == stirred.size
    expect Set.of(stirred.map(it => (copy it.person, it.at))).size == stirred.size
  }
}

fn Onlooker.sees_need(self, kettle: Kettle, now: Moment) -> Bool {
  due = @due.get(kettle.id) else kettle.starts
  kettle.stage is not :off(_) and now < kettle.ends and now - due >= 5m
}

fn as_if_open(take boil: Boil, shift: Shift) -> Boil {
  for holder in boil.roster.crew_of(shift) { boil.roster.release(holder, shift) }
  boil
}

test "just those who have no paddle and could book the running turn can step in, when it's needed" (
  steps: List<(Step, u8)>,
) {
  var boil = busy_morning(), now = at(9), onlooker = Onlooker {}
  for (step, pause) in steps {
    now += 1m * (pause % 12)
    var changed = copy boil
    _ = play(edit changed, step, now) catch _ { continue }
    onlooker.watch(boil, step, now)
    boil = changed

    db = State {}
    for pot in Pot.all {
      kettle = boil.kettles[Int(pot)]
      shown = outlook.of(boil, kettle, Words(db, boil, "newcomer"), now)
      is_needed = onlooker.sees_need(kettle, now)
      expect not is_needed or shown.mood is :pressing

      turn = running_turn(boil, pot, now) catch _ { continue }
      expect relief.turn_to_relieve(boil, kettle, now) == if is_needed { some(turn) } else { none }
      for person in Person.all {
        refusal = relief.obstacle(boil, person.name, turn, now)
        if is_needed and not onlooker.paddles.values().has(person.name) {
          expect refusal == booking.obstacle(as_if_open(boil, turn), person.name, turn, now)
        } else {
          expect refusal is not none
        }
      }
    }
  }
}

// Moves kettles by hand: everyone lets go of their places there, and books them again later.
fn rebooked(boil: Boil, kettle_ids: [Text], delay: Duration) -> Roster {
  moved = boil.roster.places.map(place => {
    Shift { starts, ends, .. } = place.shift
    by = if kettle_ids.has(place.shift.kettle_id) { delay } else { 0s }
    Place { ..place, shift: Shift { ..place.shift, starts: starts + by, ends: ends + by } }
  })

  var roster = Roster()
  for place in moved { roster.add_shift(place.shift, 1) }
  for place in moved.sorted_by(place => kettle_ids.has(place.shift.kettle_id)) {
    if place.holder is some(person) {
      roster.book(person, place.shift) catch _ {}
    }
  }

  roster
}

const choices_of_kettles: List<List<Text>> = [
  ["copper"],
  ["iron"],
  ["copper", "iron"],
  ["iron", "copper"],
]

test "putting kettles back is like booking each place again later, and changes nobody's time" (
  steps: List<(Step, u8)>,
) {
  var boil = busy_morning(), now = at(8, 30)
  for step in steps {
    play_on(edit boil, edit now, [step])
    for ids in choices_of_kettles {
      minutes = DelayMinutes.of(15 * (1 + step.1 % 4)) else panic("that's one of the choices")
      var changed = copy boil
      putting_back.put_back(edit changed, Delay { kettle_ids: ids, minutes }, at(24)) catch _ {
        expect changed == boil
        continue
      }

      expected = rebooked(boil, ids, 1m * minutes)
      expect changed.roster.shifts() == expected.shifts()
      expect work.tally(changed, now + 3h) == work.tally(boil, now + 3h)
      for person in Person.all {
        (had, has) = (boil.roster.shifts_of(person.name), changed.roster.shifts_of(person.name))
        expect has == expected.shifts_of(person.name)
        for moved in ids {
          (before, after) =
            (had.count(it => it.kettle_id == moved), has.count(it => it.kettle_id == moved))
          expect before == 0 or changed.notices.any(it => {
            it.person == person.name
              and it.news is :put_back(id, lost)
              and id == moved
              and lost.size == before - after
          })
        }
      }
    }
  }
}

// Returns each kind of news that someone could have waiting about a place, by whether it's theirs.
fn news_about(person: Str, shift: Shift, is_theirs: Bool) -> List<(Text, News)> {
  kinds: List<News> = if is_theirs {
    [:booked(shift), :swap_accepted("flo", shift), :swap_declined("flo", shift)]
  } else {
    [:released(shift), :stepped_in("flo", shift), :put_back(shift.kettle_id, [shift])]
  }

  kinds.map(news => (Text(person), news))
}

// A place keeps its position in the roster when it moves, so this goes by that and not by times.
test "whatever moves places, news of each stays and gives the time that it now has" (
  steps: List<(Step, u8)>,
  pot: Pot,
  delays: (DelayMinutes?, DelayMinutes?),
  reader: Person,
) {
  var boil = busy_morning(), now = at(8)
  play_on(edit boil, edit now, steps[..min(steps.size, 8)])
  are_theirs = boil.roster.shifts().map(shift => boil.roster.holds(reader.name, shift))
  boil.notices = []
  for i, shift in boil.roster.shifts() {
    for (person, news) in news_about(reader.name, shift, are_theirs[i]) {
      notices.tell(edit boil, person, news)
    }
  }

  for delay in [delays.0, delays.1] {
    step = if delay is some(minutes) { Step.put_back(pot, minutes) } else { Step.extend(pot) }
    _ = play(edit boil, step, now) catch _ { continue }
    notices.drop_outdated(edit boil)
    waiting = boil.notices.map(it => (copy it.person, copy it.news))
    for i, is_theirs in are_theirs {
      for news in news_about(reader.name, boil.roster.places[i].shift, is_theirs) {
        expect waiting.has(news)
      }
    }
  }
}
