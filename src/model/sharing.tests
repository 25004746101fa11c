import /src/limits { is_within_caps, keeps_caps }
import ./attendance
import ./boil { Stint }
import ./booking
import ./days { Day, Pot, Step, busy_morning }
import ./roster { Place }
import ./samples { at, boil_of }

fn at_the_fire(person: Str, starts: Moment, length: Duration) -> Stint {
  Stint { person, kettle_id: "copper", job: :fire, starts, ends: starts + length }
}

fn jars_by_name(boil: Boil) -> List<Text> {
  shares_now(boil, at(18)).map(share => "{share.person} {share.jars}")
}

test "the kettles' jars are pooled, and a tie goes to longer work and then to an earlier start" {
  var boil = boil_of(["copper", "iron"])
  (boil.kettles[0].jars, boil.kettles[1].jars) = (1, 1)
  boil.stints = [at_the_fire("ann", at(9), 10m), at_the_fire("bo", at(10), 30m)]
  expect jars_by_name(boil) == ["bo 2", "ann 0"]

  boil.kettles[1].jars = 2
  boil.stints = [at_the_fire("ann", at(10), 30m), at_the_fire("bo", at(9), 30m)]
  expect jars_by_name(boil) == ["bo 2", "ann 1"]
}

fn with_absences_counted(take boil: Boil, now: Moment) -> Boil {
  for place in attendance.absences(boil, now) {
    attendance.vouch(edit boil, place.holder else panic("someone is absent"), place.shift, now)
  }

  boil
}

test "however long after a share-out the boil is reopened, no more time is earned" (
  morning: List<(Step, u8)>,
  dusk: List<(Step, u8)>,
  pauses: (u8, u8, u8),
) {
  var day = Day { boil: busy_morning(), now: at(9) }
  day.go_through(morning)
  day.now += 1m * (pauses.0 % 64)

  // A kettle that has been put back can't come off until it has started.
  for kettle in day.boil.kettles { day.now = max(day.now, kettle.starts) }
  day.go_through(Pot.all.map(pot => (Step.take_off(pot, false), u8(0))))
  day.go_through([(:start(:cy), 0)])
  day.go_through(dusk[..min(dusk.size, 8)])

  var boil = day.boil
  now = day.now + 1m * (pauses.1 % 16)
  for pot in Pot.all { count_jars(edit boil, pot.name, 17) }
  work.correct(edit boil, "peeler", 5, now)
  if_all_had_come = shares_now(with_absences_counted(boil, now), now)
  unshared = copy boil
  share_out(edit boil, now)
  expect keeps_caps(unshared, boil, now) and is_within_caps(boil)

  var reopened = Boil { ..boil, shares: none }
  later = now + 1m * pauses.2
  for Place { shift, holder, .. } in reopened.roster.places {
    expect booking.obstacle(reopened, "newcomer", shift, later) is not none
    expect attendance.obstacle(reopened, holder else "newcomer", shift, later) is not none
  }

  expect shares_now(with_absences_counted(reopened, later), later) == if_all_had_come
  share_out(edit reopened, later)
  expect reopened == boil
}
