// How long each person has worked.
part proofs/work

import ./boil { Boil, Stint }
import ./kettle { Duty, Kettle }
import ./refusal { Refusal }

pub type Correction = Int where -600 <= it <= 600, "Enter from -600 to 600 minutes."

pub data Worked { person: Text, minutes: Size }

// Returns everyone who has worked so far, in the order that they started.
pub fn tally(boil: Boil, now: Moment) -> List<Worked> {
  spec every_stint = stints_until(boil, now)

  // Nobody is listed twice, and nobody is left out who has begun work or been given a correction.
  claim result.all_distinct(worker => worker.person)
  claim every stint in every_stint {
    if stint.starts < now { result.any(worker => worker.person == stint.person) }
  }

  claim every person, _ in boil.corrections { result.any(worker => worker.person == person) }

  // Each minute at which someone was at work counts once, and only for them.
  claim if is_whole(now) and are_whole(every_stint) {
    every worker in result {
      worked = minutes_at_work(every_stint, worker.person, now)
      worker.minutes == max(0, worked + (boil.corrections.get(worker.person) else 0))
    }
  }

  earliest_first = stints_until(boil, now).sorted_by(stint => stint.starts)
  by_person = begun_by_person(earliest_first, now, also: boil.corrections.keys())
  prove is_permutation(earliest_first, every_stint) and is_in_order(earliest_first)
  prove every person, own in by_person {
    if is_whole(now) and are_whole(every_stint) {
      is_countable(own, now)
        and minutes_before(own, minute_of(now)) == minutes_at_work(every_stint, person, now)
    }
  } by {
    own_stints_suffice(every_stint, earliest_first, own, person, now)
  }

  by_person.map((person, own) => {
    minutes = minutes_covered(own, now) + (boil.corrections.get(person) else 0)
    Worked { person, minutes: max(0, minutes) }
  })
}

// The stirrers who are on duty have no saved stint yet.
fn stints_until(boil: Boil, now: Moment) -> List<Stint> {
  claim every stint: Stint {
    result.has(stint)
      == (boil.stints.has(stint) or any it in boil.kettles { is_under_way(stint, it, now) })
  }

  boil.stints + boil.kettles.filter_map(kettle => kettle.stint_until(now))
}

spec fn is_under_way(stint: Stint, kettle: Kettle, now: Moment) -> Bool {
  kettle.stage is :stirred(Duty { person, since, .. })
    and since < now
    and stint == Stint { person, kettle_id: kettle.id, job: :stirring, starts: since, ends: now }
}

// `also` is the people to list even if they have no stint.
fn begun_by_person(stints: [Stint], now: Moment, also: [Text]) -> Map<Text, List<Stint>> {
  claim every person, own in result { own == begun_by(stints, person, now) }
  claim every stint in stints {
    if stint.starts < now { result.has(stint.person) }
  }

  claim every person in also { result.has(person) }

  var by_person = Map<Text, List<Stint>>()
  for at, stint in stints {
    invariant every person: Text {
      (by_person.get(person) else []) == begun_by(stints[..at], person, now)
    }

    if now <= stint.starts { continue }
    by_person.get_or_insert(stint.person, []).push(stint)
  }

  for listed in also {
    invariant every person: Text {
      (by_person.get(person) else []) == begun_by(stints, person, now)
    }

    _ = by_person.get_or_insert(listed, [])
  }

  by_person
}

// Changes the time that's shown by that many minutes. It can always be taken down to none.
pub fn correct(edit boil: Boil, person: Str, minutes: Correction, now: Moment) {
  wanted = minutes_of(boil, person, now) + minutes
  if wanted < 0 or (minutes > 0 and wanted > 24h / 1m) { fail Refusal.correction_is_too_large }

  // Earlier corrections may take away more than is now recorded, so they're replaced, not added to.
  boil.corrections[person] = 0
  recorded = minutes_of(boil, person, now)
  boil.corrections[person] = wanted - recorded
  boil.corrections.retain((_, total) => total != 0)
}

fn minutes_of(boil: Boil, person: Str, now: Moment) -> Int {
  tally(boil, now).first_where(worker => worker.person == person)?.minutes else 0
}

// A stirrer whose relief is late may be checked in somewhere else by then, so stints can overlap.
// Each minute counts once.
fn minutes_covered(earliest_first: [Stint], now: Moment) -> Size {
  claim if is_countable(earliest_first, now) {
    result == minutes_before(earliest_first, minute_of(now))
  }

  var minutes: Size = 0, counted_to = earliest_first.first()?.starts else now
  proof idle(earliest_first, first_minute, minute_of(counted_to))
  for at, stint in earliest_first {
    invariant if is_countable(earliest_first, now) {
      is_whole(counted_to)
        and counted_to <= now
        and minutes == minutes_before(earliest_first, minute_of(counted_to))
        and every i in 0..at {
          min(earliest_first[i].ends, now) <= max(counted_to, earliest_first[i].starts)
        }
    }

    (starts, ends) = (max(stint.starts, counted_to), min(stint.ends, now))
    if starts < ends {
      proof idle(earliest_first, minute_of(counted_to), minute_of(starts))
      proof busy(earliest_first, minute_of(starts), minute_of(ends))
      minutes += (ends - starts) / 1m
      counted_to = ends
    }
  }

  proof idle(earliest_first, minute_of(counted_to), minute_of(now))
  minutes
}

// What time worked means: go through every minute there has ever been, and count those in which
// this person had a stint.
spec fn minutes_at_work(stints: [Stint], person: Text, now: Moment) -> Int {
  range_list(first_minute, minute_of(now)).count(minute => is_at_work(stints, person, minute))
}

// However much later `after` is counted, each person has the minutes that `before` gives them now.
pub spec fn has_stopped_at(before: [Stint], now: Moment, after: [Stint]) -> Bool {
  opaque

  every later: Moment {
    every person: Text {
      later < now or minutes_at_work(after, person, later) == minutes_at_work(before, person, now)
    }
  }
}

const first_minute = -(1 << 40)  // This is earlier than any Moment.

spec fn is_at_work(stints: [Stint], person: Text, minute: Int) -> Bool {
  any stint in stints { stint.person == person and covers(stint, minute) }
}

spec fn covers(stint: Stint, minute: Int) -> Bool {
  minute_of(stint.starts) <= minute < minute_of(stint.ends)
}

spec fn minute_of(moment: Moment) -> Int { moment.micros().floor_div(60_000_000) }
spec fn is_whole(moment: Moment) -> Bool { moment.micros() == minute_of(moment) * 60_000_000 }

spec fn are_whole(stints: [Stint]) -> Bool {
  every it in stints { is_whole(it.starts) and is_whole(it.ends) }
}
