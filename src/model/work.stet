// How long each person has worked.
import ./boil { Boil, Stint }
import ./refusal { Refusal }

pub type Correction = Int where -600 <= it <= 600, "Enter from -600 to 600 minutes."

pub data Worked { person: Text, minutes: Size }

// Returns everyone who has worked so far, in the order that they started.
pub fn tally(boil: Boil, now: Moment) -> List<Worked> {
  stints = boil.stints + boil.kettles.filter_map(kettle => kettle.stint_until(now))
  var by_person = Map<Text, List<Stint>>()
  for stint in stints.sorted_by(stint => stint.starts) {
    if now <= stint.starts { continue }
    by_person.get_or_insert(stint.person, []).push(stint)
  }

  for person, _ in boil.corrections { _ = by_person.get_or_insert(person, []) }
  by_person.map((person, own) => {
    minutes = minutes_covered(own, now) + (boil.corrections.get(person) else 0)
    Worked { person, minutes: max(0, minutes) }
  })
}

pub fn correct(edit boil: Boil, person: Str, minutes: Correction, now: Moment) {
  so_far = tally(boil, now).first_where(worker => worker.person == person)?.minutes else 0
  if not (0 <= Int(so_far) + minutes <= 24h / 1m) { fail Refusal.correction_is_too_large }
  boil.corrections.get_or_insert(person, 0) += minutes
  boil.corrections.retain((_, total) => total != 0)
}

// A stirrer whose relief is late may be checked in somewhere else by then, so stints can overlap.
// Each minute counts once.
fn minutes_covered(earliest_first: [Stint], now: Moment) -> Size {
  var minutes: Size = 0, counted_to = earliest_first.first()?.starts else now
  for stint in earliest_first {
    (starts, ends) = (max(stint.starts, counted_to), min(stint.ends, now))
    if starts < ends {
      minutes += (ends - starts) / 1m
      counted_to = ends
    }
  }

  minutes
}
