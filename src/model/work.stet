// How long each person has worked.
import ./boil { Boil, Stint }

pub data Worked { person: Text, minutes: Size }

// Returns everyone who has worked so far, in the order that they started.
pub fn tally(boil: Boil, now: Moment) -> List<Worked> {
  stints = boil.stints + boil.kettles.filter_map(kettle => kettle.stint_until(now))
  var by_person = Map<Text, List<Stint>>()
  for stint in stints.sorted_by(stint => stint.starts) {
    if now <= stint.starts { continue }
    by_person.get_or_insert(stint.person, []).push(stint)
  }

  by_person.map((person, own) => Worked { person, minutes: minutes_covered(own, now) })
}

// A stirrer whose relief is late may be checked in somewhere else by then, so stints can overlap.
// Each minute counts once.
fn minutes_covered(earliest_first: [Stint], now: Moment) -> Size {
  var minutes: Size = 0, counted_to = earliest_first.first()?.starts else now
  for stint in earliest_first {
    (starts, ends) = (max(stint.starts, counted_to), min(stint.ends, now))
    if starts < ends {
      minutes += (ends - starts) / 1m
      counted_to = ends
    }
  }

  minutes
}
