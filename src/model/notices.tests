import ./days { Day, Person, Pot, Step, busy_morning }
import ./delay { DelayMinutes }
import ./samples { at }

// Returns each kind of news that someone could have waiting about a place, by whether it's theirs.
fn news_about(person: Str, shift: Shift, is_theirs: Bool) -> List<(Text, News)> {
  kinds: List<News> = if is_theirs {
    [:booked(shift), :swap_accepted("flo", shift), :swap_declined("flo", shift)]
  } else {
    [:released(shift), :stepped_in("flo", shift), :put_back(shift.kettle_id, [shift])]
  }

  kinds.map(news => (Text(person), news))
}

// A place keeps its position in the roster when it moves, so this goes by that and not by times.
test "whatever moves places, news of each stays and gives the time that it now has" (
  steps: List<(Step, u8)>,
  pot: Pot,
  delays: (DelayMinutes?, DelayMinutes?),
  reader: Person,
) {
  var day = Day { boil: busy_morning(), now: at(8) }
  day.go_through(steps[..min(steps.size, 8)])
  are_theirs = day.boil.roster.shifts().map(shift => day.boil.roster.holds(reader.name, shift))
  day.boil.notices = []
  for i, shift in day.boil.roster.shifts() {
    for (person, news) in news_about(reader.name, shift, are_theirs[i]) {
      tell(edit day.boil, person, news)
    }
  }

  for delay in [delays.0, delays.1] {
    step = if delay is some(minutes) { Step.put_back(pot, minutes) } else { Step.extend(pot) }
    if day.attempt(step) is none { continue }
    drop_outdated(edit day.boil)
    waiting = day.boil.notices.map(it => (copy it.person, copy it.news))
    for i, is_theirs in are_theirs {
      for news in news_about(reader.name, day.boil.roster.places[i].shift, is_theirs) {
        expect waiting.has(news)
      }
    }
  }
}
