// The steps from one person's stints, earliest first, to a count of their minutes one by one.
part of work

spec fn begun_by(stints: [Stint], person: Text, now: Moment) -> [Stint] {
  stints.filter(stint => stint.person == person and stint.starts < now)
}

spec fn is_in_order(stints: [Stint]) -> Bool {
  every i, stint in stints {
    every j, later in stints {
      if i < j { stint.starts <= later.starts }
    }
  }
}

spec fn is_countable(stints: [Stint], now: Moment) -> Bool {
  is_whole(now)
    and are_whole(stints)
    and is_in_order(stints)
    and every stint in stints { stint.starts < now }
}

spec fn is_covered(stints: [Stint], minute: Int) -> Bool {
  any stint in stints { covers(stint, minute) }
}

spec fn minutes_before(stints: [Stint], until: Int) -> Int {
  range_list(first_minute, until).count(minute => is_covered(stints, minute))
}

proof fn idle(stints: [Stint], from: Int, to: Int) {
  claim if first_minute <= from <= to
      and every minute in from..to { not is_covered(stints, minute) } {
    minutes_before(stints, to) == minutes_before(stints, from)
  }
}

proof fn busy(stints: [Stint], from: Int, to: Int) {
  claim if first_minute <= from <= to and every minute in from..to { is_covered(stints, minute) } {
    minutes_before(stints, to) == minutes_before(stints, from) + to - from
  }
}

proof fn own_stints_suffice(
  stints: [Stint],
  sorted: [Stint],
  own: [Stint],
  person: Text,
  now: Moment,
) {
  require is_whole(now) and are_whole(stints)
  require is_permutation(sorted, stints) and is_in_order(sorted)
  require own == begun_by(sorted, person, now)
  claim is_countable(own, now)
  claim minutes_before(own, minute_of(now)) == minutes_at_work(stints, person, now)

  prove every stint in own { stints.has(stint) and stint.person == person }
  prove every stint in stints {
    if stint.person == person and stint.starts < now { own.has(stint) }
  }

  prove every minute in first_minute..minute_of(now) {
    is_covered(own, minute) == is_at_work(stints, person, minute)
  }

  count_same(
    range_list(first_minute, minute_of(now)),
    minute => is_covered(own, minute),
    minute => is_at_work(stints, person, minute),
  )
}

// ## Time that has been stopped

spec fn are_cut_at(before: [Stint], now: Moment, after: [Stint]) -> Bool {
  (every stint in after {
    any it in before { stint == Stint { ..it, ends: min(it.ends, now) } }
  })
    and every it in before {
      now <= it.starts or after.has(Stint { ..it, ends: min(it.ends, now) })
    }
}

pub proof fn stopped(before: [Stint], now: Moment, after: [Stint]) {
  require are_cut_at(before, now, after)
  claim has_stopped_at(before, now, after)

  prove every later: Moment {
    every person: Text {
      later < now or minutes_at_work(after, person, later) == minutes_at_work(before, person, now)
    }
  } by {
    if now <= later { same_minutes(before, now, after, later, person) }
  }
}

proof fn same_minutes(before: [Stint], now: Moment, after: [Stint], later: Moment, person: Text) {
  require now <= later and are_cut_at(before, now, after)
  claim minutes_at_work(after, person, later) == minutes_at_work(before, person, now)

  prove every minute: Int {
    is_at_work(after, person, minute)
      == (minute < minute_of(now) and is_at_work(before, person, minute))
  }

  prove minutes_at_work(after, person, later) == minutes_at_work(after, person, now)
}
