// The steps from one person's stints, earliest first, to a count of their minutes one by one.
part of work

spec fn begun_by(stints: [Stint], person: Text, now: Moment) -> [Stint] {
  stints.filter(stint => stint.person == person and stint.starts < now)
}

spec fn is_in_order(stints: [Stint]) -> Bool {
  every i, stint in stints {
    every j, later in stints {
      if i < j { stint.starts <= later.starts }
    }
  }
}

spec fn is_countable(stints: [Stint], now: Moment) -> Bool {
  is_whole(now)
    and are_whole(stints)
    and is_in_order(stints)
    and every stint in stints { stint.starts < now }
}

spec fn is_covered(stints: [Stint], minute: Int) -> Bool {
  any stint in stints { covers(stint, minute) }
}

spec fn minutes_before(stints: [Stint], until: Int) -> Int {
  range_list(first_minute, until).count(minute => is_covered(stints, minute))
}

proof fn idle(stints: [Stint], from: Int, to: Int) {
  claim if first_minute <= from <= to
      and every minute in from..to { not is_covered(stints, minute) } {
    minutes_before(stints, to) == minutes_before(stints, from)
  }
}

proof fn busy(stints: [Stint], from: Int, to: Int) {
  claim if first_minute <= from <= to and every minute in from..to { is_covered(stints, minute) } {
    minutes_before(stints, to) == minutes_before(stints, from) + to - from
  }
}

proof fn own_stints_suffice(
  stints: [Stint],
  sorted: [Stint],
  own: [Stint],
  person: Text,
  now: Moment,
) {
  require is_whole(now) and are_whole(stints)
  require is_permutation(sorted, stints) and is_in_order(sorted)
  require own == begun_by(sorted, person, now)
  claim is_countable(own, now)
  claim minutes_before(own, minute_of(now)) == minutes_at_work(stints, person, now)

  prove every stint in own { stints.has(stint) and stint.person == person }
  prove every stint in stints {
    if stint.person == person and stint.starts < now { own.has(stint) }
  }

  prove every minute in first_minute..minute_of(now) {
    is_covered(own, minute) == is_at_work(stints, person, minute)
  }

  count_same(
    range_list(first_minute, minute_of(now)),
    minute => is_covered(own, minute),
    minute => is_at_work(stints, person, minute),
  )
}
