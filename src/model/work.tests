import ./days { Change, Day, Person, Step, busy_morning }
import ./onlooker { Onlooker }
import ./paddle
import ./samples { at, boil_of, turn }
import ./sharing

test "a stirrer's time runs while they have the paddle, and a booking alone earns nothing" {
  var boil = boil_of(["copper"])
  boil.roster.book("ann", turn(9))
  boil.roster.book("bo", turn(9, 20))
  paddle.hand_over(edit boil, "ann", turn(9), at(9, 3))
  expect tally(boil, at(9, 30)) == [Worked { person: "ann", minutes: 27 }]
  paddle.hand_over(edit boil, "bo", turn(9, 20), at(9, 31))
  expect tally(boil, at(9, 36)).map(it => it.minutes) == [28, 5]
}

test "time worked matches a count of the minutes, one by one" (
  spans: List<(Bool, u8, u8)>,
  now: u8,
) {
  var boil = boil_of([])
  for (is_ann, starts, length) in spans {
    boil.stints.push(Stint {
      person: if is_ann { "ann" } else { "bo" },
      kettle_id: "copper",
      job: :fire,
      starts: at(0, starts),
      ends: at(0, Int(starts) + length % 64),
    })
  }

  var expected = 0
  for minute in 0..Int(now) {
    if boil.stints.any(it => it.person == "ann" and it.starts <= at(0, minute) < it.ends) {
      expected += 1
    }
  }

  anns = tally(boil, at(0, now)).filter(it => it.person == "ann")
  expect anns.size <= 1 and anns.sum(it => it.minutes) == expected
}

fn minutes_of_all(boil: Boil, now: Moment) -> List<Int> {
  workers = tally(boil, now)
  ["ann", "bo"].map(person => workers.filter(it => it.person == person).sum(it => Int(it.minutes)))
}

// Ann's recorded time changes between corrections, as it does when a kettle is taken off late.
test "a correction changes what's shown by just that much, and for that person alone" (
  steps: List<(u8, Correction)>,
) {
  var boil = boil_of([])
  boil.corrections["bo"] = 30
  for (length, minutes) in steps {
    ends = at(0, 15 * Int(length))
    boil.stints = [Stint { person: "ann", kettle_id: "copper", job: :fire, starts: at(0), ends }]
    shown = minutes_of_all(boil, at(100))[0]
    is_possible = if minutes <= 0 { shown + minutes >= 0 } else { shown + minutes <= 24 * 60 }
    if is_possible {
      correct(edit boil, "ann", minutes, at(100))
    } else {
      expect correct(edit boil, "ann", minutes, at(100)) fails Refusal.correction_is_too_large
    }

    expect minutes_of_all(boil, at(100)) == [if is_possible { shown + minutes } else { shown }, 30]
  }
}

test "paddles and minutes are what an onlooker would have seen" (steps: List<(Step, u8)>) {
  var day = Day { boil: busy_morning(), now: at(8, 50) }
  var onlooker = Onlooker { noted_until: day.now }
  day.check_each(steps, change => {
    Change { boil, now, .. } = change
    onlooker.watch(change)
    for kettle in boil.kettles {
      expect kettle.duty()?.person == onlooker.paddles.get(kettle.id)
    }

    shares = sharing.shares_now(boil, now)
    for person in Person.all {
      own = shares.filter(share => share.person == person.name)
      expect own.sum(share => share.minutes) == onlooker.minutes_of(person.name)
    }

    // Each minute that a paddle was held is credited once, and to someone who held no other then.
    stirred = onlooker.noted.filter(it => it.job is :stirring)
    credited = boil.stints + boil.kettles.filter_map(it => it.stint_until(now))
    expect credited.filter(it => it.job is :stirring).sum(it => (it.ends - it.starts) / 1m)
      == stirred.size
    expect Set.of(stirred.map(it => (copy it.person, it.at))).size == stirred.size
  })
}
