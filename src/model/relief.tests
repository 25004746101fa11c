import /src/outlook
import /src/state { State }
import /src/wording { Words }
import ./days { Change, Day, Person, Pot, Step, busy_morning, running_turn }
import ./kettle { Duty }
import ./onlooker { Onlooker }
import ./samples { at, boil_of, fire, shift_of, turn }
import ./timing
import ./work

fn is_needed_at(kettle: Kettle, moments: [Moment]) -> List<Bool> {
  moments.map(now => is_needed(kettle, now))
}

test "a kettle that nobody has taken needs relief from 5 minutes after its start until its end" {
  copper = copy boil_of(["copper"]).kettles[0]
  expect is_needed_at(copper, [at(9, 4), at(9, 5), at(10, 59), at(11)])
    == [false, true, true, false]
}

test "relief is due by the turn that the paddle was taken for, whenever that was" {
  var boil = boil_of(["copper"])
  boil.roster.book("ann", turn(9, 20))
  paddle.hand_over(edit boil, "ann", turn(9, 20), each(at(9, 10), at(9, 20), at(9, 39)))
  if each(true, false) { booking.give_up(edit boil, "ann", turn(9, 20), at(9, 39)) }
  expect is_needed_at(boil.kettles[0], [at(9, 44), at(9, 45), at(11)]) == [false, true, false]

  timing.take_off(edit boil, "copper", false, at(9, 50))
  expect is_needed_at(boil.kettles[0], [at(9, 49), at(9, 50)]) == [false, false]
}

// Ann, Bo and Cy have the copper kettle's turns in rotation, and Ann is stirring.
fn in_rotation() -> Boil {
  var boil = boil_of(["copper", "iron"])
  for i, person in ["ann", "bo", "cy", "ann", "bo", "cy"] {
    boil.roster.book(person, turn(9, 20 * i))
  }

  paddle.hand_over(edit boil, "ann", turn(9), at(9))
  boil
}

test "stepping in takes the running turn and the paddle, and tells whoever held it" {
  var boil = in_rotation()
  step_in(edit boil, "di", turn(9, 20), at(9, 27))
  expect boil.kettles[0].duty() == Duty { person: "di", since: at(9, 27), turn_starts: at(9, 20) }
  expect boil.roster.shifts_of("di") == [turn(9, 20)]
  expect boil.roster.shifts_of("bo") == [turn(10, 20)]
  expect boil.notices == [Notice { person: "bo", news: :stepped_in("di", turn(9, 20)) }]
  expect work.tally(boil, at(9, 40)).map(it => it.minutes) == [27, 13]
}

test "the turn's own holder can step in, and nobody is told" {
  var stepped = in_rotation(), handed = in_rotation()
  step_in(edit stepped, "bo", turn(9, 20), at(9, 27))
  paddle.hand_over(edit handed, "bo", turn(9, 20), at(9, 27))
  expect stepped == handed
}

test "nobody steps in for anything but the running turn, as it is on the roster" {
  made_up = shift_of(:stirring, at(9, 20), 1h)
  shift = each(turn(9), turn(9, 40), fire(9), made_up)
  expect obstacle(in_rotation(), "di", shift, at(9, 39)) == :turn_is_not_running
  expect obstacle(in_rotation(), "di", turn(9, 20), at(9, 40)) == :turn_is_not_running
  expect obstacle(in_rotation(), "di", turn(9, 20, kettle_id: "tin"), at(9, 39)) == :no_such_kettle
}

test "someone who has a paddle elsewhere, or has just had one, can't step in" {
  var boil = in_rotation()
  at_iron = turn(9, 40, kettle_id: "iron")
  expect obstacle(boil, "ann", at_iron, at(9, 40)) == :has_another_paddle("ann", "copper")
  booking.give_up(edit boil, "ann", turn(10), at(9, 40))
  paddle.hand_over(edit boil, "cy", turn(9, 40), at(9, 40))
  expect obstacle(boil, "ann", at_iron, at(9, 54)) == :just_stirred("ann")
  expect obstacle(boil, "ann", at_iron, at(9, 55)) is none
}

test "someone who gets their turn back is no longer told that they lost it" {
  var boil = in_rotation()
  step_in(edit boil, "di", turn(9, 20), at(9, 27))
  booking.give_up(edit boil, "di", turn(9, 20), at(9, 28))
  notices.drop_outdated(edit boil)
  expect boil.notices.size == 1
  booking.book(edit boil, "bo", turn(9, 20), at(9, 29))
  notices.drop_outdated(edit boil)
  expect boil.notices.is_empty()
}

fn as_if_open(take boil: Boil, shift: Shift) -> Boil {
  for holder in boil.roster.crew_of(shift) { boil.roster.release(holder, shift) }
  boil
}

test "just those who have no paddle and could book the running turn can step in, when it's needed" (
  steps: List<(Step, u8)>,
) {
  var day = Day { boil: busy_morning(), now: at(9) }
  var onlooker = Onlooker { noted_until: day.now }
  day.check_each(steps, change => {
    Change { boil, now, .. } = change
    onlooker.watch(change)

    db = State {}
    for pot in Pot.all {
      kettle = boil.kettles[Int(pot)]
      shown = outlook.of(boil, kettle, Words(db, boil, "newcomer"), now)
      is_needed = onlooker.sees_need(kettle, now)
      expect not is_needed or shown.mood is :pressing

      running = running_turn(boil, pot, now) catch _ { continue }
      expect turn_to_relieve(boil, kettle, now) == if is_needed { some(running) } else { none }
      for person in Person.all {
        refusal = obstacle(boil, person.name, running, now)
        if is_needed and not onlooker.paddles.values().has(person.name) {
          expect refusal == booking.obstacle(as_if_open(boil, running), person.name, running, now)
        } else {
          expect refusal is not none
        }
      }
    }
  })
}
