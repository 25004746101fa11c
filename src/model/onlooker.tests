// A slow model of paddles and time: someone who stands by the kettles on a generated day, and notes
// each minute who is working. They know nothing of stints.
import /share/shift { Job, Shift }
import ./days { Change, Person, next_shift, pick, running_turn }
import ./kettle { Kettle }

pub data Minute { person: Text, kettle_id: Text, job: Job, at: Moment }

pub data Onlooker {
  noted_until: Moment,
  paddles: Map<Text, Text> = Map(),  // by kettle
  due: Map<Text, Moment> = Map(),    // when the turn ends that each kettle's paddle was taken for
  checked_in: List<(Text, Shift)> = [],
  noted: List<Minute> = [],
}

fn Onlooker.note(edit self, at: Moment) {
  for kettle_id, person in @paddles {
    @noted.push(Minute { person, kettle_id, job: :stirring, at })
  }

  for (person, Shift { kettle_id, job, starts, ends }) in @checked_in {
    if starts <= at < ends { @noted.push(Minute { person, kettle_id, job, at }) }
  }
}

fn Onlooker.hand_over(edit self, person: Person, turn: Shift) {
  @paddles[turn.kettle_id] = person.name
  @due[turn.kettle_id] = turn.ends
}

// Notes the minutes up to this change, and then what it does.
pub fn Onlooker.watch(edit self, change: Change) {
  Change { step, now, was, .. } = change
  while @noted_until < now {
    @note(@noted_until)
    @noted_until += 1m
  }

  match step {
    :start(person) => {
      shift = next_shift(was, person, now)
      if shift.job is :stirring {
        @hand_over(person, shift)
      } else {
        @checked_in.push((person.name, shift))
      }
    }
    :on_time(person) => {
      turn = next_shift(was, person, now)
      @hand_over(person, turn)
      @noted.retain(
        it => it.kettle_id != turn.kettle_id or it.job is not :stirring or it.at < turn.starts
      )
      for minute in 0..(now - turn.starts) / 1m {
        at = turn.starts + 1m * minute
        @noted.push(Minute { person: person.name, kettle_id: turn.kettle_id, job: :stirring, at })
      }
    }
    :step_in(person, pot) => @hand_over(person, running_turn(was, pot, now))
    :give_up(person, number) => {
      shift = pick(was.roster.shifts_of(person.name), number)
      @checked_in.retain(((who, on)) => who != person.name or on != shift)
    }
    :take_off(pot, was_on_time) => {
      _ = @paddles.swap_remove(pot.name)
      @checked_in.retain(((_, on)) => on.kettle_id != pot.name)
      due = was.kettles[Int(pot)].ends
      if was_on_time { @noted.retain(it => it.kettle_id != pot.name or it.at < due) }
    }
    else => {}
  }
}

pub fn Onlooker.minutes_of(self, person: Str) -> Int {
  Set.of(@noted.filter(it => it.person == person).map(it => it.at)).size
}

pub fn Onlooker.sees_need(self, kettle: Kettle, now: Moment) -> Bool {
  due = @due.get(kettle.id) else kettle.starts
  kettle.stage is not :off(_) and now < kettle.ends and now - due >= 5m
}
