// Plays whole days of generated steps on the model. Whatever the model allows has to pass the rules
// in limits.stet, or a user would get a bare error, and has to keep the brief's promises.
import ./model/days { Change, Day, Step, busy_morning }
import ./model/notices
import ./model/roster { Place }
import ./model/samples { at }
import ./model/sharing
import ./model/swapping
import ./model/work

// The turns run from the kettle's start to its end with no gap, or one could go unnoticed.
fn turns_cover(boil: Boil, kettle: Kettle) -> Bool {
  var reached = kettle.starts
  for Place { shift, .. } in boil.roster.places {
    if shift.kettle_id != kettle.id or shift.job is not :stirring { continue }
    if shift.starts != reached { return false }
    reached = shift.ends
  }

  reached == kettle.ends
}

test "any day that the model allows keeps the rules" (steps: List<Step>) {
  var day = Day { boil: busy_morning(), now: at(8, 50) }
  for step in steps {
    if step is :wait(minutes) { day.now += 1m * (minutes % 25) }
    Change { was, now, volunteer, .. } = day.attempt(step) else continue
    edit boil = day.boil
    swapping.drop_lapsed(edit boil, now)
    notices.drop_outdated(edit boil)

    if volunteer is some(person) {
      expect keeps_plan(was, boil) and asks_only_own_swaps(was, boil, person)
      expect changes_only_own_places(was, boil, person, now)
      expect changes_only_own_time(was, boil, person)
    }

    confirmed = if step is :on_time(person) { some(Text(person.name)) } else { volunteer }
    expect hands_over_properly(was, boil, now, person => confirmed == person)
    expect has_one_paddle_each(boil) and boil.kettles.all(it => turns_cover(boil, it))
    expect is_within_caps(boil) and keeps_caps(was, boil, now)
    expect only_puts_back_idle_kettles(was, boil)
    expect work.tally(boil, now).all(worker => 1m * worker.minutes <= now - at(8, 50))
  }

  for edit kettle in day.boil.kettles { kettle.jars = 17 }
  sharing.share_out(edit day.boil, day.now) catch :nobody_has_worked {}
  expect shares_add_up(day.boil)
}
