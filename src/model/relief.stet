// Noticing that the next stirrer hasn't come.
import ./kettle { Kettle }

// How late the next stirrer can be before the kettle needs relief.
const grace = 5m

pub fn is_needed(kettle: Kettle, now: Moment) -> Bool {
  claim result == is_overdue(kettle, now)

  due = match kettle.stage {
    :waiting => kettle.starts
    :stirred(duty) => duty.turn_starts + 1m * kettle.turn_minutes
    :off(_) => return false
  }

  due + grace <= now < kettle.ends
}

// The rule for needing relief, which `is_needed` has its own version of.
pub spec fn is_overdue(kettle: Kettle, now: Moment) -> Bool {
  now < kettle.ends
    and ((kettle.stage is :waiting and now - kettle.starts >= 5m)
      or (kettle.stage is :stirred(duty)
        and now - duty.turn_starts >= 1m * (kettle.turn_minutes + 5)))
}
