// What the model's tests build their examples from.
import /share/shift { Job, Shift }

// A time on the day of the boil, so that `at(9, 20)` is 9:20.
pub fn at(hour: Int, minute: Int = 0) -> Moment { Moment.epoch() + 1h * hour + 1m * minute }

pub fn shift_of(job: Job, starts: Moment, length: Duration, kettle_id: Str = "copper") -> Shift {
  Shift { kettle_id, job, starts, ends: starts + length }
}

pub fn turn(hour: Int, minute: Int = 0, kettle_id: Str = "copper") -> Shift {
  shift_of(:stirring, at(hour, minute), 20m, kettle_id: kettle_id)
}

pub fn fire(hour: Int, minute: Int = 0, kettle_id: Str = "copper") -> Shift {
  shift_of(:fire, at(hour, minute), 1h, kettle_id: kettle_id)
}
