// What the model's tests build their examples from.
import time
import /share/shift { Job, Shift }
import ./boil { Boil }
import ./kettle { Hours, KettleName, Plan }

// A time on the day of the boil, so that `at(9, 20)` is 9:20.
pub fn at(hour: Int, minute: Int = 0) -> Moment { Moment.epoch() + 1h * hour + 1m * minute }

pub fn shift_of(job: Job, starts: Moment, length: Duration, kettle_id: Str = "copper") -> Shift {
  Shift { kettle_id, job, starts, ends: starts + length }
}

pub fn turn(hour: Int, minute: Int = 0, kettle_id: Str = "copper") -> Shift {
  shift_of(:stirring, at(hour, minute), 20m, kettle_id: kettle_id)
}

pub fn fire(hour: Int, minute: Int = 0, kettle_id: Str = "copper") -> Shift {
  shift_of(:fire, at(hour, minute), 1h, kettle_id: kettle_id)
}

pub fn filling(hour: Int, minute: Int = 0) -> Shift { shift_of(:filling, at(hour, minute), 1h) }

pub fn plan(name: KettleName, hours: Hours) -> Plan {
  Plan { name, hours, turn_minutes: 20, fire_cap: 2, filling_minutes: 60, filling_cap: 3 }
}

// Each kettle starts at 9:00, and has its name for an id.
pub fn boil_of(kettles: [KettleName], hours: Hours = 2) -> Boil {
  var boil = Boil { title: "Harvest boil", day: time.date(at(9)), zone: "UTC" }
  for name in kettles { kettle.add(edit boil, name, plan(name, hours), at(9), at(8)) }
  boil
}
