// The people and the boil that scenes start from. A scene begins just after 09:00 UTC.
import time
import server/scenarios { TestClient, wait }
import ../share/shift { Job, Shift }
import ./account { joined, signed_in }
import ./board { Board, KettleView }
import ./boils
import ./kettles { SeenKettle }
import ./model/kettle { KettleName, Plan }
import ./places
import ./slots { Slot }

pub const boil_day = time.Date { year: 2027, month: 3, day: 1 }

pub fn at(hour: Int, minute: Int = 0) -> Moment {
  boil_day.start_of_day() + 1h * hour + 1m * minute
}

// Each kettle is stirred from 10:00 to 12:00 in turns of 20 minutes, with two places on each fire
// shift. Two people then fill its jars until 13:00. Returns the organizer.
pub fn planned(names: [KettleName] = ["Copper"]) -> TestClient {
  organizer = signed_in("admin")
  organizer.send(Server.boils.plan("UTC", "Harvest boil", boil_day))
  for name in names { add_kettle(organizer, name, 10) }
  organizer
}

pub fn add_kettle(organizer: TestClient, name: KettleName, hour: Int) {
  plan = Plan { name, hours: 2, turn_minutes: 20, fire_cap: 2, filling_minutes: 60, filling_cap: 2 }
  organizer.send(Server.kettles.add(time.time_of_day(at(hour)), plan))
}

pub fn board_of(person: TestClient) -> Board {
  person.send(Server.board.today()) else panic("no boil is planned")
}

pub fn id_of(person: TestClient) -> Text { board_of(person).my_id }

pub fn kettle_of(person: TestClient, name: Str = "Copper") -> KettleView {
  board_of(person).kettles.first_where(it => it.name == name) else panic("no such kettle")
}

pub fn as_seen(person: TestClient, name: Str = "Copper") -> SeenKettle {
  shown = kettle_of(person, name: name)
  SeenKettle { id: shown.id, name, ends: shown.ends }
}

pub fn slot_at(person: TestClient, job: Job, starts: Moment, kettle: Str = "Copper") -> Slot {
  all = kettle_of(person, name: kettle).slots
  all.first_where(it => it.shift.job == job and it.shift.starts == starts)
    else panic("no such shift")
}

pub fn book(person: TestClient, job: Job, starts: Moment, kettle: Str = "Copper") -> Shift {
  shift = slot_at(person, job, starts, kettle: kettle).shift
  person.send(Server.places.book(id_of(person), shift))
  shift
}

pub fn names_on(
  person: TestClient,
  job: Job,
  starts: Moment,
  kettle: Str = "Copper",
) -> List<Text> {
  slot_at(person, job, starts, kettle: kettle).holders.map(holder => holder.name)
}

pub fn kettle_page(person: TestClient, name: Str = "Copper") -> Text {
  "/kettles/{kettle_of(person, name: name).id}"
}

pub fn day_of(person: TestClient) -> List<Text> {
  slots = board_of(person).kettles.flat_map(kettle => kettle.slots)
  mine = slots.filter(slot => slot.holders.any(holder => holder.is_me))
  mine.map(slot => "{slot.kettle} {slot.shift.job.name} {slot.time}")
}

pub fn news_for(person: TestClient) -> List<Text> {
  board_of(person).messages.map(it => "{it.title} {it.detail}")
}

// Waits until a few seconds past that time.
pub fn wait_until(moment: Moment) { wait(moment + 5s - Clock.now()) }
