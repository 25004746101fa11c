// The helpers that scenes share. A scene begins just after 09:00 UTC, inside `play` from
// main.tests.
import calls { Edit, Seen }
import test_tabs { BrowserTab }
import time
import server/scenarios {
  Checkpoint, Reply, TestClient, anonymous, as_user, becomes_true, checkpoint, last_as_reply, wait,
}
import ../share/joining { anyone_may_join }
import ../share/shift { Job, Shift }
import ./account
import ./board { Board, KettleView }
import ./boils
import ./duty
import ./jars { Sheet }
import ./kettles { SeenKettle }
import ./model/kettle { JarCount, KettleName, Plan }
import ./people
import ./places
import ./profile { Details }
import ./reset
import ./roles { Role }
import ./slots { Slot }
import ./state { Phone, UserName }

// ## Time

pub const boil_day = time.Date { year: 2027, month: 3, day: 1 }

pub fn at(hour: Int, minute: Int = 0) -> Moment {
  boil_day.start_of_day() + 1h * hour + 1m * minute
}

// Waits until a few seconds past that time.
pub fn wait_until(moment: Moment) { wait(moment + 5s - Clock.now()) }

// ## People

// `Server.FILE.NAME(…)` makes the call that the page would. A client's `send` sends it and returns
// the result, or fails as it would on the page. `post_call` returns the whole reply.
pub fn joined(name: Str) -> TestClient {
  if not anyone_may_join { return invited(name).0 }
  since = checkpoint()
  _ = post_join(name, none)
  as_user(name).with_login(post_join(name, mailed_code(name, since)))
}

pub fn post_join(name: Str, code: Text?) -> Reply {
  anonymous().post_call(Server.account.join(name, "{name}@example.com", "a-password", code))
}

// Returns the code in the newest mail to them, which starts with that or with a link that ends in
// it.
pub fn mailed_code(name: Str, since: Checkpoint) -> Text {
  to_them: Text = "MAIL {name.lower_ascii()}@example.com"
  expect becomes_true(20s, () => not since.outgoing_calls(to_them).is_empty())
  line = copy last_as_reply(since.outgoing_calls(to_them)).body.lines()[0]
  Text(line.cut('#').1 else line)
}

// The settings in `play` add an admin, who is `signed_in("admin")`.
pub fn signed_in(name: Str) -> TestClient {
  signing_in = Server.account.sign_in("{name}@example.com", "a-password")
  as_user(name).with_login(anonymous().post_call(signing_in))
}

pub fn join_by_form(tab: BrowserTab, name: Str) {
  if not anyone_may_join {
    _ = invited(name)
    return sign_in_by_form(tab, name, "a-password")
  }

  tab.click("Create an account")
  tab.type("Email", "{name}@example.com")
  tab.type("Name", name)
  tab.type("Password", "a-password")
  since = checkpoint()
  tab.click("Join")
  tab.type("Code", mailed_code(name, since))
  tab.click("Join")
}

pub fn sign_in_by_form(tab: BrowserTab, name: Str, password: Str) {
  tab.type("Email", "{name}@example.com")
  tab.type("Password", password)
  tab.click("Sign in")
}

// Returns someone whom the admin has invited, and their account's id.
pub fn invited(name: Str, role: Role = :member) -> (TestClient, Text) {
  (admin, since) = (signed_in("admin"), checkpoint())
  admin.send(Server.people.invite(name, "{name.lower_ascii()}@example.com", role))
  anonymous().send(Server.reset.set_password(mailed_code(name, since), "a-password"))
  (signed_in(name), id_named(admin, name))
}

pub fn id_of(person: TestClient) -> Text { board_of(person).my_id }

// For someone who has no client. Only an organizer can look them up.
pub fn id_named(organizer: TestClient, name: Str) -> Text {
  everyone = organizer.send(Server.people.list())
  copy (everyone.first_where(it => it.name == name) else panic("not listed")).id
}

pub data Crew {
  organizer: TestClient,
  ann: TestClient,
  bo: TestClient,
  cy: TestClient,
  di: TestClient,
}

// ## What someone is shown

pub fn board_of(person: TestClient) -> Board {
  person.send(Server.board.today()) else panic("no boil is planned")
}

pub fn kettle_of(person: TestClient, name: Str = "Copper") -> KettleView {
  board_of(person).kettles.first_where(it => it.name == name) else panic("no such kettle")
}

pub fn as_seen(person: TestClient, name: Str = "Copper") -> SeenKettle {
  shown = kettle_of(person, name: name)
  SeenKettle { id: shown.id, name, ends: shown.ends }
}

pub fn slot_at(person: TestClient, job: Job, starts: Moment, kettle: Str = "Copper") -> Slot {
  all = kettle_of(person, name: kettle).slots
  all.first_where(it => it.shift.job == job and it.shift.starts == starts)
    else panic("no such shift")
}

pub fn turn_at(person: TestClient, starts: Moment, kettle: Str = "Copper") -> Shift {
  slot_at(person, :stirring, starts, kettle: kettle).shift
}

pub fn names_on(
  person: TestClient,
  job: Job,
  starts: Moment,
  kettle: Str = "Copper",
) -> List<Text> {
  slot_at(person, job, starts, kettle: kettle).holders.map(holder => holder.name)
}

pub fn kettle_page(person: TestClient, name: Str = "Copper") -> Text {
  "/kettles/{kettle_of(person, name: name).id}"
}

pub fn day_of(person: TestClient) -> List<Text> {
  slots = board_of(person).kettles.flat_map(kettle => kettle.slots)
  mine = slots.filter(slot => slot.holders.any(holder => holder.is_me))
  mine.map(slot => "{slot.kettle} {slot.shift.job.name} {slot.time}")
}

pub fn news_for(person: TestClient) -> List<Text> {
  board_of(person).messages.map(it => "{it.title} {it.detail}")
}

pub fn sheet_of(person: TestClient) -> Sheet {
  person.send(Server.jars.sheet(none)) else panic("no boil")
}

// ## What someone does

pub fn add_kettle(organizer: TestClient, name: KettleName, hour: Int) {
  plan = Plan { name, hours: 2, turn_minutes: 20, fire_cap: 2, filling_minutes: 60, filling_cap: 2 }
  organizer.send(Server.kettles.add(time.time_of_day(at(hour)), plan))
}

pub fn book(person: TestClient, job: Job, starts: Moment, kettle: Str = "Copper") -> Shift {
  shift = slot_at(person, job, starts, kettle: kettle).shift
  person.send(Server.places.book(id_of(person), shift))
  shift
}

// Waits for the turn to start, and confirms that its holder has the paddle. The caller is that
// holder, or an organizer.
pub fn confirm_paddle(
  caller: TestClient,
  starts: Moment,
  kettle: Str = "Copper",
  early: Duration = 0s,
) {
  wait_until(starts - early)
  turn = slot_at(caller, :stirring, starts, kettle: kettle)
  caller.send(Server.duty.take_paddle(turn.holders[0].id, turn.shift))
}

pub fn save_number(person: TestClient, name: UserName, typed: Str) {
  phone = Phone.of(typed) else panic("that can be saved")
  change = Edit.of(Details { name, phone: none }, Details { name, phone })
  _ = person.send(Server.profile.update(change))
}

pub fn count_copper(organizer: TestClient, jars: JarCount) {
  batch = copy sheet_of(organizer).batches[0]
  _ = organizer.send(Server.jars.count(batch.kettle_id, Edit.of(batch.jars, some(jars))))
}

// ## Where a scene starts

// Each kettle is stirred from 10:00 to 12:00 in turns of 20 minutes, with two places on each fire
// shift. Two people then fill its jars until 13:00. Returns the organizer.
pub fn planned(names: [KettleName] = ["Copper"]) -> TestClient {
  organizer = signed_in("admin")
  organizer.send(Server.boils.plan("UTC", "Harvest boil", boil_day))
  for name in names { add_kettle(organizer, name, 10) }
  organizer
}

// The same, and four volunteers have joined, who hold nothing yet.
pub fn gathered(names: [KettleName] = ["Copper"]) -> Crew {
  organizer = planned(names: names)
  Crew { organizer, ann: joined("Ann"), bo: joined("Bo"), cy: joined("Cy"), di: joined("Di") }
}

// Ann and Bo have every other turn, and Ann has the first. Returns the organizer and Ann.
pub fn all_covered() -> (TestClient, TestClient) {
  (organizer, pair) = (planned(), [joined("Ann"), joined("Bo")])
  for i in 0..6 { _ = book(pair[i % 2], :stirring, at(10, 20 * i)) }
  (organizer, pair[0])
}

// Ann stirs for 25 minutes and Bo for 15, while Cy tends the fire for 40. Di books a turn and
// doesn't come. The kettle comes off at 10:40. Returns the organizer and Ann.
pub fn at_dusk() -> (TestClient, TestClient) {
  (organizer, ann, bo, cy) = (planned(), joined("Ann"), joined("Bo"), joined("Cy"))
  (first, second) = (book(ann, :stirring, at(10)), book(bo, :stirring, at(10, 20)))
  (fire, _) = (book(cy, :fire, at(10)), book(joined("Di"), :fire, at(10)))
  wait_until(at(10))
  ann.send(Server.duty.take_paddle(id_of(ann), first))
  cy.send(Server.duty.check_in(id_of(cy), fire))
  wait_until(at(10, 25))
  bo.send(Server.duty.take_paddle(id_of(bo), second))
  wait_until(at(10, 40))
  organizer.send(Server.kettles.take_off(kettle_of(ann).id, Seen.of(at(12)), false))
  wait_until(at(10, 50))
  (organizer, ann)
}
