// These tests break each rule in `State.rules` on purpose. The mutations never do, so nothing else
// would notice if a rule were weakened or removed.
import ../share/shift { Shift }
import ./model/boil { Stint }
import ./model/delay { Delay }
import ./model/kettle { Duty, JarCount, Stage }
import ./model/paddle
import ./model/putting_back
import ./model/refusal { Refusal }
import ./model/sharing { Share }
import ./model/swapping { Swap }
import ./model/samples { at, boil_of, fire, plan, shift_of, turn }
import ./model/timing

const organizer = Role.staff.rank()
const noon = at(12)

// Ann is stirring the copper kettle, and Cy has the next turn.
fn sample_boil() -> Boil {
  var boil = boil_of(["copper", "iron"])
  boil.roster.book("ann", turn(9))
  boil.roster.book("ann", turn(10, kettle_id: "iron"))
  boil.roster.book("cy", turn(9, 20))
  paddle.hand_over(edit boil, "ann", turn(9), at(9))
  boil
}

// Returns whether the rules let `user_id` make this edit at noon, starting from a State with one
// boil.
fn is_allowed(user_id: Str, role: Int = 0, make_edit: fn(edit State)) -> Bool {
  is_allowed_from(sample_boil(), user_id, role, make_edit)
}

fn is_allowed_from(
  boil: Boil,
  user_id: Str,
  role: Int,
  now: Moment = noon,
  make_edit: fn(edit State),
) -> Bool {
  var before = State {}
  before.boils.insert("1", boil)
  var after = copy before, tx = saved_state.fake_tx(user_id, now, role)
  make_edit(edit after)
  saved_state.run_rules(before, after, edit tx)
  tx.broken_rule is none
}

fn may_change(user_id: Str, role: Int = 0, make_edit: fn(edit Boil) fails Refusal) -> Bool {
  may_change_from(sample_boil(), user_id, role, make_edit)
}

fn may_change_from(
  was: Boil,
  user_id: Str,
  role: Int = 0,
  now: Moment = noon,
  make_edit: fn(edit Boil) fails Refusal,
) -> Bool {
  var boil = copy was
  make_edit(edit boil)
  is_allowed_from(was, user_id, role, now, current => current.boils.put("1", boil))
}

test "only an organizer can set someone else's name" {
  expect is_allowed("ann", current => current.names.put("ann", "Ann"))
  expect not is_allowed("bo", current => current.names.put("ann", "Ann"))
  expect is_allowed("bo", organizer, current => current.names.put("ann", "Ann"))
}

test "nobody's name is removed" {
  var before = State {}
  before.names.put("ann", "Ann")
  var after = copy before, tx = saved_state.fake_tx("ann", Moment.epoch(), organizer)
  after.names.remove("ann")
  saved_state.run_rules(before, after, edit tx)
  expect tx.broken_rule is not none
}

test "nobody sets someone else's phone number" {
  phone = Private<Phone>.new("ann", "555 0142")
  expect is_allowed("ann", current => current.phones.put("ann", phone))
  expect not is_allowed("bo", each(0, organizer), current => current.phones.put("ann", phone))
}

test "only an organizer can remove a boil, and not while it's being stirred" {
  idle = boil_of(["copper"])
  expect not is_allowed_from(idle, "ann", 0, current => current.boils.remove("1"))
  expect is_allowed_from(idle, "ann", organizer, current => current.boils.remove("1"))
  expect not is_allowed("ann", each(0, organizer), current => current.boils.remove("1"))
}

test "only an organizer can change the plan" {
  expect may_change("ann", organizer, boil => boil.roster.add_shift(turn(11), 1))
  expect not may_change("ann", boil => boil.roster.add_shift(turn(11), 1))
  expect not may_change("ann", boil => { boil.kettles[0].ends += 20m })
  expect not may_change("ann", boil => { boil.title = "Ann's boil" })
  expect not may_change("ann", boil => { boil.zone = "Europe/Paris" })
  expect not may_change("ann", boil => { boil.guests["guest-1"] = "Walt" })
  expect not may_change("ann", boil => { boil.corrections["ann"] = 60 })
  expect not may_change("ann", boil => { boil.kettles[0].jars = 12 })
}

test "not even an organizer can give a shift more places than its cap" {
  shift =
    each(turn(9), turn(10, 40), fire(9), turn(9, kettle_id: "tin"), shift_of(:filling, at(12), 1h))
  expect not may_change("bo", organizer, boil => boil.roster.add_shift(shift, 1))
}

test "a kettle keeps the caps that it was planned with" {
  filling = shift_of(:filling, at(11), 1h)
  expect not may_change("bo", organizer, boil => boil.roster.add_shift(filling, 1))
  expect not may_change("bo", organizer, boil => {
    _ = boil.roster.remove_shifts(it => it == filling)
  })

  expect not may_change("bo", organizer, boil => { boil.kettles[0].fire_cap = 3 })
  expect may_change("bo", organizer, boil => timing.extend(edit boil, "copper", 4))
  expect may_change("bo", organizer, boil => kettle.remove(edit boil, "iron"))
}

test "a kettle's start only moves later, by an organizer, and before anyone has worked at it" {
  // Nobody here has an account, so they're made guests, or they would count as having left.
  var was = sample_boil()
  for person in ["ann", "cy"] { was.guests[person] = "Guest" }
  var later = copy was
  putting_back.put_back(edit later, Delay { kettle_ids: ["iron"], minutes: 15 }, noon)
  expect may_change_from(was, "bo", organizer, boil => { boil = copy later })
  expect not may_change_from(was, "bo", boil => { boil = copy later })
  expect not may_change_from(was, "bo", organizer, boil => { boil.kettles[1].starts -= 15m })
  expect not may_change_from(was, "bo", organizer, boil => { boil.kettles[0].starts += 15m })

  if each(true, false) {
    was.stints.push(Stint {
      person: "cy",
      kettle_id: "iron",
      job: :fire,
      starts: at(9),
      ends: at(10),
    })
  } else {
    timing.take_off(edit was, "iron", false, at(10))
  }

  expect not may_change_from(was, "bo", organizer, boil => { boil.kettles[1].starts += 15m })
}

test "a kettle's start can't move while someone who has no account holds a place there" {
  expect not may_change("bo", organizer, boil => { boil.kettles[1].starts += 15m })
  expect may_change("bo", organizer, boil => {
    boil.kettles[1].starts += 15m
    boil.roster.release("ann", turn(10, kettle_id: "iron"))
  })
}

test "a volunteer changes only their own places" {
  expect may_change("bo", boil => boil.roster.book("bo", turn(10)))
  expect may_change("ann", boil => boil.roster.release("ann", turn(9)))
  expect may_change("bo", organizer, boil => boil.roster.release("ann", turn(9)))
  expect not may_change("bo", boil => boil.roster.book("cy", turn(10)))
  expect not may_change("bo", boil => {
    boil.roster.release("ann", turn(9))
    boil.roster.book("bo", turn(9))
  })
}

test "someone else's place moves only by a swap that they asked this person for" {
  var asked = sample_boil()
  asked.roster.book("bo", turn(10))
  asked.roster.book("cy", turn(10, 40))
  swap = Swap { asker: "cy", offered: turn(9, 20), partner: "bo", wanted: turn(10) }
  swapping.ask(edit asked, swap, at(9))
  expect may_change_from(asked, "bo", boil => swapping.accept(edit boil, swap, at(9)))
  expect not may_change_from(
    asked,
    each("cy", "ann"),
    boil => swapping.accept(edit boil, swap, at(9)),
  )
  expect not may_change_from(asked, "bo", boil => boil.roster.release("cy", turn(10, 40)))
  expect not may_change_from(asked, "ann", boil => boil.roster.release("cy", turn(9, 20)))
}

fn stirred_by(person: Str, since: Moment) -> Stage {
  :stirred(Duty { person, since, turn_starts: since })
}

test "a stirrer is on duty until the next one confirms" {
  cys_turn = stirred_by("cy", at(9, 20))
  expect may_change("cy", boil => { boil.kettles[0].stage = cys_turn })
  expect may_change("bo", organizer, boil => { boil.kettles[0].stage = cys_turn })
  expect not may_change("ann", boil => { boil.kettles[0].stage = cys_turn })
  expect not may_change("bo", boil => { boil.kettles[0].stage = stirred_by("bo", at(9, 20)) })
  expect not may_change("cy", boil => { boil.kettles[0].stage = stirred_by("cy", at(9, 40)) })
  expect not may_change("cy", boil => { boil.kettles[1].stage = cys_turn })
  expect not may_change("ann", each(0, organizer), boil => { boil.kettles[0].stage = :waiting })
}

// Bo takes that turn and its kettle's paddle, with none of the model's checks.
fn barge_in(edit boil: Boil, turn: Shift, since: Moment) {
  _ = boil.roster.take_over("bo", turn)
  paddle.pass_to(edit boil, "bo", turn, since)
}

test "only the running turn can be stepped in for, from now, while its kettle needs relief" {
  (shift, now, is_fair) = each(
    (turn(9, 20), at(9, 24), false),
    (turn(9, 20), at(9, 25), true),
    (turn(9, 20), at(9, 39), true),
    (turn(9, 20), at(9, 40), false),
    (turn(9, 40), at(9, 39), false),
    (turn(9, kettle_id: "iron"), at(9, 4), false),
    (turn(9, kettle_id: "iron"), at(9, 5), true),
  )

  (was, role) = (sample_boil(), each(0, organizer))
  expect may_change_from(was, "bo", role, now, boil => barge_in(edit boil, shift, now)) == is_fair
  expect not may_change_from(was, "bo", role, now, boil => barge_in(edit boil, shift, now - 1m))
}

test "a volunteer steps in only themselves, and takes the turn, the paddle and nothing else" {
  var was = sample_boil()
  was.roster.book("cy", turn(10, 20))
  now = at(9, 25)
  expect may_change_from(was, "di", organizer, now, boil => barge_in(edit boil, turn(9, 20), now))
  expect not may_change_from(was, "di", 0, now, boil => barge_in(edit boil, turn(9, 20), now))
  expect not may_change_from(was, "bo", 0, now, boil => {
    _ = boil.roster.take_over("bo", turn(9, 20))
  })

  expect not may_change_from(was, "bo", 0, now, boil => {
    boil.kettles[0].stage = :stirred(Duty { person: "bo", since: now, turn_starts: at(9, 20) })
  })

  expect not may_change_from(was, "bo", 0, now, boil => {
    barge_in(edit boil, turn(9, 20), now)
    _ = boil.roster.take_over("bo", turn(10, 20))
  })
}

test "nobody takes the paddle from themselves, even through an organizer" {
  var was = sample_boil()
  was.roster.book("ann", turn(10, 40))
  expect not may_change_from(was, "ann", each(0, organizer), boil => {
    boil.kettles[0].stage = stirred_by("ann", at(10, 40))
  })
}

test "not even an organizer can drop a kettle that's being stirred, or put one back on the fire" {
  expect not may_change("bo", organizer, boil => {
    _ = boil.roster.remove_shifts(shift => shift.kettle_id == "copper")
    _ = boil.kettles.remove(0)
  })

  var finished = sample_boil()
  finished.kettles[0].stage = :off(at(9, 10))
  expect not limits.hands_over_properly(finished, sample_boil(), noon, _ => true)
}

test "only an organizer takes a kettle off the fire" {
  expect may_change("bo", organizer, boil => { boil.kettles[0].stage = :off(at(11)) })
  expect not may_change("ann", boil => { boil.kettles[0].stage = :off(at(11)) })
}

test "each kettle has its own id" {
  expect may_change(
    "bo",
    organizer,
    boil => kettle.add(edit boil, "tin", plan("Tin", 1), at(9), at(8)),
  )
  expect not may_change("bo", organizer, boil => boil.kettles.push(copy boil.kettles[1]))
}

test "nobody holds two paddles" {
  expect not may_change("ann", boil => { boil.kettles[1].stage = stirred_by("ann", at(10)) })
}

test "nobody asks for a swap in someone else's name" {
  swap = Swap { asker: "cy", offered: turn(9, 20), partner: "ann", wanted: turn(9) }
  expect may_change("cy", boil => boil.swaps.push(swap))
  expect not may_change("ann", each(0, organizer), boil => boil.swaps.push(swap))
}

test "a volunteer changes only their own time" {
  stint = Stint { person: "bo", kettle_id: "copper", job: :fire, starts: at(9), ends: at(10) }
  expect may_change("bo", boil => boil.stints.push(stint))
  expect not may_change("cy", boil => boil.stints.push(stint))
  worked = Boil { ..sample_boil(), stints: [stint] }
  expect may_change_from(worked, "bo", boil => boil.stints.clear())
  expect not may_change_from(worked, "cy", boil => boil.stints.clear())
}

test "a volunteer records a stirrer's time only by relieving them" {
  anns = Stint {
    person: "ann",
    kettle_id: "copper",
    job: :stirring,
    starts: at(9),
    ends: at(9, 20),
  }

  expect may_change("cy", boil => paddle.hand_over(edit boil, "cy", turn(9, 20), at(9, 20)))
  expect not may_change("cy", boil => boil.stints.push(anns))
  expect not may_change("cy", boil => {
    paddle.hand_over(edit boil, "cy", turn(9, 20), at(9, 20))
    boil.stints.push(Stint { ..anns, person: "bo" })
  })
}

fn share_out(edit boil: Boil, filled: JarCount, shared: Size) {
  boil.kettles[0].jars = filled
  boil.shares = [Share { person: "ann", minutes: 20, jars: shared }]
}

test "the shares add up to the jars filled" {
  expect may_change("bo", organizer, boil => share_out(edit boil, 7, 7))
  expect not may_change("bo", organizer, boil => share_out(edit boil, 7, each(6, 8)))
  expect not may_change("ann", boil => share_out(edit boil, 7, 7))
}

test "sharing out ends every filling and everyone's time" {
  (ends, is_over) = each((at(12), true), (at(12, 1), false))
  var tending = sample_boil(), filling = sample_boil()
  tending.stints.push(Stint { person: "bo", kettle_id: "copper", job: :fire, starts: at(10), ends })
  _ = filling.roster.move_shift(
    shift_of(:filling, at(11), 1h),
    shift_of(:filling, at(11), ends - at(11)),
  )
  for was in [tending, filling] {
    expect may_change_from(was, "bo", organizer, boil => share_out(edit boil, 7, 7)) == is_over
  }
}

test "sharing out drops a filling only if it hasn't begun, and nothing else drops one" {
  (starts, has_begun) = each((at(11, 59), true), (at(12), false))
  filling = shift_of(:filling, starts, 1h)
  var was = sample_boil()
  _ = was.roster.move_shift(shift_of(:filling, at(11), 1h), filling)
  is_shared = each(true, false)
  may_drop = may_change_from(was, "bo", organizer, boil => {
    _ = boil.roster.remove_shifts(it => it == filling)
    if is_shared { share_out(edit boil, 7, 7) }
  })

  expect may_drop == (is_shared and not has_begun)
}

test "a boil is closed once its jars are shared" {
  var closed = sample_boil()
  share_out(edit closed, 7, 7)
  expect limits.stays_closed(closed, Boil { ..closed, shares: none })
  expect not limits.stays_closed(closed, each(none, some(Boil { ..closed, title: "Another" })))
  expect may_change_from(closed, "bo", organizer, boil => { boil.shares = none })
  expect not may_change_from(closed, "bo", organizer, boil => boil.roster.book("bo", turn(10)))
}
