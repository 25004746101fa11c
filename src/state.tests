// These tests break each rule in `State.rules` on purpose. The mutations never do, so nothing else
// would notice if a rule were weakened or removed.
import time

const organizer = Role.staff.rank()

// Returns whether the rules let `user_id` make this edit, starting from a State with one boil.
fn is_allowed(user_id: Str, role: Int = 0, make_edit: fn(edit State)) -> Bool {
  var before = State {}
  before.boils.insert("1", Boil { title: "Boil", day: time.date(Moment.epoch()), zone: "UTC" })
  var after = copy before, tx = saved_state.fake_tx(user_id, Moment.epoch(), role)
  make_edit(edit after)
  saved_state.run_rules(before, after, edit tx)
  tx.broken_rule is none
}

test "only an organizer can set someone else's name" {
  expect is_allowed("ann", current => current.names.put("ann", "Ann"))
  expect not is_allowed("bo", current => current.names.put("ann", "Ann"))
  expect is_allowed("bo", organizer, current => current.names.put("ann", "Ann"))
}

test "only an organizer can remove a boil" {
  expect not is_allowed("ann", current => current.boils.remove("1"))
  expect is_allowed("ann", organizer, current => current.boils.remove("1"))
}
