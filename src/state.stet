// What the server saves, and the rules that it follows. Rows are held in memory, and each change is
// synced to a log on disk before the reply is sent.
import server/members
import server/private_rows { Private }
import server/saved_state
import server/store
import ./limits
import ./model/boil { Boil }
import ./model/kettle { are_distinct }
import ./model/layout
import ./roles { Role }

// A form shows the message that follows each `where`.
pub type UserName = Text
  where not it.is_blank() and it.char_count() <= 100, "Enter a name of up to 100 characters."

pub type Phone = Text
  where it.size <= 30 and it.bytes.count(byte => byte.is_digit()) >= 5,
    "Enter a phone number, or leave it blank."

pub type State {
  // By user id. Show these to others, and not email addresses.
  pub names: store.Table<Text, UserName> = store.Table(),

  pub phones: store.Table<Text, Private<Phone>> = store.Table(),  // by user id

  // By id, which sorts the oldest first. The newest is the one that people are working on.
  pub boils: store.Table<Text, Boil> = store.Table(),
}

pub State is store.Tables

pub const database = saved_state.Database<State>.new()

// Users sign in with an email address that they've shown is theirs. Their session is in a cookie.
pub const store_options: saved_state.Options = saved_state.Options {
  members: members.Options {
    token_transport: :cookie,
    names: :confirmed_emails,
    // So that an admin who leaves can be removed by another. Any admin can then demote or disable
    // the rest, as README.md says.
    top_role: Role.admin.rank(),
  },
}

pub State is saved_state.Stored {
  keeps_members = true
  keeps_jobs = true
  staff_role = Role.staff.rank()  // The lowest rank for an export that takes `Staff`.

  // This runs after every change, whichever mutation made it. If a rule is broken, nothing is
  // saved. Each is also proved of every route, and state.tests breaks each on purpose.
  fn rules(before: State, after: State, edit tx: saved_state.Tx) {
    // A new table won't compile until it's listed here, as a reminder to give it rules.
    State { names: _, phones: _, boils: _ } = after

    rules_for_people(before, after, edit tx)
    rules_for_who_changes_a_boil(before, after, edit tx)
    rules_for_paddles(before, after, edit tx)
    rules_for_kettles(before, after, edit tx)
    rules_for_sharing_out(before, after, edit tx)

    // This one is only proved, and isn't checked on each save.
    proved require if not tx.skips_proof and before.is_laid_out() { after.is_laid_out() }
  }

  // The roster's own rules are claims on its type, in model/roster.stet.
  fn invariants(before: State, after: State, edit checks: saved_state.Checks) {
    has_own_ids = after.boils.all_changes(before.boils, (_, _, new_boil) => {
      limits.has_own_ids(new_boil else return true)
    })

    checks.guard_rule("each kettle has its own id", has_own_ids)

    one_paddle_each = after.boils.all_changes(before.boils, (_, _, new_boil) => {
      limits.has_one_paddle_each(new_boil else return true)
    })

    checks.guard_rule("nobody holds two paddles", one_paddle_each)

    within_caps = after.boils.all_changes(before.boils, (_, _, new_boil) => {
      limits.is_within_caps(new_boil else return true)
    })

    checks.guard_rule("no shift has more places than its cap", within_caps)

    shares_add_up = after.boils.all_changes(before.boils, (_, _, new_boil) => {
      limits.shares_add_up(new_boil else return true)
    })

    kept_shares_add_up = checks.keeps_rule("the shares add up to the jars filled", shares_add_up)
    proved require kept_shares_add_up

    // This proves the first two. The caps are proved by `is_laid_out`, in `rules`.
    proved require if before.is_valid() and checks.have_passed() { after.is_valid() }
  }
}

// ## The rules
// Each is checked on one line, and proved on the next. Write a new one with `keeps_rule`, whose
// proof has to hold whatever rows were saved before. If it holds only when no two kettles had the
// same id or stirrer, copy one that uses `guard_rule`, whose proof may assume `before.is_valid()`.
// `skips_proof` lets off only the tests that break a rule on purpose.
//
// The claims of the model's function are usually all that a route's proof needs. Give a route a
// `prove` line only if a rule that it keeps isn't proved there. It goes at the end of the change,
// and states what the rule asks of that one boil, as in `duty.step_in` and `kettles.put_back`.

fn rules_for_people(before: State, after: State, edit tx: saved_state.Tx) {
  only_own_name = after.names.all_changes(before.names, (id, _, _) => id == tx.user_id)
  kept_only_own_name = tx.keeps_rule(
    "only an organizer can set someone else's name",
    only_own_name or by_organizer(tx),
  )
  proved require kept_only_own_name

  // Places, time and shares say whose they are by an id, and outlast the account.
  keeps_names = after.names.all_changes(before.names, (_, _, new_name) => new_name is not none)
  kept_names = tx.keeps_rule("nobody's name is removed", keeps_names)
  proved require kept_names

  only_own_phone = after.phones.all_changes(before.phones, (id, _, _) => id == tx.user_id)
  kept_only_own_phone = tx.keeps_rule("nobody sets someone else's phone number", only_own_phone)
  proved require kept_only_own_phone
}

fn rules_for_who_changes_a_boil(before: State, after: State, edit tx: saved_state.Tx) {
  keeps_plan = after.boils.all_changes(before.boils, (_, old_boil, new_boil) => {
    old_boil is some(was) and new_boil is some(boil) and limits.keeps_plan(was, boil)
  })

  kept_plan = tx.keeps_rule("only an organizer can change the plan", keeps_plan or by_organizer(tx))
  proved require kept_plan

  only_own_places = all_edits(before, after, (was, boil) => {
    limits.changes_only_own_places(was, boil, tx.user_id, minute_of(tx))
      and limits.changes_only_own_time(was, boil, tx.user_id)
  })

  kept_only_own_places = tx.keeps_rule(
    "a volunteer changes only their own places and time",
    only_own_places or by_organizer(tx),
  )
  proved require kept_only_own_places

  only_own_swaps =
    all_edits(before, after, (was, boil) => limits.asks_only_own_swaps(was, boil, tx.user_id))
  kept_only_own_swaps =
    tx.keeps_rule("nobody asks for a swap in someone else's name", only_own_swaps)
  proved require kept_only_own_swaps
}

fn rules_for_paddles(before: State, after: State, edit tx: saved_state.Tx) {
  is_confirmed = all_edits(before, after, (was, boil) => {
    limits.hands_over_properly(was, boil, minute_of(tx), id => id == tx.user_id or by_organizer(tx))
  })

  tx.guard_rule("a stirrer is on duty until the next one confirms", is_confirmed)
  proved require if not tx.skips_proof and before.is_valid() { is_confirmed }

  stays_while_stirred = after.boils.all_changes(before.boils, (_, old_boil, new_boil) => {
    new_boil is not none or limits.has_nobody_on_duty(old_boil else return true)
  })

  kept_while_stirred = tx.keeps_rule("a boil stays while it's being stirred", stays_while_stirred)
  proved require kept_while_stirred
}

fn rules_for_kettles(before: State, after: State, edit tx: saved_state.Tx) {
  keeps_caps = all_edits(before, after, (was, boil) => limits.keeps_caps(was, boil, minute_of(tx)))
  tx.guard_rule("a kettle keeps the caps that it was planned with", keeps_caps)
  proved require if not tx.skips_proof and before.is_valid() { keeps_caps }

  keeps_starts = all_edits(before, after, limits.only_puts_back_idle_kettles)
  tx.guard_rule("a kettle's start only moves later, before any work there", keeps_starts)
  proved require if not tx.skips_proof and before.is_valid() { keeps_starts }

  counts_on_no_leaver = all_edits(before, after, (was, boil) => {
    limits.puts_back_nobody_who_has_left(was, boil, id => tx.members.get(id)?.disabled == false)
  })

  tx.guard_rule("a kettle that's put back counts on nobody who has left", counts_on_no_leaver)
  proved require if not tx.skips_proof and before.is_valid() { counts_on_no_leaver }
}

fn rules_for_sharing_out(before: State, after: State, edit tx: saved_state.Tx) {
  stops =
    all_edits(before, after, (was, boil) => limits.stops_when_shared(was, boil, minute_of(tx)))
  kept_stops = tx.keeps_rule("sharing out ends every filling and everyone's time", stops)
  proved require kept_stops

  stays_closed = after.boils.all_changes(before.boils, (_, old_boil, new_boil) => {
    limits.stays_closed(old_boil else return true, new_boil)
  })

  kept_stays_closed = tx.keeps_rule("a boil is closed once its jars are shared", stays_closed)
  proved require kept_stays_closed
}

fn by_organizer(tx: saved_state.Tx) -> Bool { tx.role >= Role.staff.rank() }

fn minute_of(tx: saved_state.Tx) -> Moment { tx.now.round_down(1m) }

// Tests each boil that was edited, as it was and as it is.
fn all_edits(before: State, after: State, rule: fn(Boil, Boil) -> Bool) -> Bool {
  after.boils.all_changes(before.boils, (_, old_boil, new_boil) => {
    (some(was), some(boil)) = (old_boil, new_boil) else return true
    rule(was, boil)
  })
}

// What the proofs of the rules rest on. Every change keeps it, and a start checks it.
spec fn State.is_valid(self) -> Bool {
  every id: Text {
    if @boils.row(id) is some(boil) { are_distinct(boil.kettles) }
  }
}

// Every change keeps this too, but a start checks only the caps, and not the rest of it.
spec fn State.is_laid_out(self) -> Bool {
  every id: Text {
    if @boils.row(id) is some(boil) { layout.is_laid_out(boil) }
  }
}

pub proof fn new_state_is_valid() { claim State {}.is_valid() and State {}.is_laid_out() }
