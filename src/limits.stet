// What a change to a boil may do, for `State.rules`. These compare the boil before and after, and
// don't use the mutations' own checks, so that one slip can't get past both.
import ./model/boil { Boil }
import ./model/kettle { Kettle }

pub fn keeps_plan(was: Boil, boil: Boil) -> Bool {
  (was.title, was.day, was.zone) == (boil.title, boil.day, boil.zone)
    and was.guests == boil.guests
    and was.corrections == boil.corrections
    and was.shares == boil.shares
    and was.kettles.map(without_duty) == boil.kettles.map(without_duty)
    and was.roster.places.map(place => place.shift) == boil.roster.places.map(place => place.shift)
}

fn without_duty(kettle: Kettle) -> Kettle {
  if kettle.stage is :stirred(_) { Kettle { ..kettle, stage: :waiting } } else { kettle }
}

// A stirrer's duty ends only when someone who holds a turn there confirms taking the paddle, or
// the kettle comes off the fire, which is for good. `may_confirm` says whom the caller speaks for.
pub fn hands_over_properly(was: Boil, boil: Boil, may_confirm: fn(Str) -> Bool) -> Bool {
  // This spares the proofs of all the changes that leave the kettles alone.
  claim if has_own_ids(was) and boil.kettles == was.kettles { result }

  was.kettles.all(earlier => {
    kettle = boil.kettles.first_where(it => it.id == earlier.id) else return earlier.duty() is none
    if kettle.stage == earlier.stage { return true }
    if earlier.stage is :off(_) { return false }
    duty = kettle.duty() else return kettle.stage is :off(_)
    may_confirm(duty.person) and was.roster.shifts_of(duty.person).any(shift => {
      (shift.kettle_id, shift.job, shift.starts) == (kettle.id, :stirring, duty.turn_starts)
    })
  })
}

// Places and stints name their kettle by its id.
pub fn has_own_ids(boil: Boil) -> Bool {
  every i, a in boil.kettles {
    every j, b in boil.kettles { i == j or a.id != b.id }
  }
}

pub fn has_one_paddle_each(boil: Boil) -> Bool {
  stirrers = boil.kettles.filter_map(kettle => kettle.duty()?.person)
  Set.of(stirrers).size == stirrers.size
}

// Someone else's place can change only if they had asked this person to swap.
pub fn changes_only_own_places(was: Boil, boil: Boil, person: Str) -> Bool {
  for i, place in was.roster.places {
    changed = boil.roster.places.get(i) else return false
    if changed == place { continue }
    others = [place.holder, changed.holder].filter_map(holder => holder).filter(id => id != person)
    has_agreed = others.all(other => was.swaps.any(swap => {
      (swap.asker, swap.partner) == (other, person) and [swap.offered, swap.wanted].has(place.shift)
    }))

    if not has_agreed { return false }
  }

  true
}

// The one exception is the stirrer whom this person has just relieved.
pub fn changes_only_own_time(was: Boil, boil: Boil, person: Str) -> Bool {
  relieved =
    was.kettles.filter(earlier => not boil.kettles.has(earlier)).filter_map(it => it.duty()?.person)
  kept = was.stints.all(stint => stint.person == person or boil.stints.has(stint))
  kept
    and boil.stints.all(
      stint => stint.person == person or relieved.has(stint.person) or was.stints.has(stint)
    )
}

pub fn asks_only_own_swaps(was: Boil, boil: Boil, person: Str) -> Bool {
  boil.swaps.all(swap => swap.asker == person or was.swaps.has(swap))
}

// All that can be done to a boil whose jars are shared is to reopen it.
pub fn stays_closed(was: Boil, boil: Boil?) -> Bool {
  was.shares is none or boil == Boil { ..was, shares: none }
}

pub fn shares_add_up(boil: Boil) -> Bool {
  shares = boil.shares else return true
  shares.sum(share => Int(share.jars)) == boil.kettles.sum(kettle => Int(kettle.jars else 0))
}
