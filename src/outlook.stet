// The one thing to know about a kettle, which is shown in huge type.
import ../share/shift { Shift }
import ./model/boil { Boil }
import ./model/gaps
import ./model/kettle { Kettle }
import ./model/relief
import ./wording { Words }

pub type Mood = calm | wanting | pressing

// `lead` comes before the headline, in smaller type. `turn` is the open one that it's about.
pub data Outlook { lead: Text, headline: Text, mood: Mood, turn: Shift? = none }

pub fn of(boil: Boil, kettle: Kettle, words: Words, now: Moment) -> Outlook {
  // A stirrer who has taken the paddle early covers the time until their own turn.
  spec uncovered = if kettle.stage is :stirred(duty) { max(now, duty.turn_starts) } else { now }

  // A kettle that's on the fire never looks calm while one of its turns needs a stirrer.
  claim if result.mood is :calm and kettle.stage is not :off(_) {
    every place in boil.roster.places { not gaps.needs_a_stirrer(place, kettle.id, uncovered) }
  }

  // Nor does it once it has started and nobody has the paddle, however many turns are booked.
  claim if result.mood is :calm and kettle.starts <= now { kettle.stage is not :waiting }

  // A kettle that needs relief always looks urgent.
  claim if relief.is_overdue(kettle, now) { result.mood is :pressing }

  // The turn that it offers is the first of the next gap.
  claim result.turn is none
    or result.turn == gaps.next(boil.roster.places, kettle.id, uncovered)?.first

  if kettle.stage is :off(at) {
    return Outlook { lead: "Finished at {words.time(at)}", headline: "Off the fire", mood: :calm }
  }

  if kettle.ends <= now {
    return Outlook {
      lead: "Due off at {words.time(kettle.ends)}",
      headline: "Is it thick?",
      mood: :wanting,
    }
  }

  since = max(now, kettle.duty()?.turn_starts else now)
  next_gap = gaps.next(boil.roster.places, kettle.id, since)
  has_begun = next_gap is some(stretch) and stretch.first.starts <= now
  if kettle.stage is :waiting and kettle.starts <= now and not has_begun {
    return Outlook {
      lead: "This turn is booked, but",
      headline: "Nobody's stirring",
      mood: :pressing,
    }
  }

  if kettle.stage is :stirred(duty) and relief.is_needed(kettle, now) and not has_begun {
    return Outlook {
      lead: "{words.who_has(duty.person)} stirred for {(now - duty.since) / 1m} minutes",
      headline: "Relief is late",
      mood: :pressing,
    }
  }

  gap = next_gap
    else return Outlook { lead: "Every turn is taken", headline: "All covered", mood: :calm }
  opening = if has_begun { "Now to " } else { "{words.short_time(gap.first.starts)}–" }
  Outlook {
    lead: "Needs a stirrer",
    headline: "{opening}{words.short_time(gap.ends)}",
    mood: if has_begun { :pressing } else { :wanting },
    turn: gap.first,
  }
}

// Says who is to take the paddle next, and whether they're late. That's never whoever has it.
pub fn next_up(boil: Boil, kettle: Kettle, words: Words, now: Moment) -> Text? {
  since = kettle.duty()?.turn_starts else kettle.starts
  awaited = boil.roster.places.filter(place => {
    shift = place.shift
    is_to_come = shift.kettle_id == kettle.id and shift.job is :stirring and since <= shift.starts
    is_relief = place.holder is not none and place.holder != kettle.duty()?.person
    is_to_come and now < shift.ends and is_relief and not place.has_arrived
  })

  next = try awaited.min_by(place => place.shift.starts)
  (person, due) = (try next.holder, words.time(next.shift.starts))
  is_me = person == words.reader
  if now <= next.shift.starts {
    return "Next: {if is_me { "you" } else { words.name(person) }} at {due}"
  }

  if is_me { "You were due at {due}" } else { "{words.name(person)} was due at {due}" }
}
