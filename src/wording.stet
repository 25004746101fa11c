// Puts times, names and refusals into words for one reader.
import tzdata
import zone { Zone }
import ../share/shift { Shift, rest }
import ./model/boil { Boil }
import ./model/guests { max_guests }
import ./model/kettle { Kettle, max_kettles }
import ./model/refusal { Refusal }
import ./model/timing { longest_boil }
import ./state { State }

pub type Words { db: read State, boil: read Boil, clock: Zone, pub readonly reader: Text }

pub fn Words.new(db: State, boil: Boil, reader: Str) -> Words {
  Words { db, boil, clock: clock_of(boil), reader }
}

pub fn clock_of(boil: Boil) -> Zone {
  tzdata.load(boil.zone) else panic("the zone was checked when the boil was planned")
}

pub fn Words.name(self, person: Str) -> Text {
  if @boil.guests.get(person) is some(name) { return name }
  @db.names.get(person) else "Someone who has left"
}

pub fn Words.kettle(self, kettle_id: Str) -> Text {
  @boil.kettles.first_where(kettle => kettle.id == kettle_id)?.name else "a kettle that was removed"
}

// As in "9:20".
pub fn Words.short_time(self, moment: Moment) -> Text { @clock.format("%-I:%M", moment) }

// As in "9:20 am".
pub fn Words.time(self, moment: Moment) -> Text { @clock.format("%-I:%M %p", moment).lower_ascii() }

// Returns "9" at 9:00, and none at any time that isn't on the hour.
pub fn Words.whole_hour(self, moment: Moment) -> Text? {
  if @clock.to_local(moment).time.minute == 0 { @clock.format("%-I", moment) } else { none }
}

// As in "9:20–9:40 am" or "11:40 am–12:00 pm".
pub fn Words.span(self, starts: Moment, ends: Moment) -> Text {
  is_same_half = @clock.format("%p", starts) == @clock.format("%p", ends)
  first = if is_same_half { @short_time(starts) } else { @time(starts) }
  "{first}–{@time(ends)}"
}

// A kettle that came off at or before its start has no hours.
pub fn Words.hours(self, kettle: Kettle) -> Text? {
  if kettle.starts < kettle.ends { @span(kettle.starts, kettle.ends) } else { none }
}

// As in "stirring at Old Copper, 9:20–9:40 am".
pub fn Words.shift(self, shift: Shift) -> Text {
  "{shift.job.doing.lower_ascii()} at {@kettle(shift.kettle_id)}, {@span(shift.starts, shift.ends)}"
}

fn Words.who_is(self, person: Str) -> Text {
  if person == @reader { "You're" } else { "{@name(person)} is" }
}

pub fn Words.who_has(self, person: Str) -> Text {
  if person == @reader { "You have" } else { "{@name(person)} has" }
}

pub fn Words.refusal(self, refusal: Refusal) -> Text {
  match refusal {
    :no_such_shift => "That shift has moved or gone. Have another look at the roster."
    :shift_is_full => "Someone else has taken that place."
    :overlaps(person, held) => "{@who_is(person)} already {@shift(held)}."
    :no_rest(person, held) =>
      "{@who_is(person)} {@shift(held)}, and arms need {rest / 1m} minutes' rest between turns."
    :not_their_place(person) => "{@who_is(person)} not down for that shift."
    :no_such_kettle => "That kettle has been removed."
    :kettle_is_in_the_past => "That kettle would be finished already. Choose a later start."
    :too_many_kettles => "A boil can have up to {max_kettles} kettles."
    :kettle_name_is_taken => "Another kettle has that name."
    :shift_is_over => "That shift is over."
    :too_early(opens) => "It's too early. That can start from {@time(opens)}."
    :already_started(person) => "{@who_is(person)} on that shift already."
    :has_this_paddle(person) =>
      "{@who_is(person)} the one stirring there. Someone else has to take the paddle."
    :has_another_paddle(person, kettle_id) => "{@who_is(person)} still stirring at {@kettle(kettle_id)}. Someone has to take that paddle first."
    :paddle_has_moved_on => "The paddle has gone on to a later turn."
    :turn_has_been_stirred =>
      "Someone has already had the paddle for that turn, so this can only count from now."
    :had_another_paddle(person) => "{@who_has(person)} had another paddle since that turn began, so this can only count from now."
    :relief_is_not_needed => "That kettle doesn't need relief now."
    :turn_is_not_running =>
      "That turn isn't the one that's running now. Have another look at the kettle."
    :just_stirred(person) =>
      "{@who_is(person)} due {rest / 1m} minutes' rest from the paddle first."
    :kettle_is_too_long => "A kettle can't be stirred for more than {longest_boil / 1h} hours."
    :already_offered =>
      "You've offered that place already. Wait for an answer, or take the offer back."
    :swap_has_lapsed =>
      "That swap is off. It was taken back, or one of its places has changed or begun."
    :swap_changes_nothing => "That swap wouldn't change anything."
    :kettle_is_off => "That kettle is off the fire already."
    :kettle_has_not_started => "That kettle hasn't been started."
    :kettle_is_not_idle(:remove) => "People have worked at that kettle, so it can't be removed."
    :kettle_is_not_idle(:put_back) => "Someone has worked at that kettle, so it can't be put back."
    :hours_have_changed => "Someone has just changed its hours. Look again first."
    :start_is_after_the_day => "That kettle would no longer start on the day of the boil."
    :kettle_is_still_on => "The filling can't start until the kettle is off the fire."
    :still_stirred(person, kettle_id) => "{@name(person)} still has the paddle at {@kettle(kettle_id)}. Take that kettle off the fire first."
    :jars_not_counted(kettle_id) => "The jars from {@kettle(kettle_id)} haven't been counted yet."
    :nobody_has_worked => "Nobody has any time yet, so there's nothing to share the jars by."
    :jars_are_shared => "The jars have been shared out, so this boil is closed."
    :too_many_guests => "A boil can have up to {max_guests} helpers without an account."
    :guest_name_is_taken =>
      "Someone of that name is on the list already. If this is another, add a surname."
    :guest_cannot_swap(person) =>
      "{@name(person)} has no account to answer from. Ask an organizer to move you both."
    :correction_is_too_large =>
      "That would leave them with less than no time, or more than a day's."
    :not_absent(person) => "{@who_is(person)} not missing from that shift."
  }
}
