import /share/shift { Shift }

// Why a change to a boil was refused. wording.stet has a sentence for each, and a `person` is an
// id.
pub type Refusal =
  // Places
  | no_such_shift
  | shift_is_full
  | shift_is_over
  | overlaps(person: Text, held: Shift)
  | no_rest(person: Text, held: Shift)
  | just_stirred(person: Text)
  | not_their_place(person: Text)
  | too_many_guests
  | guest_name_is_taken
  // Swaps
  | already_offered
  | swap_has_lapsed
  | swap_changes_nothing
  | guest_cannot_swap(person: Text)
  // Starting work
  | too_early(opens: Moment)
  | already_started(person: Text)
  | has_this_paddle(person: Text)
  | has_another_paddle(person: Text, kettle_id: Text)
  | paddle_has_moved_on
  | turn_has_been_stirred
  | had_another_paddle(person: Text)
  // Relief
  | relief_is_not_needed
  | turn_is_not_running
  // Kettles
  | no_such_kettle
  | too_many_kettles
  | kettle_name_is_taken
  | kettle_is_in_the_past
  | kettle_is_too_long
  | kettle_has_not_started
  | kettle_is_not_idle(wanted: IdleChange)
  | hours_have_changed
  | start_is_after_the_day
  | kettle_is_still_on
  | still_stirred(person: Text, kettle_id: Text)
  | kettle_is_off
  // Time and jars
  | not_absent(person: Text)
  | correction_is_too_large
  | jars_not_counted(kettle_id: Text)
  | nobody_has_worked
  | jars_are_shared

// What can be done only to an idle kettle.
pub type IdleChange = remove | put_back
