import /share/shift { Shift }

// Why a change to a boil was refused. A `Text` is a person's id.
pub type Refusal =
  | no_such_shift
  | shift_is_full
  | overlaps(person: Text, held: Shift)
  | no_rest(person: Text, held: Shift)
  | not_their_place(person: Text)
  | no_such_kettle
  | kettle_is_in_the_past
  | too_many_kettles
  | kettle_name_is_taken
  | shift_is_over
  | too_early(opens: Moment)
  | already_started(person: Text)
  | has_another_paddle(person: Text, kettle_id: Text)
  | paddle_has_moved_on
  | just_stirred(person: Text)
  | kettle_is_too_long
  | already_offered
  | swap_has_lapsed
  | swap_changes_nothing
  | kettle_is_off
  | kettle_has_not_started
  | kettle_has_been_worked
  | kettle_is_still_on
  | jars_not_counted(kettle_id: Text)
  | nobody_has_worked
  | jars_are_shared
  | too_many_guests
  | guest_name_is_taken
  | guest_cannot_swap(person: Text)
  | correction_is_too_large
  | not_absent(person: Text)
