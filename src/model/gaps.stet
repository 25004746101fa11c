// Finding where a kettle would go unstirred.
import /share/shift { Shift }
import ./roster { Place }

// A run of turns that nobody holds. `first` is the earliest of them.
pub data Gap { first: Shift, ends: Moment }

// Returns the kettle's next unattended stretch, or none if every turn that's left is taken.
pub fn next(places: [Place], kettle_id: Str, now: Moment) -> Gap? {
  // A kettle is never called covered while a turn is open, and no earlier gap is passed over.
  claim every place in places {
    if place.shift.kettle_id == kettle_id and place.shift.job is :stirring {
      place.holder is not none
        or place.shift.ends <= now
        or (result is some(gap) and gap.first.starts <= place.shift.starts)
    }
  }

  open_turns = places.filter(place => {
    shift = place.shift
    place.holder is none
      and shift.kettle_id == kettle_id
      and shift.job is :stirring
      and now < shift.ends
  })

  first = (try open_turns.min_by(place => place.shift.starts)).shift
  var ends = first.ends
  while open_turns.first_where(place => place.shift.starts == ends) is some(following) {
    ends = following.shift.ends
  }

  Gap { first, ends }
}
