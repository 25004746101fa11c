// Finding where a kettle would go unstirred.
import /share/shift { Shift }
import ./roster { Place }

// A run of turns that nobody holds. `first` is the earliest of them.
pub data Gap { first: Shift, ends: Moment }

// Returns the kettle's next unattended stretch, or none if every turn that's left is taken.
pub fn next(places: [Place], kettle_id: Str, now: Moment) -> Gap? {
  // A kettle is never called covered while a turn is open, and no earlier gap is passed over.
  claim every place in places {
    if needs_a_stirrer(place, kettle_id, now) {
      result is some(gap) and gap.first.starts <= place.shift.starts
    }
  }

  // The turn that's named is at this kettle, isn't taken and isn't over.
  claim if result is some(gap) {
    any place in places {
      needs_a_stirrer(place, kettle_id, now) and place.shift == gap.first
    }
  }

  // Every moment of the gap is in such a turn, and it doesn't stop where another begins.
  claim if result is some(gap) {
    is_open_between(places, kettle_id, now, gap.first.starts, gap.ends)
  }

  claim every place in places {
    if result is some(gap) and needs_a_stirrer(place, kettle_id, now) {
      place.shift.starts != gap.ends
    }
  }

  // So that a gap can't be cut short to nothing, it ends where one of those turns does.
  claim if result is some(gap) {
    any place in places {
      needs_a_stirrer(place, kettle_id, now) and place.shift.ends == gap.ends
    }
  }

  open_turns = places.filter(place => {
    shift = place.shift
    place.holder is none
      and shift.kettle_id == kettle_id
      and shift.job is :stirring
      and now < shift.ends
  })

  first = (try open_turns.min_by(place => place.shift.starts)).shift
  var ends = first.ends
  while open_turns.first_where(place => place.shift.starts == ends) is some(following) {
    ends = following.shift.ends
  }

  Gap { first, ends }
}

pub spec fn needs_a_stirrer(place: Place, kettle_id: Str, now: Moment) -> Bool {
  Place { shift, holder, .. } = place
  shift.kettle_id == kettle_id and shift.job is :stirring and holder is none and now < shift.ends
}

spec fn is_open_between(
  places: [Place],
  kettle_id: Str,
  now: Moment,
  starts: Moment,
  ends: Moment,
) -> Bool {
  every moment: Moment {
    if starts <= moment < ends {
      any place in places {
        needs_a_stirrer(place, kettle_id, now) and place.shift.starts <= moment < place.shift.ends
      }
    }
  }
}
