// What a change to a boil may do, for `State.rules`. These compare the boil before and after, and
// share no code with the mutations, so that one slip can't get past both.
import ./model/boil { Boil }

pub fn keeps_plan(was: Boil, boil: Boil) -> Bool {
  (was.title, was.day, was.zone) == (boil.title, boil.day, boil.zone)
    and was.kettles == boil.kettles
    and was.roster.places.map(place => place.shift) == boil.roster.places.map(place => place.shift)
}

pub fn changes_only_own_places(was: Boil, boil: Boil, person: Str) -> Bool {
  for i, place in was.roster.places {
    changed = boil.roster.places.get(i) else return false
    if changed == place { continue }
    if [place.holder, changed.holder].any(holder => holder is some(id) and id != person) {
      return false
    }
  }

  true
}
