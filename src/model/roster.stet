// Every place at a boil, and who holds it. Only this file can change one, and the prover shows that
// nothing here lets anyone hold two that clash.
import server/store
import /share/shift { Job, Shift, rest }
import ./delay { Delay }
import ./refusal { Refusal }

// Room for one person. A shift has as many places as its cap, which layout.stet holds it to.
pub data Place { shift: Shift, holder: Text? = none, has_arrived: Bool = false }
  where holder is not none or not has_arrived

pub type Roster { pub readonly places: List<Place> = [] }
  // allow(slow-guard): A boil has few kettles and they can't run for long, so it has few places.
  claim every i, a in @places {
    every j, b in @places {
      if i != j and a.holder is not none and a.holder == b.holder { can_do_both(a.shift, b.shift) }
    }
  }
  // A shift that took no time wouldn't clash with itself, so one person could hold it twice.
  claim every place in @places { place.shift.starts < place.shift.ends }

pub Roster is store.Row

pub fn Roster.new() -> Roster { Roster {} }

// This is the brief's rule. The code has its own version in `clash`, so that a slip in one shows.
pub spec fn can_do_both(a: Shift, b: Shift) -> Bool {
  gap = if a.job is :stirring and b.job is :stirring { 15m } else { 0s }
  a.ends + gap <= b.starts or b.ends + gap <= a.starts
}

// Returns why someone who holds one shift can't also have another, or none if they can.
pub fn clash(person: Str, held: Shift, wanted: Shift) -> Refusal? {
  claim (result is none) == can_do_both(held, wanted)

  if held.starts < wanted.ends and wanted.starts < held.ends { return :overlaps(person, held) }
  are_turns = held.job is :stirring and wanted.job is :stirring
  if are_turns and held.starts < wanted.ends + rest and wanted.starts < held.ends + rest {
    return :no_rest(person, held)
  }

  none
}

// Returns the shift of each place, whoever holds it.
pub fn Roster.shifts(self) -> List<Shift> { @places.map(place => place.shift) }

// Returns the shifts that someone holds, earliest first.
pub fn Roster.shifts_of(self, person: Str) -> List<Shift> {
  held = @places.filter(place => place.holder == person)
  held.map(place => place.shift).sorted_by(shift => shift.starts)
}

pub fn Roster.clashes_with(self, person: Str, wanted: Shift) -> List<Shift> {
  @shifts_of(person).filter(held => clash(person, held, wanted) is not none)
}

pub fn Roster.crew_of(self, shift: Shift) -> List<Text> {
  @places.filter(place => place.shift == shift).filter_map(place => place.holder)
}

pub fn Roster.holds(self, person: Str, shift: Shift) -> Bool {
  @places.any(place => place.holder == person and place.shift == shift)
}

pub fn Roster.place_of(self, person: Str, shift: Shift) -> read Place? {
  @places.first_where(place => place.holder == person and place.shift == shift)
}

// Returns why this person can't take a place on the shift, or none if they can.
pub fn Roster.obstacle(self, person: Str, shift: Shift) -> Refusal? {
  claim (result is none) == @has_room_for(person, shift)

  if not @places.any(place => place.shift == shift) { return :no_such_shift }
  if not @places.any(place => place.shift == shift and place.holder is none) {
    return :shift_is_full
  }

  in_the_way = try @places.first_where(place => {
    place.holder == person and clash(person, place.shift, shift) is not none
  })

  clash(person, in_the_way.shift, shift)
}

pub spec fn Roster.has_room_for(self, person: Str, shift: Shift) -> Bool {
  (any place in @places { place.shift == shift and place.holder is none })
    and every place in @places {
      if place.holder == person { can_do_both(place.shift, shift) }
    }
}

// Returns why this person's other places would keep them from the shift, or none if they wouldn't.
pub fn Roster.clash_elsewhere(self, person: Str, shift: Shift) -> Refusal? {
  claim (result is none) == @is_free_for(person, shift)

  in_the_way = try @places.first_where(place => {
    place.holder == person
      and place.shift != shift
      and clash(person, place.shift, shift) is not none
  })

  clash(person, in_the_way.shift, shift)
}

pub spec fn Roster.is_free_for(self, person: Str, shift: Shift) -> Bool {
  every place in @places {
    if place.holder == person and place.shift != shift { can_do_both(place.shift, shift) }
  }
}

// One job at one kettle, at one moment. Claims about caps are about every such post.
pub data Post { kettle_id: Text, job: Job, at: Moment }

pub spec fn Post.is_in(self, shift: Shift) -> Bool {
  shift.kettle_id == @kettle_id and shift.job == @job and shift.starts <= @at < shift.ends
}

// How many people there's room for there, if each of these shifts is one place.
pub spec fn Post.room_in(self, shifts: [Shift]) -> Int { shifts.count(shift => @is_in(shift)) }

pub spec fn Roster.room_at(self, post: Post) -> Int { post.room_in(@shifts()) }

pub fn Roster.add_shift(edit self, shift: Shift, cap: Size) {
  require shift.starts < shift.ends
  claim @has_added(old self, shift, cap)
  claim every post: Post {
    @room_at(post) == (old self).room_at(post) + if post.is_in(shift) { cap } else { 0 }
  }

  for _ in 0..cap { @places.push(Place { shift }) }
}

pub spec fn Roster.has_added(self, before: Roster, shift: Shift, cap: Int) -> Bool {
  @places.size == before.places.size + cap and every i, place in @places {
    place == if i < before.places.size { before.places[i] } else { Place { shift } }
  }
}

pub fn Roster.book(edit self, person: Str, shift: Shift) {
  claim succeeds == (old self).has_room_for(person, shift)
  claim if succeeds { @holds(person, shift) } else { identical(self, old self) }

  // No place is added, and nobody loses theirs.
  claim @places.size == (old @places).size and @shifts() == (old self).shifts()
  claim every i, place in old @places {
    if place.holder is not none { @places[i] == place }
  }

  if @obstacle(person, shift) is some(refusal) { fail refusal }
  at = @places.find_where(place => place.shift == shift and place.holder is none) else never
  @places[at] = Place { shift, holder: person }
}

// Gives someone a place on the shift, whether or not it's open. Returns whoever loses it.
pub fn Roster.take_over(edit self, person: Str, shift: Shift) -> Text? {
  claim @shifts() == (old self).shifts()

  if @holds(person, shift) { return none }
  at = @places.find_where(place => place.shift == shift) else fail Refusal.no_such_shift
  if @clash_elsewhere(person, shift) is some(refusal) { fail refusal }
  replace(edit @places[at], Place { shift, holder: person }).holder
}

pub fn Roster.release(edit self, person: Str, shift: Shift) {
  claim succeeds == (old self).holds(person, shift)
  claim @places.size == (old @places).size
  claim every i, place in old @places {
    if place.holder != person { @places[i] == place }
  }

  at = @position(person, shift)
  @places[at] = Place { shift }
}

pub fn Roster.release_all(edit self, person: Str, shifts: [Shift]) {
  @places = @places.map(place => {
    if place.holder == person and shifts.has(place.shift) {
      Place { shift: place.shift }
    } else {
      place
    }
  })
}

pub fn Roster.mark_arrived(edit self, person: Str, shift: Shift) {
  claim succeeds == (old self).holds(person, shift)
  claim @shifts() == (old self).shifts()

  at = @position(person, shift)
  @places[at].has_arrived = true
}

// Returns the people who held a place on any of those shifts.
pub fn Roster.remove_shifts(edit self, is_unwanted: fn(Shift) -> Bool) -> List<Text> {
  claim @shifts() == (old self).shifts().filter(shift => not is_unwanted(shift))

  holders = @places.filter(place => is_unwanted(place.shift)).filter_map(place => place.holder)
  proof filter_places(@places, is_unwanted)
  @places.retain(place => not is_unwanted(place.shift))
  holders
}

// Gives a shift new times. Returns the people who lose their place on it, because it would now
// clash with another of theirs.
pub fn Roster.move_shift(edit self, was: Shift, moved: Shift) -> List<Text> {
  require moved.starts < moved.ends
  claim @places.size == (old @places).size
  claim @shifts() == (old self).shifts().map(shift => if shift == was { moved } else { shift })
  claim every i, place in old @places { @places[i] == (old self).after_move(place, was, moved) }
  claim every person: Text {
    result.has(person) == (old self).is_displaced(person, was, moved)
  }

  var displaced = List<Text>()
  for at in 0..@places.size {
    invariant @places.size == (old @places).size
    invariant every i, place in old @places {
      @places[i] == if i < at { (old self).after_move(place, was, moved) } else { place }
    }

    invariant every person in displaced { (old self).is_displaced(person, was, moved) }
    invariant every i, place in old @places {
      if i < at
          and place.shift == was
          and place.holder is some(person)
          and (old self).would_clash(person, was, moved) {
        displaced.has(person)
      }
    }

    if @places[at].shift != was { continue }
    if @move_place(at, moved) is some(person) { displaced.push(person) }
  }

  displaced
}

// A place on any other shift is untouched, and its holder comes along unless they'd have a clash.
pub spec fn Roster.after_move(self, place: Place, was: Shift, moved: Shift) -> Place {
  if place.shift != was { return place }
  if place.holder is some(person) and @would_clash(person, was, moved) {
    return Place { shift: moved }
  }

  Place { ..place, shift: moved }
}

pub spec fn Roster.is_displaced(self, person: Text, was: Shift, moved: Shift) -> Bool {
  @holds(person, was) and @would_clash(person, was, moved)
}

spec fn Roster.would_clash(self, person: Text, was: Shift, moved: Shift) -> Bool {
  any other in @places {
    other.holder == person and other.shift != was and not can_do_both(other.shift, moved)
  }
}

fn Roster.move_place(edit self, at: Size, moved: Shift) -> Text? {
  require at < @places.size and moved.starts < moved.ends

  // The holder loses the place only if it would really clash with another of theirs.
  claim (result is not none)
    == ((old @places)[at].holder is not none and any i, other in old @places {
      i != at and other.holder == (old @places)[at].holder and not can_do_both(other.shift, moved)
    })

  place = replace(edit @places[at], Place { shift: moved })
  person = try place.holder
  if @places.any(it => it.holder == person and clash(person, it.shift, moved) is not none) {
    return person
  }

  @places[at] = Place { ..place, shift: moved }
  none
}

// Moves every place at the delayed kettles later, all at once.
pub fn Roster.put_back(edit self, delay: Delay) {
  require every place in @places { delay.is_in_range(place.shift.ends) }
  claim @places.size == (old @places).size
  claim every i, place in old @places { @places[i] == delay.place_after(old self, place) }
  claim @shifts() == (old self).shifts().map(shift => delay.shift_after(shift))

  @places = @places.map(place => delay.move_place(self, place))
}

fn Roster.position(self, person: Str, shift: Shift) -> Size {
  @places.find_where(place => place.holder == person and place.shift == shift)
    else fail Refusal.not_their_place(person)
}

proof fn filter_places(places: [Place], is_unwanted: fn(Shift) -> Bool) {
  claim places.filter(place => not is_unwanted(place.shift)).map(place => place.shift)
    == places.map(place => place.shift).filter(shift => not is_unwanted(shift))

  if places.size > 0 { filter_places(places[..places.size - 1], is_unwanted) }
}
