// One shift in a list, with a button that takes a place on it.
import widgets/toasts
import ../../src/places
import ../../src/slots { Slot }
import ./shift_sheet

pub fn describe(slot: Slot) -> Text {
  "{slot.shift.job.doing.lower_ascii()} at {slot.kettle}, {slot.time}"
}

// The class that colors a shift, the same in a list as on a ribbon.
pub fn tone(slot: Slot) -> Literal {
  if slot.when is :over { return "over" }
  if slot.holders.any(holder => holder.is_me) { return "mine" }
  if slot.open_places > 0 { "open" } else { "covered" }
}

pub fn who(slot: Slot) -> Text {
  var names: List<Text> = slot.holders.map(holder => if holder.is_me { "You" } else { holder.name })
  if slot.when is :over {
    if names.is_empty() { return "Nobody" }
  } else if slot.open_places > 0 {
    is_only_place = names.is_empty() and slot.open_places == 1
    names.push(if is_only_place { "Open" } else { "{slot.open_places} open" })
  }

  names.join(", ")
}

pub view SlotRow(slot: Slot, my_id: Text) {
  <li class="slot {tone(slot)}" aria-current={if slot.when is :now { "time" }}>
    <button
      class="plain"
      aria-label="Details of {describe(slot)}"
      on.click={shift_sheet.open(slot.shift)}
    >
      <span class="time">{slot.time}</span>
      <span class="who">{who(slot)}</span>
    </button>
    if slot.obstacle is none {
      <TakeButton slot={slot} my_id={my_id} aria-label="Take {describe(slot)}">"Take"</TakeButton>
    }
  </li>
}

pub view TakeButton(slot: Slot, my_id: Text, children: view(), ...button) {
  <button
    on.click={
      taken = describe(slot)
      await Server.places.book(my_id, slot.shift)
      toasts.show("You're {taken}.", kind: :success)
    }
    ...
  >
    children()
  </button>
}
