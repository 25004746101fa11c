// The button that confirms that someone has started their shift.
import ../../src/duty
import ../../src/slots { Holder, Slot }

pub view StartButton(slot: Slot, holder: Holder, ...button) {
  <button on.click={await Server.duty.take_paddle(holder.id, slot.shift)} ...>
    if holder.is_me { "I have the paddle" } else { "{holder.name} has the paddle" }
  </button>
}
