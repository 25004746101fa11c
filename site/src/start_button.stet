// The buttons that confirm that someone has started their shift.
import ../../src/duty
import ../../src/slots { Holder, Slot }

pub view StartButton(slot: Slot, holder: Holder, ...button) {
  live is_turn = slot.shift.job is :stirring

  <button
    on.click={
      if @is_turn {
        await Server.duty.take_paddle(holder.id, slot.shift)
      } else {
        await Server.duty.check_in(holder.id, slot.shift)
      }
    }
    ...
  >
    match (@is_turn, holder.is_me) {
      (true, true) => "I have the paddle"
      (true, false) => "Hand the paddle to {holder.name}"
      (false, true) => "I'm here"
      (false, false) => "Check {holder.name} in"
    }
  </button>
}

// For an organizer, if a stirrer took over at the turn's start and only forgot to confirm.
pub view OnTimeButton(slot: Slot, holder: Holder, ...button) {
  if not holder.may_say_on_time { return }

  <button on.click={await Server.duty.took_paddle_on_time(holder.id, slot.shift)} ...>
    "{if holder.is_me { "I" } else { holder.name }} took it on time"
  </button>
}
