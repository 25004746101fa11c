// A dialog with all that can be done about one shift. Any screen can open it.
import widgets/dialog
import ../../share/shift { Shift }
import ../../src/board { Board }
import ../../src/places
import ../../src/slots { Holder, Slot }
import ./book_someone { BookSomeone }
import ./find_relief { FindRelief }
import ./slot_row { TakeButton }
import ./start_button { OnTimeButton, StartButton }
import ./swap_views { SwapOffers }

var chosen: Shift? = none
var is_finding = false  // It was opened by "Find someone".

pub fn open(shift: Shift, is_finding: Bool = false) {
  @chosen = shift
  @is_finding = is_finding
}

pub fn close() { @chosen = none }

// This draws nothing if the chosen shift has moved or gone.
pub view ShiftSheet(board: Board) {
  live found = board.kettles.flat_map(kettle => kettle.slots).first_where(it => it.shift == @chosen)

  // Otherwise it would open by itself if another shift were put back to that time.
  task forget_moved_shift {
    run while @chosen is not none and @found is none

    close()
  }

  if @found is some(slot) {
    <dialog.Dialog aria-label="Shift" class="sheet-of-choices" on.close={close()}>
      <div class="stack">
        <hgroup><h2>{slot.time}</h2><p>"{slot.shift.job.doing} at {slot.kettle}"</p></hgroup>
        if @is_finding and board.kettles.any(kettle => kettle.relief?.turn == slot.shift) {
          <FindRelief turn={slot.shift}/>
        } else {
          <Places board={board} slot={slot}/>
        }
        <button on.click={close()}>"Close"</button>
      </div>
    </dialog.Dialog>
  }
}

view Places(board: Board, slot: Slot) {
  for holder in slot.holders {
    <HolderRow slot={slot} holder={holder}/>
    <SwapOffers board={board} slot={slot} holder={holder}/>
  }
  if slot.obstacle is none {
    <TakeButton slot={slot} my_id={board.my_id} class="primary big">"Take this place"</TakeButton>
  } else if slot.open_places > 0 and not slot.holders.any(holder => holder.is_me) {
    <p class="alert">{slot.obstacle else ""}</p>
  }
  if board.is_organizer
      and not board.is_shared_out
      and slot.open_places > 0
      and slot.when is not :over {
    <BookSomeone shift={slot.shift}/>
  }
}

view HolderRow(slot: Slot, holder: Holder) {
  <div class="row holder">
    <strong>
      if holder.is_me { "You" } else { {holder.name} }
    </strong>
    if holder.has_arrived {
      <span class="badge success">"Turned up"</span>
    } else if slot.when is not :later {
      <span class="badge warning">"Not confirmed"</span>
    }
    if holder.may_start {
      <StartButton slot={slot} holder={holder} class="primary"/>
      <OnTimeButton slot={slot} holder={holder}/>
    }
    if holder.may_give_up {
      <button on.click={await give_up(holder, slot)}>
        if holder.is_me { "Give up my place" } else { "Release {holder.name}" }
      </button>
    }
  </div>
}

fn give_up(holder: Holder, slot: Slot) {
  whose = if holder.is_me { "your" } else { "{holder.name}'s" }
  question = "Give up {whose} place {slot_row.describe(slot)}?"
  if await dialog.confirm(
    question,
    accept: "Give it up",
    decline: "Keep it",
    is_destructive: true,
  ) {
    await Server.places.give_up(holder.id, slot.shift)
  }
}
