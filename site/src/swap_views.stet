// Asking for a swap, and answering one.
import widgets/toasts
import ../../src/board { Board }
import ../../src/slots { Holder, Slot }
import ../../src/swaps { Request }
import ./shift_sheet
import ./slot_row { describe }

// Lists the reader's places that they could offer for this holder's.
pub view SwapOffers(board: Board, slot: Slot, holder: Holder) {
  live mine = board.kettles.flat_map(kettle => kettle.slots).filter(other => {
    other.shift != slot.shift and other.holders.any(it => it.is_me and it.may_swap)
  })

  if holder.is_me or not holder.may_swap or @mine.is_empty() { return }
  <details class="offers">
    <summary>"Ask {holder.name} to swap"</summary>
    <div class="stack">
      for offered in @mine {
        <button
          on.click={
            await Server.swaps.ask(offered.shift, holder.id, slot.shift)
            shift_sheet.close()
            toasts.show("{holder.name} has been asked.", kind: :success)
          }
        >
          "Offer {describe(offered)}"
        </button>
      }
    </div>
  </details>
}

pub view SwapPrompt(request: Request) {
  <div class="prompt swap" class.quiet={request.is_mine}>
    <p>
      <strong>
        if request.is_mine {
          "You've asked {request.other} to swap."
        } else {
          "{request.other} asks to swap."
        }
      </strong>
      <span>"You'd be {request.getting}, instead of {request.giving}."</span>
    </p>
    if request.is_mine {
      <button on.click={await Server.swaps.withdraw(request.swap)}>"Never mind"</button>
    } else {
      <button class="primary big" on.click={await Server.swaps.accept(request.swap)}>"Swap"</button>
      <button class="big" on.click={await Server.swaps.decline(request.swap)}>"No, thanks"</button>
    }
  </div>
}
