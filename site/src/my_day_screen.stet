// The reader's own places, in order.
import ../../src/board { Board }
import ../../src/slots { Slot }
import ./for_you { ForYou }
import ./layout { Shell }
import ./shift_sheet { ShiftSheet }
import ./slot_row { describe, tone }

view MyDayScreen() at "/my-day" in Shell {
  live today = await Server.board.today()

  <title>"My day"</title>
  <main class="flow narrow">
    <h1>"My day"</h1>
    if @today is some(board) {
      <ForYou board={board}/>
      <MyPlaces board={board}/>
      <ShiftSheet board={board}/>
    } else {
      <p class="empty">"No boil is planned yet."</p>
    }
  </main>
}

fn my_slots(board: Board) -> List<Slot> {
  every_slot = board.kettles.flat_map(kettle => kettle.slots)
  mine = every_slot.filter(slot => slot.holders.any(holder => holder.is_me))
  mine.sorted_by(slot => slot.shift.starts)
}

view MyPlaces(board: Board) {
  live mine = my_slots(board)

  if @mine.is_empty() {
    <div class="empty">
      <p>"You have no places yet."</p>
      <a class="button primary" href="/">"Find a turn"</a>
    </div>
    return
  }
  <ol class="slots mine-only">
    for slot in @mine {
      <li class="slot {tone(slot)}" aria-current={if slot.when is :now { "time" }}>
        <div class="summary">
          <span class="time">{slot.time}</span>
          <span class="who">"{slot.shift.job.doing} at {slot.kettle}"</span>
        </div>
        if slot.when is not :over {
          <button aria-label="Change {describe(slot)}" on.click={shift_sheet.open(slot.shift)}>
            "Change"
          </button>
        }
      </li>
    }
  </ol>
  <p class="muted">
    "To swap, tap someone else's turn on a kettle's ribbon, and offer one of these."
  </p>
}
