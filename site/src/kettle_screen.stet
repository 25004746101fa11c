// One kettle, with all of its shifts.
import ../../share/shift { Job }
import ../../src/board { Board, KettleView }
import ./for_you { ForYou }
import ./kettle_card { KettleSummary }
import ./kettle_controls { KettleControls }
import ./layout { Shell }
import ./shift_sheet { ShiftSheet }
import ./slot_row { SlotRow }

view KettleScreen(id: Text) at "/kettles/{id}" in Shell {
  live today = await Server.board.today()

  <main class="flow">
    if @today is some(board) and board.kettles.first_where(it => it.id == id) is some(kettle) {
      <title>{kettle.name}</title>
      <header>
        <hgroup>
          <h1>{kettle.name}</h1>
          if kettle.hours is some(hours) { <p>{hours}</p> }
        </hgroup>
        <KettleControls board={board} kettle={kettle}/>
      </header>
      <ForYou board={board}/>
      <div class="card kettle"><KettleSummary board={board} kettle={kettle}/></div>
      <div class="columns">
        <Shifts board={board} kettle={kettle} job={:stirring}/>
        <div class="stack crews">
          <Shifts board={board} kettle={kettle} job={:fire}/>
          <Shifts board={board} kettle={kettle} job={:filling}/>
        </div>
      </div>
      <ShiftSheet board={board}/>
    } else {
      <h1>"That kettle isn't at this boil"</h1>
      <a href="/">"Back to the kettles"</a>
    }
  </main>
}

// Shifts that are over are folded away, so that the next one is at the top.
view Shifts(board: Board, kettle: KettleView, job: Job) {
  live slots = kettle.slots.filter(slot => slot.shift.job == job)
  live earlier = @slots.filter(slot => slot.when is :over)

  if @slots.is_empty() { return }
  <div class="shifts {job.name}">
    <h2>{job.doing}</h2>
    if not @earlier.is_empty() {
      <details>
        <summary>{@earlier.size.with_noun("earlier shift", "earlier shifts")}</summary>
        <ol class="slots">
          for slot in @earlier { <SlotRow slot={slot} my_id={board.my_id}/> }
        </ol>
      </details>
    }
    <ol class="slots">
      for slot in @slots if slot.when is not :over { <SlotRow slot={slot} my_id={board.my_id}/> }
    </ol>
  </div>
}
