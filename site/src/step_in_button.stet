// The button with which whoever is there relieves a kettle.
import widgets/dialog
import ../../src/board { KettleView, Relief }
import ../../src/duty

pub view StepInButton(kettle: KettleView, my_id: Text) {
  // The question outlasts the button, and keeps the turn that it named. So if relief has come or
  // another turn has begun by the time it's answered, the server says why it's refused.
  var asked: Relief? = none

  if kettle.relief is some(relief) and relief.may_step_in {
    <button
      class="primary big"
      aria-label="I'll step in at {kettle.name}"
      on.click={@asked = relief}
    >
      "I'll step in"
    </button>
  }
  if @asked is some(Relief { turn, time, .. }) {
    <dialog.Dialog aria-label="Confirm" class="sheet-of-choices" on.close={@asked = none}>
      <div class="stack">
        <h2>"Step in at {kettle.name}?"</h2>
        <p>"You'll have the {time} turn, and the paddle from now."</p>
        <button
          class="primary big"
          on.click={
            @asked = none
            await Server.duty.step_in(my_id, turn)
          }
        >
          "Step in"
        </button>
        <button class="ghost" on.click={@asked = none}>"Cancel"</button>
      </div>
    </dialog.Dialog>
  }
}
