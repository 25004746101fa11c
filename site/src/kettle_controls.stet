// What an organizer can do to a kettle.
import calls
import icons { Icon }
import widgets/dialog
import widgets/toasts
import ../../src/board { KettleView }
import ../../src/kettles
import ../../src/model/timing { ExtraTurns }

pub view ExtendButton(kettle: KettleView, ...button) {
  var is_open = false

  <button aria-label="Extend {kettle.name}" on.click={@is_open = true} ...>
    <Icon name={icons.timer}/>"Extend"
  </button>
  if @is_open {
    <ExtendDialog kettle={kettle} on.close={@is_open = false}/>
  }
}

const choices: List<ExtraTurns> = [1, 2, 3, 6]

// The call says when the kettle was seen to end, so two organizers can't both add the same time.
view ExtendDialog(kettle: KettleView, on.close) {
  live decision = calls.deciding_on(kettle.ends)

  <dialog.Dialog aria-label="Extend" class="sheet-of-choices" on.close={on.close()}>
    <div class="stack">
      <h2>"How much longer does {kettle.name} need?"</h2>
      <p>
        "It's down for {kettle.hours}. New turns will open, and the filling crew will move later. Anyone who then has a clash will be asked to choose again."
      </p>
      <div class="fields">
        for turns in choices {
          <button
            class="big"
            on.click={
              await Server.kettles.extend(kettle.id, @decision.seen, turns)
              toasts.show("The new turns are open.", kind: :success)
              await on.close()
            }
          >
            "{turns * kettle.turn_minutes} minutes"
          </button>
        }
      </div>
      <button class="ghost" on.click={on.close()}>"Cancel"</button>
    </div>
  </dialog.Dialog>
}
