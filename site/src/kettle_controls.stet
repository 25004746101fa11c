// What an organizer can do to a kettle.
import calls
import icons { Icon }
import locale
import widgets/dialog
import widgets/toasts
import ../../src/board { Board, KettleView }
import ../../src/kettles { SeenKettle }
import ../../src/model/delay { DelayMinutes }
import ../../src/model/timing { ExtraTurns }

type Question = extend | put_back | take_off

pub view KettleControls(board: Board, kettle: KettleView) {
  var asking: Question? = none

  if kettle.may_extend {
    <button aria-label="Extend {kettle.name}" on.click={@asking = :extend}>
      <Icon name={icons.timer}/>"Extend"
    </button>
  }
  if kettle.may_put_back {
    <button aria-label="Put back {kettle.name}" on.click={@asking = :put_back}>
      <Icon name={icons.clock}/>"Put back"
    </button>
  }
  if kettle.may_take_off {
    <button aria-label="Take off {kettle.name}" on.click={@asking = :take_off}>
      <Icon name={icons.flame}/>"Take off"
    </button>
  }
  match @asking {
    some(:extend) => <ExtendDialog kettle={kettle} now={board.now} on.close={@asking = none}/>
    some(:put_back) => <PutBackDialog board={board} kettle={kettle} on.close={@asking = none}/>
    some(:take_off) => <TakeOffDialog kettle={kettle} now={board.now} on.close={@asking = none}/>
    none => {}
  }
}

const choices: List<ExtraTurns> = [1, 2, 3, 6]

// The call says when the kettle was seen to end, so two organizers can't both add the same time.
view ExtendDialog(kettle: KettleView, now: Moment, on.close) {
  live decision = calls.deciding_on(kettle.ends)

  <dialog.Dialog aria-label="Extend" class="sheet-of-choices" on.close={on.close()}>
    <div class="stack">
      <h2>"How much longer does {kettle.name} need?"</h2>
      <p>
        if kettle.hours is some(hours) { "It's down for {hours}. " }
        "New turns will open, and the filling crew will move later. Anyone who then has a clash will be asked to choose again."
      </p>
      <div class="fields">
        // Time that has already gone by would open nothing that anyone could take.
        for turns in choices
            if turns == choices.last() or now < kettle.ends + 1m * (turns * kettle.turn_minutes) {
          <button
            class="big"
            on.click={
              await Server.kettles.extend(kettle.id, @decision.seen, turns)
              toasts.show("The new turns are open.", kind: :success)
              await on.close()
            }
          >
            "{turns * kettle.turn_minutes} minutes"
          </button>
        }
      </div>
      <button class="ghost" on.click={on.close()}>"Cancel"</button>
    </div>
  </dialog.Dialog>
}

const delays: List<DelayMinutes> = [15, 30, 45, 60]

view PutBackDialog(board: Board, kettle: KettleView, on.close) {
  // The call gives each kettle's end as it was when she opened this or last pressed, so a change
  // that came while it was open refuses one press. `calls.deciding_on` couldn't name the kettle.
  var looked_at = board.kettles.map(seen)
  var ticked = List<Text>()

  // A ticked kettle stays listed even if it can no longer move, so that the rest don't go without
  // it.
  live others = @looked_at.filter(other => {
    may_move = board.kettles.any(it => it.id == other.id and it.may_put_back)
    other.id != kettle.id and (may_move or @ticked.has(other.id))
  })

  fn put_back(minutes: DelayMinutes) {
    chosen = @looked_at.filter(it => it.id == kettle.id or @ticked.has(it.id))
    @looked_at =
      @looked_at.map(was => board.kettles.first_where(it => it.id == was.id).map(seen) else was)
    await Server.kettles.put_back(chosen, minutes)
    names = locale.list(chosen.map(it => it.name))
    verb = if chosen.size == 1 { "has" } else { "have" }
    toasts.show("{names} {verb} been put back {minutes} minutes.", kind: :success)
    await on.close()
  }

  <dialog.Dialog aria-label="Put back" class="sheet-of-choices" on.close={on.close()}>
    <div class="stack">
      <h2>"How much later will {kettle.name} start?"</h2>
      <p>
        if kettle.hours is some(hours) { "It's down for {hours}. " }
        "Everyone's places will move with it, and they'll be told. Anyone who then has a clash at another kettle will be asked to choose again."
      </p>
      if not @others.is_empty() {
        <fieldset class="other-kettles">
          <legend>"Also put back, by the same time"</legend>
          for other in @others {
            <div class="row">
              <label>
                <input
                  type="checkbox"
                  data-never-store=""
                  checked={@ticked.has(other.id)}
                  on.change={
                    if checked {
                      @ticked.push(other.id)
                    } else {
                      @ticked.retain(id => id != other.id)
                    }
                  }
                />
                {other.name}
              </label>
              if board.kettles.first_where(it => it.id == other.id)?.hours is some(hours) {
                <span>{hours}</span>
              }
            </div>
          }
        </fieldset>
      }
      <div class="fields">
        for minutes in delays {
          <button class="big" on.click={await put_back(minutes)}>"{minutes} minutes"</button>
        }
      </div>
      <button class="ghost" on.click={on.close()}>"Cancel"</button>
    </div>
  </dialog.Dialog>
}

fn seen(kettle: KettleView) -> SeenKettle {
  SeenKettle { id: kettle.id, name: kettle.name, ends: kettle.ends }
}

view TakeOffDialog(kettle: KettleView, now: Moment, on.close) {
  live decision = calls.deciding_on(kettle.ends)

  action take_off(was_on_time: Bool) {
    skip if running

    await Server.kettles.take_off(kettle.id, @decision.seen, was_on_time)
    await on.close()
  }

  <dialog.Dialog aria-label="Take off the fire" class="sheet-of-choices" on.close={on.close()}>
    <div class="stack">
      <h2>"Is {kettle.name} off the fire?"</h2>
      <p>
        if kettle.hours is some(hours) { "It's down for {hours}. " }
        "This ends the stirring for good, and lets the filling start."
      </p>
      if now < kettle.ends {
        <p class="alert warning">"It's early, so the turns that are left will be dropped."</p>
      }
      <button class="primary big" on.click={take_off(false)}>"Yes, just now"</button>
      if kettle.ends < now {
        <button class="big" on.click={take_off(true)}>"Yes, it came off on time"</button>
      }
      <button class="ghost" on.click={on.close()}>"Not yet"</button>
    </div>
  </dialog.Dialog>
}
