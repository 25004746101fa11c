// A kettle at a glance: what it needs next, and its ribbon.
import ../../share/shift { Job }
import ../../src/board { Board, KettleView }
import ../../src/outlook { Outlook }
import ./contact
import ./kettle_controls { KettleControls }
import ./ribbon { Ribbon }
import ./shift_sheet
import ./slot_row { TakeButton }
import ./start_button { OnTimeButton, StartButton }
import ./step_in_button { StepInButton }

pub view KettleSummary(board: Board, kettle: KettleView) {
  live outlook = if contact.is_lost and not kettle.is_off {
    Outlook {
      ..kettle.outlook,
      lead: "Last heard at {board.time}",
      headline: "Out of date",
      mood: :pressing,
    }
  } else {
    kettle.outlook
  }

  live wanted = if kettle.relief is some(relief) { some(relief.turn) } else { @outlook.turn }

  <div class="outlook {@outlook.mood.name}">
    <p>
      <span class="lead">{@outlook.lead}</span><strong class="headline">{@outlook.headline}</strong>
    </p>
    <div class="row">
      <StepInButton kettle={kettle} my_id={board.my_id}/>
      if kettle.slots.first_where(slot => slot.shift == @outlook.turn) is some(turn)
          and turn.obstacle is none {
        <TakeButton
          slot={turn}
          my_id={board.my_id}
          class={if kettle.relief is none { "primary big" } else { "big" }}
          aria-label="I'll stir {turn.time} at {kettle.name}"
        >
          "I'll stir {turn.time}"
        </TakeButton>
      }
      if board.is_organizer and @wanted is some(turn) {
        <button
          class="big"
          aria-label="Find someone for {kettle.name}"
          on.click={shift_sheet.open(turn, is_finding: true)}
        >
          "Find someone"
        </button>
      }
    </div>
  </div>
  if kettle.hours is not none { <Ribbon kettle={kettle} now={board.now}/> }
  <Paddle kettle={kettle}/>
  if not kettle.choosing_again.is_empty() {
    <p>"Asked to choose again: {kettle.choosing_again.join(", ")}"</p>
  }
}

// Who is stirring and who is next. An organizer can confirm a handover here.
view Paddle(kettle: KettleView) {
  if kettle.on_duty is none and kettle.next_up is none { return }

  <div class="paddle">
    <div>
      if kettle.on_duty is some(stirrer) {
        <p>
          <strong>
            if stirrer.is_me { "You have" } else { "{stirrer.name} has" } " the paddle "
          </strong>
          <span class="since">"since {stirrer.since}"</span>
        </p>
      }
      if kettle.next_up is some(next) { <p>{next}</p> }
    </div>
    for slot in kettle.slots if slot.shift.job is :stirring {
      for holder in slot.holders if holder.may_start and not holder.is_me {
        <StartButton slot={slot} holder={holder} class="big"/>
        <OnTimeButton slot={slot} holder={holder} class="big"/>
      }
    }
  </div>
}

pub view KettleCard(board: Board, kettle: KettleView) {
  <article class="card kettle">
    <header>
      <h2>{kettle.name}</h2>
      if kettle.hours is some(hours) { <span>{hours}</span> }
    </header>
    <KettleSummary board={board} kettle={kettle}/>
    <footer class="row">
      <p class="needs">
        if not board.is_shared_out {
          "Fire: {places_left(kettle, :fire)} · Filling: {places_left(kettle, :filling)}"
        }
      </p>
      <KettleControls board={board} kettle={kettle}/>
      <a class="button" href="/kettles/{kettle.id}" aria-label="All shifts at {kettle.name}">
        "All shifts"
      </a>
    </footer>
  </article>
}

fn places_left(kettle: KettleView, job: Job) -> Text {
  to_come = kettle.slots.filter(slot => slot.shift.job == job and slot.when is not :over)
  if to_come.is_empty() { return "done" }
  count = to_come.sum(slot => slot.open_places)
  if count == 0 { "full" } else { "{count} open" }
}
