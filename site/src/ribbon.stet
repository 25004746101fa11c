// A kettle's stirring turns as one thick band, with a mark for the time now.
import ../../src/board { KettleView }
import ../../src/slots { Slot }
import ./shift_sheet
import ./slot_row { tone, who }

pub view Ribbon(kettle: KettleView, now: Moment) {
  <div class="ribbon">
    <ol aria-label="Turns at {kettle.name}">
      for slot in kettle.slots if slot.shift.job is :stirring { <Turn slot={slot}/> }
    </ol>
    if kettle.starts <= now < kettle.ends {
      <span class="now" aria-hidden="true" style.left="{percent_along(kettle, now)}%"></span>
    }
    <div class="hours" aria-hidden="true">
      for mark in kettle.hour_marks {
        <span style.left="{percent_along(kettle, mark.at)}%">{mark.label}</span>
      }
    </div>
  </div>
}

view Turn(slot: Slot) {
  <li class={tone(slot)} style.flex-grow="{(slot.shift.ends - slot.shift.starts) / 1m}">
    <button
      class="plain"
      aria-label="{slot.kettle}, {slot.time}: {who(slot)}"
      on.click={shift_sheet.open(slot.shift)}
    >
      <span>{first_word(who(slot))}</span>
    </button>
  </li>
}

fn first_word(text: Str) -> Text { text.cut(' ').0 }

fn percent_along(kettle: KettleView, moment: Moment) -> F64 {
  100.0 * (moment - kettle.starts).float_seconds() / (kettle.ends - kettle.starts).float_seconds()
}

pub view Legend() {
  <ul class="legend" aria-label="What the colors mean">
    <li class="open">"Needs a stirrer"</li>
    <li class="covered">"Taken"</li>
    <li class="mine">"Yours"</li>
    <li class="over">"Over"</li>
  </ul>
}
