// Where an organizer finds someone for a kettle that needs relief.
import ../../share/shift { Shift }
import ../../src/duty
import ../../src/helpers { Helper }
import ./book_someone { CallButton, WhosFree }

pub view FindRelief(turn: Shift) {
  live relievers = Server.helpers.relievers_for(turn)

  if @relievers?.late is some(late) { <LateHolder holder={late}/> }
  <p>"Whoever steps in gets this turn, and the paddle from now."</p>
  <WhosFree
    free={@relievers?.free}
    verb="Step in"
    add_label="Step them in"
    on.choose={await Server.duty.step_in(value, turn)}
    on.add={await Server.helpers.step_in_new_guest(turn, value)}
  />
}

view LateHolder(holder: Helper) {
  <div class="row holder late">
    <strong>"{holder.name} is late"</strong>
    <CallButton helper={holder}/>
  </div>
}
