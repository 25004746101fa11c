// Where an organizer finds someone for a kettle that needs relief.
import ../../share/shift { Shift }
import ../../src/duty
import ../../src/helpers { Candidate }
import ../../src/people
import ./book_someone { CallButton, PhoneNumber, WhosFree }
import ./releasing { confirm_release }

pub view FindRelief(turn: Shift) {
  live relievers = Server.helpers.relievers_for(turn)

  if @relievers?.late is some(late) { <LateHolder holder={late} turn={turn} key={late.id}/> }

  // Otherwise the name field would get the focus, and a phone's keyboard would cover the list.
  <p tabindex="-1" autofocus>"Whoever steps in gets this turn, and the paddle from now."</p>
  <WhosFree
    free={@relievers?.free}
    verb="Step in"
    add_label="Step them in"
    on.choose={await Server.duty.step_in(value, turn)}
    on.add={await Server.helpers.step_in_new_guest(turn, value)}
  />
}

view LateHolder(holder: Candidate, turn: Shift) {
  <div class="row holder late">
    <strong>"{holder.name} is late"</strong>
    <PhoneNumber candidate={holder}/>
    <CallButton candidate={holder}/>
    <button
      on.click={
        question = "Release {holder.name}'s places?"
        if await confirm_release(holder.id, question, "Release") is some(places) {
          await Server.people.release_late(holder.id, turn, places)
        }
      }
    >
      "Release {holder.name}'s places"
    </button>
  </div>
}
