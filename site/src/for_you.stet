// What needs the reader just now, at the top of a screen.
import ../../src/board { Board }
import ./message_prompt { MessagePrompt }
import ./start_button { OnTimeButton, StartButton }
import ./swap_views { SwapPrompt }

pub view ForYou(board: Board) {
  if board.is_shared_out {
    <div class="prompt">
      <p><strong>"The jars have been shared out."</strong>"Thank you for your arms."</p>
      <a class="button primary big" href="/jars">"See the shares"</a>
    </div>
  }
  for kettle in board.kettles {
    if kettle.on_duty is some(stirrer) and stirrer.is_me {
      <div class="prompt on-duty">
        <p>
          <strong>"You have the paddle at {kettle.name}."</strong>
          "Keep stirring until someone takes it from you."
        </p>
      </div>
    }
    for slot in kettle.slots {
      for holder in slot.holders if holder.is_me and holder.may_start {
        <div class="prompt">
          <p><strong>"You're up at {kettle.name}."</strong>"{slot.shift.job.doing}, {slot.time}"</p>
          <StartButton slot={slot} holder={holder} class="primary big"/>
          <OnTimeButton slot={slot} holder={holder} class="big"/>
        </div>
      }
    }
  }
  for request in board.swaps { <SwapPrompt request={request}/> }
  for message in board.messages { <MessagePrompt message={message}/> }
}
