// Whether the page has lost touch with the server. That goes by how long the server's minute has
// stood still, and never by comparing it with the phone's clock, which may be wrong.
import tab
import ../../src/board

const longest_silence = 150s

pub var is_lost = false

// This draws nothing. It belongs in a layout, so that going to another screen doesn't start it
// over.
pub view WatchContact() {
  live minute = Server.board.minute()
  var heard_at = Clock.now()

  task listen {
    restart on @minute

    (@is_lost, @heard_at) = (false, Clock.now())
    await sleep(longest_silence - 1m)
    Server.refresh()  // A hidden tab doesn't follow changes.
    await sleep(1m)
    @is_lost = true
  }

  // Timers stand still while a phone sleeps, so only its clock can tell how long that was. It may
  // have been set meanwhile, so the server is first given a moment to answer.
  task wake {
    run while tab.visible

    ask()
    await sleep(5s)
    if Clock.now() - @heard_at > longest_silence { @is_lost = true }
  }

  action ask() {
    restart if running

    _ = await Server.board.minute() catch _ { return }
    @heard_at = Clock.now()
  }
}
