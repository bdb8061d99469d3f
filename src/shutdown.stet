// Winds the server down after SIGTERM, so that every jar in line still gets its report.
import shared_state
import tasks
import server/listener
import ./state { Shared, jar_finished }

// How long the jars in line have to finish, in real time.
const grace = 3s

// How long the whole shutdown may take. The listener cuts connections off 0.6 s before this.
pub const timeout = grace + 1.4s

// This wakes the connections that are waiting for the rest of a line.
pub const began = tasks.Notify.new()

// Waits for a shutdown, and then sees that every jar is reported before the connections are cut
// off.
pub fn wind_down() {
  while not listener.is_draining() {
    if tasks.sleep(50ms) is not :woke { return }
  }

  // The listener would wait for watchers and half-sent lines, even if no jar were in line.
  jar_finished.wake_all()
  began.wake_all()
  if tasks.sleep(grace) is :woke {
    shared_state.change(Shared, (state, tx) => state.give_up_line(edit tx))
  }
}
