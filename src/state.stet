// The state that all connections share. A change runs on a draft, so if it fails or panics, the
// state stays as it was and the other connections carry on.
import shared_state { SharedState }
import tasks
import ./weigher { Weigher, tick_time }

// How many times faster than real time the machine runs.
pub type Speed = Int where 1 <= it <= 1000

pub shared port Shared = SharedState<State>

pub data State { weigher: Weigher }

pub fn new(take weigher: Weigher) -> SharedState<State> { shared_state.new(State { weigher }) }

// Ticks the machine until the server stops. If this computer can't keep up, the machine runs
// slower.
pub fn run_machine(speed: Speed) {
  var due = Clock.monotonic()
  loop {
    now = Clock.monotonic()
    due = max(due + tick_time / speed, now)
    if tasks.sleep(due - now) is not :woke { return }
    shared_state.change(Shared, (state, _) => state.weigher.tick())
  }
}
