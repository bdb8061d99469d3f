// The state that all connections share. A change runs on a draft, so if it fails or panics, the
// state stays as it was and the other connections carry on.
import shared_state { Queue, SharedState, Tx, Visitor }
import tasks
import ./weigher { Report, Weigher, tick_time }

pub const usual_max_reports = 10_000

// This is woken for every jar, and so is a key that's derived from that jar's number.
pub const jar_finished = tasks.Notify.new()

// How many times faster than real time the machine runs.
pub type Speed = Int where 1 <= it <= 1000

pub shared port Shared = SharedState<State>

pub type State {
  pub weigher: Weigher,
  reports: Queue<Report> = Queue(),  // for the latest jars, in order
  max_reports: Size = usual_max_reports,
}

fn State.visit_tables(edit self, edit visitor: Visitor) { @reports.visit(edit visitor) }

pub fn new(take weigher: Weigher, max_reports: Size) -> SharedState<State> {
  shared_state.new(State { weigher, max_reports }, State.visit_tables)
}

// Returns none if the jar isn't finished, or if it was finished too long ago.
pub fn State.report(self, jar: Size) -> Report? { @reports.get(jar - (try @reports.first()).jar) }

fn State.tick(edit self, edit tx: Tx) {
  if @weigher.tick() is some(report) { @publish(edit tx, report) }
}

pub fn State.give_up_line(edit self, edit tx: Tx) {
  for report in @weigher.give_up_line() { @publish(edit tx, report) }
}

// Saves a report, and wakes the clients that are waiting for it.
fn State.publish(edit self, edit tx: Tx, take report: Report) {
  tx.wake_all(jar_finished)
  tx.wake_all(jar_finished.derive(report.jar))
  @reports.push_back(report)
  if @reports.size() > @max_reports { @reports.pop_front() }
}

// Ticks the machine until the server stops. If this computer can't keep up, the machine runs
// slower.
pub fn run_machine(speed: Speed) {
  var due = Clock.monotonic()
  loop {
    now = Clock.monotonic()
    due = max(due + tick_time / speed, now)
    if tasks.sleep(due - now) is not :woke { return }
    shared_state.change(Shared, (state, tx) => state.tick(edit tx))
  }
}
