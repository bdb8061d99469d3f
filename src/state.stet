// The state that all connections share. A change runs on a draft, so if it fails or panics, the
// state stays as it was and the other connections carry on.
import shared_state { Queue, SharedState, Tx, Visitor }
import tasks
import ./protocol { ErrorCode }
import ./weigher { JarNumber, Report, ShiftNumber, Weigher, tick_time }

pub const usual_max_reports = 10_000
const max_closings = 100

// This is woken for every jar, and so is a key that's derived from that jar's number.
pub const jar_finished = tasks.Notify.new()

// How many times faster than real time the machine runs.
pub type Speed = Int where 1 <= it <= 1000

pub shared port Shared = SharedState<State>

pub type State {
  pub weigher: Weigher,
  reports: Queue<Report> = Queue(),  // for the latest jars, in order
  max_reports: Size = usual_max_reports,

  // The closing lines of the latest shifts to end, in order. Being frozen, they aren't copied into
  // each draft.
  closings: Frozen<List<Frozen<Text>>> = Frozen.of([]),
}

fn State.visit_tables(edit self, edit visitor: Visitor) { @reports.visit(edit visitor) }

pub fn new(take weigher: Weigher, max_reports: Size) -> SharedState<State> {
  shared_state.new(State { weigher, max_reports }, State.visit_tables)
}

// Returns none if the jar isn't finished, or if it was finished too long ago.
pub fn State.report(self, jar: JarNumber) -> Report? {
  @reports.get(jar - (try @reports.first()).jar)
}

// Returns none if the shift hasn't ended, or if it ended too long ago.
fn State.closing(self, shift: ShiftNumber) -> Text? {
  if shift >= @weigher.shift { return none }
  (try @closings.get(@closings.size - (@weigher.shift - shift))).value
}

// Ends the open shift, and returns its closing lines. If the client gives the `number` of a shift
// that has already ended, that's a repeat, and it changes nothing.
pub fn State.end_shift(edit self, number: ShiftNumber?) -> Text fails ErrorCode {
  spec open = old @weigher.shift
  claim if number is none or number == open {
    succeeds and @weigher.shift == open + 1
  } else {
    identical(self, old self)
  }

  // The reply describes the machine exactly as it was when its shift ended.
  claim if number is none or number == open {
    succeeds and last protocol.closing_lines returned shown and result == shown
  }

  claim after protocol.closing_lines returned _ { Weigher.start_shift called }
  claim before Weigher.start_shift(ended) {
    last protocol.closing_lines(described) returned _ and identical(described, ended)
  }

  // A number is refused only for a reason that's true.
  claim if number is some(shift) and shift != open {
    if shift > open {
      fails :out_of_order
    } else if (old self).closing(shift) is none {
      fails :forgotten
    } else {
      succeeds
    }
  }

  // A shift's lines are kept as they were first given, for as long as it's one of the last 100.
  claim if succeeds { @closing(number else open) == result }
  claim every shift: ShiftNumber {
    if (old self).closing(shift) is some(lines) and shift >= @weigher.shift - 100 {
      @closing(shift) == lines
    }
  }

  if number is some(shift) {
    if shift < @weigher.shift { return @closing(shift) else fail ErrorCode.forgotten }
    if shift > @weigher.shift { fail ErrorCode.out_of_order }
  }

  closing = protocol.closing_lines(@weigher)
  @weigher.start_shift()
  @closings.edit_value(closings => {
    closings.push(Frozen.of(closing))
    if closings.size > max_closings { _ = closings.remove(0) }
  })

  closing
}

fn State.tick(edit self, edit tx: Tx) {
  if @weigher.tick() is some(report) { @publish(edit tx, report) }
}

pub fn State.give_up_line(edit self, edit tx: Tx) {
  for report in @weigher.give_up_line() { @publish(edit tx, report) }
}

// Saves a report, and wakes the clients that are waiting for it.
fn State.publish(edit self, edit tx: Tx, take report: Report) {
  tx.wake_all(jar_finished)
  tx.wake_all(jar_finished.derive(report.jar))
  @reports.push_back(report)
  if @reports.size() > @max_reports { @reports.pop_front() }
}

// Ticks the machine until the server stops. If this computer can't keep up, the machine runs
// slower.
pub fn run_machine(speed: Speed) {
  var due = Clock.monotonic()
  loop {
    now = Clock.monotonic()
    due = max(due + tick_time / speed, now)
    if tasks.sleep(due - now) is not :woke { return }
    shared_state.change(Shared, (state, tx) => state.tick(edit tx))
  }
}
