// Handles one connection: it reads each line, runs its command, and sends the reply.
import net
import shared_state
import tasks
import server/listener
import ./protocol { error_line }
import ./shutdown
import ./state { Shared, State, jar_finished }
import ./target { Grams, Target }
import ./weigher { JarNumber, ShiftNumber, Weigher, max_waiting_jars }

const max_line_size = 256

pub const options: listener.Options = listener.Options {
  files_per_connection: 0,
  shutdown_timeout: shutdown.timeout,
  limits: tasks.Limits { cpu: :per_slice(10s), memory: 1 << 20 },
}

pub fn handle_connection(edit connection: listener.Connection) {
  // Once a client is seen to have left, it changes neither the target, the checking nor the shift.
  claim before set_target(_, _, _) { not listener.Connection.wait_for returned :peer_closed }
  claim before set_check(_) { not listener.Connection.wait_for returned :peer_closed }
  claim before State.end_shift(_, _) { not listener.Connection.wait_for returned :peer_closed }

  var has_left = false
  loop {
    invariant has_left == listener.Connection.wait_for returned :peer_closed

    line = read_next_line(edit connection)

    // A bad line closes the connection, since the client may be speaking some other protocol.
    command = protocol.parse_command(line) else return connection.send(error_line(:bad_command))
    if has_left and command.is_change() { return connection.send(error_line(:client_left)) }

    reply = match command {
      :show_target => show_target()
      :set_target(label, aim, upper) => set_target(label, aim, upper)
      :show_check => shared_state.read(Shared, state => protocol.check_line(state.weigher))
      :set_check(is_on) => set_check(is_on)
      :ready(number) => signal_jar(edit connection, number, edit has_left)
      :watch => return watch(edit connection)
      :hoppers => shared_state.read(Shared, state => protocol.hopper_lines(state.weigher.ring))
      :mass => shared_state.read(Shared, state => protocol.mass_line(state.weigher.ring))
      :stats => shared_state.read(Shared, state => protocol.stats_line(state.weigher))
      :reset(number) => hand_over(number)
    }

    connection.send(reply)
  }
}

// A shutdown doesn't wait for a line that hasn't arrived, or for the rest of one.
fn read_next_line(edit connection: listener.Connection) -> List<u8> {
  connection.mark_idle()
  _ = connection.peek(1)  // This takes in what has arrived, so that a whole line is still answered.
  connection.read_line_or(max_line_size, shutdown.began, listener.is_draining)
    else fail listener.EndReason.draining
}

fn show_target() -> Text {
  target =
    shared_state.read(Shared, state => state.weigher.target) else return error_line(:no_target)
  protocol.target_line(target)
}

fn set_target(label: Grams, aim: Grams, upper: Grams) -> Text {
  target = Target.from_weights(label, aim, upper) else return error_line(:bad_target)
  shared_state.change(Shared, (state, _) => { state.weigher.target = target })
  protocol.target_line(target)
}

fn set_check(is_on: Bool) -> Text {
  shared_state.change(Shared, (state, _) => {
    state.weigher.is_checking = is_on
    protocol.check_line(state.weigher)
  })
}

// This is one change, so that no jar can finish between the closing figures and the new shift.
fn hand_over(number: ShiftNumber?) -> Text {
  claim shared_state.change.calls.size == 1 and shared_state.read never called
  claim before State.end_shift(_, passed) { passed == number }
  claim if last State.end_shift returned lines { result == lines }

  shared_state.change(Shared, (state, _) => state.end_shift(number)) catch error {
    error_line(error)
  }
}

// Puts a jar in line, unless `number` is a repeat, and returns its report once it's finished.
fn signal_jar(
  edit connection: listener.Connection,
  number: JarNumber?,
  edit has_left: Bool,
) -> Text {
  // A signal makes one change at most, and keeps the number that marks it as a repeat.
  claim shared_state.change.calls.size <= 1
  claim before Weigher.signal(_, passed) { passed == number }

  // The report that's looked up is for this signal's jar, however many others finished meanwhile.
  claim before State.report(_, asked) {
    last Weigher.signal returned signaled and signaled == asked
  }

  // No jar joins the line during a shutdown, so that a watcher can tell which report is the last.
  is_repeat = number is some(repeated) and is_signaled(repeated)
  if listener.is_draining() and not is_repeat { fail listener.EndReason.draining }

  jar = shared_state.change(Shared, (state, _) => state.weigher.signal(number)) catch refusal {
    return error_line(protocol.error_for(refusal))
  }

  if not is_finished(jar) { wait_for_jar(edit connection, jar, edit has_left) }

  report = shared_state.read(Shared, state => state.report(jar)) else return error_line(:forgotten)
  protocol.report_line(report)
}

// Waits until the jar is finished, and sets `has_left` if the client's close arrives first. This
// fails if the connection was aborted. Either way, the jar stays in line.
fn wait_for_jar(edit connection: listener.Connection, jar: JarNumber, edit has_left: Bool) {
  connection.flush()
  key = jar_finished.derive(jar)

  // This sees a close or an abort that comes while the jar waits. It reports a close only once.
  if connection.wait_for(key, forever, () => is_finished(jar)) is :peer_closed { has_left = true }

  // A close ends that wait early, but the client is still owed its report.
  if not key.wait_until(forever, () => is_finished(jar)) { fail listener.EndReason.draining }

  // This sees a close that the first wait missed, because the jar was finished before it looked. It
  // doesn't wait.
  if connection.wait_for(key, 0s, () => false) is :peer_closed { has_left = true }

  // This sees an abort that followed a close, which the waits no longer look for.
  if Net.peek(connection.socket) is :broken { fail listener.EndReason.aborted }
}

// Sends every report from now on. A watcher keeps only its place among the saved reports, so a slow
// one takes no memory and holds nobody up.
fn watch(edit connection: listener.Connection) {
  var next = first_unfinished()
  connection.send(protocol.watching_line(next))
  connection.idle_timeout = forever  // TCP keepalive drops a watcher that has gone.
  loop {
    // A watcher isn't marked as idle, since a shutdown would then drop it while jars still finish.
    line = connection.read_line_or(
      max_line_size,
      jar_finished,
      () => is_finished(next) or will_never_come(next),
    )
    if line is not none { return connection.send(error_line(:bad_command)) }
    if will_never_come(next) { return }

    // A shutdown misses all its jars at once, and hasn't time to write each report by itself.
    var lines = ""
    for _ in 0..min(first_unfinished() - next, max_waiting_jars) {
      report = shared_state.read(Shared, state => state.report(next))
        else return connection.send(lines + error_line(:forgotten))
      lines.add(protocol.report_line(report))
      next += 1
    }

    connection.send(lines)
  }
}

fn first_unfinished() -> JarNumber {
  shared_state.read(Shared, state => state.weigher.first_unfinished())
}

fn is_finished(jar: JarNumber) -> Bool { jar < first_unfinished() }

fn is_signaled(jar: JarNumber) -> Bool {
  jar < shared_state.read(Shared, state => state.weigher.next_number)
}

// Returns true if the server is shutting down, and this jar didn't join the line in time.
fn will_never_come(jar: JarNumber) -> Bool { listener.is_draining() and not is_signaled(jar) }

// The listener calls this whenever a connection ends, unless handle_connection returned normally.
pub fn send_goodbye(socket: net.Conn, reason: listener.EndReason) {
  match reason {
    :full => _ = Net.write(socket, error_line(:too_many_clients))
    :too_long => _ = Net.write(socket, error_line(:bad_command))
    :draining | :idle | :stopped(_) | :closed | :aborted => {}
  }
}
