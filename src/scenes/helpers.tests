// The helpers that scenes share. A scene runs the real server on a simulated network and clock, so
// a wait takes no time and a race can be repeated.
import net
import tasks
import server/listener
import server/scenarios { checkpoint, send_sigterm, wait, write_bytes, write_bytes_until }
import ../main
import ../talk
import ../target { Grams }

// Starting and stopping the server

// Starts the server, and runs `scenario` against it.
pub fn with_server(flags: [Str] = [], scenario: fn()) {
  scenarios.run(main.main, settings: ["--listen", "127.0.0.1:8090"] + flags, scenario)
}

// The same, but the server has room for only 3 clients and 20 reports.
pub fn with_small_server(flags: [Str] = [], scenario: fn()) {
  scenarios.run(small_main, settings: ["--listen", "127.0.0.1:8090"] + flags, scenario)
}

fn small_main() -> u8 {
  main.serve(listener.Options { ..talk.options, max_connections: 3 }, max_reports: 20) catch _ {
    return 2
  }

  0
}

// Sends SIGTERM, and returns how many milliseconds the server takes to exit without complaint.
pub fn stop_cleanly() -> Int {
  since = checkpoint()
  send_sigterm()
  expect since.exit_codes() == [0] and since.log_lines().is_empty()
  checkpoint().at - since.at
}

// Sending on a named connection, which is opened at its first use and stays open

// Sends text, and returns what arrives in time.
pub fn send(connection: Str, text: Str, patience: Duration = 5s) -> Text {
  write_bytes(connection, text, patience).bytes().utf8_lossy()
}

// The same, but it waits for as long as it takes to get that many lines.
pub fn send_for_lines(connection: Str, text: Str, lines: Size) -> Text {
  write_bytes_until(connection, text, 5m, reply => reply.bytes().utf8_lossy().count("\n") >= lines)
    .bytes()
    .utf8_lossy()
}

// Sends text whose reply isn't due yet.
pub fn send_ahead(connection: Str, text: Str, quiet_for: Duration = 1ms) {
  expect send(connection, text, quiet_for) == ""
}

// Sends text, and returns what arrives before the server closes the connection, as it has to.
pub fn send_last(connection: Str, text: Str) -> Text {
  reply = write_bytes(connection, text, 1s)
  expect reply.is_closed()
  reply.bytes().utf8_lossy()
}

// Returns what's still unread on a connection that the server has closed.
pub fn last_words(connection: Str) -> Text { send_last(connection, "") }

// Waits until every hopper has settled, and then sends a command on the connection "a".
pub fn send_at_rest(command: Str) -> Text {
  while send("a", "hoppers\n").lines()[1..].any(line => field(line, "phase") != "settled") {
    wait(1s)
  }

  send("a", "{command}\n")
}

// Returns how many milliseconds the machine takes to finish that many jars. A scene needs some time
// to read even an instant reply, which is left out.
pub fn time_jars(jars: Size) -> Int { time_replies("ready", jars) - time_replies("stats", 1) }

fn time_replies(command: Str, times: Size) -> Int {
  since = checkpoint()
  expect send_for_lines("a", "{command}\n".repeat(times), times).lines().size == times
  checkpoint().at - since.at
}

// Sending on a plain socket, since a named connection can't be half-closed or aborted

// How a client ends its side of a connection.
pub type Leaving = half_close | close | abort

pub fn connect_and_send(text: Str) -> net.Conn {
  socket = net.connect("127.0.0.1", 8090)
  expect Net.write(socket, text) is :sent
  socket
}

pub fn leave(socket: net.Conn, how: Leaving) {
  match how {
    :half_close => Net.shutdown(socket)
    :close => Net.close(socket)
    :abort => net.reset(socket)
  }
}

// Returns the lines that arrive before the server closes the connection.
pub fn read_to_end(socket: net.Conn) -> List<Text> {
  var bytes = List<u8>()
  loop {
    match tasks.limit_waits(50s, () => Net.read(socket, edit bytes, 4096)) {
      :ok(_) => {}
      :closed => return bytes.utf8_lossy().lines().map(line => copy line)
      :timed_out | :canceled | :malformed => panic("the connection wasn't closed cleanly")
    }
  }
}

// Sends text, closes the sending side at once, and returns the lines that come back.
pub fn send_and_half_close(text: Str) -> List<Text> {
  socket = connect_and_send(text)
  leave(socket, :half_close)
  read_to_end(socket)
}

// Setting up the plant

// Sets a target, and waits for the hoppers to fill.
pub fn start_packing() {
  _ = send("plant", "target 500 505 520\n")
  wait(3s)
}

pub fn start_checking(target: Str) { _ = send_for_lines("a", "check on\ntarget {target}\n", 2) }

// Starts a watcher and the hoppers, and then has one client signal each of that many jars.
pub fn line_up_jars(jars: Size) {
  expect send("screen", "watch\n") == "watching next=1\n"
  _ = send("plant", "target 500 505 520\n")
  wait(2s)
  for jar in 1..=jars { send_ahead("client-{jar}", "ready {jar}\n") }
}

// Starts a watcher, and signals a jar that nothing fits. Another client then repeats its number.
pub fn signal_hopeless_jar(signals: Str = "ready\n") {
  expect send("screen", "watch\n") == "watching next=1\n"
  _ = send("a", "target 10000 10000 10000\n")
  send_ahead("a", signals)
  send_ahead("b", "ready 1\n")
}

// Reading replies

// Returns the value of `name=value` in a reply.
pub fn field(line: Str, name: Str) -> Text {
  line.words().filter_map(word => word.strip_prefix("{name}=")).first()
    else panic("no {name} in {line}")
}

pub fn grams(line: Str, name: Str) -> Grams {
  Grams.read(field(line, name)) else panic("not a weight")
}

pub fn count(line: Str, name: Str) -> Int { field(line, name).to_int() else panic("not a count") }

// What replies should say

pub fn zero_stats(shift: Int, next: Int) -> Text {
  "stats signaled=0 filled=0 missed=0 waiting=0 giveaway=0.0 short=0 rejected=0"
    + " shift={shift} next={next}\n"
}

// The first four checked jars of `500 505 520` at stickiness 30, if each is signaled at rest.
pub const sticky_reports: List<Text> = [
  "reject jar=1 label=500.0 reason=underweight measured=504.8 actual=488.2 hoppers=4,7,12,13"
    + " trim=0.0\n",
  "fill jar=2 label=500.0 measured=507.0 giveaway=7.0 actual=500.4 hoppers=5,8,11 trim=2.1\n",
  "fill jar=3 label=500.0 measured=508.0 giveaway=8.0 actual=501.1 hoppers=2,3,4,9 trim=2.7\n",
  "reject jar=4 label=500.0 reason=underweight measured=508.5 actual=496.3 hoppers=1,2,4,5,14"
    + " trim=3.2\n",
]

// How `check` ends after those.
pub const sticky_counts = "passed=2 underweight=2 overweight=0 excess=1.5\n"

// `shifts` are replies to `reset`. Each has to add up, and between them they count each report
// once.
pub fn expect_counted_once(shifts: [Text], reports: [Text]) {
  for shift in shifts {
    expect count(shift, "signaled")
      == ["filled", "missed", "rejected", "waiting"].sum(name => count(shift, name))
    expect grams(shift, "fed")
      == ["packed", "reworked", "held", "stuck"].sum(name => grams(shift, name))
  }

  for (name, start) in [("filled", "fill "), ("missed", "miss "), ("rejected", "reject ")] {
    expect shifts.sum(shift => count(shift, name))
      == reports.count(report => report.starts_with(start))
  }

  expect shifts.sum(shift => grams(shift, "packed"))
    == reports.filter(report => report.starts_with("fill ")).sum(fill => grams(fill, "actual"))
}
