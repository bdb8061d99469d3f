// Stops the built server while its line is full and many watchers are listening, which takes real
// time.
import exec
import unix
import server/listener { Connection }
import ./helpers { Client, connect, start_server }

const jars = 100
const watchers = 500

// Returns the lines that arrive before the other end closes.
fn read_to_end(edit connection: Connection) -> List<Text> {
  var lines = List<Text>()
  loop {
    line = connection.read_line(1000) catch :closed { return lines }
    lines.push(line.utf8_lossy())
  }
}

fn main() {
  // On Windows, :term is a kill.
  if Process.system() is :windows { return }

  server = start_server("--hoppers 24", log: :pipe)
  var log = listener.wrap_outgoing(Exec.stream(server, :error) else panic("no pipe"), 60s)

  var screens = List<Client>(), clients = List<Client>()
  for _ in 0..watchers {
    var screen = connect()
    if screen.ask("watch") != "watching next=1" { panic("couldn't watch") }
    screens.push(screen)
  }

  // The reply to `target` is sent once the jar that follows it has joined the line.
  for _ in 0..jars {
    var client = connect()
    _ = client.ask("target 500 505 520\nready")
    clients.push(client)
  }

  began = Clock.monotonic()
  if Exec.signal(server, :term, false) is not :done { panic("couldn't send SIGTERM") }
  complaints = read_to_end(edit log)
  if Exec.wait(server) is not :exited(0) { panic("the server didn't stop cleanly") }
  elapsed = Clock.monotonic() - began
  if not complaints.is_empty() { panic("the server complained: {complaints}") }
  if not (3s <= elapsed <= 4.5s) { panic("the server took {elapsed} to stop") }

  var reports = List<Text>()
  for index, edit client in clients {
    [report] =
      read_to_end(edit client.connection) else panic("jar {index + 1} didn't get one report")
    if not report.contains(" jar={index + 1} ") { panic("not jar {index + 1}'s: {report}") }
    reports.push(report)
  }

  first = reports.find_where(report => report.contains("shutdown")) else panic("none was given up")
  if not reports[first..].all(report => report.contains("shutdown")) { panic("the line ran on") }
  for edit screen in screens {
    if read_to_end(edit screen.connection) != reports { panic("a watcher's reports differ") }
  }
}
