// Runs the built server at its largest: 24 hoppers, a full line of 100 clients, and more jars than
// it keeps reports for, first unchecked, then checked, and then with constant handovers. It runs in
// an empty folder, with the program in PROGRAM and a port in PORT.
import exec
import net
import settings
import tasks
import unix
import server/listener { Connection }

const clients = 100
const jars_each = 101

type Grams = Decimal(1)

fn read_reply(edit connection: Connection) -> Text { connection.read_line(1000).utf8_lossy() }

fn ask(edit connection: Connection, command: Str) -> Text {
  connection.send("{command}\n")
  read_reply(edit connection)
}

fn field(line: Str, name: Str) -> Text {
  line.words().filter_map(word => word.strip_prefix("{name}=")).first()
    else panic("no {name} in {line}")
}

fn grams(line: Str, name: Str) -> Grams { Grams.read(field(line, name)) else panic("not a weight") }

fn count(line: Str, name: Str) -> Int { field(line, name).to_int() else panic("not a count") }

// Returns the reports that one client got.
fn signal_jars(port: net.Port) -> List<Text> {
  socket = net.connect("127.0.0.1", port)
  var connection = listener.wrap_outgoing(socket.id(), 60s), reports = List<Text>()
  for _ in 0..jars_each { reports.push(ask(edit connection, "ready")) }
  reports
}

fn watch_jars(edit watcher: Connection) -> List<Text> {
  var reports = List<Text>()
  for _ in 0..clients * jars_each { reports.push(read_reply(edit watcher)) }
  reports
}

fn run_shift(port: net.Port) {
  watcher_socket = net.connect("127.0.0.1", port)
  var watcher = listener.wrap_outgoing(watcher_socket.id(), 60s)
  _ = ask(edit watcher, "target 500 505 520")
  if ask(edit watcher, "watch") != "watching next=1" { panic("couldn't watch") }

  (watched, replies) = tasks.all(
    () => watch_jars(edit watcher),
    () => tasks.map_index(clients, _ => signal_jars(port)),
  )
  if watched.sorted() != replies.flat_map(list => list).sorted() { panic("the reports differ") }

  var packed: Grams = 0
  for index, report in watched {
    if not report.starts_with("fill jar={index + 1} ") { panic("not the next fill: {report}") }
    if not (500 <= grams(report, "measured") <= 520) { panic("outside the limits: {report}") }
    packed += grams(report, "actual")
  }

  socket = net.connect("127.0.0.1", port)
  var connection = listener.wrap_outgoing(socket.id(), 60s)
  if ask(edit connection, "ready 1") != "error forgotten" { panic("jar 1 wasn't refused") }
  if ask(edit connection, "ready {watched.size}") != watched[watched.size - 1] {
    panic("a repeat got another answer")
  }

  mass = ask(edit connection, "mass")
  elsewhere = grams(mass, "reworked") + grams(mass, "held") + grams(mass, "stuck")
  if grams(mass, "fed") != packed + elsewhere { panic("the books don't add up: {mass}") }
}

// Goes on from run_shift with the largest jars, whose limits are narrow enough to reject many.
fn run_checked_shift(port: net.Port) {
  socket = net.connect("127.0.0.1", port)
  var connection = listener.wrap_outgoing(socket.id(), 60s)
  _ = ask(edit connection, "check on")
  _ = ask(edit connection, "target 9900 9950 10000")
  packed_before = grams(ask(edit connection, "mass"), "packed")
  _ = ask(edit connection, "watch")

  (watched, replies) = tasks.all(
    () => watch_jars(edit connection),
    () => tasks.map_index(clients, _ => signal_jars(port)),
  )
  if watched.sorted() != replies.flat_map(list => list).sorted() { panic("the reports differ") }

  var passed = 0, underweight = 0, overweight = 0, excess: Grams = 0
  for report in watched.filter(report => not report.starts_with("miss ")) {
    if not (9900 <= grams(report, "measured") <= 10_000) { panic("outside the limits: {report}") }
    actual = grams(report, "actual")
    if report.starts_with("fill ") and 9900 <= actual <= 10_000 {
      passed += 1
      excess += actual - 9900
    } else if report.contains(" reason=underweight ") and actual < 9900 {
      underweight += 1
    } else if report.contains(" reason=overweight ") and actual > 10_000 {
      overweight += 1
    } else {
      panic("the wrong verdict: {report}")
    }
  }

  if passed == 0 or underweight == 0 or overweight == 0 { panic("a verdict never came up") }

  clerk_socket = net.connect("127.0.0.1", port)
  var clerk = listener.wrap_outgoing(clerk_socket.id(), 60s)
  counts = ask(edit clerk, "check")
  if not counts.ends_with(
    " passed={passed} underweight={underweight} overweight={overweight} excess={excess}"
  ) {
    panic("the counts differ: {counts}")
  }

  mass = ask(edit clerk, "mass")
  packed = packed_before + excess + Grams.units(99_000 * passed)
  elsewhere = grams(mass, "reworked") + grams(mass, "held") + grams(mass, "stuck")
  if grams(mass, "fed") != packed + elsewhere { panic("the books don't add up: {mass}") }
}

// Returns the closing figures as one line, once it has checked that they add up.
fn hand_over(edit clerk: Connection, command: Str = "reset") -> Text {
  stats = ask(edit clerk, command)
  check = read_reply(edit clerk)
  shift = "{stats} {check} {read_reply(edit clerk)}"
  jars = ["filled", "missed", "rejected", "waiting"].sum(name => count(shift, name))
  kimchi = ["packed", "reworked", "held", "stuck"].sum(name => grams(shift, name))
  if count(shift, "signaled") != jars or grams(shift, "fed") != kimchi {
    panic("a shift doesn't add up: {shift}")
  }

  shift
}

// Ends a shift every millisecond or so, until the shifts have counted all of the clients' jars.
fn keep_handing_over(edit clerk: Connection) -> List<Text> {
  var shifts = List<Text>(), finished = 0
  deadline = Clock.monotonic() + 2m
  while finished < clients * jars_each and tasks.sleep(1ms) is :woke {
    if Clock.monotonic() > deadline { panic("the shifts counted only {finished} jars") }
    shift = hand_over(edit clerk)
    finished += count(shift, "signaled") - count(shift, "waiting")
    shifts.push(shift)
  }

  shifts
}

// Goes on from run_checked_shift, with handovers while the line is full.
fn run_short_shifts(port: net.Port) {
  socket = net.connect("127.0.0.1", port)
  var clerk = listener.wrap_outgoing(socket.id(), 60s)
  _ = hand_over(edit clerk)
  (shifts, replies) = tasks.all(
    () => keep_handing_over(edit clerk),
    () => tasks.map_index(clients, _ => signal_jars(port)),
  )

  reports = replies.flat_map(list => list)
  for (name, start) in [("filled", "fill "), ("missed", "miss "), ("rejected", "reject ")] {
    counted = shifts.sum(shift => count(shift, name))
    reported = reports.count(report => report.starts_with(start))
    if counted != reported {
      panic("the shifts have {name}={counted}, and not {reported}")
    }
  }

  fills = reports.filter(report => report.starts_with("fill "))
  if shifts.sum(shift => grams(shift, "packed")) != fills.sum(fill => grams(fill, "actual")) {
    panic("the shifts didn't pack what was reported")
  }

  for shift in shifts.last_items(100) {
    if hand_over(edit clerk, "reset {field(shift, "shift")}") != shift {
      panic("a shift's figures changed: {shift}")
    }
  }
}

fn main() {
  program = Env.get("PROGRAM") else panic("PROGRAM isn't set")
  port = settings.port("PORT") else panic("PORT isn't set")
  command = exec.any_program(program, [
    "--listen",
    "127.0.0.1:{port}",
    "--hoppers",
    "24",
    "--speed",
    "1000",
  ])
  :started(server) = exec.start(command, exec.Start { output: :pipe, error: :inherit })
    else panic("the server didn't start")
  if Exec.stream(server, :output)?.next() is none { panic("the server didn't start") }

  run_shift(port)
  run_checked_shift(port)
  run_short_shifts(port)

  // On Windows, :term is a kill.
  stopped = exec.stop(server, :term, 10s)
  if stopped is not :exited(0) and Process.system() is not :windows {
    panic("the server didn't stop cleanly")
  }
}
