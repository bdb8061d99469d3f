// Runs the built server at its largest: 24 hoppers, a full line of 100 clients, and more jars than
// it keeps reports for, first unchecked, then checked, and then with constant handovers.
import exec
import tasks
import unix
import ./helpers { Client, connect, start_server }

const clients = 100
const jars_each = 101

type Grams = Decimal(1)

fn field(line: Str, name: Str) -> Text {
  line.words().filter_map(word => word.strip_prefix("{name}=")).first()
    else panic("no {name} in {line}")
}

fn grams(line: Str, name: Str) -> Grams { Grams.read(field(line, name)) else panic("not a weight") }

fn count(line: Str, name: Str) -> Int { field(line, name).to_int() else panic("not a count") }

// Returns the reports that one client got.
fn signal_jars() -> List<Text> {
  var client = connect(), reports = List<Text>()
  for _ in 0..jars_each { reports.push(client.ask("ready")) }
  reports
}

fn watch_jars(edit watcher: Client) -> List<Text> {
  var reports = List<Text>()
  for _ in 0..clients * jars_each { reports.push(watcher.read_reply()) }
  reports
}

fn run_shift() {
  var watcher = connect()
  _ = watcher.ask("target 500 505 520")
  if watcher.ask("watch") != "watching next=1" { panic("couldn't watch") }

  (watched, replies) =
    tasks.all(() => watch_jars(edit watcher), () => tasks.map_index(clients, _ => signal_jars()))
  if watched.sorted() != replies.flat_map(list => list).sorted() { panic("the reports differ") }

  var packed: Grams = 0
  for index, report in watched {
    if not report.starts_with("fill jar={index + 1} ") { panic("not the next fill: {report}") }
    if not (500 <= grams(report, "measured") <= 520) { panic("outside the limits: {report}") }
    packed += grams(report, "actual")
  }

  var client = connect()
  if client.ask("ready 1") != "error forgotten" { panic("jar 1 wasn't refused") }
  if client.ask("ready {watched.size}") != watched[watched.size - 1] {
    panic("a repeat got another answer")
  }

  mass = client.ask("mass")
  elsewhere = grams(mass, "reworked") + grams(mass, "held") + grams(mass, "stuck")
  if grams(mass, "fed") != packed + elsewhere { panic("the books don't add up: {mass}") }
}

// Goes on from run_shift with the largest jars, whose limits are narrow enough to reject many.
fn run_checked_shift() {
  var client = connect()
  _ = client.ask("check on")
  _ = client.ask("target 9900 9950 10000")
  packed_before = grams(client.ask("mass"), "packed")
  _ = client.ask("watch")

  (watched, replies) =
    tasks.all(() => watch_jars(edit client), () => tasks.map_index(clients, _ => signal_jars()))
  if watched.sorted() != replies.flat_map(list => list).sorted() { panic("the reports differ") }

  var passed = 0, underweight = 0, overweight = 0, excess: Grams = 0
  for report in watched.filter(report => not report.starts_with("miss ")) {
    if not (9900 <= grams(report, "measured") <= 10_000) { panic("outside the limits: {report}") }
    actual = grams(report, "actual")
    if report.starts_with("fill ") and 9900 <= actual <= 10_000 {
      passed += 1
      excess += actual - 9900
    } else if report.contains(" reason=underweight ") and actual < 9900 {
      underweight += 1
    } else if report.contains(" reason=overweight ") and actual > 10_000 {
      overweight += 1
    } else {
      panic("the wrong verdict: {report}")
    }
  }

  if passed == 0 or underweight == 0 or overweight == 0 { panic("a verdict never came up") }

  var clerk = connect()
  counts = clerk.ask("check")
  if not counts.ends_with(
    " passed={passed} underweight={underweight} overweight={overweight} excess={excess}"
  ) {
    panic("the counts differ: {counts}")
  }

  mass = clerk.ask("mass")
  packed = packed_before + excess + Grams.units(99_000 * passed)
  elsewhere = grams(mass, "reworked") + grams(mass, "held") + grams(mass, "stuck")
  if grams(mass, "fed") != packed + elsewhere { panic("the books don't add up: {mass}") }
}

// Returns the closing figures as one line, once it has checked that they add up.
fn hand_over(edit clerk: Client, command: Str = "reset") -> Text {
  stats = clerk.ask(command)
  check = clerk.read_reply()
  shift = "{stats} {check} {clerk.read_reply()}"
  jars = ["filled", "missed", "rejected", "waiting"].sum(name => count(shift, name))
  kimchi = ["packed", "reworked", "held", "stuck"].sum(name => grams(shift, name))
  if count(shift, "signaled") != jars or grams(shift, "fed") != kimchi {
    panic("a shift doesn't add up: {shift}")
  }

  shift
}

// Ends a shift every millisecond or so, until the shifts have counted all of the clients' jars.
fn keep_handing_over(edit clerk: Client) -> List<Text> {
  var shifts = List<Text>(), finished = 0
  deadline = Clock.monotonic() + 2m
  while finished < clients * jars_each and tasks.sleep(1ms) is :woke {
    if Clock.monotonic() > deadline { panic("the shifts counted only {finished} jars") }
    shift = hand_over(edit clerk)
    finished += count(shift, "signaled") - count(shift, "waiting")
    shifts.push(shift)
  }

  shifts
}

// Goes on from run_checked_shift, with handovers while the line is full.
fn run_short_shifts() {
  var clerk = connect()
  _ = hand_over(edit clerk)
  (shifts, replies) = tasks.all(
    () => keep_handing_over(edit clerk),
    () => tasks.map_index(clients, _ => signal_jars()),
  )

  reports = replies.flat_map(list => list)
  for (name, start) in [("filled", "fill "), ("missed", "miss "), ("rejected", "reject ")] {
    counted = shifts.sum(shift => count(shift, name))
    reported = reports.count(report => report.starts_with(start))
    if counted != reported {
      panic("the shifts have {name}={counted}, and not {reported}")
    }
  }

  fills = reports.filter(report => report.starts_with("fill "))
  if shifts.sum(shift => grams(shift, "packed")) != fills.sum(fill => grams(fill, "actual")) {
    panic("the shifts didn't pack what was reported")
  }

  for shift in shifts.last_items(100) {
    if hand_over(edit clerk, "reset {field(shift, "shift")}") != shift {
      panic("a shift's figures changed: {shift}")
    }
  }
}

fn main() {
  server = start_server("--hoppers 24 --speed 1000")
  run_shift()
  run_checked_shift()
  run_short_shifts()

  // On Windows, :term is a kill.
  stopped = exec.stop(server, :term, 10s)
  if stopped is not :exited(0) and Process.system() is not :windows {
    panic("the server didn't stop cleanly")
  }
}
