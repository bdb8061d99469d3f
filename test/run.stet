// Runs the built server at its largest: 24 hoppers, a full line of 100 clients, and more jars than
// it keeps reports for, first unchecked, then checked, and then with constant handovers.
import exec
import tasks
import unix
import ./helpers { Client, connect, start_server }

const clients = 100
const jars_each = 101
const jars = clients * jars_each

type Grams = Decimal(1)

fn field(line: Str, name: Str) -> Text {
  line.words().filter_map(word => word.strip_prefix("{name}=")).first()
    else panic("no {name} in {line}")
}

fn grams(line: Str, name: Str) -> Grams { Grams.read(field(line, name)) else panic("not a weight") }

fn count(line: Str, name: Str) -> Int { field(line, name).to_int() else panic("not a count") }

// Has all the clients signal their jars at once, and returns the reports that they got.
fn signal_jars() -> List<Text> {
  replies = tasks.map_index(clients, _ => {
    var client = connect(), reports = List<Text>()
    for _ in 0..jars_each { reports.push(client.ask("ready")) }
    reports
  })

  replies.flat_map(reports => reports)
}

// The same, but with a watcher, who has to get the same reports. Returns those, in order.
fn signal_watched_jars(first_jar: Int) -> List<Text> {
  var watcher = connect()
  if watcher.ask("watch") != "watching next={first_jar}" { panic("couldn't watch") }

  (watched, replies) = tasks.all(() => read_reports(edit watcher), signal_jars)
  if watched.sorted() != replies.sorted() { panic("the reports differ") }
  watched
}

fn read_reports(edit watcher: Client) -> List<Text> {
  var reports = List<Text>()
  for _ in 0..jars { reports.push(watcher.read_reply()) }
  reports
}

// All that `mass` says was fed has to be in the jars, which hold `packed`, or still in the plant.
fn check_books(mass: Str, packed: Grams) {
  elsewhere = ["reworked", "held", "stuck"].sum(name => grams(mass, name))
  if grams(mass, "fed") != packed + elsewhere { panic("the books don't add up: {mass}") }
}

// Returns what the jars really got between them.
fn run_unchecked_jars() -> Grams {
  var plant = connect()
  _ = plant.ask("target 500 505 520")
  watched = signal_watched_jars(first_jar: 1)

  var packed: Grams = 0
  for index, report in watched {
    if not report.starts_with("fill jar={index + 1} ") { panic("not the next fill: {report}") }
    if not (500 <= grams(report, "measured") <= 520) { panic("outside the limits: {report}") }
    packed += grams(report, "actual")
  }

  var clerk = connect()
  if clerk.ask("ready 1") != "error forgotten" { panic("jar 1 wasn't refused") }
  if clerk.ask("ready {jars}") != watched[jars - 1] { panic("a repeat got another answer") }
  check_books(clerk.ask("mass"), packed)
  packed
}

// Goes on in the same shift with the largest jars, whose limits are narrow enough to reject many.
fn run_checked_jars(packed_before: Grams) {
  var plant = connect()
  _ = plant.ask("check on")
  _ = plant.ask("target 9900 9950 10000")
  watched = signal_watched_jars(first_jar: jars + 1)

  var passed = 0, underweight = 0, overweight = 0, excess: Grams = 0
  for report in watched.filter(report => not report.starts_with("miss ")) {
    if not (9900 <= grams(report, "measured") <= 10_000) { panic("outside the limits: {report}") }
    actual = grams(report, "actual")
    if report.starts_with("fill ") and 9900 <= actual <= 10_000 {
      passed += 1
      excess += actual - 9900
    } else if report.contains(" reason=underweight ") and actual < 9900 {
      underweight += 1
    } else if report.contains(" reason=overweight ") and actual > 10_000 {
      overweight += 1
    } else {
      panic("the wrong verdict: {report}")
    }
  }

  if passed == 0 or underweight == 0 or overweight == 0 { panic("a verdict never came up") }

  var clerk = connect()
  counts = clerk.ask("check")
  if not counts.ends_with(
    " passed={passed} underweight={underweight} overweight={overweight} excess={excess}"
  ) {
    panic("the counts differ: {counts}")
  }

  check_books(clerk.ask("mass"), packed_before + excess + Grams.units(99_000 * passed))
}

// Returns the closing figures as one line, once it has checked that they add up.
fn hand_over(edit clerk: Client, command: Str = "reset") -> Text {
  stats = clerk.ask(command)
  check = clerk.read_reply()
  shift = "{stats} {check} {clerk.read_reply()}"
  counted = ["filled", "missed", "rejected", "waiting"].sum(name => count(shift, name))
  if count(shift, "signaled") != counted { panic("a shift's jars don't add up: {shift}") }
  check_books(shift, grams(shift, "packed"))
  shift
}

// Ends a shift every millisecond or so, until the shifts have counted all of the clients' jars.
fn keep_handing_over(edit clerk: Client) -> List<Text> {
  var shifts = List<Text>(), finished = 0
  deadline = Clock.monotonic() + 2m
  while finished < jars and tasks.sleep(1ms) is :woke {
    if Clock.monotonic() > deadline { panic("the shifts counted only {finished} jars") }
    shift = hand_over(edit clerk)
    finished += count(shift, "signaled") - count(shift, "waiting")
    shifts.push(shift)
  }

  shifts
}

// Ends that first shift, and goes on with handovers while the line is full.
fn run_short_shifts() {
  var clerk = connect()
  _ = hand_over(edit clerk)
  (shifts, reports) = tasks.all(() => keep_handing_over(edit clerk), signal_jars)
  for (name, start) in [("filled", "fill "), ("missed", "miss "), ("rejected", "reject ")] {
    counted = shifts.sum(shift => count(shift, name))
    reported = reports.count(report => report.starts_with(start))
    if counted != reported {
      panic("the shifts have {name}={counted}, and not {reported}")
    }
  }

  fills = reports.filter(report => report.starts_with("fill "))
  if shifts.sum(shift => grams(shift, "packed")) != fills.sum(fill => grams(fill, "actual")) {
    panic("the shifts didn't pack what was reported")
  }

  for shift in shifts.last_items(100) {
    if hand_over(edit clerk, "reset {field(shift, "shift")}") != shift {
      panic("a shift's figures changed: {shift}")
    }
  }
}

fn main() {
  server = start_server("--hoppers 24 --speed 1000")
  packed = run_unchecked_jars()
  run_checked_jars(packed)
  run_short_shifts()

  // On Windows, :term is a kill.
  stopped = exec.stop(server, :term, 10s)
  if stopped is not :exited(0) and Process.system() is not :windows {
    panic("the server didn't stop cleanly")
  }
}
