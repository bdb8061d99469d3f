// The lines that clients send and receive. README.md describes them.
import ./checkweigher { Checkweigher }
import ./ring { Fill, Ring }
import ./target { Grams, Target }
import ./weigher { JarNumber, Refusal, Report, ShiftNumber, Weigher }

pub type Command =
  | show_target
  | set_target(label: Grams, aim: Grams, upper: Grams)
  | show_check
  | set_check(is_on: Bool)
  | ready(JarNumber?)
  | watch
  | hoppers
  | mass
  | stats
  | reset(ShiftNumber?)

// Whether it asks to change the target, the checking or the shift, which all clients share.
pub fn Command.is_change(self) -> Bool {
  match self {
    :set_target(_, _, _) | :set_check(_) | :reset(_) => true
    :show_target | :show_check | :ready(_) | :watch | :hoppers | :mass | :stats => false
  }
}

pub fn parse_command(line: [u8]) -> Command? {
  match (try line.utf8()).words().list() {
    ["target"] => :show_target
    ["target", label, aim, upper] =>
      :set_target(try Grams.read(label), try Grams.read(aim), try Grams.read(upper))
    ["check"] => :show_check
    ["check", "on"] => :set_check(true)
    ["check", "off"] => :set_check(false)
    ["ready"] => :ready(none)
    ["ready", jar] => :ready(try JarNumber.of(try jar.to_int()))
    ["watch"] => :watch
    ["hoppers"] => :hoppers
    ["mass"] => :mass
    ["stats"] => :stats
    ["reset"] => :reset(none)
    ["reset", shift] => :reset(try ShiftNumber.of(try shift.to_int()))
    else => none
  }
}

// What an `error` line can say. Clients see these names.
pub type ErrorCode =
  | no_target
  | bad_target
  | out_of_order
  | line_full
  | forgotten
  | bad_command
  | client_left
  | too_many_clients

pub table error_for(refusal: Refusal) -> ErrorCode {
  :no_target    => :no_target
  :line_full    => :line_full
  :out_of_order => :out_of_order
}

pub fn error_line(error: ErrorCode) -> Text { "error {error.name}\n" }

pub fn watching_line(next: JarNumber) -> Text { "watching next={next}\n" }

pub fn target_line(target: Target) -> Text {
  "target label={target.label} aim={target.aim} upper={target.upper}\n"
}

pub fn check_line(machine: Weigher) -> Text {
  state = if machine.is_checking { "on" } else { "off" }
  trim: Grams = if machine.target is some(target) {
    machine.checkweigher.trim_for(target)
  } else {
    0
  }

  Checkweigher { passed, underweight, overweight, excess, .. } = machine.checkweigher
  "check state={state} trim={trim} passed={passed} underweight={underweight}"
    + " overweight={overweight} excess={excess}\n"
}

// Clients see the hoppers numbered from 1.
fn hopper_number(index: Size) -> Text { "{index + 1}" }

fn hopper_numbers(fill: Fill) -> Text { fill.hoppers.map(hopper_number).join(",") }

pub fn report_line(report: Report) -> Text {
  Report { jar, target, outcome, trim } = report
  ending = if trim is some(grams) { " trim={grams}\n" } else { "\n" }
  match outcome {
    :filled(fill) => "fill jar={jar} label={target.label} measured={fill.measured}"
      + " giveaway={weigher.giveaway(fill, target)} actual={fill.actual}"
      + " hoppers={hopper_numbers(fill)}{ending}"
    :rejected(fill, reason) => "reject jar={jar} label={target.label} reason={reason.name}"
      + " measured={fill.measured} actual={fill.actual} hoppers={hopper_numbers(fill)}{ending}"
    :missed(miss) => "miss jar={jar} label={target.label} reason={miss.reason.name}"
      + " settled={miss.settled} available={miss.available}\n"
  }
}

pub fn stats_line(machine: Weigher) -> Text {
  "stats signaled={machine.signaled} filled={machine.filled} missed={machine.missed}"
    + " waiting={machine.waiting.size} giveaway={machine.giveaway} short={machine.short}"
    + " rejected={machine.rejected} shift={machine.shift} next={machine.next_number}\n"
}

pub fn hopper_lines(ring: Ring) -> Text {
  var lines = "hoppers count={ring.hoppers.size}\n"
  for index, hopper in ring.hoppers {
    lines.add(
      "hopper number={hopper_number(index)} phase={hopper.phase.name} reading={hopper.reading()}"
    )
    lines.add(" waited={hopper.waited} drive={hopper.feeder.drive_percent()}")
    lines.add(" tare={hopper.tare} residue={hopper.residue}\n")
  }

  lines
}

pub fn mass_line(ring: Ring) -> Text {
  "mass fed={ring.fed} packed={ring.packed} reworked={ring.reworked}"
    + " held={ring.held()} stuck={ring.stuck()}\n"
}

pub fn closing_lines(machine: Weigher) -> Text {
  stats_line(machine) + check_line(machine) + mass_line(machine.ring)
}

expect parse_command("target 500 502.5 520") == :set_target(500, 502.5, 520)
expect parse_command("target 500 502.55 520") is none
expect parse_command("target 500 505") is none
expect parse_command("check on off") is none
expect parse_command("check ON") is none
expect parse_command("ready 7") == :ready(7)
expect parse_command("ready 0") is none
expect parse_command("ready seven") is none
expect parse_command("reset 7") == :reset(7)
expect parse_command("reset 0") is none
expect parse_command("reset 1 2") is none
expect parse_command("reset now") is none
expect parse_command("") is none
expect parse_command([0xff]) is none
