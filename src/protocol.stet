// The lines that clients send and receive. README.md describes them.
import ./target { Grams, Target }

pub type Command = show_target | set_target(label: Grams, aim: Grams, upper: Grams)

pub fn parse_command(line: [u8]) -> Command? {
  match (try line.utf8()).words().list() {
    ["target"] => :show_target
    ["target", label, aim, upper] =>
      :set_target(try Grams.read(label), try Grams.read(aim), try Grams.read(upper))
    else => none
  }
}

pub fn target_line(target: Target) -> Text {
  "target label={target.label} aim={target.aim} upper={target.upper}\n"
}

expect parse_command("target 500 502.5 520") == :set_target(500, 502.5, 520)
expect parse_command("target 500 502.55 520") is none
expect parse_command("target 500 505") is none
expect parse_command("") is none
expect parse_command([0xff]) is none
