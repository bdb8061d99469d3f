// These tests run the real main on a simulated network and clock, so a wait takes no time and a
// race can be repeated.
import server/scenarios { checkpoint, send_sigterm, wait, write_bytes }
import ./target { Grams }

// Starts the server, and runs `scenario` against it.
fn with_server(scenario: fn()) {
  scenarios.run(main, settings: ["--listen", "127.0.0.1:8090"], scenario)
}

// Sends text on the named connection, which stays open, and returns what arrives within a second.
fn send(connection: Str, text: Str) -> Text {
  write_bytes(connection, text, 1s).bytes().utf8_lossy()
}

// Returns the value of `name=value` in a reply.
fn field(line: Str, name: Str) -> Text {
  line.words().filter_map(word => word.strip_prefix("{name}=")).first()
    else panic("no {name} in {line}")
}

fn grams(line: Str, name: Str) -> Grams { Grams.read(field(line, name)) else panic("not a weight") }

test "clients share the target, and a bad one changes nothing" with scenarios {
  with_server(() => {
    expect send("a", "target\n") == "error no_target\n"
    expect send("a", "target 500 505 520.5\n") == "target label=500.0 aim=505.0 upper=520.5\n"
    expect send("b", "target 500 490 520\n") == "error bad_target\n"
    expect send("b", "target\r\n") == "target label=500.0 aim=505.0 upper=520.5\n"
  })
}

test "the hoppers fill once there's a target" with scenarios {
  with_server(() => {
    wait(2s)
    expect send("a", "mass\n") == "mass fed=0.0 packed=0.0 held=0.0\n"
    _ = send("a", "target 500 505 520\n")
    expect send("a", "hoppers\n").count("phase=feeding") == 14

    wait(3s)
    reply = send("a", "hoppers\n")
    lines = reply.lines()
    expect lines[0] == "hoppers count=14" and field(lines[14], "number") == "14"
    expect reply.count("phase=settled") == 14
    expect lines[1..].sum(line => grams(line, "reading")) == grams(send("a", "mass\n"), "fed")
  })
}

test "a bad line closes the connection" with scenarios {
  with_server(() => {
    reply = write_bytes("a", each("eat kimchi\ntarget\n", "x".repeat(1000)), 1s)
    expect reply.bytes() == "error bad_command\n"
    expect reply.is_closed()
  })
}

test "a shutdown doesn't wait for an idle client" with scenarios {
  with_server(() => {
    expect send("a", "target\n") == "error no_target\n"
    since = checkpoint()
    send_sigterm()
    expect since.exit_codes() == [0]
    elapsed_ms = checkpoint().at - since.at
    expect elapsed_ms < 1000
  })
}
