// These tests run the real main on a simulated network and clock, so a wait takes no time and a
// race can be repeated.
import server/scenarios { checkpoint, send_sigterm, write_bytes }

// Starts the server, and runs `scenario` against it.
fn with_server(scenario: fn()) {
  scenarios.run(main, settings: ["--listen", "127.0.0.1:8090"], scenario)
}

// Sends text on the named connection, which stays open, and returns what arrives within a second.
fn send(connection: Str, text: Str) -> Text {
  write_bytes(connection, text, 1s).bytes().utf8_lossy()
}

test "clients share the target, and a bad one changes nothing" with scenarios {
  with_server(() => {
    expect send("a", "target\n") == "error no_target\n"
    expect send("a", "target 500 505 520.5\n") == "target label=500.0 aim=505.0 upper=520.5\n"
    expect send("b", "target 500 490 520\n") == "error bad_target\n"
    expect send("b", "target\r\n") == "target label=500.0 aim=505.0 upper=520.5\n"
  })
}

test "a bad line closes the connection" with scenarios {
  with_server(() => {
    reply = write_bytes("a", each("eat kimchi\ntarget\n", "x".repeat(1000)), 1s)
    expect reply.bytes() == "error bad_command\n"
    expect reply.is_closed()
  })
}

test "a shutdown doesn't wait for an idle client" with scenarios {
  with_server(() => {
    expect send("a", "target\n") == "error no_target\n"
    since = checkpoint()
    send_sigterm()
    expect since.exit_codes() == [0]
    elapsed_ms = checkpoint().at - since.at
    expect elapsed_ms < 1000
  })
}
