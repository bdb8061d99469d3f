// How lines are read, and when a connection is turned away or closed.
import server/scenarios { close, wait, write_bytes }
import ./helpers {
  last_words, send, send_ahead, send_and_half_close, send_for_lines, send_last, start_packing,
  with_server, with_small_server, zero_stats,
}

test "any blanks can surround a command's words" with scenarios {
  with_server(() => {
    expect send("a", each("  target\t500\t505\t520  \n", " target   500 \t 505  520 \n"))
      == "target label=500.0 aim=505.0 upper=520.0\n"
  })
}

test "a command has at most 256 bytes" with scenarios {
  with_server(() => {
    expect send("a", "stats".pad_end(256) + "\n") == zero_stats(shift: 1, next: 1)
    expect send_last("a", "stats".pad_end(257) + "\n") == "error bad_command\n"
  })
}

test "the largest number is out of order, and isn't a bad line" with scenarios {
  with_server(() => {
    expect send("a", "{each("ready", "reset")} {Int.max_value()}\n") == "error out_of_order\n"
  })
}

test "a bad line closes the connection" with scenarios {
  with_server(() => {
    expect send_last("a", each("eat kimchi\ntarget\n", "x".repeat(1000))) == "error bad_command\n"
  })
}

test "a last line with no ending isn't run" with scenarios {
  with_server(() => {
    expect send_and_half_close("stats\nreset") == [zero_stats(shift: 1, next: 1).trim()]
    expect send("a", "stats\n").ends_with(" shift=1 next=1\n")
  })
}

test "a reply isn't held back behind a jar that's waiting" with scenarios {
  with_server(() => {
    expect send("a", "target 500 505 520\nready\n", 100ms)
      == "target label=500.0 aim=505.0 upper=520.0\n"
    expect send("a", "").starts_with("fill jar=1 ")
  })
}

test "a silent client is dropped after a minute, unless it's watching" with scenarios {
  with_server(() => {
    start_packing()
    _ = send("screen", "watch\n")
    wait(70s)
    expect last_words("plant") == ""
    fill = send("a", "ready\n")
    expect fill.starts_with("fill jar=1 ") and send("screen", "") == fill
  })
}

test "a half-sent line is dropped after a minute, or sooner to make room" with scenarios {
  with_small_server(() => {
    for name in ["a", "b", "c"] { expect send(name, "tar") == "" }
    expect send("d", "target\n") == "error no_target\n"
    wait(45s)
    expect not write_bytes("c", "", 1s).is_closed()
    wait(15s)
    expect last_words("c") == ""
  })
}

test "a client's minute of silence doesn't include the wait for its jar" with scenarios {
  (start, during, rest) = each(("", "", "stats\n"), ("sta", "", "ts\n"), ("", "sta", "ts\n"))
  with_server(() => {
    _ = send("plant", "target 500 505 520\n")
    for jar in 1..100 { send_ahead("client-{jar}", "ready\n") }
    send_ahead("a", "ready\n{start}")
    expect send_for_lines("a", during, 1).contains(" jar=100 ")
    wait(50s)
    expect send("a", rest).starts_with("stats ")
  })
}

test "a full server turns a new client away, until another leaves" with scenarios {
  with_small_server(() => {
    for name in ["a", "b", "c"] { expect send(name, "target\n") == "error no_target\n" }
    expect send_last("d", "target 500 505 520\n") == "error too_many_clients\n"

    expect send("a", "target\n") == "error no_target\n"
    close("a")
    wait(1s)
    expect send("e", "target\n") == "error no_target\n"
  })
}

test "clients that have closed keep their places until their jars are finished" with scenarios {
  with_small_server(["--hoppers", "8"], () => {
    _ = send("a", "target 10000 10000 10000\n")
    for name in ["a", "b", "c"] {
      send_ahead(name, "ready 1\n")
      close(name)
    }

    wait(1s)
    expect send("d", "ready 1\n") == "error too_many_clients\n"
    wait(2s)
    expect send("e", "ready 1\n").starts_with("miss jar=1 ")
  })
}
