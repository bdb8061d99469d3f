// Which commands still run for a client that closes or aborts its connection.
import server/scenarios { wait }
import ./helpers {
  Leaving, connect_and_send, count, field, leave, line_up_jars, read_to_end, send, send_ahead,
  send_and_half_close, send_for_lines, start_packing, with_server, zero_stats,
}

test "a client that has gone doesn't replace a newer target, or end the shift" with scenarios {
  how = each(Leaving.all)
  with_server(() => {
    line_up_jars(5)
    socket = connect_and_send("ready\nreset\ntarget 250 252 260\n")
    wait(100ms)
    leave(socket, how)
    expect send("plant", "target 1000 1010 1040\n").starts_with("target label=1000.0 ")

    expect send_for_lines("screen", "", 6).lines()[5].contains(" jar=6 label=500.0 ")
    wait(1s)
    expect field(send("plant", "target\n"), "label") == "1000.0"
    stats = send("plant", "stats\n")
    expect count(stats, "signaled") == 6 and stats.ends_with(" shift=1 next=7\n")
  })
}

const batch = "target 500 505 520\nready\nstats\nready\ncheck on\nready\n"

test "a client that half-closes is answered up to its first change" with scenarios {
  with_server(() => {
    socket = connect_and_send(batch)
    leave(socket, :half_close)
    replies = read_to_end(socket)
    expect replies.size == 5 and replies[0] == "target label=500.0 aim=505.0 upper=520.0"
    expect replies[1].starts_with("fill jar=1 ") and replies[2].starts_with("stats signaled=1 ")
    expect replies[3].starts_with("fill jar=2 ") and replies[4] == "error client_left"

    expect field(send("a", "check\n"), "state") == "off"
    expect send("a", "stats\n").ends_with(" next=3\n")
  })
}

test "a client that stays has all of the same commands run" with scenarios {
  with_server(() => {
    replies = send_for_lines("a", batch, 6)
    expect replies.lines()[4].starts_with("check state=on ")
    expect field(replies.lines()[5], "jar") == "3"
  })
}

test "a client that has left is answered as usual, up to a bad line" with scenarios {
  with_server(["--hoppers", "8"], () => {
    replies = send_and_half_close(
      "target 500 505 520\nready\nmass\nhoppers\ntarget\ncheck\nready 1\nnonsense\nstats\n"
    )
    expect replies.map(reply => copy reply.cut(' ').0).join(" ")
      == "target fill mass hoppers {"hopper ".repeat(8)}target check fill error"
    expect replies[0] == "target label=500.0 aim=505.0 upper=520.0" and replies[12] == replies[0]
    expect replies[1].starts_with("fill jar=1 ") and replies[14] == replies[1]
    expect replies[15] == "error bad_command"
  })
}

test "a client that waits for no jar hasn't left, however soon it closes" with scenarios {
  with_server(() => {
    counts = "trim=0.0 passed=0 underweight=0 overweight=0 excess=0.0"
    expect send_and_half_close("reset\ntarget 500 505 520\ncheck on\n").join("\n")
      == zero_stats(shift: 1, next: 1)
        + "check state=off {counts}\n"
        + "mass fed=0.0 packed=0.0 reworked=0.0 held=0.0 stuck=0.0\n"
        + "target label=500.0 aim=505.0 upper=520.0\n"
        + "check state=on {counts}"
    expect field(send("a", "check\n"), "state") == "on"
    expect send("a", "stats\n").ends_with(" shift=2 next=1\n")
  })
}

test "a client leaves by closing behind a repeat, unless that jar is finished" with scenarios {
  (repeated, last_reply, shift) = each((1, "mass ", 2), (2, "error client_left", 1))
  with_server(() => {
    line_up_jars(0)
    _ = send("plant", "ready\n")
    send_ahead("a", "ready\n")
    socket = connect_and_send("ready {repeated}\nreset\n")
    leave(socket, :half_close)
    replies = read_to_end(socket)
    expect replies[0].starts_with("fill jar={repeated} ")
    expect replies[replies.size - 1].starts_with(last_reply)
    expect count(send("plant", "stats\n"), "shift") == shift
  })
}

test "a close is noticed even if the jar finishes while earlier replies are stuck" with scenarios {
  with_server(() => {
    start_packing()

    // The first replies fit in the connection, and the rest are held back until after the signal.
    socket = connect_and_send("hoppers\n".repeat(40))
    wait(100ms)
    expect Net.write(socket, "hoppers\n".repeat(40) + "ready\nreset\n") is :sent
    leave(socket, :half_close)
    wait(5s)
    expect count(send("plant", "stats\n"), "filled") == 1
    expect read_to_end(socket).last() == "error client_left"
  })
}

// The commands of a script, once jar 1 is finished, and how each one's reply begins.
table Line    | text: Str            | reply: Str            | is_change: Bool {
  new_jar     | "ready"              | "fill "               | false
  old_jar     | "ready 1"            | "fill jar=1 "         | false
  early_jar   | "ready 99"           | "error out_of_order"  | false
  stats       | "stats"              | "stats "              | false
  mass        | "mass"               | "mass "               | false
  show_target | "target"             | "target "             | false
  show_check  | "check"              | "check "              | false
  set_target  | "target 490 505 520" | "target label=490.0 " | true
  bad_target  | "target 500 490 520" | "error bad_target"    | true
  check_on    | "check on"           | "check state=on "     | true
  check_off   | "check off"          | "check state=off "    | true
  reset       | "reset"              | "stats "              | true
  reset_first | "reset 1"            | "stats "              | true
}

fn Line.reply_starts(self) -> List<Text> {
  if self is :reset | :reset_first { [@reply, "check ", "mass "] } else { [@reply] }
}

test "once a client has left, it changes neither the target, the checking nor the shift" (
  drawn: [Line; 8],
  first_jar_at: u8,
  jars_seen: u8,
  how: Leaving,
) with scenarios {
  var script = copy drawn[..]
  script.insert(first_jar_at % 9, :new_jar)
  jars = List.filled_by(script.size, i => i).filter(i => script[i] is :new_jar)

  // The client leaves while it waits for one of its jars, or else after the last.
  seen = jars_seen % (jars.size + 1)
  present = if jars.get(seen) is some(i) { i + 1 } else { script.size }
  refused = script[present..].find_where(line => line.is_change)
  answered = if how is :abort { present } else { present + (refused else script.size - present) }

  with_server(["--stickiness", "0"], () => {
    line_up_jars(0)
    _ = send("plant", "ready\n")
    socket = connect_and_send(script.map(line => "{line.text}\n").join(""))
    _ = send_for_lines("screen", "", 1 + seen)
    leave(socket, how)
    wait(15s)

    var label = "500.0", check = "off", shift = 1
    for line in script[..present] {
      if line is :set_target { label = "490.0" }
      if line is :check_on { check = "on" }
      if line is :check_off { check = "off" }
      if line is :reset or (line is :reset_first and shift == 1) { shift += 1 }
    }

    now = send("plant", "target\ncheck\nstats\n")
    expect field(now, "label") == label and field(now, "state") == check
    expect count(now, "shift") == shift and count(now, "waiting") == 0

    // After a full close, the jars stop as soon as a reply can't be delivered.
    last_jar = 1 + jars.count(i => i < answered)
    least = if how is :close { 1 + jars.count(i => i < present) } else { last_jar }
    expect least < count(now, "next") <= last_jar + 1

    if how is :half_close {
      var starts = script[..answered].flat_map(line => line.reply_starts())
      if refused is not none { starts.push("error client_left") }
      replies = read_to_end(socket)
      expect replies.size == starts.size
      for i, reply in replies { expect reply.starts_with(starts[i]) }
    }
  })
}
