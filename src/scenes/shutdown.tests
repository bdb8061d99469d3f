// What SIGTERM does to the jars in line, to their clients and to watchers.
import server/scenarios { checkpoint, close, send_sigterm, wait }
import ../weigher
import ./helpers {
  Leaving, connect_and_send, expect_counted_once, field, grams, last_words, leave, line_up_jars,
  read_to_end, send, send_ahead, signal_hopeless_jar, stop_cleanly, with_server,
}

test "a shutdown with no jar in line waits for no idle client or watcher" with scenarios {
  with_server(() => {
    expect send("screen", "watch\n") == "watching next=1\n"
    _ = send("plant", each("target\n", "target 500 505 520\n"))
    wait(2s)
    expect stop_cleanly() <= 200 and last_words("screen") == ""
  })
}

test "a shutdown lets the jars in line finish, and a watcher sees them" with scenarios {
  with_server(() => {
    expect send("screen", "watch\n") == "watching next=1\n"
    _ = send("plant", "target 500 505 520\n")
    for i in 0..3 { send_ahead("client-{i}", "ready\n") }
    _ = stop_cleanly()

    fills = List.filled_by(3, i => last_words("client-{i}"))
    expect fills.all(fill => fill.starts_with("fill ")) and last_words("screen") == fills.join("")
  })
}

test "a shutdown reports every jar that it leaves unfilled" with scenarios {
  (jars, is_watched) = each((8, true), (100, true), (20, false))
  with_server(() => {
    line_up_jars(jars)
    if not is_watched { close("screen") }
    expect 3000 <= stop_cleanly() <= 3200

    reports = List.filled_by(jars, i => last_words("client-{i + 1}"))
    if is_watched { expect last_words("screen") == reports.join("") }
    fills = reports.count(report => report.starts_with("fill "))
    expect 4 <= fills <= 5
    for i, report in reports {
      expect report.lines().size == 1
        and report.starts_with(
          if i < fills {
            "fill jar={i + 1} label=500.0 "
          } else {
            "miss jar={i + 1} label=500.0 reason=shutdown "
          }
        )
    }
  })
}

test "a shutdown's misses each have their own label, and describe the same ring" with scenarios {
  with_server(() => {
    line_up_jars(7)
    _ = send("plant", "target 300 303 312\n")
    send_ahead("client-8", "ready 8\n")
    _ = stop_cleanly()

    seventh = last_words("client-7")
    ring = "settled={field(seventh, "settled")} available={field(seventh, "available")}\n"
    expect seventh == "miss jar=7 label=500.0 reason=shutdown {ring}"
    expect last_words("client-8") == "miss jar=8 label=300.0 reason=shutdown {ring}"
  })
}

test "a shutdown's miss goes to a repeat too, and no jar follows it" with scenarios {
  with_server(["--hoppers", "8", "--jar-wait", "60s"], () => {
    signal_hopeless_jar(each("ready\n", "ready\nready\n"))
    expect 3000 <= stop_cleanly() <= 3200

    miss = last_words("screen")
    expect miss.starts_with("miss jar=1 label=10000.0 reason=shutdown ") and miss.lines().size == 1
    expect last_words("a") == miss and last_words("b") == miss
  })
}

test "a watcher gets a shutdown's miss even if the jar's clients have left" with scenarios {
  with_server(["--hoppers", "8", "--jar-wait", "60s"], () => {
    signal_hopeless_jar()
    close("a")
    close("b")
    expect 3000 <= stop_cleanly() <= 3200

    miss = last_words("screen")
    expect miss.starts_with("miss jar=1 label=10000.0 reason=shutdown ") and miss.lines().size == 1
  })
}

test "a jar whose own wait runs out during a shutdown keeps its usual reason" with scenarios {
  with_server(["--hoppers", "8"], () => {
    signal_hopeless_jar()
    expect 2000 <= stop_cleanly() <= 2200

    miss = last_words("screen")
    expect miss.starts_with("miss jar=1 label=10000.0 reason=no_combination ")
    expect miss.lines().size == 1 and last_words("a") == miss and last_words("b") == miss
  })
}

test "a reject during a shutdown goes to its client, a repeat and a watcher" with scenarios {
  with_server(["--stickiness", "100"], () => {
    _ = send("plant", "check on\n")
    line_up_jars(8)
    send_ahead("repeat", "ready 2\n")
    _ = stop_cleanly()

    reports = List.filled_by(8, i => last_words("client-{i + 1}"))
    expect reports[1].starts_with("reject jar=2 ") and last_words("repeat") == reports[1]
    expect reports[7].starts_with("miss jar=8 ") and not reports[7].contains("trim")
    expect last_words("screen") == reports.join("")
  })
}

test "resets before and during a shutdown lose no report, and no count" with scenarios {
  with_server(() => {
    line_up_jars(8)
    var shifts: List<Text> = [send("plant", "reset\n")]
    send_ahead("a", "ready 2\nreset\nready 8\nreset\n")
    expect 3000 <= stop_cleanly() <= 3200

    reports = List.filled_by(8, i => last_words("client-{i + 1}"))
    expect reports[7].starts_with("miss jar=8 ") and last_words("screen") == reports.join("")
    replies = last_words("a")
    for lines in replies.lines().chunks(4) { shifts.push(lines[1..].join("\n")) }
    expect shifts.size == 3
    expect_counted_once(shifts, reports)
  })
}

test "a shutdown reports the jar of a client that has left" with scenarios {
  how = each(Leaving.all)
  with_server(() => {
    line_up_jars(7)
    socket = connect_and_send("ready\nreset\n")
    wait(100ms)
    leave(socket, how)
    _ = stop_cleanly()

    reports = last_words("screen")
    miss = reports.lines()[7]
    expect miss.starts_with("miss jar=8 label=500.0 reason=shutdown ")
    if how is :half_close {
      expect read_to_end(socket).join("\n") == "{miss}\nerror client_left"
    }
  })
}

test "a shutdown starts no new jar, but still answers a repeat" with scenarios {
  with_server(() => {
    _ = send("plant", "target 500 505 520\n")
    send_ahead("a", "ready\nready 1\nready 2\n{each("ready", "ready 3")}\n")
    send_ahead("b", "ready\n")
    _ = stop_cleanly()
    expect last_words("a").lines().map(report => field(report, "jar")) == ["1", "1", "2"]
  })
}

test "a shutdown doesn't wait for the rest of a half-sent `ready`" with scenarios {
  with_server(() => {
    line_up_jars(0)
    send_ahead("a", "rea")
    expect stop_cleanly() <= 200 and last_words("a") == "" and last_words("screen") == ""
  })
}

test "a shutdown answers the whole commands that have arrived, and waits for no others" (
  sent_with_jar: u8,
  sent_later: u8,
  is_watching: Bool,
) with scenarios {
  // The client stops at any two places in this, while its jar is waiting.
  commands = "target\nready 1\nstats\nready 1\n"
  first_stop = sent_with_jar % (commands.size + 1)
  last_stop = first_stop + sent_later % (commands.size - first_stop + 1)
  with_server(["--hoppers", "8"], () => {
    _ = send("screen", if is_watching { "watch\nwat" } else { "target\nwat" })
    _ = send("a", "target 10000 10000 10000\n")
    send_ahead("a", "ready\n" + commands[..first_stop])
    send_ahead("a", commands[first_stop..last_stop])
    expect stop_cleanly() <= 2200

    replies = last_words("a").lines().map(reply => copy reply.cut(' ').0)
    whole_commands = commands[..last_stop].count("\n")
    expect replies.join(" ")
      == ["miss", "target", "miss", "stats", "miss"][..=whole_commands].join(" ")
    expect last_words("screen").lines().size == if is_watching { 1 } else { 0 }
  })
}

test "a client that has stopped reading can't delay others' reports, or the exit" with scenarios {
  with_server(() => {
    // These replies are more than the connection holds.
    _ = send("deaf", "hoppers\n".repeat(1000), 0s)
    line_up_jars(8)
    since = checkpoint()
    send_sigterm()
    expect since.exit_codes() == [0] and 3200 < checkpoint().at - since.at <= 4000

    reports = List.filled_by(8, i => last_words("client-{i + 1}"))
    expect reports[7].starts_with("miss jar=8 ") and last_words("screen") == reports.join("")
  })
}

type Burst = Int where 0 <= it <= 4

test "a watcher gets every report that a client does, whenever the server stops" (
  bursts: [Burst; 4],
  ticks_before_stop: u8,
  is_fast: Bool,
) with scenarios {
  with_server(["--speed", if is_fast { "3" } else { "1" }], () => {
    _ = send("screen", "watch\n")
    _ = send("plant", "target 500 505 520\n")
    var replies = ""
    for i, burst in bursts {
      replies.add(send("client-{i}", "ready\n".repeat(burst), 1ms))
    }

    wait(weigher.tick_time * ticks_before_stop)
    _ = stop_cleanly()

    for i in 0..bursts.size { replies.add(last_words("client-{i}")) }
    watched = last_words("screen")
    expect watched.lines().sorted() == replies.lines().sorted()
  })
}

// A client that signals a jar of its own, or else repeats the number of the latest one.
data Client { jar: JarKind?, is_checked: Bool, leaves: Bool }

table JarKind | target: Str         | label: Str {
  usual       | "500 505 520"       | "500.0"
  small       | "300 303 312"       | "300.0"
  hopeless    | "10000 10000 10000" | "10000.0"
}

// The plant keeps its own list of jars, and needs to know what became of each.
test "each jar gets one true report, which all are told, whenever the server stops" (
  clients: [Client; 8],
  wait_ticks: u8,
  ticks_before_stop: u8,
  is_fast: Bool,
  is_sticky: Bool,
) with scenarios {
  jar_wait = weigher.tick_time * wait_ticks
  speed = if is_fast { "3" } else { "1" }
  stickiness = if is_sticky { "60" } else { "3" }
  with_server(["--speed", speed, "--jar-wait", "{jar_wait}", "--stickiness", stickiness], () => {
    _ = send("screen", "watch\n")
    var jars = List<JarKind>(), asked_for = List<Size>(), heard = List<Text>()
    for i, client in clients {
      if client.jar is not none or jars.is_empty() {
        kind = client.jar else :usual
        jars.push(kind)
        check = if client.is_checked { "on" } else { "off" }
        _ = send("plant", "check {check}\ntarget {kind.target}\n")
      }

      asked_for.push(jars.size)
      heard.push(send("client-{i}", "ready {jars.size}\n", 1ms))
      if client.leaves { close("client-{i}") }
    }

    // The clerk is shown the books once the last jar is finished.
    var books = send("clerk", "ready {jars.size}\nstats\nmass\n", 1ms)
    wait(weigher.tick_time * (ticks_before_stop / 4))
    elapsed_ms = stop_cleanly()
    expect elapsed_ms <= 3200

    watched = last_words("screen")
    reports = watched.lines()
    expect reports.size == jars.size
    for i, client in clients {
      if not client.leaves {
        expect heard[i] + last_words("client-{i}") == "{reports[asked_for[i] - 1]}\n"
      }
    }

    var has_given_up = false
    for i, report in reports {
      expect field(report, "jar") == "{i + 1}" and field(report, "label") == jars[i].label
      has_given_up = has_given_up or report.contains("reason=shutdown")
      if has_given_up {
        expect field(report, "reason") == "shutdown" and elapsed_ms >= 3000
      } else if report.starts_with("miss ") {
        is_too_little = grams(report, "available") < grams(report, "label")
        expect field(report, "reason")
          == if is_too_little { "too_little_settled" } else { "no_combination" }
      }
    }

    books.add(last_words("clerk"))
    [_, stats, mass] = books.lines() else panic("the clerk got {books}")
    fills = reports.filter(report => report.starts_with("fill "))
    rejected = reports.count(report => report.starts_with("reject "))
    missed = jars.size - fills.size - rejected
    expect stats.starts_with(
      "stats signaled={jars.size} filled={fills.size} missed={missed} waiting=0 "
    )
    expect stats.ends_with(" rejected={rejected} shift=1 next={jars.size + 1}")
    packed = fills.sum(fill => grams(fill, "actual"))
    expect grams(mass, "packed") == packed
    expect grams(mass, "fed")
      == packed + grams(mass, "reworked") + grams(mass, "held") + grams(mass, "stuck")
  })
}
