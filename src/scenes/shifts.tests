// How `reset` ends a shift, and what carries on into the next.
import tasks
import server/scenarios { close, wait }
import ../weigher
import ./helpers {
  count, expect_counted_once, field, grams, line_up_jars, send, send_ahead, send_at_rest,
  send_for_lines, send_last, start_checking, start_packing, sticky_reports, with_server, zero_stats,
}

test "a plain reset needs no target, and ends another shift each time" with scenarios {
  with_server(() => {
    zeros = "check state=off trim=0.0 passed=0 underweight=0 overweight=0 excess=0.0\n"
      + "mass fed=0.0 packed=0.0 reworked=0.0 held=0.0 stuck=0.0\n"
    for shift in 1..=2 {
      expect send("a", "reset\n") == zero_stats(shift, next: 1) + zeros
    }

    expect send("a", "target\n") == "error no_target\n"
  })
}

test "a reset with anything else on its line resets nothing" with scenarios {
  with_server(() => {
    start_packing()
    _ = send_at_rest("ready")
    expect send_last("a", "reset now\n") == "error bad_command\n"
    expect send("b", "stats\n").starts_with("stats signaled=1 filled=1 ")
  })
}

test "a reset gives the closing figures, and the machine carries on" with scenarios {
  with_server(["--stickiness", "30"], () => {
    start_checking("500 505 520")
    for report in sticky_reports { expect send_at_rest("ready") == report }
    expect send_at_rest("reset")
      == "stats signaled=4 filled=2 missed=0 waiting=0 giveaway=15.0 short=0 rejected=2"
        + " shift=1 next=5\n"
        + "check state=on trim=4.3 passed=2 underweight=2 overweight=0 excess=1.5\n"
        + "mass fed=4253.5 packed=1001.5 reworked=1251.3 held=1965.4 stuck=35.3\n"

    expect send("b", "stats\n") == zero_stats(shift: 2, next: 5)
    expect send("b", "check\n")
      == "check state=on trim=4.3 passed=0 underweight=0 overweight=0 excess=0.0\n"
    expect send("b", "mass\n") == "mass fed=2000.7 packed=0.0 reworked=0.0 held=1965.4 stuck=35.3\n"
    expect send("b", "target\n") == "target label=500.0 aim=505.0 upper=520.0\n"

    expect send_at_rest("ready")
      == "reject jar=5 label=500.0 reason=underweight measured=509.2 actual=491.3"
        + " hoppers=4,6,7,12 trim=4.3\n"
    expect send("a", "stats\n")
      == "stats signaled=1 filled=0 missed=0 waiting=0 giveaway=0.0 short=0 rejected=1"
        + " shift=2 next=6\n"
    expect send("a", "check\n")
      == "check state=on trim=6.0 passed=0 underweight=1 overweight=0 excess=0.0\n"
  })
}

test "a reset starts the giveaway and the short jars afresh" with scenarios {
  with_server(["--stickiness", "30"], () => {
    start_packing()
    for _ in 0..2 { _ = send_at_rest("ready") }
    expect send_at_rest("reset").lines()[0]
      == "stats signaled=2 filled=2 missed=0 waiting=0 giveaway=9.8 short=2 rejected=0"
        + " shift=1 next=3"
    expect send_at_rest("ready")
      == "fill jar=3 label=500.0 measured=504.7 giveaway=4.7 actual=493.3 hoppers=3,4,7,14\n"
    expect send("a", "stats\n")
      == "stats signaled=1 filled=1 missed=0 waiting=0 giveaway=4.7 short=1 rejected=0"
        + " shift=2 next=4\n"
  })
}

test "a reset starts the misses afresh" with scenarios {
  with_server(["--hoppers", "8", "--jar-wait", "0s"], () => {
    _ = send("a", "target 500 500 500\n")
    expect send_at_rest("ready").starts_with("miss jar=1 ")
    expect send_at_rest("reset").starts_with("stats signaled=1 filled=0 missed=1 ")
    _ = send_at_rest("target 500 505 520")
    _ = send_at_rest("ready")
    expect send("a", "stats\n")
      == "stats signaled=1 filled=1 missed=0 waiting=0 giveaway=5.7 short=0 rejected=0"
        + " shift=2 next=3\n"
  })
}

test "a jar from an earlier shift keeps its number, and gets no second fill" with scenarios {
  with_server(() => {
    start_packing()
    fill = send("a", "ready 1\n")
    _ = send("plant", "reset\n")
    expect send("screen", "watch\n") == "watching next=2\n"
    expect send("a", "ready 1\n") == fill and send("a", "ready 3\n") == "error out_of_order\n"
    wait(5s)
    expect send("a", "stats\n") == zero_stats(shift: 2, next: 2)
    expect grams(send("a", "mass\n"), "packed") == 0
    expect send("a", "ready 2\n").starts_with("fill jar=2 ")
  })
}

test "jars in line go on into the next shift, and a watcher sees only them" with scenarios {
  with_server(() => {
    line_up_jars(0)
    first = send("a", "ready\n")
    for jar in 2..=4 { send_ahead("client-{jar}", "ready {jar}\n") }

    // The reply comes at once, even though this client's next command has to wait.
    closing = send("a", "reset\nready 4\n", 100ms)
    expect closing.starts_with("stats signaled=4 filled=1 missed=0 waiting=3 ")
    expect closing.lines().size == 3
    expect send("plant", "stats\n").starts_with("stats signaled=3 filled=0 missed=0 waiting=3 ")

    fills = List.filled_by(3, i => send("client-{i + 2}", ""))
    expect fills.map(fill => field(fill, "jar")) == ["2", "3", "4"] and send("a", "") == fills[2]
    expect send("screen", "") == first + fills.join("")
    expect send("plant", "stats\n").starts_with("stats signaled=3 filled=3 missed=0 waiting=0 ")
    expect grams(send("plant", "mass\n"), "packed") == fills.sum(fill => grams(fill, "actual"))
  })
}

test "clients that signal and reset at once get each jar counted in one shift" with scenarios {
  with_server(["--stickiness", "10", "--hoppers", "8", "--jar-wait", "0s", "--speed", "50"], () => {
    _ = send("plant", "check on\n")
    start_packing()
    replies = simulate(only: [], () => tasks.map_index(3, i => {
      send_for_lines("client-{i}", "ready\nreset\n".repeat(4), 16)
    }))

    var reports = List<Text>(), shifts: List<Text> = [send("plant", "reset\n")]
    for reply in replies {
      for lines in reply.lines().chunks(4) {
        reports.push(lines[0])
        shifts.push(lines[1..].join("\n"))
      }
    }

    expect reports.map(report => count(report, "jar")).sorted() == List.filled_by(12, i => i + 1)
    expect_counted_once(shifts, reports)
  })
}

test "of clients that reset at once, only one is given the shift's jar" with scenarios {
  with_server(() => {
    start_packing()
    fill = send("a", "ready\n")
    shifts = simulate(only: [], () => tasks.map_index(3, i => send("client-{i}", "reset\n")))
    expect shifts.map(shift => count(shift, "filled")).sorted() == [0, 0, 1]
    expect_counted_once(shifts, [fill])
  })
}

test "stats gives the shift, and the next jar's number even after a reset" with scenarios {
  with_server(() => {
    expect send("a", "stats\n").ends_with(" rejected=0 shift=1 next=1\n")
    start_packing()
    for _ in 0..2 { _ = send_at_rest("ready") }
    expect send_at_rest("reset").lines()[0].ends_with(" rejected=0 shift=1 next=3")
    expect send("a", "stats\n").ends_with(" rejected=0 shift=2 next=3\n")
    expect send_at_rest("ready 3").contains(" measured=505.2 giveaway=5.2 actual=504.0 ")
  })
}

type Event = jar | refused_jar | repeat | handover | pause(ticks: u8)

test "whatever has happened, the `next` in stats is a new jar's number" (events: [Event; 10])
    with scenarios {
  with_server(() => {
    start_packing()
    var jars = 0, shift = 1
    for i, event in events {
      match event {
        :jar => {
          next = count(send("plant", "stats\n"), "next")
          _ = send("client-{i}", "ready {next}\n", 1ms)
          jars += 1
        }
        :refused_jar => expect send("plant", "ready {jars + 2}\n") == "error out_of_order\n"
        :repeat => if jars > 0 { _ = send("client-{i}", "ready 1\n", 1ms) }
        :handover => {
          expect send("plant", "reset\n").lines()[0].ends_with(" shift={shift} next={jars + 1}")
          shift += 1
        }
        :pause(ticks) => wait(weigher.tick_time * (ticks % 32))
      }

      expect send("plant", "stats\n").ends_with(" shift={shift} next={jars + 1}\n")
    }

    expect count(send_for_lines("plant", "ready\n", 1), "jar") == jars + 1
  })
}

test "a client that lost a shift's figures can ask for them again" with scenarios {
  with_server(() => {
    start_packing()
    for _ in 0..2 { _ = send_at_rest("ready") }
    closing = "stats signaled=2 filled=2 missed=0 waiting=0 giveaway=10.3 short=0 rejected=0"
      + " shift=1 next=3\n"
      + "check state=off trim=0.0 passed=0 underweight=0 overweight=0 excess=0.0\n"
      + "mass fed=3257.7 packed=1007.9 reworked=274.0 held=1973.6 stuck=2.2\n"
    expect send_at_rest("reset 1") == closing
    expect send_at_rest("ready 3").contains(" measured=505.2 giveaway=5.2 actual=504.0 ")

    expect send("b", "reset 1\n") == closing and send("b", "reset 3\n") == "error out_of_order\n"
    expect send("b", "stats\n")
      == "stats signaled=1 filled=1 missed=0 waiting=0 giveaway=5.2 short=0 rejected=0"
        + " shift=2 next=4\n"
  })
}

test "the figures of the last 100 shifts are kept" with scenarios {
  with_server(() => {
    _ = send_for_lines("a", "reset\n".repeat(101), 303)
    expect send("a", "reset 1\n") == "error forgotten\n"
    second = send("a", "reset 2\n")
    expect second.lines().size == 3 and second.starts_with(zero_stats(shift: 2, next: 1))
    expect send("a", "stats\n") == zero_stats(shift: 102, next: 1)

    expect send_last("a", "reset 0\n") == "error bad_command\n"
  })
}

test "clients that end the same shift at once all get its figures" with scenarios {
  clients = each(3, 20)  // With fewer, more of their orders are tried.
  with_server(["--hoppers", "8", "--jar-wait", "60s"], () => {
    _ = send("plant", "target 10000 10000 10000\n")
    for i in 0..3 { send_ahead("jar-{i}", "ready\n") }
    replies =
      simulate(only: [], () => tasks.map_index(clients, i => send("client-{i}", "reset 1\n")))
    expect replies[0].lines().size == 3 and replies.all(reply => reply == replies[0])

    jars = "stats signaled=3 filled=0 missed=0 waiting=3 giveaway=0.0 short=0 rejected=0"
    expect replies[0].starts_with("{jars} shift=1 next=4\n")
    expect send("plant", "stats\n") == "{jars} shift=2 next=4\n"
  })
}

type Handover = jar | plain(times: u8) | numbered(shifts_ago: u8) | ahead(u8) | lost_reply

// The plant keeps the figures of every shift that has ended.
test "each shift ends once, and its figures never change" (steps: [Handover; 10]) with scenarios {
  with_server(() => {
    start_packing()
    var ended = List<Text>()
    for step in steps {
      open = ended.size + 1
      match step {
        :jar => _ = send("a", "ready\n")
        :plain(times) => {
          shifts = Int(times) % 120 + 1
          reply = send_for_lines("a", "reset\n".repeat(shifts), 3 * shifts)
          for lines in reply.lines().chunks(3) { ended.push(lines.join("\n") + "\n") }
        }
        :numbered(shifts_ago) => {
          number = open - shifts_ago % open
          reply = send("a", "reset {number}\n")
          if number == open { ended.push(reply) }
          expect reply == if open - number > 100 { "error forgotten\n" } else { ended[number - 1] }
        }
        :ahead(by_more) =>
          expect send("a", "reset {open + 1 + by_more}\n") == "error out_of_order\n"
        :lost_reply => {
          books = send("a", "stats\ncheck\n")
          _ = send("unlucky", "reset {open}\n", 0s)
          close("unlucky")
          ended.push(send("a", "reset {open}\n"))
          expect ended[open - 1].starts_with(books)
        }
      }

      expect count(send("a", "stats\n"), "shift") == ended.size + 1
    }

    for i, figures in ended { expect count(figures, "shift") == i + 1 }
    for number in max(ended.size - 99, 1)..=ended.size by 9 {
      expect send("b", "reset {number}\n") == ended[number - 1]
    }
  })
}
