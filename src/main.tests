// Scenes, which run the real server on a simulated network and clock.
import tasks
import server/scenarios { close, run_command, wait, write_bytes }
import ./protocol
import ./target { Target }
import ./scenes/helpers {
  Leaving, connect_and_send, count, field, grams, last_words, leave, line_up_jars, read_to_end,
  send, send_ahead, send_and_half_close, send_at_rest, send_for_lines, send_last, start_checking,
  start_packing, sticky_counts, sticky_reports, time_jars, with_server, with_small_server,
  zero_stats,
}

test "clients share the target, and a bad one changes nothing" with scenarios {
  with_server(() => {
    expect send("a", "target\n") == "error no_target\n"
    expect send("a", "target 500 505 520.5\n") == "target label=500.0 aim=505.0 upper=520.5\n"
    expect send("b", "target 500 490 520\n") == "error bad_target\n"
    expect send("b", "target\r\n") == "target label=500.0 aim=505.0 upper=520.5\n"
  })
}

test "a new target applies to later jars, and not to one that's waiting" with scenarios {
  with_server(() => {
    _ = send("plant", "target 500 505 520\n")
    send_ahead("a", "ready\n", quiet_for: 100ms)
    expect send("plant", "target 400 404 416\n") == "target label=400.0 aim=404.0 upper=416.0\n"

    later = send("b", "ready\n")
    expect later.starts_with("fill jar=2 label=400.0 ") and 400 <= grams(later, "measured") <= 416
    first = send("a", "")
    expect first.starts_with("fill jar=1 label=500.0 ") and 500 <= grams(first, "measured") <= 520
  })
}

test "a reply isn't held back behind a jar that's waiting" with scenarios {
  with_server(() => {
    expect send("a", "target 500 505 520\nready\n", 100ms)
      == "target label=500.0 aim=505.0 upper=520.0\n"
    expect send("a", "").starts_with("fill jar=1 ")
  })
}

test "the hoppers fill once there's a target" with scenarios {
  with_server(() => {
    wait(2s)
    expect send("a", "mass\n") == "mass fed=0.0 packed=0.0 reworked=0.0 held=0.0 stuck=0.0\n"
    _ = send("a", "target 500 505 520\n")
    expect send("a", "hoppers\n").count("phase=feeding") == 14

    wait(3s)
    reply = send("a", "hoppers\n")
    lines = reply.lines()
    expect lines[0] == "hoppers count=14" and field(lines[14], "number") == "14"
    expect reply.count("phase=settled") == 14
    mass = send("a", "mass\n")
    expect lines[1..].sum(line => grams(line, "reading"))
      == grams(mass, "fed") - grams(mass, "reworked")
  })
}

test "a ready jar is filled, and the books show it" with scenarios {
  with_server(() => {
    expect send("a", "ready\n") == "error no_target\n"
    start_packing()
    hoppers = send("a", "hoppers\n")
    fill = send("a", "ready\n")
    expect fill.starts_with("fill jar=1 label=500.0 ")

    chosen =
      field(fill, "hoppers").split(',').map(number => number.to_int() else panic("bad number"))
    measured = grams(fill, "measured")
    expect measured == chosen.sum(number => grams(hoppers.lines()[number], "reading"))
    expect (measured - 505).abs() < 2 and grams(fill, "giveaway") == measured - 500
    expect grams(send("a", "mass\n"), "packed") == grams(fill, "actual")
    expect send("a", "stats\n")
      .starts_with("stats signaled=1 filled=1 missed=0 waiting=0 giveaway={measured - 500}")
  })
}

test "a client's own books agree with stats, mass and hoppers" with scenarios {
  with_server(["--stickiness", "40"], () => {
    start_packing()
    var fills = List<Text>()
    for _ in 0..30 { fills.push(send("a", "ready\n")) }
    wait(10s)

    short = fills.count(fill => grams(fill, "actual") < 500)
    giveaway = fills.sum(fill => grams(fill, "measured") - 500)
    expect send("a", "stats\n")
      == "stats signaled=30 filled=30 missed=0 waiting=0 giveaway={giveaway} short={short}"
        + " rejected=0 shift=1 next=31\n"

    // A scale at rest shows all that's in its hopper, less its tare.
    reply = send("a", "hoppers\n")
    hoppers = reply.lines()[1..]
    expect reply.count("phase=settled") == 14
    stuck = hoppers.sum(line => grams(line, "residue"))
    held = hoppers.sum(line => grams(line, "reading") + grams(line, "tare")) - stuck

    mass = send("a", "mass\n")
    packed = fills.sum(fill => grams(fill, "actual"))
    reworked = grams(mass, "fed") - packed - held - stuck
    expect mass.ends_with(" packed={packed} reworked={reworked} held={held} stuck={stuck}\n")
  })
}

test "a missed jar is told why" with scenarios {
  with_server(["--jar-wait", "0s"], () => {
    _ = send("a", "target 500 505 520\n")
    expect send("a", "ready\n")
      == "miss jar=1 label=500.0 reason=too_little_settled settled=0 available=0.0\n"
  })
}

test "clients that signal at once each get a jar of their own" with scenarios {
  with_server(() => {
    start_packing()
    replies = simulate(only: [], () => tasks.map_index(3, i => send("client-{i}", "ready\n")))
    expect replies.map(reply => field(reply, "jar")).sorted() == ["1", "2", "3"]
    expect replies.sum(reply => grams(reply, "actual")) == grams(send("a", "mass\n"), "packed")
  })
}

test "clients that signal the same jar at once share one fill" with scenarios {
  with_server(() => {
    start_packing()
    replies = simulate(only: [], () => tasks.map_index(3, i => send("client-{i}", "ready 1\n")))
    expect replies[0].starts_with("fill jar=1 ") and replies.all(reply => reply == replies[0])
    wait(5s)
    expect grams(send("a", "mass\n"), "packed") == grams(replies[0], "actual")
  })
}

test "a client that lost its reply can ask again, and gets no second fill" with scenarios {
  with_server(() => {
    _ = send("a", "target 500 505 520\n")
    send_ahead("a", "ready 1\n", quiet_for: 100ms)
    close("a")
    wait(each(0s, 10s))

    fill = send("a", "ready 1\n")
    expect fill.starts_with("fill jar=1 ") and send("a", "ready 1\n") == fill
    expect send("a", "ready 3\n") == "error out_of_order\n"
    expect send("a", "stats\n").starts_with("stats signaled=1 filled=1 missed=0 waiting=0 ")
    expect send("a", "ready 2\n").starts_with("fill jar=2 ")
  })
}

test "a watcher sees each later jar once, in order" with scenarios {
  with_server(() => {
    start_packing()
    _ = send("a", "ready\n")
    expect send("screen", "watch\n") == "watching next=2\n"

    replies = simulate(only: [], () => tasks.map_index(3, i => send("client-{i}", "ready\n")))
    _ = send("b", "ready 2\n")
    expect send("screen", "") == replies.sorted().join("")

    expect send_last("screen", "ready\n") == "error bad_command\n"
  })
}

test "a full line refuses a new jar, and answers all 100 that are in it" with scenarios {
  with_server(() => {
    // Nothing has settled yet, so no jar leaves while the line fills.
    _ = send("a", "target 500 505 520\n")
    replies = tasks.map_index(101, i => send_for_lines("client-{i}", "ready\n", 1))
    expect replies.count(reply => reply == "error line_full\n") == 1
    for jar in 1..=100 {
      expect replies.count(reply => reply.contains(" jar={jar} ")) == 1
    }

    // The refused signal took no number, and its client can try again.
    refused = replies.find("error line_full\n") else panic("nobody was refused")
    close("client-{refused}")
    expect send("client-{refused}", "ready\n").starts_with("fill jar=101 ")
  })
}

test "a full server turns a new client away, until another leaves" with scenarios {
  with_small_server(() => {
    for name in ["a", "b", "c"] { expect send(name, "target\n") == "error no_target\n" }
    expect send_last("d", "target 500 505 520\n") == "error too_many_clients\n"

    expect send("a", "target\n") == "error no_target\n"
    close("a")
    wait(1s)
    expect send("e", "target\n") == "error no_target\n"
  })
}

test "a repeat of a forgotten jar is refused, and gets no second fill" with scenarios {
  with_small_server(() => {
    start_packing()
    reports = send_for_lines("a", "ready\n".repeat(21), 21)
    packed = grams(send("a", "mass\n"), "packed")
    expect send("a", "ready 1\n") == "error forgotten\n"
    expect send("a", "ready 2\n") == "{reports.lines()[1]}\n"
    wait(5s)
    expect grams(send("a", "mass\n"), "packed") == packed
  })
}

test "a watcher that falls behind holds nobody up, and is told where it lost track" with scenarios {
  with_small_server(["--speed", "1000"], () => {
    _ = send("a", "target 500 505 520\n")
    _ = send("screen", "watch\n")

    // The screen reads nothing, and these reports are more than its connection holds.
    reports = send_for_lines("a", "ready\n".repeat(1000), 1000)
    expect reports.lines().size == 1000

    seen = last_words("screen").strip_suffix("error forgotten\n") else panic("it wasn't told")
    expect seen.ends_with("\n") and reports.starts_with(seen)
  })
}

test "a silent client is dropped after a minute, unless it's watching" with scenarios {
  with_server(() => {
    start_packing()
    _ = send("screen", "watch\n")
    wait(70s)
    expect last_words("plant") == ""
    fill = send("a", "ready\n")
    expect fill.starts_with("fill jar=1 ") and send("screen", "") == fill
  })
}

test "a half-sent line is dropped after a minute, or sooner to make room" with scenarios {
  with_small_server(() => {
    for name in ["a", "b", "c"] { expect send(name, "tar") == "" }
    expect send("d", "target\n") == "error no_target\n"
    wait(45s)
    expect not write_bytes("c", "", 1s).is_closed()
    wait(15s)
    expect last_words("c") == ""
  })
}

test "a client's minute of silence doesn't include the wait for its jar" with scenarios {
  (start, during, rest) = each(("", "", "stats\n"), ("sta", "", "ts\n"), ("", "sta", "ts\n"))
  with_server(() => {
    _ = send("plant", "target 500 505 520\n")
    for jar in 1..100 { send_ahead("client-{jar}", "ready\n") }
    send_ahead("a", "ready\n{start}")
    expect send_for_lines("a", during, 1).contains(" jar=100 ")
    wait(50s)
    expect send("a", rest).starts_with("stats ")
  })
}

test "the line moves at 80 jars a minute, times --speed" with scenarios {
  speed = each(1, 10)
  with_server(["--speed", "{speed}"], () => {
    start_packing()
    expect (time_jars(21) - 15_000 / speed).abs() <= 50
  })
}

test "a jar waits for two seconds, unless --jar-wait says otherwise" with scenarios {
  no_flags: List<Str> = []
  (flags, wait_ms) = each((no_flags, 2000), (["--jar-wait", "1s"], 1000))
  with_server(flags, () => {
    _ = send("a", "target 10000 10000 10000\n")
    expect wait_ms <= time_jars(1) <= wait_ms + 50
    expect field(send("a", "stats\n"), "missed") == "1"
  })
}

test "--hoppers, --seed and --stickiness set up the ring" with scenarios {
  with_server(["--hoppers", "9", "--seed", "7", "--stickiness", "60"], () => {
    var twin = Weigher(Ring(9, Kimchi(7, stickiness: 60)), jar_wait: 2s)
    twin.target = Target { label: 500, aim: 505, upper: 520 }
    for _ in 0..100 { _ = twin.tick() }
    _ = twin.signal()
    report = twin.tick() else panic("nothing fits")

    start_packing()
    wait(2s)
    expect send("a", "ready\n") == protocol.report_line(report)
  })
}

test "a bad option exits with 2, and a port that's in use with 1" with scenarios {
  with_server(() => {
    option = each("--hoppers 7", "--hoppers 25", "--stickiness 101", "--speed 0", "--speed 1001")
    expect run_command("--listen 127.0.0.1:8091 {option}").exit_code == 2
    expect run_command("--listen 127.0.0.1:8090").exit_code == 1
  })
}

test "a bad line closes the connection" with scenarios {
  with_server(() => {
    expect send_last("a", each("eat kimchi\ntarget\n", "x".repeat(1000))) == "error bad_command\n"
  })
}

test "checking starts off, and needs no target" with scenarios {
  with_server(() => {
    counts = "trim=0.0 passed=0 underweight=0 overweight=0 excess=0.0\n"
    expect send("a", "check\n") == "check state=off {counts}"
    expect send("a", "check on\n") == "check state=on {counts}"
    expect send("a", "ready\n") == "error no_target\n"
    expect send_last("a", "check maybe\n") == "error bad_command\n"
    expect send("b", "check\n") == "check state=on {counts}"
  })
}

test "short jars are rejected, the aim is corrected, and the books show it" with scenarios {
  with_server(["--stickiness", "30"], () => {
    _ = send("screen", "watch\n")
    start_checking("500 505 520")
    for report in sticky_reports { expect send_at_rest("ready") == report }
    expect send_at_rest("ready 1") == sticky_reports[0]
    expect send("screen", "") == sticky_reports.join("")

    expect send("a", "check\n") == "check state=on trim=4.3 {sticky_counts}"
    expect send("a", "stats\n")
      == "stats signaled=4 filled=2 missed=0 waiting=0 giveaway=15.0 short=0 rejected=2"
        + " shift=1 next=5\n"
    expect send_at_rest("mass")
      == "mass fed=4253.5 packed=1001.5 reworked=1251.3 held=1965.4 stuck=35.3\n"
    expect send("a", "target\n") == "target label=500.0 aim=505.0 upper=520.0\n"
  })
}

test "the trim outlasts other targets, switching off and unchecked jars" with scenarios {
  with_server(["--stickiness", "30"], () => {
    start_checking("500 505 520")
    for report in sticky_reports { expect send_at_rest("ready") == report }

    _ = send_at_rest("target 300 303 312")
    expect send("a", "check\n") == "check state=on trim=0.0 {sticky_counts}"
    _ = send_at_rest("target 500 510 530")
    expect send("a", "check\n") == "check state=on trim=4.3 {sticky_counts}"

    expect send("a", "check off\n") == "check state=off trim=4.3 {sticky_counts}"
    report = send_at_rest("ready")
    expect report.starts_with("fill jar=5 ") and not report.contains("trim")
    expect send("a", "check\n") == "check state=off trim=4.3 {sticky_counts}"
  })
}

test "a jar that old residue overfills is rejected, and the trim stays at 0.0" with scenarios {
  with_server(["--stickiness", "30", "--seed", "5"], () => {
    start_checking("5000 5050 5200")
    _ = send_at_rest("target 300 303 312")
    expect send_at_rest("ready")
      == "reject jar=1 label=300.0 reason=overweight measured=302.9 actual=315.1"
        + " hoppers=2,5,8,11 trim=0.0\n"
    expect send("a", "check\n")
      == "check state=on trim=0.0 passed=0 underweight=0 overweight=1 excess=0.0\n"

    expect send_at_rest("ready")
      == "reject jar=2 label=300.0 reason=underweight measured=303.1 actual=293.0"
        + " hoppers=1,6,9,10,12 trim=0.0\n"
    expect send_at_rest("ready")
      == "fill jar=3 label=300.0 measured=304.3 giveaway=4.3 actual=300.3"
        + " hoppers=7,9,11,12,14 trim=1.3\n"
    expect field(send("a", "check\n"), "trim") == "1.6"
  })
}

test "the trim can't take the aim past the upper limit" with scenarios {
  with_server(["--stickiness", "100"], () => {
    start_checking("500 505 520")
    var reports = List<Text>()
    for _ in 0..6 { reports.push(send_at_rest("ready")) }
    expect reports.all(report => field(report, "reason") == "underweight")
    expect reports.map(report => grams(report, "trim")) == [0, 3.5, 6.1, 9.8, 13.9, 17]
    expect reports[5].contains(" measured=519.8 actual=485.4 ")
    expect field(send("a", "check\n"), "trim") == "19.2"
  })
}

test "a jar that's exactly on both limits passes" with scenarios {
  with_server(["--stickiness", "0", "--hoppers", "24"], () => {
    start_checking("500 500 500")
    expect send_at_rest("ready")
      == "fill jar=1 label=500.0 measured=500.0 giveaway=0.0 actual=500.0 hoppers=1,10,12"
        + " trim=0.0\n"
  })
}

test "switching off applies to later jars, and not to one that's waiting" with scenarios {
  with_server(["--jar-wait", "60s"], () => {
    _ = send("a", "check on\ntarget 500 505 520\n", 100ms)
    send_ahead("a", "ready 1\n")
    expect send("b", "check off\nready 2\n", 100ms).starts_with("check state=off ")
    expect field(send("plant", "stats\n"), "waiting") == "2"

    expect send_for_lines("a", "", 1).ends_with(" trim=0.0\n")
    second = send_for_lines("b", "", 1)
    expect second.starts_with("fill jar=2 ") and not second.contains("trim")
  })
}

test "a checked jar's miss has no trim, and changes nothing in `check`" with scenarios {
  with_server(["--jar-wait", "0s"], () => {
    start_checking("500 505 520")
    expect send("a", "ready\n")
      == "miss jar=1 label=500.0 reason=too_little_settled settled=0 available=0.0\n"
    expect send("a", "check\n")
      == "check state=on trim=0.0 passed=0 underweight=0 overweight=0 excess=0.0\n"
  })
}

test "clients that switch checking at once are each told their own setting" with scenarios {
  with_server(() => {
    states = ["on", "off", "on"]
    replies =
      simulate(only: [], () => tasks.map_index(3, i => send("client-{i}", "check {states[i]}\n")))
    for i, reply in replies { expect field(reply, "state") == states[i] }
  })
}

test "a client that has gone doesn't replace a newer target, or end the shift" with scenarios {
  how = each(Leaving.all)
  with_server(() => {
    line_up_jars(5)
    socket = connect_and_send("ready\nreset\ntarget 250 252 260\n")
    wait(100ms)
    leave(socket, how)
    expect send("plant", "target 1000 1010 1040\n").starts_with("target label=1000.0 ")

    expect send_for_lines("screen", "", 6).lines()[5].contains(" jar=6 label=500.0 ")
    wait(1s)
    expect field(send("plant", "target\n"), "label") == "1000.0"
    stats = send("plant", "stats\n")
    expect count(stats, "signaled") == 6 and stats.ends_with(" shift=1 next=7\n")
  })
}

const batch = "target 500 505 520\nready\nstats\nready\ncheck on\nready\n"

test "a client that half-closes is answered up to its first change" with scenarios {
  with_server(() => {
    socket = connect_and_send(batch)
    leave(socket, :half_close)
    replies = read_to_end(socket)
    expect replies.size == 5 and replies[0] == "target label=500.0 aim=505.0 upper=520.0"
    expect replies[1].starts_with("fill jar=1 ") and replies[2].starts_with("stats signaled=1 ")
    expect replies[3].starts_with("fill jar=2 ") and replies[4] == "error client_left"

    expect field(send("a", "check\n"), "state") == "off"
    expect send("a", "stats\n").ends_with(" next=3\n")
  })
}

test "a client that stays has all of the same commands run" with scenarios {
  with_server(() => {
    replies = send_for_lines("a", batch, 6)
    expect replies.lines()[4].starts_with("check state=on ")
    expect field(replies.lines()[5], "jar") == "3"
  })
}

// The commands of a script, once jar 1 is finished, and how each one's reply begins.
table Line    | text: Str            | reply: Str            | is_change: Bool {
  new_jar     | "ready"              | "fill "               | false
  old_jar     | "ready 1"            | "fill jar=1 "         | false
  early_jar   | "ready 99"           | "error out_of_order"  | false
  stats       | "stats"              | "stats "              | false
  mass        | "mass"               | "mass "               | false
  show_target | "target"             | "target "             | false
  show_check  | "check"              | "check "              | false
  set_target  | "target 490 505 520" | "target label=490.0 " | true
  bad_target  | "target 500 490 520" | "error bad_target"    | true
  check_on    | "check on"           | "check state=on "     | true
  check_off   | "check off"          | "check state=off "    | true
  reset       | "reset"              | "stats "              | true
  reset_first | "reset 1"            | "stats "              | true
}

test "once a client has left, it changes neither the target, the checking nor the shift" (
  drawn: [Line; 8],
  first_jar_at: u8,
  jars_seen: u8,
  how: Leaving,
) with scenarios {
  var script = copy drawn[..]
  script.insert(first_jar_at % 9, :new_jar)
  jars = List.filled_by(script.size, i => i).filter(i => script[i] is :new_jar)

  // The client leaves while it waits for one of its jars, or else after the last.
  seen = jars_seen % (jars.size + 1)
  present = if jars.get(seen) is some(i) { i + 1 } else { script.size }
  refused = script[present..].find_where(line => line.is_change)
  answered = if how is :abort { present } else { present + (refused else script.size - present) }

  with_server(["--stickiness", "0"], () => {
    line_up_jars(0)
    _ = send("plant", "ready\n")
    socket = connect_and_send(script.map(line => "{line.text}\n").join(""))
    _ = send_for_lines("screen", "", 1 + seen)
    leave(socket, how)
    wait(15s)

    var label = "500.0", check = "off", shift = 1
    for line in script[..present] {
      if line is :set_target { label = "490.0" }
      if line is :check_on { check = "on" }
      if line is :check_off { check = "off" }
      if line is :reset or (line is :reset_first and shift == 1) { shift += 1 }
    }

    now = send("plant", "target\ncheck\nstats\n")
    expect field(now, "label") == label and field(now, "state") == check
    expect count(now, "shift") == shift and count(now, "waiting") == 0

    // After a full close, the jars stop as soon as a reply can't be delivered.
    last_jar = 1 + jars.count(i => i < answered)
    least = if how is :close { 1 + jars.count(i => i < present) } else { last_jar }
    expect least < count(now, "next") <= last_jar + 1

    if how is :half_close {
      var starts = script[..answered].flat_map(line => line.reply_starts())
      if refused is not none { starts.push("error client_left") }
      replies = read_to_end(socket)
      expect replies.size == starts.size
      for i, reply in replies { expect reply.starts_with(starts[i]) }
    }
  })
}

fn Line.reply_starts(self) -> List<Text> {
  if self is :reset | :reset_first { [@reply, "check ", "mass "] } else { [@reply] }
}

test "a client leaves by closing behind a repeat, unless that jar is finished" with scenarios {
  (repeated, last_reply, shift) = each((1, "mass ", 2), (2, "error client_left", 1))
  with_server(() => {
    line_up_jars(0)
    _ = send("plant", "ready\n")
    send_ahead("a", "ready\n")
    socket = connect_and_send("ready {repeated}\nreset\n")
    leave(socket, :half_close)
    replies = read_to_end(socket)
    expect replies[0].starts_with("fill jar={repeated} ")
    expect replies[replies.size - 1].starts_with(last_reply)
    expect count(send("plant", "stats\n"), "shift") == shift
  })
}

test "a close is noticed even if the jar finishes while earlier replies are stuck" with scenarios {
  with_server(() => {
    start_packing()

    // The first replies fit in the connection, and the rest are held back until after the signal.
    socket = connect_and_send("hoppers\n".repeat(40))
    wait(100ms)
    expect Net.write(socket, "hoppers\n".repeat(40) + "ready\nreset\n") is :sent
    leave(socket, :half_close)
    wait(5s)
    expect count(send("plant", "stats\n"), "filled") == 1
    expect read_to_end(socket).last() == "error client_left"
  })
}

test "until there's a target, the hoppers are empty and no jar is taken" with scenarios {
  with_server(["--hoppers", "8"], () => {
    empty = "phase=empty reading=0.0 waited=0 drive=100 tare=0.0 residue=0.0\n"
    expect send("a", "hoppers\n")
      == "hoppers count=8\n" + List.filled_by(8, i => "hopper number={i + 1} {empty}").join("")
    expect send("a", "ready 2\n") == "error out_of_order\n"
    expect send("a", "ready 1\n") == "error no_target\n"
    expect send("a", "stats\n").ends_with(" shift=1 next=1\n")
  })
}

test "any blanks can surround a command's words" with scenarios {
  with_server(() => {
    expect send("a", each("  target\t500\t505\t520  \n", " target   500 \t 505  520 \n"))
      == "target label=500.0 aim=505.0 upper=520.0\n"
  })
}

test "a command has at most 256 bytes" with scenarios {
  with_server(() => {
    expect send("a", "stats".pad_end(256) + "\n") == zero_stats(shift: 1, next: 1)
    expect send_last("a", "stats".pad_end(257) + "\n") == "error bad_command\n"
  })
}

test "a client that waits for no jar hasn't left, however soon it closes" with scenarios {
  with_server(() => {
    counts = "trim=0.0 passed=0 underweight=0 overweight=0 excess=0.0"
    expect send_and_half_close("reset\ntarget 500 505 520\ncheck on\n").join("\n")
      == zero_stats(shift: 1, next: 1)
        + "check state=off {counts}\n"
        + "mass fed=0.0 packed=0.0 reworked=0.0 held=0.0 stuck=0.0\n"
        + "target label=500.0 aim=505.0 upper=520.0\n"
        + "check state=on {counts}"
    expect field(send("a", "check\n"), "state") == "on"
    expect send("a", "stats\n").ends_with(" shift=2 next=1\n")
  })
}

test "a last line with no ending isn't run" with scenarios {
  with_server(() => {
    expect send_and_half_close("stats\nreset") == [zero_stats(shift: 1, next: 1).trim()]
    expect send("a", "stats\n").ends_with(" shift=1 next=1\n")
  })
}

test "a watcher that closes its sending side is disconnected" with scenarios {
  with_server(() => { expect send_and_half_close("watch\n") == ["watching next=1"] })
}

test "a repeat gets its first report, whatever the target and checking are now" with scenarios {
  with_server(() => {
    start_packing()
    fill = "fill jar=1 label=500.0 measured=505.1 giveaway=5.1 actual=503.4 hoppers=1,10,13,14\n"
    expect send_at_rest("ready 1") == fill
    _ = send("a", "check on\n")
    _ = send_at_rest("target 250 252 260")

    expect send("b", "ready 1\n") == fill
    expect send("b", "stats\n")
      == "stats signaled=1 filled=1 missed=0 waiting=0 giveaway=5.1 short=0 rejected=0"
        + " shift=1 next=2\n"
    expect send("b", "check\n")
      == "check state=on trim=0.0 passed=0 underweight=0 overweight=0 excess=0.0\n"
  })
}

test "an unchecked jar that old residue overfills is packed, and isn't flagged" with scenarios {
  with_server(["--stickiness", "30", "--seed", "5"], () => {
    _ = send("a", "target 5000 5050 5200\n")
    _ = send_at_rest("target 300 303 312")
    expect send_at_rest("ready")
      == "fill jar=1 label=300.0 measured=302.9 giveaway=2.9 actual=315.1 hoppers=2,5,8,11\n"
    expect send("a", "stats\n")
      == "stats signaled=1 filled=1 missed=0 waiting=0 giveaway=2.9 short=0 rejected=0"
        + " shift=1 next=2\n"
    expect grams(send("a", "mass\n"), "packed") == 315.1
  })
}

test "a client that has left is answered as usual, up to a bad line" with scenarios {
  with_server(["--hoppers", "8"], () => {
    replies = send_and_half_close(
      "target 500 505 520\nready\nmass\nhoppers\ntarget\ncheck\nready 1\nnonsense\nstats\n"
    )
    expect replies.map(reply => copy reply.cut(' ').0).join(" ")
      == "target fill mass hoppers {"hopper ".repeat(8)}target check fill error"
    expect replies[0] == "target label=500.0 aim=505.0 upper=520.0" and replies[12] == replies[0]
    expect replies[1].starts_with("fill jar=1 ") and replies[14] == replies[1]
    expect replies[15] == "error bad_command"
  })
}

test "clients that have closed keep their places until their jars are finished" with scenarios {
  with_small_server(["--hoppers", "8"], () => {
    _ = send("a", "target 10000 10000 10000\n")
    for name in ["a", "b", "c"] {
      send_ahead(name, "ready 1\n")
      close(name)
    }

    wait(1s)
    expect send("d", "ready 1\n") == "error too_many_clients\n"
    wait(2s)
    expect send("e", "ready 1\n").starts_with("miss jar=1 ")
  })
}
