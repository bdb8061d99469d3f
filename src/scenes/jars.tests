// Targets, ready signals and their repeats, and the books that they lead to.
import tasks
import server/scenarios { close, wait }
import ./helpers {
  field, grams, send, send_ahead, send_at_rest, send_for_lines, start_packing, with_server,
  with_small_server,
}

test "clients share the target, and a bad one changes nothing" with scenarios {
  with_server(() => {
    expect send("a", "target\n") == "error no_target\n"
    expect send("a", "target 500 505 520.5\n") == "target label=500.0 aim=505.0 upper=520.5\n"
    expect send("b", "target 500 490 520\n") == "error bad_target\n"
    expect send("b", "target\r\n") == "target label=500.0 aim=505.0 upper=520.5\n"
  })
}

test "a new target applies to later jars, and not to one that's waiting" with scenarios {
  with_server(() => {
    _ = send("plant", "target 500 505 520\n")
    send_ahead("a", "ready\n", quiet_for: 100ms)
    expect send("plant", "target 400 404 416\n") == "target label=400.0 aim=404.0 upper=416.0\n"

    later = send("b", "ready\n")
    expect later.starts_with("fill jar=2 label=400.0 ") and 400 <= grams(later, "measured") <= 416
    first = send("a", "")
    expect first.starts_with("fill jar=1 label=500.0 ") and 500 <= grams(first, "measured") <= 520
  })
}

test "until there's a target, the hoppers are empty and no jar is taken" with scenarios {
  with_server(["--hoppers", "8"], () => {
    empty = "phase=empty reading=0.0 waited=0 drive=100 tare=0.0 residue=0.0\n"
    expect send("a", "hoppers\n")
      == "hoppers count=8\n" + List.filled_by(8, i => "hopper number={i + 1} {empty}").join("")
    expect send("a", "ready 2\n") == "error out_of_order\n"
    expect send("a", "ready 1\n") == "error no_target\n"
    expect send("a", "stats\n").ends_with(" shift=1 next=1\n")
  })
}

test "the hoppers fill once there's a target" with scenarios {
  with_server(() => {
    wait(2s)
    expect send("a", "mass\n") == "mass fed=0.0 packed=0.0 reworked=0.0 held=0.0 stuck=0.0\n"
    _ = send("a", "target 500 505 520\n")
    expect send("a", "hoppers\n").count("phase=feeding") == 14

    wait(3s)
    reply = send("a", "hoppers\n")
    lines = reply.lines()
    expect lines[0] == "hoppers count=14" and field(lines[14], "number") == "14"
    expect reply.count("phase=settled") == 14
    mass = send("a", "mass\n")
    expect lines[1..].sum(line => grams(line, "reading"))
      == grams(mass, "fed") - grams(mass, "reworked")
  })
}

test "a ready jar is filled, and the books show it" with scenarios {
  with_server(() => {
    expect send("a", "ready\n") == "error no_target\n"
    start_packing()
    hoppers = send("a", "hoppers\n")
    fill = send("a", "ready\n")
    expect fill.starts_with("fill jar=1 label=500.0 ")

    chosen =
      field(fill, "hoppers").split(',').map(number => number.to_int() else panic("bad number"))
    measured = grams(fill, "measured")
    expect measured == chosen.sum(number => grams(hoppers.lines()[number], "reading"))
    expect (measured - 505).abs() < 2 and grams(fill, "giveaway") == measured - 500
    expect grams(send("a", "mass\n"), "packed") == grams(fill, "actual")
    expect send("a", "stats\n")
      .starts_with("stats signaled=1 filled=1 missed=0 waiting=0 giveaway={measured - 500}")
  })
}

test "a missed jar is told why" with scenarios {
  with_server(["--jar-wait", "0s"], () => {
    _ = send("a", "target 500 505 520\n")
    expect send("a", "ready\n")
      == "miss jar=1 label=500.0 reason=too_little_settled settled=0 available=0.0\n"
  })
}

test "a client's own books agree with stats, mass and hoppers" with scenarios {
  with_server(["--stickiness", "40"], () => {
    start_packing()
    var fills = List<Text>()
    for _ in 0..30 { fills.push(send("a", "ready\n")) }
    wait(10s)

    short = fills.count(fill => grams(fill, "actual") < 500)
    giveaway = fills.sum(fill => grams(fill, "measured") - 500)
    expect send("a", "stats\n")
      == "stats signaled=30 filled=30 missed=0 waiting=0 giveaway={giveaway} short={short}"
        + " rejected=0 shift=1 next=31\n"

    // A scale at rest shows all that's in its hopper, less its tare.
    reply = send("a", "hoppers\n")
    hoppers = reply.lines()[1..]
    expect reply.count("phase=settled") == 14
    stuck = hoppers.sum(line => grams(line, "residue"))
    held = hoppers.sum(line => grams(line, "reading") + grams(line, "tare")) - stuck

    mass = send("a", "mass\n")
    packed = fills.sum(fill => grams(fill, "actual"))
    reworked = grams(mass, "fed") - packed - held - stuck
    expect mass.ends_with(" packed={packed} reworked={reworked} held={held} stuck={stuck}\n")
  })
}

test "clients that signal at once each get a jar of their own" with scenarios {
  with_server(() => {
    start_packing()
    replies = simulate(only: [], () => tasks.map_index(3, i => send("client-{i}", "ready\n")))
    expect replies.map(reply => field(reply, "jar")).sorted() == ["1", "2", "3"]
    expect replies.sum(reply => grams(reply, "actual")) == grams(send("a", "mass\n"), "packed")
  })
}

test "a full line refuses a new jar, and answers all 100 that are in it" with scenarios {
  with_server(() => {
    // Nothing has settled yet, so no jar leaves while the line fills.
    _ = send("a", "target 500 505 520\n")
    replies = tasks.map_index(101, i => send_for_lines("client-{i}", "ready\n", 1))
    expect replies.count(reply => reply == "error line_full\n") == 1
    for jar in 1..=100 {
      expect replies.count(reply => reply.contains(" jar={jar} ")) == 1
    }

    // The refused signal took no number, and its client can try again.
    refused = replies.find("error line_full\n") else panic("nobody was refused")
    close("client-{refused}")
    expect send("client-{refused}", "ready\n").starts_with("fill jar=101 ")
  })
}

test "clients that signal the same jar at once share one fill" with scenarios {
  with_server(() => {
    start_packing()
    replies = simulate(only: [], () => tasks.map_index(3, i => send("client-{i}", "ready 1\n")))
    expect replies[0].starts_with("fill jar=1 ") and replies.all(reply => reply == replies[0])
    wait(5s)
    expect grams(send("a", "mass\n"), "packed") == grams(replies[0], "actual")
  })
}

test "a client that lost its reply can ask again, and gets no second fill" with scenarios {
  with_server(() => {
    _ = send("a", "target 500 505 520\n")
    send_ahead("a", "ready 1\n", quiet_for: 100ms)
    close("a")
    wait(each(0s, 10s))

    fill = send("a", "ready 1\n")
    expect fill.starts_with("fill jar=1 ") and send("a", "ready 1\n") == fill
    expect send("a", "ready 3\n") == "error out_of_order\n"
    expect send("a", "stats\n").starts_with("stats signaled=1 filled=1 missed=0 waiting=0 ")
    expect send("a", "ready 2\n").starts_with("fill jar=2 ")
  })
}

test "a repeat gets its first report, whatever the target and checking are now" with scenarios {
  with_server(() => {
    start_packing()
    fill = "fill jar=1 label=500.0 measured=505.1 giveaway=5.1 actual=503.4 hoppers=1,10,13,14\n"
    expect send_at_rest("ready 1") == fill
    _ = send("a", "check on\n")
    _ = send_at_rest("target 250 252 260")

    expect send("b", "ready 1\n") == fill
    expect send("b", "stats\n")
      == "stats signaled=1 filled=1 missed=0 waiting=0 giveaway=5.1 short=0 rejected=0"
        + " shift=1 next=2\n"
    expect send("b", "check\n")
      == "check state=on trim=0.0 passed=0 underweight=0 overweight=0 excess=0.0\n"
  })
}

test "a repeat of a forgotten jar is refused, and gets no second fill" with scenarios {
  with_small_server(() => {
    start_packing()
    reports = send_for_lines("a", "ready\n".repeat(21), 21)
    packed = grams(send("a", "mass\n"), "packed")
    expect send("a", "ready 1\n") == "error forgotten\n"
    expect send("a", "ready 2\n") == "{reports.lines()[1]}\n"
    wait(5s)
    expect grams(send("a", "mass\n"), "packed") == packed
  })
}
