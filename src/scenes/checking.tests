// The checkweigher's verdicts, its counts and its trim.
import tasks
import server/scenarios
import ./helpers {
  field, grams, send, send_ahead, send_at_rest, send_for_lines, send_last, start_checking,
  sticky_counts, sticky_reports, with_server,
}

test "checking starts off, and needs no target" with scenarios {
  with_server(() => {
    counts = "trim=0.0 passed=0 underweight=0 overweight=0 excess=0.0\n"
    expect send("a", "check\n") == "check state=off {counts}"
    expect send("a", "check on\n") == "check state=on {counts}"
    expect send("a", "ready\n") == "error no_target\n"
    expect send_last("a", "check maybe\n") == "error bad_command\n"
    expect send("b", "check\n") == "check state=on {counts}"
  })
}

test "switching off applies to later jars, and not to one that's waiting" with scenarios {
  with_server(["--jar-wait", "60s"], () => {
    _ = send("a", "check on\ntarget 500 505 520\n", 100ms)
    send_ahead("a", "ready 1\n")
    expect send("b", "check off\nready 2\n", 100ms).starts_with("check state=off ")
    expect field(send("plant", "stats\n"), "waiting") == "2"

    expect send_for_lines("a", "", 1).ends_with(" trim=0.0\n")
    second = send_for_lines("b", "", 1)
    expect second.starts_with("fill jar=2 ") and not second.contains("trim")
  })
}

test "clients that switch checking at once are each told their own setting" with scenarios {
  with_server(() => {
    states = ["on", "off", "on"]
    replies =
      simulate(only: [], () => tasks.map_index(3, i => send("client-{i}", "check {states[i]}\n")))
    for i, reply in replies { expect field(reply, "state") == states[i] }
  })
}

test "short jars are rejected, the aim is corrected, and the books show it" with scenarios {
  with_server(["--stickiness", "30"], () => {
    _ = send("screen", "watch\n")
    start_checking("500 505 520")
    for report in sticky_reports { expect send_at_rest("ready") == report }
    expect send_at_rest("ready 1") == sticky_reports[0]
    expect send("screen", "") == sticky_reports.join("")

    expect send("a", "check\n") == "check state=on trim=4.3 {sticky_counts}"
    expect send("a", "stats\n")
      == "stats signaled=4 filled=2 missed=0 waiting=0 giveaway=15.0 short=0 rejected=2"
        + " shift=1 next=5\n"
    expect send_at_rest("mass")
      == "mass fed=4253.5 packed=1001.5 reworked=1251.3 held=1965.4 stuck=35.3\n"
    expect send("a", "target\n") == "target label=500.0 aim=505.0 upper=520.0\n"
  })
}

test "a jar that's exactly on both limits passes" with scenarios {
  with_server(["--stickiness", "0", "--hoppers", "24"], () => {
    start_checking("500 500 500")
    expect send_at_rest("ready")
      == "fill jar=1 label=500.0 measured=500.0 giveaway=0.0 actual=500.0 hoppers=1,10,12"
        + " trim=0.0\n"
  })
}

test "a checked jar's miss has no trim, and changes nothing in `check`" with scenarios {
  with_server(["--jar-wait", "0s"], () => {
    start_checking("500 505 520")
    expect send("a", "ready\n")
      == "miss jar=1 label=500.0 reason=too_little_settled settled=0 available=0.0\n"
    expect send("a", "check\n")
      == "check state=on trim=0.0 passed=0 underweight=0 overweight=0 excess=0.0\n"
  })
}

test "a jar that old residue overfills is rejected, and the trim stays at 0.0" with scenarios {
  with_server(["--stickiness", "30", "--seed", "5"], () => {
    start_checking("5000 5050 5200")
    _ = send_at_rest("target 300 303 312")
    expect send_at_rest("ready")
      == "reject jar=1 label=300.0 reason=overweight measured=302.9 actual=315.1"
        + " hoppers=2,5,8,11 trim=0.0\n"
    expect send("a", "check\n")
      == "check state=on trim=0.0 passed=0 underweight=0 overweight=1 excess=0.0\n"

    expect send_at_rest("ready")
      == "reject jar=2 label=300.0 reason=underweight measured=303.1 actual=293.0"
        + " hoppers=1,6,9,10,12 trim=0.0\n"
    expect send_at_rest("ready")
      == "fill jar=3 label=300.0 measured=304.3 giveaway=4.3 actual=300.3"
        + " hoppers=7,9,11,12,14 trim=1.3\n"
    expect field(send("a", "check\n"), "trim") == "1.6"
  })
}

test "an unchecked jar that old residue overfills is packed, and isn't flagged" with scenarios {
  with_server(["--stickiness", "30", "--seed", "5"], () => {
    _ = send("a", "target 5000 5050 5200\n")
    _ = send_at_rest("target 300 303 312")
    expect send_at_rest("ready")
      == "fill jar=1 label=300.0 measured=302.9 giveaway=2.9 actual=315.1 hoppers=2,5,8,11\n"
    expect send("a", "stats\n")
      == "stats signaled=1 filled=1 missed=0 waiting=0 giveaway=2.9 short=0 rejected=0"
        + " shift=1 next=2\n"
    expect grams(send("a", "mass\n"), "packed") == 315.1
  })
}

test "the trim outlasts other targets, switching off and unchecked jars" with scenarios {
  with_server(["--stickiness", "30"], () => {
    start_checking("500 505 520")
    for report in sticky_reports { expect send_at_rest("ready") == report }

    _ = send_at_rest("target 300 303 312")
    expect send("a", "check\n") == "check state=on trim=0.0 {sticky_counts}"
    _ = send_at_rest("target 500 510 530")
    expect send("a", "check\n") == "check state=on trim=4.3 {sticky_counts}"

    expect send("a", "check off\n") == "check state=off trim=4.3 {sticky_counts}"
    report = send_at_rest("ready")
    expect report.starts_with("fill jar=5 ") and not report.contains("trim")
    expect send("a", "check\n") == "check state=off trim=4.3 {sticky_counts}"
  })
}

test "the trim can't take the aim past the upper limit" with scenarios {
  with_server(["--stickiness", "100"], () => {
    start_checking("500 505 520")
    var reports = List<Text>()
    for _ in 0..6 { reports.push(send_at_rest("ready")) }
    expect reports.all(report => field(report, "reason") == "underweight")
    expect reports.map(report => grams(report, "trim")) == [0, 3.5, 6.1, 9.8, 13.9, 17]
    expect reports[5].contains(" measured=519.8 actual=485.4 ")
    expect field(send("a", "check\n"), "trim") == "19.2"
  })
}
