// The options and the exit codes. The server's other scenes are in scenes/, by subject.
import server/scenarios { run_command, wait }
import ./protocol
import ./target { usual_target }
import ./weigher { weigher_for }
import ./scenes/helpers { field, send, start_packing, time_jars, with_server }

test "the line moves at 80 jars a minute, times --speed" with scenarios {
  speed = each(1, 10)
  with_server(["--speed", "{speed}"], () => {
    start_packing()
    expect (time_jars(21) - 15_000 / speed).abs() <= 50
  })
}

test "a jar waits for two seconds, unless --jar-wait says otherwise" with scenarios {
  no_flags: List<Str> = []
  (flags, wait_ms) = each((no_flags, 2000), (["--jar-wait", "1s"], 1000))
  with_server(flags, () => {
    _ = send("a", "target 10000 10000 10000\n")
    expect wait_ms <= time_jars(1) <= wait_ms + 50
    expect field(send("a", "stats\n"), "missed") == "1"
  })
}

test "--hoppers, --seed and --stickiness set up the ring" with scenarios {
  with_server(["--hoppers", "9", "--seed", "7", "--stickiness", "60"], () => {
    var twin = weigher_for(usual_target, seed: 7, size: 9, stickiness: 60)
    for _ in 0..100 { _ = twin.tick() }
    _ = twin.signal()
    report = twin.tick() else panic("nothing fits")

    start_packing()
    wait(2s)
    expect send("a", "ready\n") == protocol.report_line(report)
  })
}

test "a bad option exits with 2, and a port that's in use with 1" with scenarios {
  with_server(() => {
    option = each("--hoppers 7", "--hoppers 25", "--stickiness 101", "--speed 0", "--speed 1001")
    expect run_command("--listen 127.0.0.1:8091 {option}").exit_code == 2
    expect run_command("--listen 127.0.0.1:8090").exit_code == 1
  })
}
