// What a watcher is sent, and when it's dropped.
import tasks
import server/scenarios
import ./helpers {
  last_words, send, send_and_half_close, send_for_lines, send_last, start_packing, with_server,
  with_small_server,
}

test "a watcher sees each later jar once, in order" with scenarios {
  with_server(() => {
    start_packing()
    _ = send("a", "ready\n")
    expect send("screen", "watch\n") == "watching next=2\n"

    replies = simulate(only: [], () => tasks.map_index(3, i => send("client-{i}", "ready\n")))
    _ = send("b", "ready 2\n")
    expect send("screen", "") == replies.sorted().join("")

    expect send_last("screen", "ready\n") == "error bad_command\n"
  })
}

test "a watcher that falls behind holds nobody up, and is told where it lost track" with scenarios {
  with_small_server(["--speed", "1000"], () => {
    _ = send("a", "target 500 505 520\n")
    _ = send("screen", "watch\n")

    // The screen reads nothing, and these reports are more than its connection holds.
    reports = send_for_lines("a", "ready\n".repeat(1000), 1000)
    expect reports.lines().size == 1000

    seen = last_words("screen").strip_suffix("error forgotten\n") else panic("it wasn't told")
    expect seen.ends_with("\n") and reports.starts_with(seen)
  })
}

test "a watcher that closes its sending side is disconnected" with scenarios {
  with_server(() => { expect send_and_half_close("watch\n") == ["watching next=1"] })
}
