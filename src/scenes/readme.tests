// README.md's examples, typed as it says to.
import server/scenarios { wait }
import ./helpers { send, with_server }

const readme: Str = embed "../../README.md"

test "README.md's examples run as shown" with scenarios {
  // Each example begins with the command that starts its server.
  examples = readme.split_text("\n    tmp/main --listen 127.0.0.1:9000").list()
  expect examples.size == 3
  lines = examples[each(1, 2)].lines()
  shown = lines[1..].filter_map(line => line.strip_prefix("    "))
  pause = each(4s, 55s)

  with_server(lines[0].words().list(), () => {
    var session = ""
    for command in shown.filter_map(line => line.strip_prefix("> ")) {
      session.add("> {command}\n" + send("a", "{command}\n"))
      wait(pause)
    }

    expect shown.size > 0 and session == shown.join("\n") + "\n"
  })
}
