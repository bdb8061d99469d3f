// Has clients leave the built server at the same time. Only real sockets show a close behind a
// backlog, or an abort after a half-close. It runs in an empty folder, with the program in PROGRAM
// and a port in PORT.
import exec
import net
import settings
import tasks
import server/listener { Connection }

const clients = 24

// All that the server takes in while a jar waits.
const largest_backlog = 64 << 10

type Leaving = half_close | close | abort | half_close_and_abort

fn ask(edit connection: Connection, command: Str) -> Text {
  connection.send("{command}\n")
  connection.read_line(1000).utf8_lossy()
}

fn signal_and_leave(port: net.Port, how: Leaving, backlog: Size) {
  socket = net.connect("127.0.0.1", port)
  var connection = listener.wrap_outgoing(socket.id(), 60s)

  // After an abort, not even a `ready` may run.
  late = if how is :abort | :half_close_and_abort { "ready" } else { "reset" }

  // The reply to `target` is sent once the jar that follows it has joined the line.
  _ = ask(edit connection, "target\nready\n{late}" + "\nmass".repeat(backlog / 5))

  if how is :half_close | :half_close_and_abort { Net.shutdown(socket) }
  match how {
    :half_close => {
      _ = connection.read_line(1000)
      reply = connection.read_line(1000).utf8_lossy()
      if reply != "error client_left" { panic("not refused: {reply}") }
    }
    :close => Net.close(socket)
    :abort | :half_close_and_abort => net.reset(socket)
  }
}

fn main() {
  program = Env.get("PROGRAM") else panic("PROGRAM isn't set")
  port = settings.port("PORT") else panic("PORT isn't set")
  flags = "--listen 127.0.0.1:{port} --hoppers 8 --speed 5 --jar-wait 25s"
  command = exec.any_program(program, flags.words().map(word => copy word))
  :started(server) = exec.start(command, exec.Start { output: :pipe, error: :inherit })
    else panic("the server didn't start")
  if Exec.stream(server, :output)?.next() is none { panic("the server didn't start") }

  // Nothing fits the first jar, so it holds up the line for five seconds while the clients leave.
  socket = net.connect("127.0.0.1", port)
  var plant = listener.wrap_outgoing(socket.id(), 60s)
  _ = ask(edit plant, "target 10000 10000 10000\nready")
  clerk_socket = net.connect("127.0.0.1", port)
  var clerk = listener.wrap_outgoing(clerk_socket.id(), 60s)
  _ = ask(edit clerk, "target 500 505 520")

  _ = tasks.map_index(clients, i => {
    signal_and_leave(port, Leaving.all[i % 4], if i % 8 < 4 { 0 } else { largest_backlog })
  })

  // This jar is behind all of theirs.
  _ = ask(edit clerk, "ready")
  stats = ask(edit clerk, "stats")
  if not stats.ends_with(" shift=1 next={clients + 3}") { panic("a late command ran: {stats}") }
  _ = take server
}
