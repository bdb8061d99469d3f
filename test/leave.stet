// Has clients leave the built server at the same time. Only real sockets show a close behind a
// backlog, or an abort after a half-close.
import net
import tasks
import ./helpers { connect, start_server }

const clients = 24

// All that the server takes in while a jar waits.
const largest_backlog = 64 << 10

type Leaving = half_close | close | abort | half_close_and_abort

fn signal_and_leave(how: Leaving, backlog: Size) {
  var client = connect()

  // After an abort, not even a `ready` may run.
  late = if how is :abort | :half_close_and_abort { "ready" } else { "reset" }

  // The reply to `target` is sent once the jar that follows it has joined the line.
  _ = client.ask("target\nready\n{late}" + "\nmass".repeat(backlog / 5))

  if how is :half_close | :half_close_and_abort { Net.shutdown(client.socket) }
  match how {
    :half_close => {
      _ = client.read_reply()
      reply = client.read_reply()
      if reply != "error client_left" { panic("not refused: {reply}") }
    }
    :close => Net.close(client.socket)
    :abort | :half_close_and_abort => net.reset(client.socket)
  }
}

fn main() {
  server = start_server("--hoppers 8 --speed 5 --jar-wait 25s")

  // Nothing fits the first jar, so it holds up the line for five seconds while the clients leave.
  var plant = connect()
  _ = plant.ask("target 10000 10000 10000\nready")
  var clerk = connect()
  _ = clerk.ask("target 500 505 520")

  _ = tasks.map_index(clients, i => {
    signal_and_leave(Leaving.all[i % 4], if i % 8 < 4 { 0 } else { largest_backlog })
  })

  // This jar is behind all of theirs.
  _ = clerk.ask("ready")
  stats = clerk.ask("stats")
  if not stats.ends_with(" shift=1 next={clients + 3}") { panic("a late command ran: {stats}") }
  _ = take server
}
