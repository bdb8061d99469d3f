// What the scripts share. Each runs in an empty folder, with the built program in PROGRAM and a
// free port in PORT.
import exec
import net
import settings
import server/listener { Connection }

fn server_port() -> net.Port { settings.port("PORT") else panic("PORT isn't set") }

// Returns once the server is listening. `log` is where its standard error goes.
pub fn start_server(flags: Str, log: exec.Stdio = :inherit) -> exec.Child {
  program = Env.get("PROGRAM") else panic("PROGRAM isn't set")
  arguments = "--listen 127.0.0.1:{server_port()} {flags}"
  command = exec.any_program(program, arguments.words().map(word => copy word))
  :started(server) = exec.start(command, exec.Start { output: :pipe, error: log })
    else panic("the server didn't start")
  if Exec.stream(server, :output)?.next() is none { panic("the server didn't start") }
  server
}

// A connection to that server, which closes when it's dropped.
pub type Client { pub socket: net.Conn, pub connection: Connection }

pub fn connect() -> Client {
  socket = net.connect("127.0.0.1", server_port())
  connection = listener.wrap_outgoing(socket.id(), 60s)
  Client { socket, connection }
}

pub fn Client.read_reply(edit self) -> Text { @connection.read_line(1000).utf8_lossy() }

// Sends one or more lines, and returns the first line that comes back.
pub fn Client.ask(edit self, commands: Str) -> Text {
  @connection.send("{commands}\n")
  @read_reply()
}
