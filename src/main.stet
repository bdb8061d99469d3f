// A simulated combination weigher for kimchi, which plant software drives over TCP.
must only panic explicitly

import cli
import net
import tasks
import server/listener
import ./kimchi { Kimchi, Stickiness, usual_stickiness }
import ./ring { HopperCount, Ring }
import ./shutdown
import ./state { Shared, Speed, State }
import ./talk
import ./weigher { Weigher }

// No shift ends without its closing lines being kept.
claim never uses Weigher.start_shift except [State.end_shift]

data Options is cli.Cli {
  listen: net.Address,  // where clients connect
  hoppers: HopperCount = 14,  // how many hoppers the ring has
  jar_wait: Duration = 2s,  // how long a jar may wait for a combination before it's missed
  stickiness: Stickiness = usual_stickiness,  // how much clings to the hoppers, where 0 is nothing
  seed: Int = 1,  // picks how the kimchi falls
  speed: Speed = 1,  // how many times faster than real time to run
}

// The exit code is 2 for a bad option, and 1 for any other failure.
fn main() { serve(talk.options, state.usual_max_reports) }

// Tests pass smaller limits than main does, so that they can reach them.
pub fn serve(connections: listener.Options, max_reports: Size) {
  options = cli.read<Options>("weigher")
  ring = Ring(options.hoppers, Kimchi(options.seed, options.stickiness))
  with Shared = state.new(Weigher(ring, options.jar_wait), max_reports) {
    has_listened = listener.serve(
      options.listen.host,
      options.listen.port,
      connections,
      port => Console.line("listening on {options.listen.line_with_port(port)}"),
      talk.handle_connection,
      talk.send_goodbye,
      background: () => {
        _ = tasks.all(() => state.run_machine(options.speed), shutdown.wind_down)
      },
    )
    if not has_listened { tasks.quit(1) }
  }
}
