// Reads the options, and runs the relay until it's told to stop.
import cli
import io
import net
import serving
import tasks
import ./bottleneck { Bottleneck }
import ./codel { RoundTrip }
import ./line { Speed }
import ./packet { Memory }
import ./relay { Queues }

// Relays packets between paired callers, no faster than a slow line can carry them.
data Options is cli.Cli {
  listen: net.Address,            // where callers send their datagrams
  kbit: Speed,                    // the line's speed, in thousands of bits a second
  memory: Memory = 1_000_000,     // how many bytes may be waiting in all
  round_trip: RoundTrip = 100ms,  // how long senders take to notice a lost packet
}

// The exit code is 2 for a bad option, and 1 for any other failure.
fn main() -> u8 {
  Options { listen, kbit, memory, round_trip } = cli.read<Options>("relay")
  _serving = serving.begin()
  socket = net.listen_udp(listen.host, listen.port)
  Console.line("relaying on {listen}")
  was_told_to_stop = tasks.cancel_when(
    () => {
      with Queues = Bottleneck(kbit, memory, round_trip) { relay.run(socket) }
      tasks.is_canceled()
    },
    () => { _ = Signal.wait_for_term() },
  )
  if was_told_to_stop { 0 } else { io.report(1, "relay: the socket failed") }
}
