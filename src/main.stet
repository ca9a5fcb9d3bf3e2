// Reads the options, and runs the relay until it's told to stop.
import cli
import io
import net
import serving
import tasks
import ./relay

// Relays packets between paired callers.
data Options is cli.Cli {
  listen: net.Address,  // where callers send their datagrams
}

// The exit code is 2 for a bad option, and 1 for any other failure.
fn main() -> u8 {
  Options { listen } = cli.read<Options>("relay")
  _serving = serving.begin()
  socket = net.listen_udp(listen.host, listen.port)
  Console.line("relaying on {listen}")
  was_told_to_stop = tasks.cancel_when(
    () => {
      relay.run(socket)
      tasks.is_canceled()
    },
    () => { _ = Signal.wait_for_term() },
  )
  if was_told_to_stop { 0 } else { io.report(1, "relay: the socket failed") }
}
