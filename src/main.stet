// Reads the options, and runs the relay until it's told to stop.
must only panic explicitly

import cli
import net
import tasks
import server/auth_throttle
import server/config
import server/listener
import ./attendant
import ./bottleneck { Bottleneck }
import ./line { Speed }
import ./packet { Memory }
import ./relay { Queues }
import ./reservations { Reservation }
import ./tuning { RoundTrip }

// Relays packets between paired callers, no faster than a slow line can carry them.
// Set ATTENDANT_TOKEN to the token that the attendant will give.
data Options {
  listen: net.Address,            // where callers send their datagrams
  attendant: net.Address,         // where the attendant connects, over TCP
  kbit: Speed,                    // the line's speed, in thousands of bits a second
  memory: Memory = 1_000_000,     // how many bytes may be waiting in all
  round_trip: RoundTrip = 100ms,  // how long senders take to notice a lost packet
  reserve: List<cli.AnyText>,     // a rate to reserve for a name
}

Options is cli.Cli { reserve as "--reserve NAME=KBIT" }

// The report is only made for a connection that has given a valid token.
claim before Queues.report_rows inside attendant.handle_connection {
  auth_throttle.verify_token_text returned :valid(_)
}

// The same goes for listing the reservations.
claim before Queues.reservations inside attendant.handle_connection {
  auth_throttle.verify_token_text returned :valid(_)
}

// Only the options and the attendant change a reservation.
claim never uses Queues.reserve except [reserve_all, attendant.handle_connection]

// Only the attendant changes the speed.
claim never uses Queues.set_speed except [attendant.handle_connection]

// The exit code is 2 for a bad option, and 1 for any other failure.
fn main() {
  // The queues are made with the options just as they were given.
  claim before Bottleneck.new(speed, memory, round_trip) {
    any cli.read<Options>(_, _, _, _, _) returned given {
      speed == given.kbit and memory == given.memory and round_trip == given.round_trip
    }
  }

  options = cli.read<Options>("relay")
  tokens = config.token_from_env("ATTENDANT_TOKEN", "attendant")
  with Queues = Bottleneck(options.kbit, options.memory, options.round_trip) {
    reserve_all(options.reserve)
    socket = net.listen_udp(options.listen.host, options.listen.port)
    relay_port = LocalPort.of_socket(socket) else panic("the relay listens on an IP address")
    relay_address = options.listen.line_with_port(relay_port)
    has_listened = listener.serve(
      options.attendant.host,
      options.attendant.port,
      attendant.options,
      port => Console.line(
        "relaying on {relay_address}, reporting on {options.attendant.line_with_port(port)}"
      ),
      connection => attendant.handle_connection(edit connection, tokens),
      attendant.send_goodbye,
      background: () => run_relay(socket),
    )
    if not has_listened { tasks.quit(1) }
  }
}

// An error gives the option's position, since a name is a secret and has to stay out of the log.
fn reserve_all(values: [cli.AnyText]) {
  for index, value in values {
    wanted = parse_reserve_option(value.text()) else fail cli.invalid(
      "relay",
      "--reserve number {index + 1} has to be NAME=KBIT, with a pair's name and 0 to 1000000",
    )
    if Queues.reserve(wanted, Clock.monotonic()) is some(refusal) {
      fail cli.invalid("relay", "--reserve number {index + 1} is refused: {refusal}")
    }
  }
}

fn parse_reserve_option(value: Str) -> Reservation? {
  (name, kbit) = value.cut('=')
  attendant.parse_reservation(name, try kbit)
}

fn run_relay(socket: net.Socket) {
  relay.run(socket)
  if tasks.is_canceled() { return }
  Log.line("the callers' socket failed")
  tasks.quit(1)
}
