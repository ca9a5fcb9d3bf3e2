// The attendant's connection. It sends one request, which ends in the token, and gets its answer.
//
// The report needs a token because it shows the pairs' names, and a name is all that it takes to
// join a pair that's waiting.
import net
import server/auth_throttle
import server/config
import server/listener
import ./line { Speed }
import ./protocol
import ./relay { Queues }
import ./report
import ./reservations { Rate, Refusal, Reservation }

const max_line_size = 1024

const usage =
  "error: send report TOKEN, speed KBIT TOKEN, reserve NAME KBIT TOKEN or reservations TOKEN\n"

pub const options: listener.Options = listener.Options {
  max_connections: 64,
  idle_timeout: 10s,
  files_per_connection: 0,
}

type Request = report | speed(Speed) | reserve(Reservation) | reservations

pub fn parse_reservation(name: Str, kbit: Str) -> Reservation? {
  Reservation { name: try protocol.parse_name(name), kbit: try Rate.of(try kbit.parse_digits(10)) }
}

// Returns the request and its token, which is the rest of the line and may have spaces in it.
fn parse(line: Str) -> (Request, Str)? {
  if line.strip_prefix("report ") is some(token) { return (:report, token) }
  if line.strip_prefix("reservations ") is some(token) { return (:reservations, token) }
  if line.strip_prefix("speed ") is some(rest) {
    (kbit, token) = rest.cut(' ')
    return (:speed(try Speed.of(try kbit.parse_digits(10))), try token)
  }

  (name, rest) = (try line.strip_prefix("reserve ")).cut(' ')
  (kbit, token) = (try rest).cut(' ')
  (:reserve(try parse_reservation(name, kbit)), try token)
}

pub fn handle_connection(edit connection: listener.Connection, tokens: config.Tokens) {
  claim before Queues.reserve { auth_throttle.verify_token_text returned :valid(_) }
  claim before Queues.set_speed { auth_throttle.verify_token_text returned :valid(_) }

  connection.mark_idle()
  line = connection.read_line(max_line_size).utf8_lossy()
  (request, token) = parse(line) else return connection.send(usage)
  match auth_throttle.verify_token_text(connection.socket, token, tokens) {
    :valid(_) => connection.send(carry_out(request))
    :invalid => connection.send("error: wrong token\n")
    :try_later => connection.send("error: try later\n")
  }
}

// Returns the answer.
fn carry_out(request: Request) -> Text {
  match request {
    :report => report.format(Queues.report_rows())
    :reservations => report.format_reservations(Queues.reservations())
    :speed(kbit) => ok_unless(Queues.set_speed(kbit, Clock.monotonic()))
    :reserve(wanted) => ok_unless(Queues.reserve(wanted, Clock.monotonic()))
  }
}

fn ok_unless(refusal: Refusal?) -> Text {
  if refusal is some(why) { "error: {why}\n" } else { "ok\n" }
}

pub fn send_goodbye(socket: net.Conn, reason: listener.EndReason) {
  match reason {
    :full => _ = Net.write(socket, "error: try later\n")
    :draining | :idle | :too_long | :stopped(_) | :closed | :aborted => {}
  }
}
