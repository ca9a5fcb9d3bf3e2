// The attendant's connection. It sends the line `report TOKEN`, and gets the table back.
//
// The report needs a token because it shows the pairs' names, and a name is all that it takes to
// join a pair that's waiting.
import net
import server/auth_throttle
import server/config
import server/listener
import ./relay { Queues }
import ./report

const max_line_size = 1024

pub const options: listener.Options = listener.Options {
  max_connections: 64,
  idle_timeout: 10s,
  files_per_connection: 0,
}

pub fn handle_connection(edit connection: listener.Connection, tokens: config.Tokens) {
  connection.mark_idle()
  line = connection.read_line(max_line_size).utf8_lossy()
  token = line.strip_prefix("report ") else return connection.send("error: send report TOKEN\n")
  match auth_throttle.verify_token_text(connection.socket, token, tokens) {
    :valid(_) => connection.send(report.format(Queues.report_rows()))
    :invalid => connection.send("error: wrong token\n")
    :try_later => connection.send("error: try later\n")
  }
}

pub fn send_goodbye(socket: net.Conn, reason: listener.EndReason) {
  match reason {
    :full => _ = Net.write(socket, "error: try later\n")
    :draining | :idle | :too_long | :stopped(_) | :closed | :aborted => {}
  }
}
