// Helpers for the tests that run the real main. A scene's own steps each take some simulated time,
// so tests of timing use these callers, whose datagrams take none.
import fake_net { Network }
import net
import sim
import tasks
import server/scenarios { connect_to, write_bytes }
import ./main

pub const token = "0123456789abcdef"
pub const addresses = "--listen 127.0.0.1:8090 --attendant 127.0.0.1:8090"

pub fn with_options(options: Str, scenario: fn()) {
  settings = "ATTENDANT_TOKEN={token} {addresses} {options}"
  scenarios.run(main.main, settings: settings.words().list(), scenario)
}

// For tests that expect exact figures, which depend on just when each datagram is read.
pub fn with_exact_times(options: Str, scenario: fn()) {
  sim.set_max_delay(0ms)
  with_options(options, () => {
    Network.set_faults(fake_net.no_faults)
    scenario()
  })
}

// The cost of a payload, with `send ` and the headers.
pub fn cost_of(payload_size: Int) -> Int { payload_size + 33 }

pub type Caller { socket: net.Socket }

pub fn Caller.new() -> Caller {
  :ok(socket) = Udp.connect("127.0.0.1", 8090) else panic("there's no socket to be had")
  Caller { socket }
}

pub fn Caller.say(self, datagram: Str) { expect Udp.write(@socket, datagram) is :sent }

// Sends a numbered packet that takes this many bytes on the line.
pub fn Caller.send(self, number: Int, cost: Int = 1500) { @say("send {number}".pad_end(cost - 28)) }

pub fn Caller.hear(self, limit: Duration = 100ms) -> Text? {
  var bytes = List<u8>()
  :ok(_, _) =
    tasks.limit_waits(limit, () => Udp.receive(@socket, edit bytes, 2000)) else return none
  bytes.utf8_lossy()
}

// Returns the datagrams that have already arrived.
pub fn Caller.collect(self) -> List<Text> {
  var datagrams = List<Text>(), bytes = List<u8>()
  while Udp.receive_now(@socket, edit bytes, 2000) is :ok(_, _) {
    datagrams.push(bytes.utf8_lossy())
    bytes.clear()
  }

  datagrams
}

// Returns the numbers of the packets that arrive, until none has for a while.
pub fn Caller.hear_numbers(self, limit: Duration = 2s) -> List<Int> {
  var numbers = List<Int>()
  while @hear(limit) is some(datagram) {
    numbers.push(datagram.trim_prefix("data ").trim().to_int() else panic("that isn't a packet"))
  }

  numbers
}

pub fn Caller.ask(self, datagram: Str) -> Text? {
  @say(datagram)
  @hear()
}

pub fn Caller.ticket(self) -> Text {
  offer = @ask("leave 0000000000000000") else panic("no ticket was offered")
  offer.trim_prefix("use ")
}

pub fn Caller.join(self, name: Str) -> Text? { @ask("join {name} {@ticket()}") }

pub fn numbers_in(datagrams: [Text]) -> List<Int> {
  datagrams.filter_map(datagram => datagram.trim_prefix("data ").trim().to_int())
}

// The numbers of all the packets that the relay has sent, in order.
pub fn relayed() -> List<Int> {
  numbers_in(Udp.reply.calls.map(call => call.args.bytes.utf8_lossy()))
}

pub data Pair { sender: Caller, receiver: Caller }

pub fn Pair.new(name: Str) -> Pair {
  pair = Pair { sender: Caller(), receiver: Caller() }
  expect pair.sender.join(name) == "waiting"
  expect pair.receiver.join(name) == "paired" and pair.sender.hear() == "paired"
  pair
}

pub fn join_downloads(count: Int) -> List<Pair> {
  List.filled_by(count, number => Pair("download-{number}"))
}

// Returns all that the relay sends until it closes the connection.
pub fn read_answer(connection: net.Conn) -> Text {
  var text = ""
  while connection.next() is some(bytes) { text.add(bytes.utf8_lossy()) }
  text
}

// Sends a line to the attendant's port, and returns the whole answer.
pub fn send_line(line: Str) -> Text {
  connection = net.connect("127.0.0.1", 8090)
  connection.add("{line}\n".bytes)
  read_answer(connection)
}

pub fn set_speed(kbit: Int) -> Text { send_line("speed {kbit} {token}") }

pub fn reserve(name: Str, kbit: Int) -> Text { send_line("reserve {name} {kbit} {token}") }

pub fn listed() -> Text { send_line("reservations {token}") }

pub data Report { text: Text }

pub fn Report.fetch() -> Report { Report { text: send_line("report {token}") } }

pub fn Report.names(self) -> List<Str> { @text.lines()[1..].map(line => line.cut(' ').0) }

// Returns the figures in one pair's row that are under these headings.
pub fn Report.figures(self, name: Str, headings: Str) -> Text {
  rows = @text.lines().map(line => line.words().list())
  row = rows.first_where(cells => cells[0] == name) else panic("a row is missing")
  headings.words().map(heading => row[rows[0].find(heading) else panic("no such column")]).join(" ")
}

pub fn Report.count(self, name: Str, heading: Str) -> Int {
  @figures(name, heading).to_int() else panic("that isn't a count")
}

pub fn Report.milliseconds(self, name: Str, heading: Str) -> F64 {
  @figures(name, heading).to_float() else panic("that isn't a delay")
}

pub fn reported(name: Str, headings: Str) -> Text { Report.fetch().figures(name, headings) }
