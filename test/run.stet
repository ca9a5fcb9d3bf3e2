// Runs the built relay on real sockets and a real clock: a call beside a download, a reserved one
// beside seven, a change of speed, a stolen ticket, and a flood from as many pairs and reservations
// as it allows.
// PROGRAM is the relay's path, and PORT is a free port.
import error
import exec
import net
import settings
import tasks

const token = "0123456789abcdef"

type Caller { socket: net.Socket, relay: net.Port }

fn Caller.new(host: Host, relay: net.Port) -> Caller {
  Caller { socket: net.listen_udp(host, 0), relay }
}

fn Caller.say(self, datagram: Str) {
  check(Udp.send(@socket, "127.0.0.1", @relay, datagram) is :sent, "a datagram wasn't sent")
}

fn Caller.hear(self, limit: Duration = 10s) -> Text? {
  var bytes = List<u8>()
  :ok(_, _) =
    tasks.limit_waits(limit, () => Udp.receive(@socket, edit bytes, 2000)) else return none
  bytes.utf8_lossy()
}

fn Caller.join(self, name: Str) -> Text? {
  @say("join {name} 0000000000000000")
  offer = try @hear()
  @say("join {name} {try offer.strip_prefix("use ")}")
  @hear()
}

type Pair { sender: Caller, receiver: Caller }

fn Pair.new(host: Host, relay: net.Port, name: Str) -> Pair {
  pair = Pair { sender: Caller(host, relay), receiver: Caller(host, relay) }
  check(pair.receiver.join(name) == "waiting", "{name} wasn't opened")
  check(
    pair.sender.join(name) == "paired" and pair.receiver.hear() == "paired",
    "{name} isn't paired",
  )
  pair
}

// Sends numbered packets at a steady pace, and returns how many arrived.
fn Pair.stream(self, count: Int, size: Int, gap: Duration) -> Int {
  (_, arrived) = tasks.all(
    () => for number in 0..count {
      @sender.say("send {number}".pad_end(size))
      _ = Timer.sleep(gap)
    },
    () => @count_in_order(last: count - 1),
  )
  arrived
}

fn Pair.count_in_order(self, last: Int) -> Int {
  var count = 0, latest = -1
  while latest < last {
    datagram = @receiver.hear() else panic("the last packet never came")
    number = datagram.trim_prefix("data ").trim().to_int() else panic("a packet was damaged")
    check(number > latest, "packets were reordered")
    latest = number
    count += 1
  }

  count
}

fn ask_as_attendant(port: net.Port, request: Str) -> Text {
  connection = net.connect("127.0.0.1", port)
  connection.add("{request} {token}\n".bytes)
  var text = ""
  while connection.next() is some(bytes) { text.add(bytes.utf8_lossy()) }
  text
}

type Report { text: Text }

fn Report.fetch(port: net.Port) -> Report { Report { text: ask_as_attendant(port, "report") } }

fn Report.figure(self, pair: Str, heading: Str) -> F64 {
  rows = @text.lines().map(line => line.words().list())
  column = rows[0].find(heading) else panic("a column is missing")
  row = rows.first_where(cells => cells[0] == pair) else panic("a row is missing")
  row[column].to_float() else panic("a figure is missing")
}

fn Report.check_counts(self, pair: Str) {
  accounted = ["delivered", "waiting", "early", "no-room", "failed"].map(h => @figure(pair, h))
  check(accounted.sum() == @figure(pair, "received"), "{pair}'s counts don't add up")
}

fn check(holds: Bool, problem: Str) {
  if holds { return }
  Log.line("{problem}")
  panic("a check failed")
}

fn call_beside_download(port: net.Port) {
  download = Pair("127.0.0.1", port, "download")
  call = Pair("127.0.0.1", port, "call")
  began_at = Clock.monotonic()
  (downloaded, heard) = tasks.all(
    () => download.stream(300, size: 1472, gap: 10ms),
    () => call.stream(150, size: 172, gap: 20ms),
  )
  seconds = (Clock.monotonic() - began_at).float_seconds()
  report = Report.fetch(port)
  Console.print(report.text)

  for pair in ["download", "call", "(all)"] { report.check_counts(pair) }
  check(report.figure("download", "delivered") == F64(downloaded), "deliveries were miscounted")
  check(report.figure("download", "early") > 0, "the download wasn't cut back")
  check(heard == 150, "the call lost packets")
  check(report.figure("call", "mean-ms") < 100, "the call was held up")
  check(report.figure("call", "plain-mean-ms") > 500, "a plain queue would have been slower")

  // The last packet has only just been put on the line.
  check(F64((downloaded - 1) * 1500 + heard * 200) <= (seconds + 0.002) * 64_000, "it was too fast")
}

fn reserved_call_beside_downloads(port: net.Port) {
  check(ask_as_attendant(port, "reserve booth1 170") == "ok\n", "the rate wasn't reserved")
  call = Pair("127.0.0.1", port, "booth1")
  downloads = List.filled_by(7, number => Pair("127.0.0.1", port, "download-{number}"))

  // The allowance starts empty.
  _ = Timer.sleep(200ms)
  (_, heard) = tasks.all(
    () => tasks.map(downloads, download => download.stream(30, size: 1472, gap: 100ms)),
    () => call.stream(300, size: 177, gap: 10ms),
  )
  report = Report.fetch(port)
  Console.print(report.text)

  check(heard == 300, "the call lost packets")
  check(report.figure("booth1", "mean-ms") < 100, "the call was held up")

  // If the machine stalls the relay, the packets that pile up can outrun the allowance.
  check(report.figure("booth1", "reserved-sent") > 200, "the allowance didn't pay for the call")
}

fn speed_changed_during_burst(port: net.Port) {
  check(ask_as_attendant(port, "speed 12") == "ok\n", "the speed wasn't lowered")
  download = Pair("127.0.0.1", port, "download")
  began_at = Clock.monotonic()
  for number in 0..21 { download.sender.say("send {number}".pad_end(1472)) }
  check(download.receiver.hear() is not none, "the first packet never came")
  check(ask_as_attendant(port, "speed 240") == "ok\n", "the speed wasn't raised")
  check(download.count_in_order(last: 20) == 20, "the burst lost packets")

  // The first packet keeps its second on the line, and each of the rest takes 50 ms.
  taken = Clock.monotonic() - began_at
  check(taken >= 1s + 19 * 50ms - 2ms, "it was too fast")
  check(taken < 10s, "the waiting packets kept the old speed")
}

fn ticket_from_another_host(port: net.Port) {
  shared_port = net.Port(port + 1)
  owner = Caller { socket: net.listen_udp("127.0.0.2", shared_port), relay: port }
  forger = Caller { socket: net.listen_udp("127.0.0.3", shared_port), relay: port }
  owner.say("join call 0000000000000000")
  offer = owner.hear() else panic("no ticket was offered")
  request = "join call {offer.trim_prefix("use ")}"
  forger.say(request)
  check(forger.hear()?.starts_with("use ") == true, "a ticket was good on another host")
  owner.say(request)
  check(owner.hear() == "waiting", "a ticket wasn't good on its own host")
}

fn flood_from_every_pair(port: net.Port) {
  hosts: List<Host> = ["127.0.0.1", "127.0.0.2", "127.0.0.3", "127.0.0.4"]
  var pairs = List<Pair>()
  for number in 0..1024 {
    pairs.push(Pair(hosts[number / 256], port, "pair-{number}"))
    if number == 255 {
      check(Caller(hosts[0], port).join("extra") == "full", "a host has too many")
    }
  }

  check(Caller("127.0.0.5", port).join("extra") == "full", "there are too many pairs")
  for size in [5, 1472, 1473, 65_507, 1472, 1472, 5, 5] {
    for pair in pairs {
      pair.sender.say("send ".pad_end(size))

      // Waiting for an answer keeps the system's own buffer from overflowing.
      pair.sender.say("leave 0000000000000000")
      check(pair.sender.hear() is not none, "the relay stopped answering")
    }
  }

  report = Report.fetch(port)
  report.check_counts("(all)")
  check(report.text.lines().size == 1026, "the report is missing pairs")
  check(report.figure("(all)", "received") == 8 * 1024, "packets went uncounted")
  check(report.figure("(all)", "failed") == 2 * 1024, "oversized packets were miscounted")
  check(report.figure("(all)", "no-room") > 0, "memory never overflowed")
}

fn flood_with_every_reservation(port: net.Port) {
  for number in 0..100 {
    check(ask_as_attendant(port, "reserve pair-{number} 3") == "ok\n", "a rate wasn't reserved")
  }

  flood_from_every_pair(port)
  check(Report.fetch(port).figure("(all)", "reserved-kbit") == 300, "a reservation was lost")

  refusal = "error: reservations need a speed of at least 400 kbit\n"
  check(ask_as_attendant(port, "speed 399") == refusal, "the reservations outgrew the line")
  for kbit in [400, 1_000_000] {
    check(ask_as_attendant(port, "speed {kbit}") == "ok\n", "a speed wasn't set")
  }

  report = Report.fetch(port)
  report.check_counts("(all)")
  check(report.text.lines().size == 1026, "setting the speed ended a pair")
  check(report.figure("(all)", "received") == 8 * 1024, "setting the speed reset a count")
}

fn with_relay(scene: fn(net.Port) fails error.Error) {
  program = Env.get("PROGRAM") else panic("PROGRAM isn't set")
  port = settings.port("PORT") else panic("PORT isn't set")
  address = "127.0.0.1:{port}"
  command =
    exec.any_program(program, ["--listen", address, "--attendant", address, "--kbit", "512"])
  start = exec.Start {
    output: :pipe,
    error: :inherit,
    settings: [exec.EnvVar { name: "ATTENDANT_TOKEN", value: token }],
  }

  :started(relay) = exec.start(command, start) else panic("the relay didn't start")
  check(Exec.stream(relay, :output)?.next() is not none, "the relay didn't start")
  scene(port)
  check(exec.stop(relay, :term, 10s) is :exited(0), "the relay didn't stop cleanly")
}

fn main() {
  with_relay(call_beside_download)
  with_relay(reserved_call_beside_downloads)
  with_relay(speed_changed_during_burst)
  with_relay(ticket_from_another_host)
  with_relay(flood_from_every_pair)
  with_relay(flood_with_every_reservation)
}
