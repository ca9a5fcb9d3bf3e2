// These tests run the real main on a simulated network and clock.
import net
import sim
import tasks
import server/scenarios { checkpoint, run_command, send_sigterm, udp_connect_to, wait, write_bytes }
import ./scenes {
  Caller, Pair, Report, addresses, join_downloads, listed, reported, token, with_exact_times,
  with_options,
}

with scenarios

// At this speed, a packet of 1500 bytes takes a second.
fn with_relay(scenario: fn()) { with_options("--kbit 12", scenario) }

// Sends a datagram, unless it's empty, and returns the next one that arrives in time.
fn ask(caller: Str, datagram: Str, limit: Duration = 100ms) -> Text {
  write_bytes(caller, datagram, limit).bytes().utf8_lossy()
}

fn hear(caller: Str, limit: Duration = 100ms) -> Text { ask(caller, "", limit) }

fn ticket(caller: Str) -> Text {
  udp_connect_to(caller, 8090)
  offer = ask(caller, "join any 0000000000000000")
  offer.strip_prefix("use ") else panic("no ticket was offered")
}

fn join(caller: Str, name: Str) -> Text { ask(caller, "join {name} {ticket(caller)}") }

fn leave(caller: Str) -> Text { ask(caller, "leave {ticket(caller)}") }

fn pair(first: Str, second: Str, name: Str) {
  expect join(first, name) == "waiting"
  expect join(second, name) == "paired" and hear(first) == "paired"
}

test "packets go both ways, and only to the partner" {
  with_relay(() => {
    pair("ann", "bo", "call")
    pair("cy", "di", "other")
    expect ask("ann", "send hello") == "" and hear("bo") == "data hello"
    expect ask("bo", "send ") == "" and hear("ann") == "data "
    expect hear("cy") == "" and hear("di") == ""
  })
}

test "a caller without a partner is told so" {
  with_relay(() => {
    pair("ann", "bo", "call")
    expect join("cy", "call") == "taken" and ask("cy", "send hello") == "alone"
    expect join("cy", "other") == "waiting" and ask("cy", "send hello") == "alone"
    expect join("ann", "other") == "busy"
    expect ask("ann", "nonsense") == "" and hear("bo") == ""
  })
}

test "a host that has opened all the pairs that it may is told that the relay is full" {
  with_exact_times("--kbit 12", () => {
    callers = List.filled_by(257, _ => Caller())
    for number, caller in callers {
      expect caller.join("pair-{number}") == if number < 256 { "waiting" } else { "full" }
    }
  })
}

test "a ticket is only good for the address that it was sent to" {
  with_relay(() => {
    own = ticket("ann")
    expect ask("ann", "join call {ticket("bo")}") == "use {own}"
    expect join("cy", "call") == "waiting"
  })
}

test "every digit of a ticket matters, and none is the same for all callers" {
  with_relay(() => {
    tickets = List.filled_by(12, number => ticket("caller-{number}"))
    own = tickets[0]
    for at in 0..16 {
      other = tickets.first_where(other => other[at] != own[at]) else panic("a digit never varies")
      forged = own[..at] + other[at..at + 1] + own[at + 1..]
      expect ask("caller-0", "join call {forged}") == "use {own}"
    }
  })
}

test "leaving ends the pair for both callers, and takes a ticket" {
  with_relay(() => {
    pair("ann", "bo", "call")
    expect ask("bo", "leave 0000000000000000").starts_with("use ") and hear("ann") == ""
    expect leave("bo") == "ended" and hear("ann") == "ended"
    expect leave("bo") == "ended" and ask("ann", "send hello") == "alone"
    pair("cy", "ann", "call")
  })
}

test "a pair lasts as long as both callers keep speaking" {
  with_relay(() => {
    pair("ann", "bo", "call")
    wait(50s)
    expect join("bo", "call") == "paired"
    expect ask("ann", "send one") == "" and hear("bo") == "data one"
    wait(50s)
    expect ask("ann", "send two") == "" and hear("bo") == "data two"
    expect hear("ann", limit: 12s) == "ended" and hear("bo") == "ended"
  })
}

test "a silent pair ends within a second after its minute" {
  joins_after = each(0..6) * 250ms
  with_exact_times("--kbit 12", () => {
    wait(joins_after)
    call = Pair("call")
    expect call.sender.hear(59999ms) is none
    expect call.sender.hear(1002ms) == "ended"
  })
}

// Sends full packets with these numbers, all at once.
fn send_large(caller: Str, numbers: [Int]) {
  for number in numbers { _ = write_bytes(caller, "send {number}".pad_end(1472), 0s) }
}

test "packets leave in order at the line's speed, and a light flow passes a heavy one" {
  with_relay(() => {
    pair("server", "reader", "download")
    pair("ann", "bo", "call")
    send_large("server", [1, 2, 3, 4, 5])
    expect hear("reader").trim() == "data 1"
    expect ask("ann", "send hello") == "" and hear("bo", limit: 1s) == "data hello"
    expect hear("reader", limit: 2s).trim() == "data 2"
    expect hear("reader", limit: 2s).trim() == "data 3"
    since = checkpoint()
    for number in 4..=5 { expect hear("reader", limit: 2s).trim() == "data {number}" }
    expect checkpoint().at - since.at == 2000
  })
}

test "a call that had the line to itself goes ahead of downloads that start together" {
  with_exact_times("--kbit 512", () => {
    call = Pair("call")
    downloads = join_downloads(4)
    for number in 0..40 {
      call.sender.send(number, cost: 200)
      wait(20ms)
      if number == 20 {
        for download in downloads { download.sender.send(0) }
      }
    }

    // One full packet takes 23.4 ms.
    expect call.receiver.hear_numbers().size == 40
    expect Report.fetch().milliseconds("call", "worst-ms") < 23.5
  })
}

test "a download can't pass for light by pausing for an instant and waking the relay" {
  with_exact_times("--kbit 12", () => {
    (download, page) = (Pair("download"), Pair("page"))
    download.sender.send(1)

    // The line is idle for a hundredth of the time that the packet took.
    wait(1010ms)
    for _ in 0..2 { download.sender.say("nonsense") }
    page.sender.send(1, cost: 100)
    page.sender.send(2, cost: 1400)
    download.sender.send(2)
    wait(500ms)
    expect page.receiver.collect().size == 2 and download.receiver.collect().size == 1
  })
}

test "the relay wakes often enough to keep a fast line busy" {
  with_exact_times("--kbit 120000", () => {
    download = Pair("download")
    for number in 0..200 { download.sender.send(number) }
    began_at = Clock.monotonic()
    for number in 0..200 { expect download.receiver.hear()?.trim() == "data {number}" }

    // Ten packets take a millisecond, and an idle line has two in hand.
    expect Clock.monotonic() - began_at == 18ms
  })
}

test "the next pair with a name gets none of the last one's packets" {
  with_relay(() => {
    pair("ann", "bo", "call")
    send_large("ann", [1, 2, 3])
    expect leave("ann") == "ended"
    pair("cy", "di", "call")
    expect hear("di", limit: 5s) == ""
  })
}

test "an option that's out of range is refused" {
  scenarios.run(main, autostart: false, () => {
    options =
      each("--kbit 0", "--kbit 1000001", "--kbit 64 --memory 1499", "--kbit 64 --round-trip 0s", "")
    expect run_command("ATTENDANT_TOKEN={token} {addresses} {options}").exit_code == 2
  })
}

test "each --reserve acts as a request, in order" {
  with_options("--kbit 510 --reserve a=300 --reserve a=82 --reserve b=300", () => {
    expect listed() == "a 82\nb 300\n(free) 0\n"
  })
}

test "--reserve takes a name that begins with a dash, and a rate of 0" {
  with_options("--reserve -a=007 --reserve b=5 --reserve b=0 --kbit 512", () => {
    expect listed() == "-a 7\n(free) 377\n"
  })
}

test "a --reserve that's malformed or refused is a bad option, and its name isn't logged" {
  (value, why) = each(
    ("tulip=301", "is refused: only 300 kbit free"),
    ("tulip", "has to be NAME=KBIT"),
    ("tulip=", "has to be NAME=KBIT"),
    ("tulip=+1", "has to be NAME=KBIT"),
    ("tulip=1=2", "has to be NAME=KBIT"),
    ("(tulip)=1", "has to be NAME=KBIT"),
  )

  // Another relay has the ports, so one that tried to listen first would exit with 1.
  with_relay(() => {
    since = checkpoint()
    options = "--kbit 510 --reserve a=300 --reserve a=82 --reserve {value} --reserve a=0"
    expect run_command("ATTENDANT_TOKEN={token} {addresses} {options}").exit_code == 2
    expect since.was_logged("--reserve number 3 {why}") and not since.was_logged("tulip")
  })
}

test "--memory is how much may wait, here and in the plain queue" {
  (option, room) =
    each(("--memory 4499", 2), ("--memory 4500", 3), ("", 666), ("--memory 1020000", 680))
  with_exact_times("--kbit 1 {option}", () => {
    download = Pair("download")

    // The first goes straight onto the line.
    for number in 0..1 + room + 5 {
      download.sender.send(number)
      wait(1ms)
    }

    expect reported("download", "delivered waiting no-room plain-dropped") == "1 {room} 5 5"
  })
}

// Packets come every 6 ms and leave every 12 ms, and the last that isn't late leaves at 34 ms. What
// comes in the next interval (the round trip plus 24 ms) is a burst, and the first drop is an
// interval after that has left.
test "--round-trip is how long a sender gets before it's dropped from" {
  (option, interval_ms) = each(("--round-trip 3ms", 27), ("", 124), ("--round-trip 603ms", 627))
  with_exact_times("--kbit 1000 {option}", () => {
    download = Pair("download")
    for number in 0..200 {
      download.sender.send(number)
      wait(6ms)
    }

    heard = download.receiver.hear_numbers()
    var first_lost = 0
    while heard.has(first_lost) { first_lost += 1 }
    expect first_lost == (34 + interval_ms).ceil_div(6) + interval_ms.ceil_div(12)
  })
}

test "a call that sends one picture, and goes on talking, loses nothing" {
  with_exact_times("--kbit 512", () => {
    call = Pair("call")
    for number in 0..200 { call.sender.send(number) }
    var heard = 0
    for number in 200..500 {
      wait(20ms)
      call.sender.send(number, cost: 200)
      heard += call.receiver.collect().size
    }

    expect heard + call.receiver.hear_numbers().size == 500
  })
}

test "a second burst isn't spared if it comes before the first has cleared" {
  with_exact_times("--kbit 512", () => {
    page = Pair("page")
    for number in 0..50 { page.sender.send(number) }
    wait(1s)
    for number in 50..100 { page.sender.send(number) }
    heard = page.receiver.hear_numbers()
    expect heard.count(number => number < 50) == 50 and heard.count(number => number >= 50) == 40
    expect reported("page", "delivered early") == "90 10"
  })
}

test "the attendant sees each pair's counts and delays, but only with the token" {
  with_relay(() => {
    pair("server", "reader", "download")
    pair("ann", "bo", "call")
    send_large("server", [1, 2, 3, 4, 5])
    expect ask("ann", "send hello") == "" and hear("bo", limit: 1s) == "data hello"
    expect ask("ann", "send ".pad_end(1473)) == ""

    shown = Report { text: ask("attendant", "report {token}\n") }
    headings = "pair received delivered waiting early no-room failed"
    expect shown.names().map(name => shown.figures(name, headings))
      == ["call 2 1 0 0 0 1", "download 5 2 3 0 0 0", "(all) 7 3 3 0 0 1"]

    // In a plain queue, the call would have waited for four more large packets.
    expect shown.milliseconds("call", "plain-worst-ms") - shown.milliseconds("call", "worst-ms")
      == 4000

    expect ask("stranger", "report guess\n") == "error: wrong token\n"
    expect ask("browser", "report\n")
      == "error: send report TOKEN, speed KBIT TOKEN, reserve NAME KBIT TOKEN or reservations TOKEN\n"
  })
}

test "nothing that an outsider is told depends on a pair's name, its packets or the token" {
  (name, payload) = each(("tulip", "first secret"), ("tumbleweed", "second secret"))
  with_relay(() => {
    since = checkpoint()
    pair("ann", "bo", name)
    expect ask("ann", "send {payload}") == "" and hear("bo") == "data {payload}"
    expect join("cy", "{name}-2") == "waiting"

    expect ticket("eve").size == 16 and ask("eve", "send hello") == "alone"
    expect ask("eve", "report {token}") == "" and leave("eve") == "ended"
    for guess in ["tu", "TULIP", "tulip-"] {
      expect join("eve", guess) == "waiting" and join("eve", "tulip") == "busy"
      expect leave("eve") == "ended"
    }

    for guess in ["", token[..15], token[..15] + "0", token + "0"] {
      expect ask("spy-{guess}", "report {guess}\n") == "error: wrong token\n"
    }

    expect leave("ann") == "ended" and hear("eve") == ""
    for secret in [name, payload, token] { expect since.places_reached(secret).is_empty() }
  })
}

test "a packet that the system won't send is counted as failed, and the rest still go" {
  with_exact_times("--kbit 12", () => {
    (idle, download) = (Pair("idle"), Pair("download"))
    for number in 1..=3 { download.sender.send(number) }
    wait(500ms)
    Udp.reply.answer_next(each(:refused, :closed, :timed_out))
    expect download.receiver.hear_numbers(limit: 3s) == [1, 3] and idle.receiver.hear() is none
    expect reported("download", "received delivered waiting failed") == "3 2 0 1"
    expect reported("(all)", "received delivered waiting failed") == "3 2 0 1"
  })
}

// A system that holds up every full packet for a minute.
data StallingUdp {}

StallingUdp is Udp {
  forward listen, connect, connect_public, write, write_all, send, send_public
  forward receive, receive_now, reply_all, close

  fn reply(self, socket: net.Socket, to: net.Peer, bytes: [u8]) -> Udp.reply {
    if bytes.size == 1472 and tasks.sleep(1m) is not :woke { return :timed_out }
    Udp.reply(socket, to, bytes)
  }
}

fn stalling_main() -> u8 {
  with Udp = StallingUdp {} { main() }
}

test "a send that the system holds up delays the other callers for 20 ms" {
  sim.set_max_delay(0ms)
  settings = "ATTENDANT_TOKEN={token} {addresses} --kbit 10000"
  scenarios.run(stalling_main, settings: settings.words().list(), () => {
    (download, call) = (Pair("download"), Pair("call"))
    began_at = Clock.monotonic()
    download.sender.send(1)
    call.sender.say("send hello")
    expect call.receiver.hear() == "data hello" and Clock.monotonic() - began_at == 20ms
    expect reported("download", "delivered failed") == "0 1"
  })
}

test "the relay doesn't start without a token for the attendant" {
  scenarios.run(main, autostart: false, () => {
    expect run_command("{addresses} --kbit 64").exit_code == 2
  })
}

test "of three callers who ask for a name at once, two get it" {
  with_relay(() => {
    answers = simulate(only: [], () => tasks.map_index(3, i => join("caller-{i}", "call")))
    expect answers.sorted() == ["paired", "taken", "waiting"]
  })
}

test "the relay stops promptly when it's told to" {
  with_relay(() => {
    pair("ann", "bo", "call")
    since = checkpoint()
    send_sigterm()
    expect since.exit_codes() == [0] and checkpoint().at - since.at < 1000
  })
}

test "at a shutdown, waiting packets are discarded and callers aren't told" {
  with_exact_times("--kbit 12", () => {
    call = Pair("call")
    for number in 1..=3 { call.sender.send(number) }
    wait(200ms)
    since = checkpoint()
    send_sigterm()
    expect since.exit_codes() == [0]
    expect call.receiver.hear()?.trim() == "data 1"
    expect call.receiver.hear(5s) is none and call.sender.hear() is none
  })
}

test "a bounced datagram doesn't stop the relay, and a broken socket ends it with an error" {
  with_exact_times("--kbit 1000", () => {
    call = Pair("call")
    since = checkpoint()
    Udp.receive.answer_next(:refused)
    wait(2s)
    call.sender.send(1)
    expect call.receiver.hear_numbers() == [1]

    Udp.receive.answer_next(:closed)
    wait(2s)
    expect since.exit_codes() == [1] and since.was_logged("the callers' socket failed")
  })
}

test "given port 0, the relay says which port callers can reach it on" {
  settings = "ATTENDANT_TOKEN={token} --listen 127.0.0.1:0 --attendant 127.0.0.1:8090 --kbit 64"
  scenarios.run(main, settings: settings.words().list(), () => {
    announced = scenarios.Checkpoint {}.output().trim_prefix("relaying on 127.0.0.1:").cut(',').0
    port = announced.to_int() else panic("no port was announced")
    expect port != 0
    udp_connect_to("ann", net.Port.of(port) else panic("that isn't a port"))
    expect ask("ann", "send hello") == "alone"
  })
}

test "the relay fails if either of its ports is in use" {
  (udp, tcp) = each((8090, 8099), (8099, 8090))
  with_relay(() => {
    ports = "--listen 127.0.0.1:{udp} --attendant 127.0.0.1:{tcp}"
    expect run_command("ATTENDANT_TOKEN={token} {ports} --kbit 64").exit_code == 1
  })
}
