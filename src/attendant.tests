import tasks
import server/scenarios { wait }
import ./scenes {
  Pair, Report, listed, read_answer, reserve, send_line, set_speed, token, with_exact_times,
  with_options,
}

with scenarios

const malformed =
  "error: send report TOKEN, speed KBIT TOKEN, reserve NAME KBIT TOKEN or reservations TOKEN\n"

test "rates are granted while they fit, listed by name, and ended by 0" {
  with_options("--kbit 512", () => {
    expect listed() == "(free) 384\n"
    expect reserve("booth2", 170) == "ok\n" and reserve("booth1", 170) == "ok\n"
    expect reserve("booth3", 45) == "error: only 44 kbit free\n"
    expect reserve("booth1", 215) == "error: only 214 kbit free\n"
    expect listed() == "booth1 170\nbooth2 170\n(free) 44\n"

    shown = Report.fetch()
    expect shown.names() == ["(all)"] and shown.text.ends_with("\n")
    expect shown.text.words().list().last_items(2) == ["340", "0"]

    for _ in 0..2 { expect reserve("booth2", 0) == "ok\n" }
    expect listed() == "booth1 170\n(free) 214\n"
  })
}

test "a wrong token neither shows nor changes the reservations" {
  with_options("--kbit 512", () => {
    expect reserve("booth1", 170) == "ok\n"
    for request in ["reserve booth1 100", "reserve booth1 0", "reserve other 999", "reservations"] {
      expect send_line("{request} guess") == "error: wrong token\n"
    }

    expect listed() == "booth1 170\n(free) 214\n"
  })
}

test "a malformed request gets the same answer whatever its token" {
  given = each(token, "guess")
  with_options("--kbit 512", () => {
    for kbit in ["-1", "1.5", "1000001", "+1", "-0", "1_0", "", "99999999999999999999"] {
      expect send_line("reserve booth1 {kbit} {given}") == malformed
    }

    for name in ["(all)", "(free)", "", "é", "two words", "a".repeat(33)] {
      expect send_line("reserve {name} 1 {given}") == malformed
    }

    for line in ["", "reservations", "reserve booth1 100", "reserve a {given}", "list {given}"] {
      expect send_line(line) == malformed
    }

    expect listed() == "(free) 384\n"
  })
}

test "a request that doesn't end in a newline gets no answer, and changes nothing" {
  with_exact_times("--kbit 512", () => {
    connection = net.connect("127.0.0.1", 8090)
    connection.add("speed 256 {token}".bytes)
    Net.shutdown(connection)
    expect read_answer(connection) == "" and listed() == "(free) 384\n"
  })
}

test "a request of over 1,024 bytes gets no answer" {
  (size, answer) = each((1024, "error: wrong token\n"), (1025, ""))
  with_exact_times("--kbit 512", () => {
    expect send_line("report ".pad_end(size, fill: 'x')) == answer
  })
}

test "a rate may have any number of zeros in front, and a token may have spaces" {
  expect parse("reserve a {"0".repeat(each(0, 1, 40))}1000000 open sesame")
    is some((:reserve(Reservation { name: "a", kbit: 1_000_000 }), "open sesame"))
}

test "a 101st name is one too many, whether or not its rate would fit" {
  with_options("--kbit 512", () => {
    for number in 0..100 { expect reserve("booth{number}", 1) == "ok\n" }
    expect reserve("other", 500) == "error: too many reservations\n"
    expect reserve("other", 0) == "ok\n" and reserve("booth7", 2) == "ok\n"
    expect listed().lines().size == 101 and listed().ends_with("booth99 1\n(free) 283\n")
  })
}

test "a reservation outlasts the pairs that have its name" {
  with_exact_times("--kbit 512", () => {
    expect reserve("booth1", 170) == "ok\n"
    call = Pair("booth1")
    expect call.sender.ask("leave {call.sender.ticket()}") == "ended"
    expect Pair("booth1").sender.hear(62s) == "ended"
    expect listed() == "booth1 170\n(free) 214\n"
  })
}

test "of three requests at once for a rate that fits twice, two are granted" {
  with_options("--kbit 512", () => {
    answers = simulate(only: [], () => tasks.map_index(3, i => reserve("booth{i}", 170)))
    expect answers.sorted() == ["error: only 44 kbit free\n", "ok\n", "ok\n"]
    for i, answer in answers {
      expect listed().contains("booth{i} 170\n") == (answer == "ok\n")
    }
  })
}

// Returns how long a full packet keeps an idle line busy. Timers wake on whole milliseconds, so
// this times eight.
fn full_packet_time() -> Duration {
  probe = Pair("probe")
  for number in 0..10 { probe.sender.send(number) }
  heard_at = List.filled_by(10, _ => {
    expect probe.receiver.hear(13s) is not none
    Clock.monotonic()
  })

  (heard_at[9] - heard_at[1]) / 8
}

test "any speed from 1 to 1000000 is granted, but only with the token" {
  with_exact_times("--kbit 512", () => {
    for kbit in [1, 1_000_000, 256, 256] { expect set_speed(kbit) == "ok\n" }
    expect send_line("speed 100 guess") == "error: wrong token\n"
    expect full_packet_time() == 46875us and listed() == "(free) 192\n"
  })
}

test "a malformed speed gets the same answer whatever its token, and changes nothing" {
  given = each(token, "guess")
  with_exact_times("--kbit 256", () => {
    for kbit in ["0", "-1", "1.5", "1000001", "+1", "1_0", "", " 1", "99999999999999999999"] {
      expect send_line("speed {kbit} {given}") == malformed
    }

    for line in ["speed", "speed 100", "speed {given}"] { expect send_line(line) == malformed }
    expect full_packet_time() == 46875us
  })
}

test "a speed may have zeros in front, and its token may have spaces" {
  expect parse("speed 0001000000 open sesame") is some((:speed(1_000_000), "open sesame"))
}

test "a speed that's too low for the reservations is refused, until they're lowered" {
  with_exact_times("--kbit 480 --reserve a=100 --reserve b=70", () => {
    expect send_line("speed 226 guess") == "error: wrong token\n"
    expect set_speed(226) == "error: reservations need a speed of at least 227 kbit\n"
    expect full_packet_time() == 25ms and listed() == "a 100\nb 70\n(free) 190\n"
    expect reserve("b", 69) == "ok\n" and set_speed(226) == "ok\n"
    expect listed() == "a 100\nb 69\n(free) 0\n"
  })
}

test "what can be reserved goes by the new speed" {
  (kbit, free) = each((200, 150), (1000, 750))
  with_options("--kbit 512", () => {
    expect set_speed(kbit) == "ok\n"
    expect reserve("a", free + 1) == "error: only {free} kbit free\n"
    expect reserve("a", free) == "ok\n"
  })
}

test "of a lower speed and a rate that wouldn't fit in it, asked at once, one is granted" {
  with_options("--kbit 512", () => {
    answers = simulate(only: [], () => tasks.all(() => set_speed(200), () => reserve("a", 300)))
    if answers.0 == "ok\n" {
      expect answers.1 == "error: only 150 kbit free\n" and listed() == "(free) 150\n"
    } else {
      expect answers == ("error: reservations need a speed of at least 400 kbit\n", "ok\n")
      expect listed() == "a 300\n(free) 84\n"
    }
  })
}
