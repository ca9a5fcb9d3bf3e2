import tasks
import server/scenarios { wait }
import ./scenes { Pair, Report, listed, reserve, send_line, token, with_exact_times, with_options }

with scenarios

const malformed = "error: send report TOKEN, reserve NAME KBIT TOKEN or reservations TOKEN\n"

test "rates are granted while they fit, listed by name, and ended by 0" {
  with_options("--kbit 512", () => {
    expect listed() == "(free) 384\n"
    expect reserve("booth2", 170) == "ok\n" and reserve("booth1", 170) == "ok\n"
    expect reserve("booth3", 45) == "error: only 44 kbit free\n"
    expect reserve("booth1", 215) == "error: only 214 kbit free\n"
    expect listed() == "booth1 170\nbooth2 170\n(free) 44\n"

    shown = Report.fetch()
    expect shown.names() == ["(all)"] and shown.text.ends_with("\n")
    expect shown.text.words().list().last_items(2) == ["340", "0"]

    for _ in 0..2 { expect reserve("booth2", 0) == "ok\n" }
    expect listed() == "booth1 170\n(free) 214\n"
  })
}

test "a wrong token neither shows nor changes the reservations" {
  with_options("--kbit 512", () => {
    expect reserve("booth1", 170) == "ok\n"
    for request in ["reserve booth1 100", "reserve booth1 0", "reserve other 999", "reservations"] {
      expect send_line("{request} guess") == "error: wrong token\n"
    }

    expect listed() == "booth1 170\n(free) 214\n"
  })
}

test "a malformed request gets the same answer whatever its token" {
  given = each(token, "guess")
  with_options("--kbit 512", () => {
    for kbit in ["-1", "1.5", "1000001", "+1", "-0", "1_0", "", "99999999999999999999"] {
      expect send_line("reserve booth1 {kbit} {given}") == malformed
    }

    for name in ["(all)", "(free)", "", "é", "two words", "a".repeat(33)] {
      expect send_line("reserve {name} 1 {given}") == malformed
    }

    for line in ["", "reservations", "reserve booth1 100", "reserve a {given}", "list {given}"] {
      expect send_line(line) == malformed
    }

    expect listed() == "(free) 384\n"
  })
}

test "a rate may have any number of zeros in front, and a token may have spaces" {
  expect parse("reserve a {"0".repeat(each(0, 1, 40))}1000000 open sesame")
    is some((:reserve(Reservation { name: "a", kbit: 1_000_000 }), "open sesame"))
}

test "a 101st name is one too many, whether or not its rate would fit" {
  with_options("--kbit 512", () => {
    for number in 0..100 { expect reserve("booth{number}", 1) == "ok\n" }
    expect reserve("other", 500) == "error: too many reservations\n"
    expect reserve("other", 0) == "ok\n" and reserve("booth7", 2) == "ok\n"
    expect listed().lines().size == 101 and listed().ends_with("booth99 1\n(free) 283\n")
  })
}

test "a reservation outlasts the pairs that have its name" {
  with_exact_times("--kbit 512", () => {
    expect reserve("booth1", 170) == "ok\n"
    call = Pair("booth1")
    expect call.sender.ask("leave {call.sender.ticket()}") == "ended"
    expect Pair("booth1").sender.hear(62s) == "ended"
    expect listed() == "booth1 170\n(free) 214\n"
  })
}

test "of three requests at once for a rate that fits twice, two are granted" {
  with_options("--kbit 512", () => {
    answers = simulate(only: [], () => tasks.map_index(3, i => reserve("booth{i}", 170)))
    expect answers.sorted() == ["error: only 44 kbit free\n", "ok\n", "ok\n"]
    for i, answer in answers {
      expect listed().contains("booth{i} 170\n") == (answer == "ok\n")
    }
  })
}
