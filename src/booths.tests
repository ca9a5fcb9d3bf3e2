// What callers notice of a reservation, through the real main on an exact clock.
import server/scenarios { wait }
import ./scenes {
  Pair, Report, cost_of, join_downloads, numbers_in, relayed, reported, reserve, with_exact_times,
}

with scenarios

// Whether this many full packets in this time are within 2 kbit/s of a rate.
fn is_about(kbit: Int, packets: Int, seconds: Int) -> Bool {
  (packets * 12 - kbit * seconds).abs() <= 2 * seconds
}

// Its packets are all numbered 0, and the first is on the line.
fn start_download() -> Pair {
  download = Pair("download")
  for _ in 0..40 { download.sender.send(0) }
  download
}

test "a reserved call beside seven downloads loses nothing, and waits 27 ms at most" {
  with_exact_times("--kbit 512 --reserve booth1=170", () => {
    call = Pair("booth1")
    downloads = join_downloads(7)
    wait(1s)
    var heard = 0
    for number in 0..500 {
      if number % 5 == 0 {
        for download in downloads { download.sender.send(number) }
      }

      call.sender.send(number, cost_of(172))
      call.receiver.send(number, cost_of(172))
      wait(20ms)
      heard += call.sender.collect().size + call.receiver.collect().size
    }

    wait(8ms)
    expect heard + call.sender.collect().size + call.receiver.collect().size == 1000
    report = Report.fetch()
    expect report.figures("booth1", "delivered reserved-sent reserved-kbit") == "1000 1000 170"
    expect report.milliseconds("booth1", "worst-ms") <= 27
    for number in 0..7 {
      expect is_about(50, report.count("download-{number}", "delivered"), seconds: 10)
    }
  })
}

// Both callers talk beside the downloads, and one sends a burst at 5 s.
fn talk(call: Pair, downloads: [Pair], burst: Int, gap_ms: Int, from_ms: Int, to_ms: Int) {
  for ms in from_ms..to_ms by 10 {
    if ms % 100 == 0 {
      for download in downloads { download.sender.send(ms) }
    }

    if ms % gap_ms == 0 {
      call.sender.send(ms, cost_of(172))
      call.receiver.send(ms, cost_of(172))
    }

    if ms == 5000 {
      for _ in 0..burst { call.sender.send(ms) }
    }

    wait(10ms)
  }
}

fn report_of_call_with_burst(burst: Int, gap_ms: Int) -> Report {
  talk(Pair("call"), join_downloads(7), burst, gap_ms, from_ms: 0, to_ms: 25_000)
  wait(5s)
  Report.fetch()
}

test "a reserved call isn't cut back for one burst" {
  burst = each(50, 10)
  with_exact_times("--kbit 512 --reserve call=170", () => {
    expect report_of_call_with_burst(burst, gap_ms: 20).count("call", "delivered") == 2500 + burst
  })
}

test "a call that's well over its reserved rate loses packets early" {
  with_exact_times("--kbit 512 --reserve call=170", () => {
    expect report_of_call_with_burst(50, gap_ms: 10).count("call", "early") > 0
  })
}

test "a call that its reservation has spared loses packets early once that ends" {
  with_exact_times("--kbit 512 --reserve call=170", () => {
    (call, downloads) = (Pair("call"), join_downloads(7))
    talk(call, downloads, burst: 50, gap_ms: 20, from_ms: 0, to_ms: 10_000)
    expect reported("call", "early") == "0" and reserve("call", 0) == "ok\n"
    talk(call, downloads, burst: 0, gap_ms: 20, from_ms: 10_000, to_ms: 11_000)
    expect Report.fetch().count("call", "early") > 0
  })
}

test "a new reservation pays for nothing until its allowance has grown" {
  with_exact_times("--kbit 120", () => {
    a = Pair("a")
    wait(2s)
    expect reserve("a", 80) == "ok\n"
    for number, figures in ["1 0", "2 1"] {
      a.sender.send(number)
      wait(200ms)
      expect reported("a", "delivered reserved-sent") == figures
    }
  })
}

test "a reserved download gets its rate and a share of the rest, and leaves what it doesn't use" {
  rates = each([224, 96, 96, 96], [0, 171, 171, 171])
  with_exact_times("--kbit 512 --reserve big=128", () => {
    names = ["big", "x", "y", "z"]
    pairs = names.map(name => Pair(name))
    var heard = List.filled(4, List<Int>())
    for number in 0..1000 {
      for at, pair in pairs {
        if rates[at] > 0 { pair.sender.send(number) }
      }

      wait(30ms)
      for at, pair in pairs { heard[at] += numbers_in(pair.receiver.collect()) }
    }

    report = Report.fetch()
    for at, name in names {
      expect is_about(rates[at], heard[at].size, seconds: 30) and heard[at].is_sorted()
      expect (report.count(name, "early") > 0) == (rates[at] > 0)
    }
  })
}

test "covered packets go in the order that they arrived, ahead of an unreserved call" {
  with_exact_times("--kbit 120 --reserve a=40 --reserve b=40", () => {
    (a, b, call) = (Pair("a"), Pair("b"), Pair("call"))
    wait(1s)
    _download = start_download()
    wait(10ms)
    call.sender.send(1, cost_of(100))
    wait(10ms)
    b.sender.send(2, cost_of(1000))
    wait(10ms)
    a.sender.send(3, cost_of(200))
    wait(10ms)
    b.sender.send(4, cost_of(200))
    wait(1s)
    expect relayed()[..4] == [0, 2, 3, 4]
  })
}

test "a pair that has spent its allowance takes turns, and joining again doesn't refill it" {
  with_exact_times("--kbit 120 --reserve a=2", () => {
    wait(1m)
    a = Pair("a")
    _download = start_download()
    wait(10ms)
    for number in 1..=4 { a.sender.send(number) }
    wait(600ms)
    expect relayed() == [0, 1, 2, 3, 4, 0, 0]
    expect reported("a", "delivered reserved-sent") == "4 2"

    expect a.sender.ask("leave {a.sender.ticket()}") == "ended" and a.receiver.collect().size == 5
    expect a.sender.join("a") == "waiting" and a.receiver.join("a") == "paired"
    a.sender.send(5)
    expect a.receiver.hear_numbers(limit: 500ms) == [5]
    expect reported("a", "delivered reserved-sent") == "1 0"
    expect reported("(all)", "reserved-sent") == "2"
  })
}

test "making or ending a reservation acts on packets that are already waiting" {
  (earlier, later, order) = each((0, 80, [0, 2, 1]), (80, 0, [0, 1, 2]))
  with_exact_times("--kbit 120 --reserve booth={earlier}", () => {
    (call, booth) = (Pair("call"), Pair("booth"))
    wait(1s)
    _download = start_download()
    call.sender.send(1, cost: 100)
    booth.sender.send(2, cost: 500)
    wait(10ms)
    expect reserve("booth", later) == "ok\n"
    wait(1s)
    expect relayed()[..3] == order
  })
}
