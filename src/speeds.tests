// What callers notice when the attendant sets the speed, through the real main on an exact clock.
import tasks
import server/scenarios { kill, start, wait }
import ./scenes {
  Pair, Report, addresses, cost_of, listed, relayed, reported, set_speed, with_exact_times,
}

with scenarios

// Sends full packets all at once, and returns the millisecond in which each is heard.
fn Pair.time_packets(self, count: Int) -> List<Int> {
  began_at = Clock.monotonic()
  for number in 0..count { @sender.send(number) }
  List.filled_by(count, number => {
    expect @receiver.hear(1s)?.trim() == "data {number}"
    (Clock.monotonic() - began_at).ms()
  })
}

fn set_speed_after(time: Duration, kbit: Int) {
  expect tasks.sleep(time) is :woke
  expect set_speed(kbit) == "ok\n"
}

test "a higher speed acts on waiting packets, and the plain queue's keep their times" {
  with_exact_times("--kbit 120", () => {
    pair = Pair("a")
    (times, _) = tasks.all(() => pair.time_packets(10), () => set_speed_after(250ms, 240))
    expect times == [0, 98, 198, 298, 348, 398, 448, 498, 548, 598]
    expect reported("a", "delivered worst-ms plain-worst-ms") == "10 598.0 898.0"
  })
}

test "a lower speed acts on waiting packets, and the plain queue's keep their times" {
  with_exact_times("--kbit 240", () => {
    pair = Pair("a")
    (times, _) = tasks.all(() => pair.time_packets(10), () => set_speed_after(120ms, 120))
    expect times == [0, 48, 98, 148, 248, 348, 448, 548, 648, 748]
    expect reported("a", "delivered worst-ms plain-worst-ms") == "10 748.0 448.0"
  })
}

test "the plain queue uses a new speed for packets that arrive afterwards" {
  with_exact_times("--kbit 120", () => {
    expect set_speed(240) == "ok\n"
    expect Pair("a").time_packets(3) == [0, 48, 98]
    expect reported("a", "worst-ms plain-worst-ms") == "98.0 98.0"
  })
}

// One pair sends at 400 kbit/s for ten seconds.
fn report_of_download() -> Report {
  download = Pair("download")
  for number in 0..334 {
    download.sender.send(number)
    wait(30ms)
  }

  Report.fetch()
}

test "a relay that's set to a speed reports the same as one that started at it" {
  with_exact_times("--kbit 2000", () => {
    expect set_speed(128) == "ok\n"
    changed = report_of_download()
    expect changed.count("download", "early") > 0
    kill()
    start("{addresses} --kbit 128".words().map(word => copy word))
    expect listed() == "(free) 96\n" and report_of_download() == changed
  })
}

test "a restart goes back to --kbit" {
  with_exact_times("--kbit 120", () => {
    expect set_speed(240) == "ok\n"
    kill()
    start([])
    expect Pair("a").time_packets(3) == [0, 98, 198]
  })
}

test "a call loses nothing when the speed is halved, and two downloads share the rest" {
  with_exact_times("--kbit 512", () => {
    call = Pair("call")
    downloads = [Pair("x"), Pair("y")]
    var heard = [List<Text>(), List<Text>()]
    for half, share in [230, 102] {
      if half == 1 { expect set_speed(256) == "ok\n" }
      var packets = [0, 0]
      for number in half * 1000..(half + 1) * 1000 {
        call.sender.send(number, cost: 32 + 33)
        call.receiver.send(number, cost: 32 + 33)
        for download in downloads { download.sender.send(number) }
        wait(20ms)
        heard[0] += call.sender.collect()
        heard[1] += call.receiver.collect()
        for at, download in downloads { packets[at] += download.receiver.collect().size }
      }

      // A full packet is 12 kbit, so that's within 2 kbit/s.
      for count in packets { expect (count * 12 - share * 20).abs() <= 2 * 20 }
    }

    wait(100ms)
    spoken = List.filled_by(2000, number => "data {number}".pad_end(5 + 32))
    expect heard[0] + call.sender.collect() == spoken
    expect heard[1] + call.receiver.collect() == spoken
    expect reported("call", "received delivered") == "4000 4000"
  })
}

// Sends full packets with these numbers, and waits after each.
fn Pair.stream(self, first: Int, count: Int, gap: Duration) {
  for number in first..first + count {
    @sender.send(number)
    wait(gap)
  }
}

test "a pair that has outrun a slow line loses nothing if the speed is raised in time" {
  with_exact_times("--kbit 64", () => {
    pair = Pair("a")
    pair.stream(0, 60, gap: 7ms)
    expect set_speed(512) == "ok\n"
    expect pair.receiver.hear_numbers() == List.filled_by(60, number => number)
  })
}

// Returns the most packets in a row that are missing from these numbers.
fn longest_gap(numbers: [Int]) -> Int {
  List.filled_by(numbers.size - 1, at => numbers[at + 1] - numbers[at] - 1).max() else 0
}

test "a backed-up pair goes on losing a few packets at a time when the speed is lowered" {
  with_exact_times("--kbit 2000", () => {
    pair = Pair("a")
    (heard, _) = tasks.all(
      () => pair.receiver.hear_numbers(),
      () => {
        pair.stream(0, 100, gap: 3ms)
        expect set_speed(128) == "ok\n"
        wait(90ms)
        pair.stream(100, 3, gap: 93750us)
        expect Report.fetch().count("a", "early") > 0
        pair.stream(103, 143, gap: 93750us)
      },
    )

    expect heard.last() == 245 and longest_gap(heard) <= 3
  })
}

test "a mistyped speed that's corrected at once doesn't hold up a backed-up pair's drops" {
  with_exact_times("--kbit 512", () => {
    pair = Pair("a")
    (heard, _) = tasks.all(
      () => pair.receiver.hear_numbers(),
      () => {
        pair.stream(0, 250, gap: 12ms)
        lost = Report.fetch().count("a", "early")
        for kbit in [5, 512] { expect set_speed(kbit) == "ok\n" }
        pair.stream(250, 8, gap: 12ms)
        expect Report.fetch().count("a", "early") > lost
        pair.stream(258, 242, gap: 12ms)
      },
    )

    expect heard.last() == 499 and longest_gap(heard) <= 3
  })
}

test "a change of speed on an idle line doesn't change what a pause was worth" {
  (kbit, pause, changed_kbit, order) =
    each((12, 1500ms, 120, [0, 1, 3, 2]), (120, 600ms, 12, [0, 1, 2, 3]))
  is_changed = each(false, true)
  with_exact_times("--kbit {kbit}", () => {
    (ours, rival, k) = (Pair("ours"), Pair("rival"), Pair("k"))
    ours.sender.send(0)
    wait(pause)
    if is_changed { expect set_speed(changed_kbit) == "ok\n" }
    k.sender.send(1, cost_of(467))
    ours.sender.send(2, cost_of(967))
    rival.sender.send(3, cost_of(1367))
    wait(3s)
    expect relayed() == order
  })
}
