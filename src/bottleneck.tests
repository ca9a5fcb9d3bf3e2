import ./fixtures { start }
import ./flow { Flow }
import ./packet { Cost, header_size }
import ./tuning { RoundTrip }

fn bottleneck_of(names: [Str], speed: Speed = 1000, memory: Memory = 1 << 20) -> Bottleneck {
  var bottleneck = Bottleneck(speed, memory, round_trip: 100ms)
  for name in names { bottleneck.open(name) }
  bottleneck
}

fn Bottleneck.offer(edit self, name: Str, cost: Int, now: MonotonicTime, count: Int = 1) {
  for _ in 0..count {
    @arrive(Seat { name, side: :second }, List.filled(cost - header_size, u8(0)), now)
  }
}

// Sends all that's due, and returns how many bytes that was.
fn Bottleneck.flush(edit self, now: MonotonicTime) -> Int {
  var bytes = 0
  while @depart(now) is some(departure) { bytes += departure.packet.cost() }
  bytes
}

fn Bottleneck.counts(self, name: Str) -> Counts { @scheduler.flows[name].counts }

test "the line reaches its speed and no more, even if timers are late" {
  (speed, cost): (Speed, Cost) = each((64, 1500), (1000, 100), (100_000, 1500))
  var bottleneck = bottleneck_of(["a"], speed, memory: 1 << 24), bytes = 0
  bytes_in_a_second = speed * 125
  bottleneck.offer("a", cost, start, count: bytes_in_a_second / cost + 99)
  for tick in 0..=500 { bytes += bottleneck.flush(start + tick * 2ms) }
  expect bytes_in_a_second <= bytes <= bytes_in_a_second * 1002 / 1000 + cost
}

test "an idle line doesn't save up for a burst" {
  var bottleneck = bottleneck_of(["a"])
  bottleneck.offer("a", 1500, start)
  expect bottleneck.flush(start) == 1500 and bottleneck.next_departure_at() is none
  bottleneck.offer("a", 1500, start + 1h, count: 10)
  expect bottleneck.flush(start + 1h) == 1500
  expect bottleneck.next_departure_at() == start + 1h + 10ms
}

test "the packet on the line keeps its time, and the next goes by the new speed" {
  (speed, crossing): (Speed, Duration) = each((1, 12s), (1000, 12ms), (4000, 3ms))
  var bottleneck = bottleneck_of(["a"])
  bottleneck.offer("a", 1500, start, count: 3)
  expect bottleneck.flush(start) == 1500
  expect bottleneck.set_speed(speed, start + 5ms) is none
  expect bottleneck.next_departure_at() == start + 10ms and bottleneck.flush(start + 10ms) == 1500
  expect bottleneck.next_departure_at() == start + 10ms + crossing
}

test "a line that's set to a speed before it's used is like one that started at it" (
  first: Speed,
  second: Speed,
  round_trip: RoundTrip,
) {
  var lines = [
    Bottleneck(first, memory: 9000, round_trip),
    Bottleneck(second, memory: 9000, round_trip),
  ]
  expect lines[0].set_speed(second, start) is none

  // Each counts its unused time when its first packet comes.
  for edit line in lines {
    line.open("a")
    line.offer("a", 1500, start + 1m)
  }

  expect lines[0] == lines[1]
}

// Sends all that's waiting, and joins the flows' names.
fn Bottleneck.drain(edit self, from: MonotonicTime) -> Text {
  var order = ""
  while @next_departure_at() is some(due) {
    order.add(@depart(max(due, from))?.name else panic("a packet was due"))
  }

  order
}

test "an idle line forgets who was heavy after the time for two full packets" {
  // The line makes up 2 ms, and a full packet takes 12 ms.
  (pause, order) = each((0ms, "dv"), (14ms, "dv"), (25999us, "dv"), (26ms, "vd"), (1h, "vd"))
  var bottleneck = bottleneck_of(["d", "v"])
  bottleneck.offer("v", 200, start, count: 7)
  expect bottleneck.drain(start) == "vvvvvvv"
  now = bottleneck.line.free_at + pause
  for _ in 0..each(0, 1, 2, 1000) { expect bottleneck.depart(now) is none }
  bottleneck.offer("d", 1500, now)
  bottleneck.offer("v", 200, now)
  expect bottleneck.drain(now) == order
}

test "waking the relay earns a pausing flow no turns, whether the line is busy or idle" {
  // The first packet is on the line for 10 ms.
  pause = each(9ms, 10ms, 23ms)
  var bottleneck = bottleneck_of(["p", "s"])
  bottleneck.offer("p", 1500, start)
  expect bottleneck.drain(start) == "p"
  for _ in 0..1000 { expect bottleneck.depart(start + pause) is none }
  for name in ["p", "s"] { bottleneck.offer(name, 1500, start + pause, count: 4) }
  expect bottleneck.drain(start + pause) == "spspspsp"
}

test "a packet that's too large, or that the system won't send, is counted as dropped" {
  var bottleneck = bottleneck_of(["a"])
  bottleneck.offer("a", 1501, start)
  bottleneck.offer("a", 1500, start)
  expect bottleneck.flush(start) == 1500
  expect bottleneck.counts("a") == Counts { received: 2, delivered: 1, undeliverable: 1 }
  bottleneck.count_unsent("a")
  expect bottleneck.counts("a") == Counts { received: 2, undeliverable: 2 }
}

test "a brief burst loses nothing, even if it takes minutes to drain" {
  speed: Speed = each(64, 1000, 20_000)
  var bottleneck = bottleneck_of(["a"], speed, memory: 1_500_000)
  for ms in 0..100 {
    bottleneck.offer("a", 1500, start + ms * 1ms, count: 10)
    _ = bottleneck.flush(start + ms * 1ms)
  }

  while bottleneck.next_departure_at() is some(now) { _ = bottleneck.flush(now) }
  expect bottleneck.counts("a") == Counts { received: 1000, delivered: 1000 }
}

test "a flow that stays too fast is dropped from, and a call beside it isn't held up" {
  var bottleneck = bottleneck_of(["download", "call"]), drops = List<Int>()
  for ms in 0..4000 {
    now = start + ms * 1ms
    if ms % 4 == 0 { bottleneck.offer("download", 1500, now) }
    if ms % 20 == 0 { bottleneck.offer("call", 200, now) }
    while bottleneck.depart(now) is some(departure) {
      // At worst, it waits for the one large packet that's on the line.
      if departure.name == "call" { expect now - departure.packet.arrived_at <= 12ms }
    }

    if ms % 1000 == 999 { drops.push(bottleneck.counts("download").dropped_early) }
  }

  expect 0 < drops[0] < drops[1] - drops[0] < drops[2] - drops[1] < drops[3] - drops[2]
  expect bottleneck.counts("call") == Counts { received: 200, delivered: 200 }
}

test "for a lone flow that loses nothing, the plain queue's delays are the relay's own" (
  packets: List<(Cost, u8)>,
) {
  var bottleneck = bottleneck_of(["a"]), now = start
  for (cost, pause) in packets.first_items(100) {
    now += Int(pause) * 3us
    while bottleneck.next_departure_at() is some(due) and due <= now { _ = bottleneck.flush(due) }
    bottleneck.offer("a", cost, now)
    _ = bottleneck.flush(now)
  }

  while bottleneck.next_departure_at() is some(due) { _ = bottleneck.flush(due) }
  expect bottleneck.all_delays.actual == bottleneck.all_delays.plain
}

test "a call that a download would have delayed by seconds waits for one packet at most" {
  var bottleneck = bottleneck_of(["download", "call"], memory: 500_000)
  for ms in 0..10_000 {
    now = start + ms * 1ms
    if ms % 6 == 0 { bottleneck.offer("download", 1500, now) }
    if ms % 20 == 0 { bottleneck.offer("call", 200, now) }
    _ = bottleneck.flush(now)
  }

  call = bottleneck.delays["call"]
  expect call.actual.count == 500 and call.actual.worst <= 12ms
  expect 3.9s < call.plain.worst < 4.02s
  expect call.plain.count + call.plain_dropped == 500
}

// The sender is like TCP. It doubles its window in each round trip until a packet is lost, and from
// then on halves it at a loss and adds one packet in a round trip.
test "a download that reacts to losses keeps the line busy and its queue short" {
  speed: Speed = each(512, 2000, 10_000)
  var bottleneck = bottleneck_of(["a"], speed), acks = Deque<(MonotonicTime, Int)>()
  var window = 2.0, sent = 0, acked = 0, recover_at = 0, bytes = 0
  for ms in 0..60_000 {
    now = start + ms * 1ms
    while acks.first() is some((due, number)) and due <= now {
      if number > acked and acked >= recover_at {
        window = max(window / 2, 2.0)
        recover_at = sent
      }

      window += if recover_at == 0 { 1.0 } else { 1 / window }
      acked = number + 1
      acks.pop_front()
    }

    while F64(sent - acked) < window.floor() {
      bottleneck.arrive(Seat { name: "a", side: :first }, "{sent}".pad_end(1472).into_bytes(), now)
      sent += 1
    }

    while bottleneck.depart(now) is some(departure) {
      acks.push_back(
        (now + 80ms, departure.packet.datagram.trim().to_int() else panic("no number"))
      )
      bytes += departure.packet.cost()
      if ms >= 20_000 { expect now - departure.packet.arrived_at < 150ms }
    }
  }

  expect bytes > speed * 125 * 60 * 80 / 100
  expect bottleneck.counts("a").dropped_for_room == 0
}

// A line of 512 kbit/s, on which the flow "page" has these downloads for rivals.
type Crowd { bottleneck: Bottleneck, downloads: List<Text>, now: MonotonicTime = start }

fn Crowd.new(size: Int) -> Crowd {
  downloads = List.filled_by(size, number => "download-{number}")
  var bottleneck = bottleneck_of(["page"], speed: 512)
  for name in downloads { bottleneck.open(name) }
  Crowd { bottleneck, downloads }
}

fn Crowd.page(self) -> read Flow { @bottleneck.scheduler.flows["page"] }

// Lets time pass, while the downloads stay backed up.
fn Crowd.wait(edit self, ms: Int) {
  for _ in 0..ms {
    for name in @downloads {
      @bottleneck.offer(name, 1500, @now, count: 8 - @bottleneck.scheduler.flows[name].waiting.size)
    }

    _ = @bottleneck.flush(@now)
    @now += 1ms
  }
}

fn Crowd.send(edit self, count: Int, gap_ms: Int, cost: Int = 1500) {
  for _ in 0..count {
    @bottleneck.offer("page", cost, @now)
    @wait(gap_ms)
  }
}

fn Crowd.drain(edit self, down_to: Int = 0) {
  while @page().waiting.size > down_to { @wait(1) }
}

// Sends 50 packets in a tenth of a second, and expects none of the flow's packets to be dropped.
fn Crowd.expect_burst_kept(edit self) {
  expected = Counts {
    ..@page().counts,
    received: @page().counts.received + 50,
    delivered: @page().counts.delivered + @page().waiting.size + 50,
  }

  @send(50, gap_ms: 2)
  @drain()
  expect @page().counts == expected
}

test "a burst loses nothing beside downloads that are being dropped from" {
  var crowd = Crowd(each(1, 3, 10))
  crowd.wait(each(0, 3000))
  crowd.expect_burst_kept()
  crowd.expect_burst_kept()
  expect crowd.downloads.all(name => crowd.bottleneck.counts(name).dropped_early > 0)
}

test "a burst loses nothing in a flow that was dropped from and has since cleared" {
  var crowd = Crowd(each(0, 3))
  crowd.send(150, gap_ms: 10)
  crowd.drain(down_to: each(0, 1))
  expect crowd.page().counts.dropped_early > 10
  crowd.wait(each(0, 80, 3000))
  crowd.expect_burst_kept()
}

test "a burst loses nothing behind one packet that's still waiting for its turn" {
  var crowd = Crowd(10)
  crowd.wait(1000)
  crowd.send(4, gap_ms: 0)
  crowd.drain(down_to: 1)
  crowd.wait(200)
  expect crowd.page().waiting.size == 1
  crowd.expect_burst_kept()
}
