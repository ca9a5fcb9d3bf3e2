import ./fixtures { start }
import ./packet { Cost }
import ./trials { Trial }

test "the line reaches its speed and no more, even if timers are late" {
  (speed, cost): (Speed, Cost) = each((64, 1500), (1000, 100), (100_000, 1500))
  var trial = Trial(speed), bytes = 0
  bytes_in_a_second = speed * 125
  trial.send(cost, count: bytes_in_a_second / cost + 99)
  for _ in 0..=500 {
    bytes += trial.flush()
    trial.now += 2ms
  }

  expect bytes_in_a_second <= bytes <= bytes_in_a_second * 1002 / 1000 + cost
}

test "an idle line doesn't save up for a burst" {
  var trial = Trial(1000)
  trial.send(1500)
  expect trial.flush() == 1500 and trial.bottleneck.next_departure_at() is none
  trial.wait(1h)
  trial.send(1500, count: 10)
  expect trial.flush() == 1500
  expect trial.bottleneck.next_departure_at() == start + 1h + 10ms
}

test "the packet on the line keeps its time, and the next goes by the new speed" {
  (speed, crossing): (Speed, Duration) = each((1, 12s), (1000, 12ms), (4000, 3ms))
  var trial = Trial(1000)
  trial.send(1500, count: 3)
  expect trial.flush() == 1500
  trial.now = start + 5ms
  trial.set_speed(speed)
  trial.now = start + 10ms
  expect trial.bottleneck.next_departure_at() == trial.now and trial.flush() == 1500
  expect trial.bottleneck.next_departure_at() == trial.now + crossing
}

test "a line that's set to a speed before it's used is like one that started at it" (
  first: Speed,
  second: Speed,
  round_trip: RoundTrip,
) {
  var lines = [first, second].map(speed => Trial(speed, memory: 9000, round_trip: round_trip))
  lines[0].set_speed(second)

  // Each counts its unused time when its first packet comes.
  for edit line in lines {
    line.wait(1m)
    line.send(1500)
  }

  expect lines[0] == lines[1]
}

test "an idle line forgets who was heavy after the time for two full packets" {
  // The line makes up 2 ms, and a full packet takes 12 ms.
  (pause, order) = each((0ms, "dv"), (14ms, "dv"), (25999us, "dv"), (26ms, "vd"), (1h, "vd"))
  var trial = Trial(1000, ["d", "v"])
  trial.send(200, "v", count: 7)
  expect trial.drain().join("") == "vvvvvvv"
  trial.wait(pause)
  for _ in 0..each(0, 1, 2, 1000) { expect trial.flush() == 0 }
  trial.send(1500, "d")
  trial.send(200, "v")
  expect trial.drain().join("") == order
}

test "waking the relay earns a pausing flow no turns, whether the line is busy or idle" {
  // The first packet is on the line for 10 ms.
  pause = each(9ms, 10ms, 23ms)
  var trial = Trial(1000, ["p", "s"])
  trial.send(1500, "p")
  expect trial.flush() == 1500
  trial.wait(pause)
  for _ in 0..1000 { expect trial.flush() == 0 }
  for name in ["p", "s"] { trial.send(1500, name, count: 4) }
  expect trial.drain().join("") == "spspspsp"
}

test "a packet that's too large, or that the system won't send, is counted as dropped" {
  var trial = Trial(1000)
  trial.send(1501)
  trial.send(1500)
  expect trial.flush() == 1500
  expect trial.flow().counts == Counts { received: 2, delivered: 1, undeliverable: 1 }
  trial.bottleneck.count_unsent("ours")
  expect trial.flow().counts == Counts { received: 2, undeliverable: 2 }
}

test "a flow that stays too fast is dropped from, and a call beside it isn't held up" {
  var trial = Trial(1000, ["download", "call"], memory: 1 << 20), drops = List<Int>()
  for ms in 0..4000 {
    trial.now = start + ms * 1ms
    if ms % 4 == 0 { trial.send(1500, "download") }
    if ms % 20 == 0 { trial.send(200, "call") }
    while trial.depart_by(trial.now) is some(departure) {
      // At worst, it waits for the one large packet that's on the line.
      if departure.name == "call" { expect trial.now - departure.packet.arrived_at <= 12ms }
    }

    if ms % 1000 == 999 { drops.push(trial.flow("download").counts.dropped_early) }
  }

  expect 0 < drops[0] < drops[1] - drops[0] < drops[2] - drops[1] < drops[3] - drops[2]
  expect trial.flow("call").counts == Counts { received: 200, delivered: 200 }
}

test "for a lone flow that loses nothing, the plain queue's delays are the relay's own" (
  packets: List<(Cost, u8)>,
) {
  var trial = Trial(1000)
  for (cost, pause) in packets.first_items(100) {
    trial.wait(Int(pause) * 3us)
    trial.send(cost)
  }

  _ = trial.drain()
  expect trial.bottleneck.all_delays.actual == trial.bottleneck.all_delays.plain
}

test "a call that a download would have delayed by seconds waits for one packet at most" {
  var trial = Trial(1000, ["download", "call"], memory: 500_000)
  for ms in 0..10_000 {
    trial.now = start + ms * 1ms
    if ms % 6 == 0 { trial.send(1500, "download") }
    if ms % 20 == 0 { trial.send(200, "call") }
    _ = trial.flush()
  }

  call = trial.bottleneck.delays["call"]
  expect call.actual.count == 500 and call.actual.worst <= 12ms
  expect 3.9s < call.plain.worst < 4.02s
  expect call.plain.count + call.plain_dropped == 500
}

// The sender is like TCP. It doubles its window in each round trip until a packet is lost, and from
// then on halves it at a loss and adds one packet in a round trip.
test "a download that reacts to losses keeps the line busy and its queue short" {
  speed: Speed = each(512, 2000, 10_000)
  var bottleneck = Trial(speed, ["a"], memory: 1 << 20).bottleneck
  var acks = Deque<(MonotonicTime, Int)>()
  var window = 2.0, sent = 0, acked = 0, recover_at = 0, bytes = 0
  for ms in 0..60_000 {
    now = start + ms * 1ms
    while acks.first() is some((due, number)) and due <= now {
      if number > acked and acked >= recover_at {
        window = max(window / 2, 2.0)
        recover_at = sent
      }

      window += if recover_at == 0 { 1.0 } else { 1 / window }
      acked = number + 1
      acks.pop_front()
    }

    while F64(sent - acked) < window.floor() {
      bottleneck.arrive(Seat { name: "a", side: :first }, "{sent}".pad_end(1472).into_bytes(), now)
      sent += 1
    }

    while bottleneck.depart(now) is some(departure) {
      acks.push_back(
        (now + 80ms, departure.packet.datagram.trim().to_int() else panic("no number"))
      )
      bytes += departure.packet.cost()
      if ms >= 20_000 { expect now - departure.packet.arrived_at < 150ms }
    }
  }

  expect bytes > speed * 125 * 60 * 80 / 100
  expect bottleneck.scheduler.flows["a"].counts.dropped_for_room == 0
}
