import ./fixtures { packet_costing, start }
import ./tuning { Interval, Tuning, tuning_for }

const usual = Tuning { target: 5ms, interval: 100ms }

// Judges a packet each millisecond, all with the same wait, and returns when it dropped.
fn Codel.drop_times(
  edit self,
  from_ms: Int,
  to_ms: Int,
  wait: Duration,
  behind: Int = 9000,
  reserved: Rate = 0,
) -> List<Int> {
  var times = List<Int>()
  for ms in from_ms..to_ms {
    now = start + ms * 1ms
    packet = packet_costing(100, now - wait)
    @arrive(packet, reserved, usual.interval)
    if @should_drop(packet, behind, usual, now) { times.push(ms) }
  }

  times
}

fn clear_codel() -> Codel {
  var codel = Codel()
  codel.mark_clear(start)
  codel
}

test "a standing queue is dropped from more and more often" {
  var codel = clear_codel()

  // The burst has left at 106 ms, and the first drop is an interval later.
  expect codel.drop_times(0, 600, wait: 5ms) == [206, 306, 377, 435, 485, 530, 570]
  expect codel.drop_times(600, 5000, wait: 5ms).count(ms => ms >= 4900) == 25
}

test "short waits, and a queue of one packet, are left alone" {
  var codel = clear_codel()
  expect codel.drop_times(0, 1000, wait: 4999us).is_empty()
  expect codel.drop_times(1000, 9000, wait: 1s, behind: 1500).is_empty()
}

test "dropping stops when the flow clears, and resumes sooner only if it soon backs up again" {
  (clear_until, second_gap) = each((700, 50), (2064, 50), (2065, 100), (9000, 100))
  var codel = clear_codel()
  expect codel.drop_times(0, 600, wait: 5ms).size == 7
  expect codel.drop_times(600, clear_until, wait: 0s).is_empty()
  times = codel.drop_times(clear_until, clear_until + 400, wait: 5ms)
  expect times[0] == clear_until + 205 and times[1] - times[0] == second_gap
}

test "a flow's drops wait while it keeps within its reserved rate, and don't add up meanwhile" {
  var codel = clear_codel()
  expect codel.drop_times(0, 9000, wait: 5ms, reserved: 800).is_empty()
  expect codel.drop_times(9000, 9200, wait: 5ms) == [9000, 9099, 9170]
}

test "the clock doesn't start while the queue shrinks by a quarter in each packet's wait" {
  (behind, is_started) = each((7500, false), (7501, true))
  var codel = clear_codel()
  packet = Packet { ..packet_costing(100, start + 1s), ahead: 10_000 }
  expect not codel.should_drop(packet, behind, usual, start + 9s)
  expect (codel.clock.next_drop_at is not none) == is_started
}

test "a shorter interval spares a burst's packets that had arrived, and no others" {
  (changed_at, last_spared) = each((50ms, 100ms), (250ms, 250ms), (900ms, 300ms))
  var codel = clear_codel()
  for ms in 0..1000 {
    interval: Interval = if ms * 1ms <= changed_at { 300ms } else { usual.interval }
    codel.arrive(packet_costing(100, start + ms * 1ms), reserved: 0, interval)
  }

  for late_by in [0us, 1us] {
    packet = packet_costing(100, start + last_spared + late_by)
    expect not codel.should_drop(packet, behind: 9000, usual, start + 2s)
    expect (codel.clock.next_drop_at is none) == (late_by == 0us)
  }
}

test "a longer interval extends a burst, unless a packet has already come too late for it" {
  (second_at, last_spared) = each((100ms, 200ms), (101ms, 0ms))
  var codel = clear_codel()
  codel.arrive(packet_costing(100, start + second_at), reserved: 0, usual.interval)
  codel.arrive(packet_costing(100, start + 200ms), reserved: 0, interval: 300ms)
  expect codel.burst.spared_until == start + last_spared
}

test "a slower line doesn't clear a flow whose burst is over" {
  (arrival, is_cleared) = each((100ms, true), (101ms, false))
  var codel = clear_codel()
  expect not codel.should_drop(packet_costing(100), behind: 0, usual, start)
  packet = packet_costing(100, start + arrival)
  now = packet.arrived_at + 5ms
  slower = tuning_for(120, 100ms)
  codel.arrive(packet, reserved: 0, usual.interval)
  expect not codel.should_drop(packet, behind: 9000, slower, now)
  expect (codel.burst.began_at == now) == is_cleared
}
